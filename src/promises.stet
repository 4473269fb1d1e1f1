// Promises about runs of several events. Each function plays such a run, and claims that the
// promise was kept. They're here to be proved, and the program doesn't call them.
//
// The other numbered promises are claims on the code: P1 to P3 in tables.stet, P7 in
// tables/kept.stet, and P4, P8, P10 and P12 in site.stet.
part of site

pub data Visit { card: Name, ending: TapEnding }

fn Site.visit(edit self, visit: Visit, lock: Name) -> Text {
  @apply(:tap(visit.card, lock, visit.ending))
}

// Plays any events and then a tap, at a lock that now refuses `grant`. Returns false if that tap
// opens it for a card with that grant.
fn stays_shut(take site: Site, lock: Name, grant: Grant, between: [Event], last: Visit) -> Bool {
  proved require site.locks.has(lock) and not site.locks[lock].known.all.allows(grant)
  claim if succeeds { result }

  for event in between {
    invariant site.locks.has(lock) and not site.locks[lock].known.all.allows(grant)

    _ = site.apply(event)
  }

  site.visit(last, lock) != "open" or site.cards[last.card].grant != grant
}

// ---- The numbered promises, in order

// P5: once a lock denies a grant, it never opens for any card with that grant, whatever happens in
// between.
pub fn denial_is_final(
  take site: Site,
  lock: Name,
  first: Visit,
  between: [Event],
  second: Visit,
) -> Bool {
  claim if succeeds { result }

  if site.visit(first, lock) != "deny" { return true }
  denied = site.cards[first.card].grant
  stays_shut(site, lock, denied, between, second)
}

// P6: if the office's notice that revokes a grant is pinned, a running lock that a synced card taps
// next denies that grant from then on, however the tap ends.
pub fn pinned_notice_shuts_out(
  take site: Site,
  lock: Name,
  revoked: Grant,
  courier: Visit,
  between: [Event],
  visit: Visit,
) -> Bool {
  claim if succeeds { result }

  notice = site.office.known.all.notices.get(revoked.badge) else return true
  if not site.office.known.all.is_pinned(revoked.badge) { return true }
  if notice.generation <= revoked.generation { return true }
  if site.locks.get(lock) is some(door) and door.is_down { return true }
  _ = site.apply(:sync(courier.card))

  // The card now has the notice, so the tap gives it to the lock.
  prove site.cards.has(courier.card) and not site.cards[courier.card].carried.allows(revoked)
  _ = site.visit(courier, lock)
  stays_shut(site, lock, revoked, between, visit)
}

// P9: once a mirror has answered `ok`, its target never opens for a grant that either lock would
// have denied at that moment.
pub fn mirror_shuts_out(
  take site: Site,
  source: Name,
  target: Name,
  refused: Grant,
  between: [Event],
  visit: Visit,
) -> Bool {
  claim if succeeds { result }

  from = site.locks.get(source) else return true
  to = site.locks.get(target) else return true
  if from.known.all.allows(refused) and to.known.all.allows(refused) { return true }
  if site.apply(:mirror(source, target)) != "ok" { return true }
  stays_shut(site, target, refused, between, visit)
}

// P11: a card that synced while a badge was pinned carries that badge's notice, or a later one,
// whatever happens, until the office unpins it.
pub fn pinned_notice_stays_on_card(
  take site: Site,
  courier: Name,
  badge: Badge,
  between: [Event],
) -> Bool {
  claim if succeeds { result }

  if not site.office.known.all.is_pinned(badge) { return true }
  generation = site.office.known.all.generation(badge)
  spec since = site.office.known.all.pins.serial
  _ = site.apply(:sync(courier))
  proof nodes.pinned_on_latest_list(site.office, badge)
  for event in between {
    invariant site.office.has_kept_pinned(badge, since)
    invariant site.cards.has(courier) and site.cards[courier].carried.pins.serial >= since
    invariant site.cards[courier].carried.generation(badge) >= generation

    if event == :unpin(badge) { return true }
    spec before = site
    _ = site.apply(event)

    // The badge is still pinned at the office, so it's on any list that the event made.
    prove site.office.known.all.is_pinned(badge) by { cases event }
    proof nodes.pinned_on_next_list(before.office, site.office, badge, since)
    spec (now, was) = (site.cards[courier].carried, before.cards[courier].carried)
    prove now.is_pinned(badge)

    // The event either left the card alone or wrote to it, and a write keeps what's pinned.
    prove identical(now, was) or any other: Table { is_written(now, was, other, before.carry) } by {
      cases changed_card(event) == courier
      cases event
    }

    proof writing_keeps_pinned(now, was, before.carry, badge)
  }

  carried = site.cards[courier].carried
  carried.is_pinned(badge) and carried.generation(badge) >= generation
}

proof fn writing_keeps_pinned(now: Table, was: Table, carry: Size, badge: Badge) {
  require identical(now, was) or any other: Table { is_written(now, was, other, carry) }
  require now.is_pinned(badge)
  claim now.generation(badge) >= was.generation(badge)
}

// P13: `behind` gives the all-clear exactly when the badge has been revoked, and every lock has its
// latest generation.
pub fn all_clear_is_true(take site: Site, badge: Badge) -> Bool {
  claim if succeeds { result }

  latest = site.office.known.all.generation(badge)
  have_all_heard = site.locks.all((_, lock) => lock.known.all.generation(badge) == latest)
  (site.apply(:behind(badge)) == "0") == (latest > 1 and have_all_heard)
}

// ---- Other promises

// Once a card's badge has been revoked and a lock has been loaded, that card never opens it.
pub fn revoke_and_load_shut_out(
  take site: Site,
  lock: Name,
  revoked: Grant,
  between: [Event],
  visit: Visit,
) -> Bool {
  claim if succeeds { result }

  if revoked.generation > site.office.known.all.generation(revoked.badge) { return true }
  _ = site.apply(:revoke(revoked.badge, revoked.generation))
  if site.apply(:load(lock)) != "ok" { return true }
  stays_shut(site, lock, revoked, between, visit)
}

// No replay or crash shuts out a card whose grant the office hasn't revoked.
pub fn only_revoked_cards_are_denied(take site: Site, lock: Name, visit: Visit) -> Bool {
  claim if succeeds { result }

  site.visit(visit, lock) != "deny"
    or not site.office.known.all.allows(site.cards[visit.card].grant)
}

// R10: a mirror leaves its target with just what the source has for each badge, unless the target
// had a notice for it and the source had none, or an earlier one.
pub fn mirror_copies(take site: Site, source: Name, target: Name, badge: Badge) -> Bool {
  claim if succeeds { result }

  from = site.locks.get(source) else return true
  to = site.locks.get(target) else return true
  original = from.known.all.notices.get(badge)
  if to.known.all.notices.get(badge) is some(own) {
    theirs = original else return true
    if own.serial > theirs.serial { return true }
  }

  site.apply(:mirror(source, target)) != "ok"
    or site.locks[target].known.all.notices.get(badge) == original
}

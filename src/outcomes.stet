// What SPEC.md says that each event does, in terms of whole tables, for `Site.apply` to prove.
part of site

spec fn Site.has_name(self, name: Name) -> Bool {
  name == "office" or @locks.has(name) or @cards.has(name)
}

spec fn Site.lacks_node(self, event: Event) -> Bool {
  match event {
    :lock(_) | :issue(_, _) | :revoke(_, _) | :pin(_) | :unpin(_) | :behind(_) => false
    :copy_card(card, _) | :sync(card) => not @cards.has(card)
    :load(lock) | :crash(lock) | :restart(lock) => not @locks.has(lock)
    :mirror(source, target) => not @locks.has(source) or not @locks.has(target)
    :tap(card, lock, _) => not @cards.has(card) or not @locks.has(lock)
    :show(name) => not @has_name(name)
  }
}

spec fn new_name(event: Event) -> Name? {
  if event is :lock(name) | :issue(name, _) | :copy_card(_, name) { name } else { none }
}

spec fn changed_lock(event: Event) -> Name? {
  match event {
    :lock(name) | :load(name) | :crash(name) | :restart(name) => name
    :mirror(_, name) | :tap(_, name, _) => name
    else => none
  }
}

spec fn changed_card(event: Event) -> Name? {
  if event is :issue(name, _) | :copy_card(_, name) | :sync(name) | :tap(name, _, :complete) {
    name
  } else {
    none
  }
}

// The table of events in SPEC.md: whether this site and this answer are what `event` should give.
spec fn Site.is_outcome(self, before: Site, event: Event, answer: Text) -> Bool {
  office = before.office.known.all
  match event {
    :lock(name) => {
      lock = @locks.get(name) else return false
      answer == "ok" and lock.known.all.is_blank() and not lock.is_down
    }
    :issue(name, badge) => {
      card = @cards.get(name) else return false
      answer == "grant {badge} {office.generation(badge)}"
        and card.grant == Grant { badge, generation: office.generation(badge) }
        and card.carried.is_blank()
    }
    :copy_card(original, duplicate) =>
      answer == "ok" and identical(@cards.get(duplicate), before.cards.get(original))
    :revoke(badge, generation) => {
      current = office.generation(badge)
      if generation != current {
        return identical(self, before)
          and answer == if generation < current { "already {current}" } else { "future {current}" }
      }

      answer == "raised {current + 1}" and @office.has_added(before.office, badge, :revoke)
    }
    :pin(badge) => {
      notice = office.notices.get(badge) else return answer == "none" and identical(self, before)
      if office.is_pinned(badge) {
        return answer == "already {notice.generation}" and identical(self, before)
      }

      if office.pin_count() == pin_limit(before.carry) {
        return answer == "full" and identical(self, before)
      }

      answer == "pinned {notice.generation}"
        and @office.has_added(before.office, badge, :pin_change(:pin))
    }
    :unpin(badge) => {
      notice = office.notices.get(badge) else return answer == "none" and identical(self, before)
      if not office.is_pinned(badge) {
        return answer == "already {notice.generation}" and identical(self, before)
      }

      answer == "unpinned {notice.generation}"
        and @office.has_added(before.office, badge, :pin_change(:unpin))
    }
    :sync(name) => {
      (some(card), some(was)) = (@cards.get(name), before.cards.get(name)) else return false
      answer == "ok" and is_written(card.carried, was.carried, office, before.carry)
    }
    :load(name) => {
      (some(lock), some(was)) = (@locks.get(name), before.locks.get(name)) else return false
      if was.is_down { return answer == "down" and identical(lock, was) }
      answer == "ok"
        and not lock.is_down
        and lock.known.all.pins == office.pins
        and every badge: Badge {
          lock.known.all.notices.get(badge) == office.notices.get(badge)
        }
    }
    :mirror(source_name, target_name) => {
      source = before.locks.get(source_name) else return false
      (some(lock), some(was)) =
        (@locks.get(target_name), before.locks.get(target_name)) else return false
      if source.is_down or was.is_down { return answer == "down" and identical(lock, was) }
      answer == "ok"
        and not lock.is_down
        and lock.known.all.is_merge_of(was.known.all, source.known.all)
    }
    :tap(card_name, lock_name, ending) =>
      @is_tap_outcome(before, card_name, lock_name, ending, answer)
    :crash(name) | :restart(name) => {
      (some(lock), some(was)) = (@locks.get(name), before.locks.get(name)) else return false
      answer == "ok" and lock.is_down == (event is :crash(_)) and identical(lock.known, was.known)
    }
    :show(name) => {
      if @locks.get(name) is some(lock) { return answer == lock.known.all.listing() }
      if @cards.get(name) is some(card) { return answer == card.carried.listing() }
      answer == office.listing()
    }
    :behind(badge) => {
      if not office.notices.has(badge) { return answer == "none" and identical(self, before) }
      answer == roll_call(before.locks_behind(badge)) and identical(self, before)
    }
  }
}

// R4. The other table has all that the card did, so it's also the merge of the two.
spec fn is_written(carried: Table, before: Table, other: Table, carry: Size) -> Bool {
  other.is_merge_of(before, other) and carried.is_kept_of(other, carry)
}

// R5 to R7
spec fn Site.is_tap_outcome(
  self,
  before: Site,
  card_name: Name,
  lock_name: Name,
  ending: TapEnding,
  answer: Text,
) -> Bool {
  (some(card), some(old_card)) =
    (@cards.get(card_name), before.cards.get(card_name)) else return false
  (some(lock), some(old_lock)) =
    (@locks.get(lock_name), before.locks.get(lock_name)) else return false
  if old_lock.is_down {
    return answer == "down" and identical(lock, old_lock) and identical(card, old_card)
  }

  known = lock.known.all
  is_current = card.grant.generation >= known.generation(card.grant.badge)
  known.is_merge_of(old_lock.known.all, old_card.carried)
    and lock.is_down == (ending is :crash)
    and answer == (if ending is :crash { "down" } else if is_current { "open" } else { "deny" })
    and (ending is not :complete or is_written(card.carried, old_card.carried, known, before.carry))
}

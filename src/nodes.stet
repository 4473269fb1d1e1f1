// The office, cards and locks, and what passes between them.
import ./archive { Archive }
import ./events { TapEnding }
import ./notices { Badge, Generation, Grant, Notice, PinList, Table, pin_limit }

// Why the office signed a notice. A revoke raises the badge, and the others make a later pin list.
pub type Reason = revoke | pin | unpin
data Signing { badge: Badge, reason: Reason }

pub type Office {
  pub readonly known: Archive,
  log: List<Signing> = [],  // One for each notice so far, in order of serial.
}
  // The office's table holds the last notice that it signed for each badge, and nothing else.
  claim every badge: Badge { @known.all.generation(badge) == 1 + raises(@log, badge) }
  claim every badge, notice in @known.all.notices { is_signed(@log, badge, notice) }
  claim every at, signing in @log {
    @known.all.notices.has(signing.badge) and @known.all.notices[signing.badge].serial > at
  }

  // Only a badge that has been revoked has a notice.
  claim every _, notice in @known.all.notices { notice.generation > 1 }

  // Its pin list is the last that it made.
  claim is_made(@log, @known.all.pins.value)
    and only_revokes(@log, @known.all.pins.serial, @log.size)

  // All of its pins fit on a card.
  claim @known.all.pin_count() <= pin_limit(@known.carry)

spec fn raises(log: [Signing], badge: Badge) -> Int {
  log.count(signing => signing.badge == badge and signing.reason is :revoke)
}

// Whether an office with this log signed the notice along the way.
spec fn is_signed(log: [Signing], badge: Badge, notice: Notice) -> Bool {
  notice.serial <= log.size
    and log[notice.serial - 1].badge == badge
    and notice.generation == 1 + raises(log[..notice.serial], badge)
}

// Whether the log's last pin or unpin of this badge is a pin.
spec fn leaves_pinned(log: [Signing], badge: Badge) -> Bool {
  last = log.last() else return false
  if last.badge == badge and last.reason is not :revoke { return last.reason is :pin }
  leaves_pinned(log[..log.size - 1], badge)
}

// Whether an office with this log had the pin list along the way.
spec fn is_made(log: [Signing], pins: PinList) -> Bool {
  pins.serial <= log.size
    and (pins.serial == 0 or log[pins.serial - 1].reason is not :revoke)
    and every badge: Badge {
      pins.badges.has(badge) == leaves_pinned(log[..pins.serial], badge)
    }
}

// Whether the office made no pin list after the first serial, up to the second.
spec fn only_revokes(log: [Signing], after: Int, up_to: Int) -> Bool {
  every at, signing in log { at < after or at >= up_to or signing.reason is :revoke }
}

pub spec fn Office.has_signed(self, held: Table) -> Bool {
  is_made(@log, held.pins.value)
    and held.backs_its_pins()
    and every badge, notice in held.notices { is_signed(@log, badge, notice) }
}

// A list that the office made, changed by its next pin or unpin, is the next list that it made.
proof fn next_list_is_made(log: [Signing], before: PinList, after: PinList) {
  require is_made(log, before), before.serial < after.serial <= log.size
  require only_revokes(log, before.serial, after.serial - 1)
  require log[after.serial - 1].reason is not :revoke
  require every badge: Badge {
    after.badges.has(badge)
      == if badge == log[after.serial - 1].badge {
        log[after.serial - 1].reason is :pin
      } else {
        before.badges.has(badge)
      }
  }

  claim is_made(log, after)
}

// Whether the badge has been on every pin list from the one with this serial on.
pub spec fn Office.has_kept_pinned(self, badge: Badge, since: Int) -> Bool {
  every pins: PinList {
    pins.serial < since or not is_made(@log, pins) or pins.badges.has(badge)
  }
}

// Whether every pin list so far is one that `before` had made, or else the latest.
pub spec fn Office.is_next_after(self, before: Office) -> Bool {
  every pins: PinList {
    not is_made(@log, pins) or is_made(before.log, pins) or pins == @known.all.pins.value
  }
}

pub proof fn pinned_on_latest_list(office: Office, badge: Badge) {
  require office.known.all.is_pinned(badge)
  claim office.has_kept_pinned(badge, office.known.all.pins.serial)
}

pub proof fn pinned_on_next_list(before: Office, after: Office, badge: Badge, since: Int) {
  require before.has_kept_pinned(badge, since),
    after.is_next_after(before),
    after.known.all.is_pinned(badge)
  claim after.has_kept_pinned(badge, since)
}

// A badge's generation never falls as its serial rises.
proof fn signed_in_order(log: [Signing], badge: Badge, first: Notice, second: Notice) {
  require is_signed(log, badge, first), is_signed(log, badge, second)
  require first.serial <= second.serial
  claim first.is_no_later_than(second)
}

// Nobody is ahead of the office.
pub proof fn office_covers(office: Office, held: Table) {
  require office.has_signed(held)
  claim office.known.all.covers(held)
}

pub proof fn signed_tables_agree(office: Office, a: Table, b: Table) {
  require office.has_signed(a), office.has_signed(b)
  claim a.agrees_with(b)

  prove every badge, ours in a.notices {
    if b.notices.get(badge) is some(theirs) {
      ours.is_no_later_than(theirs) or theirs.is_no_later_than(ours)
    }
  } by {
    // Either table may hold the earlier notice.
    if ours.serial <= b.notices[badge].serial {
      signed_in_order(office.log, badge, ours, b.notices[badge])
    } else {
      signed_in_order(office.log, badge, b.notices[badge], ours)
    }
  }
}

// So a card's N notices of highest serial never depend on how a tie is broken.
pub proof fn serials_are_distinct(office: Office, a: Table, b: Table) {
  require office.has_signed(a), office.has_signed(b)
  claim every badge, ours in a.notices {
    every other, theirs in b.notices {
      ours.serial != theirs.serial or (badge == other and ours == theirs)
    }
  }
}

pub type Card { pub readonly grant: Grant, pub readonly carried: Table }

pub type Lock {
  pub readonly known: Archive,
  pub readonly is_down: Bool = false,
  loaded_serial: Size = 0,  // The office's last serial, when this lock was last loaded.
}
  // A lock never forgets a revocation.
  claim every method {
    every badge: Badge {
      @known.all.generation(badge) >= (old self).known.all.generation(badge)
    }
  }

// A generation here is the office's for the badge, after the request.
pub type Revocation = raised(Generation) | already(Generation) | future(Generation)
pub type Pinning = no_notice | already(Generation) | full | changed(Generation)
pub type Verdict = open | deny | down

pub fn Office.new(carry: Size) -> Office {
  claim result.known.all.is_blank() and result.log.is_empty()

  Office { known: Archive.new(carry) }
}

pub fn Office.issue(self, badge: Badge) -> Card {
  claim result.grant.badge == badge and result.grant.generation == @known.all.generation(badge)
  claim result.carried.is_blank()

  Card { grant: Grant { badge, generation: @known.all.generation(badge) }, carried: Table.new() }
}

// Whether this is `before` with one new notice, which has the next serial, and with the pin list
// that's due.
pub spec fn Office.has_added(self, before: Office, badge: Badge, reason: Reason) -> Bool {
  (now, was) = (@known.all, before.known.all)
  notice = now.notices.get(badge) else return false
  @log == before.log + [Signing { badge, reason }]
    and notice.generation == was.generation(badge) + Int(reason is :revoke)
    and notice.serial == before.log.size + 1
    and (if reason is :revoke {
      now.pins == was.pins
    } else {
      now.pins.serial == notice.serial and now.is_pinned(badge) == (reason is :pin)
    })
    and every other: Badge {
      other == badge
        or (now.notices.get(other) == was.notices.get(other)
          and now.is_pinned(other) == was.is_pinned(other))
    }
}

fn Office.sign(edit self, badge: Badge, reason: Reason) {
  proved require reason is :revoke or @known.all.notices.has(badge)
  proved require reason is not :pin or @known.all.pin_count() < pin_limit(@known.carry)
  claim @has_added(old self, badge, reason) and @known.carry == old @known.carry
  claim every lock: Lock {
    if lock.follows(old self) { lock.follows(self) }
  }

  claim every held: Table {
    if (old self).has_signed(held) { @has_signed(held) }
  }

  claim @is_next_after(old self)

  generation = @known.all.generation(badge) + Int(reason is :revoke)
  @log.push(Signing { badge, reason })
  @known.learn(badge, Notice { generation, serial: @log.size })
  prove is_made(@log, @known.all.pins.value)
  if reason is not :revoke {
    @known.set_pin(badge, reason is :pin, @log.size)
    proof next_list_is_made(@log, (old self).known.all.pins.value, @known.all.pins.value)
  }
}

// R3
pub fn Office.revoke(edit self, badge: Badge, generation: Generation) -> Revocation {
  spec before = old @known.all
  claim match result {
    :raised(now) => generation == before.generation(badge) and now == generation + 1
    :already(now) => now == before.generation(badge) and generation < now
    :future(now) => now == before.generation(badge) and generation > now
  }

  claim if result is :raised(_) {
    @has_added(old self, badge, :revoke)
  } else {
    identical(self, old self)
  }

  claim every lock: Lock {
    if lock.follows(old self) { lock.follows(self) }
  }

  claim every held: Table {
    if (old self).has_signed(held) { @has_signed(held) }
  }

  claim @is_next_after(old self)

  // A raise refuses all of the badge's grants so far, and nobody else's.
  claim every grant: Grant {
    if result is :raised(_) and grant.badge == badge and grant.generation <= generation {
      not @known.all.allows(grant)
    } else {
      @known.all.allows(grant) == before.allows(grant)
    }
  }

  current = @known.all.generation(badge)
  if generation < current { return :already(current) }
  if generation > current { return :future(current) }

  @sign(badge, :revoke)
  :raised(current + 1)
}

// Pins or unpins a badge's notice (R8).
pub fn Office.set_pin(edit self, badge: Badge, is_pinned: Bool) -> Pinning {
  spec before = old @known.all
  claim match result {
    :no_notice => not before.notices.has(badge)
    :already(now) => before.notices.has(badge)
      and before.is_pinned(badge) == is_pinned
      and now == before.generation(badge)
    :full => before.notices.has(badge)
      and is_pinned
      and not before.is_pinned(badge)
      and before.pin_count() == pin_limit(@known.carry)
    :changed(now) => before.notices.has(badge)
      and before.is_pinned(badge) != is_pinned
      and now == before.generation(badge)
      and (not is_pinned or before.pin_count() < pin_limit(@known.carry))
  }

  claim if result is :changed(_) {
    @has_added(old self, badge, if is_pinned { :pin } else { :unpin })
  } else {
    identical(self, old self)
  }

  claim @known.carry == old @known.carry
  claim every lock: Lock {
    if lock.follows(old self) { lock.follows(self) }
  }

  claim every held: Table {
    if (old self).has_signed(held) { @has_signed(held) }
  }

  claim @is_next_after(old self)

  // P8
  claim every other: Badge { @known.all.generation(other) == before.generation(other) }

  notice = @known.all.notices.get(badge) else return :no_notice
  if @known.all.is_pinned(badge) == is_pinned { return :already(notice.generation) }
  if is_pinned and @known.all.pin_count() >= pin_limit(@known.carry) { return :full }

  @sign(badge, if is_pinned { :pin } else { :unpin })
  :changed(notice.generation)
}

pub fn Card.sync(edit self, edit office: Office) {
  proved require office.has_signed(@carried)
  claim office.known.all.is_merge_of((old self).carried, office.known.all)
  claim @carried.is_kept_of(office.known.all, office.known.carry)
  claim @carried.has_pins_of(office.known.all)
  claim @grant == old @grant and office.has_signed(@carried)
  claim identical(office.known.all, (old office).known.all)

  // The card adds nothing to the office's table, so that table is their merge.
  proof office_covers(office, @carried)
  office.known.write_to(edit @carried)
}

pub fn Lock.new(carry: Size) -> Lock {
  claim result.known.all.is_blank() and not result.is_down

  Lock { known: Archive.new(carry) }
}

pub fn Lock.crash(edit self) {
  claim identical(self, Lock { ..old self, is_down: true })

  @is_down = true
}

pub fn Lock.restart(edit self) {
  claim identical(self, Lock { ..old self, is_down: false })

  @is_down = false
}

// Whether the lock knows only what this office signed, and still has all that its last load gave
// it.
pub spec fn Lock.follows(self, office: Office) -> Bool {
  office.has_signed(@known.all)
    and @loaded_serial <= office.log.size
    and only_revokes(office.log, @known.all.pins.serial, @loaded_serial)
    and every badge, notice in office.known.all.notices {
      notice.serial > @loaded_serial or @known.all.notices.get(badge) == notice
    }
}

// Returns false if the lock is down (R7).
pub fn Lock.load(edit self, office: Office) -> Bool {
  proved require @follows(office) and @known.carry == office.known.carry
  claim @follows(office)
  claim result == not old @is_down
  claim if result {
    @known.all.pins == office.known.all.pins and every badge: Badge {
      @known.all.notices.get(badge) == office.known.all.notices.get(badge)
    }
  }

  claim @is_down == old @is_down and @known.carry == old @known.carry
  claim if old @is_down { identical(self, old self) }

  if @is_down { return false }

  // A lock forgets nothing, so it still has all that its last load gave it.
  proof office_covers(office, @known.all)
  news = office.log[@loaded_serial..]
  if news.size < office.known.all.notices.size {
    for at, signing in news {
      invariant office.has_signed(@known.all) and @known.carry == old @known.carry
      invariant office.known.all.covers(@known.all)
      invariant only_revokes(office.log, @known.all.pins.serial, @loaded_serial + at)
      invariant every badge, notice in office.known.all.notices {
        notice.serial > @loaded_serial + at or @known.all.notices.get(badge) == notice
      }

      @known.learn(signing.badge, office.known.all.notices[signing.badge])

      // The lock's pin list catches up a change at a time. If it shared the office's, the office's
      // next pin would have to copy the whole list.
      serial = @loaded_serial + at + 1
      if signing.reason is not :revoke and serial > @known.all.pins.serial {
        spec earlier = @known.all.pins.value
        @known.set_pin(signing.badge, signing.reason is :pin, serial)
        proof next_list_is_made(office.log, earlier, @known.all.pins.value)
      }
    }
  } else {
    // The lock knows nothing that the office doesn't, and a copy of the whole table is quicker.
    @known = office.known
  }

  @loaded_serial = office.log.size
  true
}

// Returns false if either lock is down (R7). This merges, since a plain copy would forget whatever
// only this lock had heard (R10).
pub fn Lock.mirror(edit self, source: Lock) -> Bool {
  proved require @known.all.agrees_with(source.known.all)
  claim result == not (old @is_down or source.is_down)
  claim if result {
    @known.all.is_merge_of(old @known.all, source.known.all)
  } else {
    identical(self, old self)
  }

  claim @is_down == old @is_down and @known.carry == old @known.carry
  claim every office: Office {
    if (old self).follows(office) and source.follows(office) { @follows(office) }
  }

  if @is_down or source.is_down { return false }
  @known.merge(source.known.all)
  true
}

// R5 to R7
pub fn Lock.tap(edit self, edit card: Card, ending: TapEnding) -> Verdict {
  proved require @known.all.agrees_with(card.carried) and card.carried.backs_its_pins()
  proved require max(@known.all.pin_count(), card.carried.pin_count()) <= pin_limit(@known.carry)
  claim (result is :down) == (old @is_down or ending is :crash)
  claim if result is not :down {
    (result is :open)
      == ((old self).known.all.allows(card.grant) and (old card).carried.allows(card.grant))
  }

  // However the tap ends, a running lock learns all that the card carried, and nothing else.
  claim if not old @is_down {
    @known.all.is_merge_of((old self).known.all, (old card).carried)
  }

  claim @is_down == (result is :down)
  claim if result is :deny { not @known.all.allows(card.grant) }
  claim if old @is_down { identical(self, old self) }
  claim if result is :down or ending is :lost { identical(card, old card) }
  claim if result is not :down and ending is :complete {
    @known.all.is_merge_of((old card).carried, @known.all)
      and card.carried.is_kept_of(@known.all, @known.carry)
  }

  claim card.grant == old card.grant
  claim every office: Office {
    if (old self).follows(office) and office.has_signed((old card).carried) {
      @follows(office) and office.has_signed(card.carried)
    }
  }

  if @is_down { return :down }
  @known.merge(card.carried)
  if ending is :crash {
    @crash()
    return :down
  }

  verdict: Verdict = if @known.all.allows(card.grant) { :open } else { :deny }
  if ending is :complete { @known.write_to(edit card.carried) }
  verdict
}

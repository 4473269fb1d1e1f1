// The table of a lock or the office, which keeps every badge (R4).
//
// A card keeps only the notices on the pin list and the latest ones, so an archive keeps the latest
// apart, and a tap or a sync costs the same however many other badges there are. That gives the
// card what the whole table would, because the office gives a badge's later notice a higher serial:
// a notice that has dropped out of the latest N can never be among them again.
import ./notices { Badge, Notice, Notices, Serial, crowds_out, is_trim_of }
import ./pins { pin_limit }
import ./signing { Signing, is_made, next_list_is_made, only_revokes }
import ./tables { Table, newest }

pub type Archive {
  pub readonly carry: Size,  // How many notices a card holds.
  pub readonly all: Table = Table.new(),
  recent: Notices = Map(),
  last_trim: ProofOnly<Notices> = proof_only(Notices()),  // `recent`, as its last trim left it.
}
  claim @all.backs_its_pins()

  // A replayed card brings no stale notice into `recent`.
  claim every badge, notice in @recent { @all.notices.get(badge) == notice }

  // `recent` only lacks a notice that a whole card of later ones has crowded out,
  claim every badge, notice in @all.notices {
    @recent.get(badge) == notice or crowds_out(@last_trim, notice.serial, @carry)
  }

  // and it still has each of those, or a later one for the same badge.
  claim every badge, notice in @last_trim {
    @recent.has(badge) and notice.serial <= @recent[badge].serial
  }

pub fn Archive.new(carry: Size) -> Archive { Archive { carry } }

fn Archive.learn(edit self, badge: Badge, notice: Notice) {
  proved require if @all.notices.get(badge) is some(known) {
    known.is_no_later_than(notice) or notice.is_no_later_than(known)
  }

  claim @carry == old @carry
  claim @all.notices.get(badge)
    == if (old @all).notices.get(badge) is some(known) and notice.is_no_later_than(known) {
      known
    } else {
      notice
    }

  claim every other: Badge {
    other == badge or @all.notices.get(other) == (old @all).notices.get(other)
  }

  claim identical(@all.pins, old @all.pins)

  if not @all.learn(badge, notice) { return }
  notices.learn(edit @recent, badge, notice)

  // Otherwise the next tap or sync would have to sort all that had been loaded or revoked.
  if @recent.size > 2 * @carry { @trim_recent() }
}

// Takes in the log's entry for `serial`. It learns `notice` for that entry's badge, and follows a
// pin change unless its pin list is already as late.
pub fn Archive.record(edit self, log: [Signing], serial: Serial, notice: Notice) {
  proved require serial <= log.size
  proved require if @all.notices.get(log[serial - 1].badge) is some(known) {
    known.is_no_later_than(notice) or notice.is_no_later_than(known)
  }

  // The pin list has missed no earlier change.
  proved require is_made(log, @all.pins.value) and only_revokes(log, @all.pins.serial, serial - 1)
  claim is_made(log, @all.pins.value) and only_revokes(log, @all.pins.serial, serial)

  entry = log[serial - 1]
  @learn(entry.badge, notice)
  if entry.reason is :pin_change(change) and serial > @all.pins.serial {
    @all.advance_pins(entry.badge, change, serial)
    proof next_list_is_made(log, (old @all).pins.value, @all.pins.value)
  }
}

fn Archive.trim_recent(edit self) {
  claim identical(@all, old @all) and @carry == old @carry
  claim every badge, notice in @all.notices {
    @recent.has(badge) or crowds_out(@recent, notice.serial, @carry)
  }

  notices.trim(edit @recent, @carry)
  prove every serial: Serial {
    if crowds_out(@last_trim, serial, @carry) { crowds_out(@recent, serial, @carry) }
  } by {
    trim_still_crowds_out(old @recent, @recent, @last_trim, [], serial, @carry)
  }

  @last_trim = proof_only(@recent)
}

pub fn Archive.merge(edit self, source: Table) {
  proved require @all.agrees_with(source) and source.backs_its_pins()
  claim @all.is_merge_of(old @all, source) and @carry == old @carry

  for badge, notice in source.notices {
    invariant every other: Badge {
      @all.notices.get(other)
        == if _rest.has(other) {
          (old @all).notices.get(other)
        } else {
          newest(old @all, source, other)
        }
    }

    @learn(badge, notice)
  }

  @all.learn_pins(source.pins)
}

// Merges this table into a card's, which then keeps its pinned notices, and the latest of the rest
// (R4). This edits the archive only to trim `recent`, which changes no answer, and saves the next
// card from reading and sorting the same surplus notices.
pub fn Archive.write_to(edit self, edit carried: Table) {
  proved require @all.covers(carried) and @all.pin_count() <= pin_limit(@carry)
  claim carried.is_kept_of(@all, @carry)
  claim identical(@all, old @all) and @carry == old @carry

  @trim_recent()
  carried.merge(@recent, @all.pins)

  // The pinned notices take their places first, and the rest are trimmed to those that are left.
  places = @carry - @all.pin_count()
  carried.set_aside_pinned(@all)
  spec rest = carried
  carried.trim(places)
  proof trim_keeps_the_latest_rest(@all, @recent, rest, carried, places)
  carried.add_pinned(@all)
}

// ---- Why `recent` is enough

// Whatever else the whole table would have added to a card, the trim would have dropped.
proof fn trim_keeps_the_latest_rest(
  whole: Table,
  recent: Notices,
  before: Table,
  after: Table,
  places: Size,
) {
  require is_trim_of(after.notices, before.notices, places), whole.covers(before)
  require every badge in whole.pins.badges { not before.notices.has(badge) }
  require every badge, notice in recent {
    whole.notices.get(badge) == notice
      and (whole.is_pinned(badge) or before.notices.get(badge) == notice)
  }

  require every badge, notice in whole.notices {
    recent.has(badge) or crowds_out(recent, notice.serial, places + whole.pin_count())
  }

  claim every badge, notice in after.notices {
    not whole.is_pinned(badge) and whole.notices.get(badge) == notice
  }

  claim every badge, notice in whole.notices {
    whole.is_pinned(badge)
      or after.notices.has(badge)
      or crowds_out(after.notices, notice.serial, places)
  }

  prove every badge, notice in whole.notices {
    if not recent.has(badge) { crowds_out(after.notices, notice.serial, places) }
  } by {
    trim_still_crowds_out(
      before.notices,
      after.notices,
      recent,
      whole.pins.badges.keys(),
      notice.serial,
      places,
    )
  }

  // A stale notice is earlier than one that's crowded out, so the trim has dropped it.
  prove every badge, notice in after.notices { whole.notices.get(badge) == notice }
}

// If `before` and `spared` have a whole card of notices from `serial` on, a trim of `before` to
// the places that `spared` leaves keeps nothing earlier.
proof fn trim_still_crowds_out(
  before: Notices,
  after: Notices,
  full: Notices,
  spared: [Badge],
  serial: Serial,
  limit: Size,
) {
  require is_trim_of(after, before, limit)
  require full.size == limit + spared.size
  require every badge in spared { not before.has(badge) }
  require every badge, _ in full {
    spared.has(badge) or (before.has(badge) and serial <= before[badge].serial)
  }

  claim crowds_out(after, serial, limit)

  if every badge, _ in full { after.has(badge) or spared.has(badge) } {
    pigeonhole(full.keys(), badge => badge, after.keys() + spared)
  }
}

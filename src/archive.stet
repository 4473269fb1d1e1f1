// The table of a lock or the office, which keeps every badge (R4).
//
// A card keeps only pinned notices and the latest ones, so an archive keeps those apart, and a tap
// or a sync costs the same however many other badges there are. That gives the card what the whole
// table would, because the office gives a badge's later notice a higher serial: a notice that has
// dropped out of the latest N can never be among them again. But an unpin can bring an older pin
// back among the latest P, so all the pins are kept apart.
import ./notices { Badge, Notice, Serial, Table, pin_limit }

pub type Archive {
  pub readonly carry: Size,  // How many notices a card holds.
  pub readonly all: Table = Table.new(),
  pub readonly pinned: Table = Table.new(),
  recent: Table = Table.new(),
  last_trim: ProofOnly<Table> = proof_only(Table.new()),  // `recent`, as its last trim left it.
}
  // `pinned` is exactly the pinned part of `all`.
  claim every badge: Badge {
    @pinned.notices.get(badge) == if @all.is_pinned(badge) { @all.notices.get(badge) } else { none }
  }

  claim @pinned.notices.size == @all.pin_count()

  // A replayed card brings no stale notice into `recent`.
  claim every badge, notice in @recent.notices { @all.notices.get(badge) == notice }

  // `recent` only lacks a notice that a whole card of later ones has crowded out,
  claim every badge, notice in @all.notices {
    @recent.notices.get(badge) == notice or @last_trim.crowds_out(notice.serial, @carry)
  }

  // and it still has each of those, or a later one for the same badge.
  claim every badge, notice in @last_trim.notices {
    @recent.notices.has(badge) and notice.serial <= @recent.notices[badge].serial
  }

pub fn Archive.new(carry: Size) -> Archive { Archive { carry } }

pub fn Archive.learn(edit self, badge: Badge, notice: Notice) {
  proved require if @all.notices.get(badge) is some(known) {
    known.is_no_later_than(notice) or notice.is_no_later_than(known)
  }

  if not @all.learn(badge, notice) { return }
  @recent.learn(badge, notice)
  if notice.is_pinned { @pinned.learn(badge, notice) } else { @pinned.forget(badge) }

  // Otherwise the next tap or sync would have to sort all that had been loaded or revoked.
  if @recent.notices.size > 2 * @carry { @trim_recent() }
}

fn Archive.trim_recent(edit self) {
  claim identical(@all, old @all) and identical(@pinned, old @pinned) and @carry == old @carry
  claim every badge, notice in @all.notices {
    @recent.notices.has(badge) or @recent.crowds_out(notice.serial, @carry)
  }

  spec untrimmed = @recent
  @recent.trim(@carry)
  prove every serial: Serial {
    if @last_trim.crowds_out(serial, @carry) { @recent.crowds_out(serial, @carry) }
  } by {
    trim_still_crowds_out(untrimmed, @recent, @last_trim, serial, @carry)
  }

  @last_trim = proof_only(@recent)
}

pub fn Archive.merge(edit self, source: Table) {
  proved require @all.agrees_with(source)
  claim @all.is_merge_of(old @all, source) and @carry == old @carry

  for badge, notice in source.notices { @learn(badge, notice) }
}

// Merges this table into a card's, which then keeps its latest pins, and the latest of the rest
// (R4).
pub fn Archive.write_to(edit self, edit carried: Table) {
  proved require @all.covers(carried)
  claim carried.is_kept_of(@all, @carry) and carried.notices.size <= @carry
  claim identical(@all, old @all) and @carry == old @carry

  @trim_recent()

  // The pins come from this table and not the card, which may hold one that has been undone.
  var pins = Table.new()
  pins.merge(@pinned)
  pins.trim(pin_limit(@carry))

  carried.merge(@recent)
  for badge, _ in pins.notices { carried.forget(badge) }
  carried.trim(@carry - pins.notices.size)
  carried.merge(pins)
}

// If a table has a whole card of notices from `serial` on, a trim keeps nothing earlier.
proof fn trim_still_crowds_out(
  before: Table,
  after: Table,
  full: Table,
  serial: Serial,
  limit: Size,
) {
  require after.notices.size == min(limit, before.notices.size)
  require every badge, notice in after.notices { before.notices.get(badge) == notice }
  require every badge, notice in before.notices {
    after.notices.has(badge) or every _, kept in after.notices { notice.serial <= kept.serial }
  }

  require full.crowds_out(serial, limit)
  require every badge, _ in full.notices {
    before.notices.has(badge) and serial <= before.notices[badge].serial
  }

  claim after.crowds_out(serial, limit)

  pigeonhole(full.notices.keys(), badge => badge, before.notices.keys())
  if every badge, _ in full.notices { after.notices.has(badge) } {
    pigeonhole(full.notices.keys(), badge => badge, after.notices.keys())
  }
}

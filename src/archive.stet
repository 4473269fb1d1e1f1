// The table of a lock or the office, which keeps every badge (R4).
//
// A card keeps only the latest notices that it's offered, so an archive keeps those apart, and a
// tap or a sync costs the same however many badges there are. That gives the card what the whole
// table would, because the office gives a badge's later notice a higher serial: a notice that
// has dropped out of the latest N can never be among them again.
import ./notices { Badge, Notice, Serial, Table, newest }

pub type Archive {
  pub readonly carry: Size,  // How many notices a card holds.
  pub readonly all: Table = Table.new(),
  pub readonly pinned: Table = Table.new(),
  recent: Table = Table.new(),
  last_trim: ProofOnly<Table> = proof_only(Table.new()),  // `recent`, as its last trim left it.
}
  // `pinned` is exactly the pinned part of `all`.
  claim every badge: Badge {
    @pinned.notices.get(badge) == if @all.is_pinned(badge) { @all.notices.get(badge) } else { none }
  }

  claim @pinned.notices.size == @all.pin_count()

  // A replayed card brings no stale notice into `recent`.
  claim every badge, notice in @recent.notices { @all.notices.get(badge) == notice }

  // `recent` only lacks a notice that a whole card of later ones has crowded out,
  claim every badge, notice in @all.notices {
    @recent.notices.get(badge) == notice or @last_trim.crowds_out(notice.serial, @carry)
  }

  // and it still has each of those, or a later one for the same badge.
  claim every badge, notice in @last_trim.notices {
    @recent.notices.has(badge) and notice.serial <= @recent.notices[badge].serial
  }

pub fn Archive.new(carry: Size) -> Archive { Archive { carry } }

pub fn Archive.learn(edit self, badge: Badge, notice: Notice) {
  proved require if @all.notices.get(badge) is some(known) {
    known.is_no_later_than(notice) or notice.is_no_later_than(known)
  }

  if not @all.learn(badge, notice) { return }
  @recent.learn(badge, notice)
  if notice.is_pinned { @pinned.learn(badge, notice) } else { @pinned.forget(badge) }
}

pub fn Archive.merge(edit self, source: Table) {
  proved require @all.agrees_with(source)
  claim @all.is_merge_of(old @all, source) and @carry == old @carry

  for badge, notice in source.notices { @learn(badge, notice) }
}

// Merges this table into a card's, which then keeps its `carry` notices of highest serial (R4).
pub fn Archive.write_to(edit self, edit carried: Table) {
  proved require @all.agrees_with(carried)
  claim carried.is_latest_of(old carried, @all, @carry)
  claim identical(@all, old @all) and @carry == old @carry

  spec untrimmed = @recent
  @recent.trim(@carry)
  prove every serial: Serial {
    if @last_trim.crowds_out(serial, @carry) { @recent.crowds_out(serial, @carry) }
  } by {
    trim_still_crowds_out(untrimmed, @recent, @last_trim, serial, @carry)
  }

  @last_trim = proof_only(@recent)

  spec offered = carried
  carried.merge(@recent)
  spec merged = carried
  carried.trim(@carry)
  prove every serial: Serial {
    if @recent.crowds_out(serial, @carry) { carried.crowds_out(serial, @carry) }
  } by {
    trim_still_crowds_out(merged, carried, @recent, serial, @carry)
  }

  // Whatever the whole table would have added, the trim would have dropped.
  prove every badge: Badge {
    if newest(offered, @all, badge) is some(notice) {
      merged.notices.get(badge) == notice or carried.crowds_out(notice.serial, @carry)
    }
  }

  prove every badge, notice in merged.notices {
    newest(offered, @all, badge) is some(latest) and notice.is_no_later_than(latest)
  }

  prove every badge, notice in carried.notices { newest(offered, @all, badge) == notice }
}

// If a table has a whole card of notices from `serial` on, a trim keeps nothing earlier.
proof fn trim_still_crowds_out(
  before: Table,
  after: Table,
  full: Table,
  serial: Serial,
  limit: Size,
) {
  require after.notices.size == min(limit, before.notices.size)
  require every badge, notice in after.notices { before.notices.get(badge) == notice }
  require every badge, notice in before.notices {
    after.notices.has(badge) or every _, kept in after.notices { notice.serial <= kept.serial }
  }

  require full.crowds_out(serial, limit)
  require every badge, _ in full.notices {
    before.notices.has(badge) and serial <= before.notices[badge].serial
  }

  claim after.crowds_out(serial, limit)

  pigeonhole(full.notices.keys(), badge => badge, before.notices.keys())
  if every badge, _ in full.notices { after.notices.has(badge) } {
    pigeonhole(full.notices.keys(), badge => badge, after.notices.keys())
  }
}

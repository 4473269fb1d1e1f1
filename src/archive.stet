// The table of a lock or the office, which keeps every badge (R4).
//
// A card keeps only the latest notices that it's offered, so an archive keeps those apart, and a
// tap or a sync costs the same however many badges there are. That gives the card what the whole
// table would, because the office gives a badge's higher generation a higher serial: a notice that
// has dropped out of the latest N can never be among them again.
import ./notices { Badge, Notice, Table }

pub type Archive {
  pub readonly carry: Size,  // How many notices a card holds.
  pub readonly all: Table = Table.new(),
  recent: Table = Table.new(),
}

pub fn Archive.new(carry: Size) -> Archive { Archive { carry } }

pub fn Archive.learn(edit self, badge: Badge, notice: Notice) {
  @all.learn(badge, notice)
  @recent.learn(badge, notice)
}

pub fn Archive.merge(edit self, source: Table) {
  @all.merge(source)
  @recent.merge(source)
}

// Merges this table into a card's, which then keeps its `carry` notices of highest serial (R4).
pub fn Archive.write_to(edit self, edit carried: Table) {
  claim carried.notices.size <= @carry

  @recent.trim(@carry)
  carried.merge(@recent)
  carried.trim(@carry)
}

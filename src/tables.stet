// A table is the notices and the pin list that a card, a lock or the office holds. This has the
// spec's decide, merge and trim, and the text of `show`. What a card keeps is in tables/kept.stet.
part tables/kept

import ./notices { Badge, Generation, Grant, Notice, Notices, Serial, is_trim_of }
import ./pins { PinChange, PinList, pin_limit }

pub type Table {
  pub readonly notices: Notices = Map(),
  pub readonly pins: Frozen<PinList> = Frozen.of(PinList {}),  // Shared, to pass on cheaply.
}

pub fn Table.new() -> Table { Table {} }

// R1
pub fn Table.generation(self, badge: Badge) -> Generation {
  claim if @notices.has(badge) { result == @notices[badge].generation } else { result == 1 }

  @notices.get(badge)?.generation else 1
}

// ---- Decide

// P2
pub fn Table.allows(self, grant: Grant) -> Bool {
  claim result == (grant.generation >= @generation(grant.badge))

  if @notices.get(grant.badge) is some(notice) {
    grant.generation >= notice.generation
  } else {
    true
  }
}

// ---- Merge

// P1. The other table comes in its two parts, so that an archive can offer a card just its latest
// notices, with its whole pin list, and copy neither.
pub fn Table.merge(edit self, other_notices: Notices, other_pins: Frozen<PinList>) {
  spec source = Table { notices: other_notices, pins: other_pins }
  claim @is_merge_of(old self, source)
  claim every badge: Badge {
    @notices.has(badge) == ((old self).notices.has(badge) or source.notices.has(badge))
  }

  claim every badge: Badge {
    @generation(badge) == max((old self).generation(badge), source.generation(badge))
  }

  claim @notices.size <= (old self).notices.size + source.notices.size

  // A notice is kept whole, so that its serial stays with its generation.
  claim every badge, notice in @notices {
    (old self).notices.get(badge) == notice or source.notices.get(badge) == notice
  }

  // No merge lets in a grant that either table refuses, however stale the other one is.
  claim every grant: Grant {
    @allows(grant) == ((old self).allows(grant) and source.allows(grant))
  }

  for badge, notice in other_notices { @learn(badge, notice) }
  @learn_pins(other_pins)
}

// Returns false if the table's notice for the badge is as new already.
pub fn Table.learn(edit self, badge: Badge, notice: Notice) -> ignorable Bool {
  notices.learn(edit @notices, badge, notice)
}

// Keeps the later of the two pin lists (R2).
pub fn Table.learn_pins(edit self, other: Frozen<PinList>) {
  if other.serial > @pins.serial { @pins = other }
}

pub spec fn Table.is_merge_of(self, a: Table, b: Table) -> Bool {
  @pins == (if b.pins.serial > a.pins.serial { b.pins } else { a.pins })
    and every badge: Badge { @notices.get(badge) == newest(a, b, badge) }
}

// The notice that a merge of two tables keeps for a badge (R2).
pub spec fn newest(a: Table, b: Table, badge: Badge) -> Notice? {
  first = a.notices.get(badge) else return b.notices.get(badge)
  second = b.notices.get(badge) else return first
  if second.generation == first.generation and second.serial > first.serial { return second }
  if second.generation > first.generation { second } else { first }
}

// ---- Trim

// P3
pub fn Table.trim(edit self, limit: Size) {
  claim is_trim_of(@notices, old @notices, limit) and identical(@pins, old @pins)

  notices.trim(edit @notices, limit)
}

// ---- Pins

// R1
pub fn Table.is_pinned(self, badge: Badge) -> Bool { @pins.badges.has(badge) }

pub fn Table.pin_count(self) -> Size { @pins.badges.size }

// Makes the pin list that follows this one, by the change with this serial. Whether the change is
// allowed is for the office to say (R8).
pub fn Table.advance_pins(edit self, badge: Badge, change: PinChange, serial: Size) {
  claim @pins.serial == serial and identical(@notices, old @notices)
  claim every other: Badge {
    @is_pinned(other) == if other == badge { change is :pin } else { (old self).is_pinned(other) }
  }

  claim @pin_count()
    == (old self).pin_count() + Int(change is :pin) - Int((old self).is_pinned(badge))

  @pins.edit_value(pins => {
    match change {
      :pin => pins.badges.add(badge)
      :unpin => pins.badges.swap_remove(badge)
    }

    pins.serial = serial
  })
}

// Whether there's a notice for every badge on the pin list.
pub spec fn Table.backs_its_pins(self) -> Bool {
  every badge in @pins.badges { @notices.has(badge) }
}

// ---- The text of `show`

// Returns `B=G` pairs in byte order of badge, with `*` after a pinned one, or `-` if there are
// none.
pub fn Table.listing(self) -> Text {
  if @notices.is_empty() { return "-" }
  var entries = @notices.entry_list()
  entries.sort_with((a, b) => a.key < b.key)
  entries
    .map(entry => {
      "{entry.key}={entry.value.generation}{if @is_pinned(entry.key) { "*" } else { "" }}"
    })
    .join(" ")
}

// ---- How tables compare, for the proofs

// Whether this has no notices, and the pin list that the office began with.
pub spec fn Table.is_blank(self) -> Bool {
  @notices.is_empty() and @pins.serial == 0 and @pins.badges.is_empty()
}

// Whether the two have the same notices and the same pin list.
pub spec fn Table.is_copy_of(self, other: Table) -> Bool {
  @pins == other.pins and every badge: Badge { @notices.get(badge) == other.notices.get(badge) }
}

// Whether merging `other` into this table would add nothing.
pub spec fn Table.covers(self, other: Table) -> Bool {
  other.pins.is_no_later_than(@pins.value) and every badge, notice in other.notices {
    @notices.has(badge) and notice.is_no_later_than(@notices[badge])
  }
}

// Whether generations and serials put each badge's two notices in the same order, and serials tell
// the two pin lists apart.
pub spec fn Table.agrees_with(self, other: Table) -> Bool {
  (@pins.serial != other.pins.serial or @pins == other.pins) and every badge, ours in @notices {
    if other.notices.get(badge) is some(theirs) {
      ours.is_no_later_than(theirs) or theirs.is_no_later_than(ours)
    }
  }
}

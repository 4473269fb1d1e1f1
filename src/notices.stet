// Notices, which tell of revoked badges, and the grants that they revoke.

pub type Badge = Text
pub type Generation = Int where it >= 1
pub type Serial = Int where it >= 1

// A notice's badge is its key in a table.
pub data Notice { generation: Generation, serial: Serial }
pub data Grant { badge: Badge, generation: Generation }

pub spec fn Notice.is_no_later_than(self, other: Notice) -> Bool {
  self == other or (@generation <= other.generation and @serial < other.serial)
}

// Pin lists, which say whose notices a card must keep (R8).
import ./notices { Badge }

// The office's pinned badges, as the pin or unpin with this serial left them (R8). The empty list
// that the office began with has serial 0.
pub data PinList { serial: Size = 0, badges: Set<Badge> = Set() }

pub type PinChange = pin | unpin

// P, for a card that holds `carry` notices.
pub fn pin_limit(carry: Size) -> Size {
  claim 2 * result == carry or 2 * result == carry + 1

  carry.ceil_div(2)
}

pub spec fn PinList.is_no_later_than(self, other: PinList) -> Bool {
  self == other or @serial < other.serial
}

// The office's log of what it has signed, where a notice's entry is at index `serial - 1`. The
// functions here are for the proofs, and say what a log implies.
import ./notices { Badge, Notice }
import ./pins { PinChange, PinList }

// Why the office signed a notice. A revoke raises the badge, and a pin change makes a later pin
// list.
pub type Reason = revoke | pin_change(PinChange)
pub data Signing { badge: Badge, reason: Reason }

// How many times the log revokes this badge.
pub spec fn raises(log: [Signing], badge: Badge) -> Int {
  log.count(signing => signing.badge == badge and signing.reason is :revoke)
}

// Whether an office with this log signed the notice along the way.
pub spec fn is_signed(log: [Signing], badge: Badge, notice: Notice) -> Bool {
  notice.serial <= log.size
    and log[notice.serial - 1].badge == badge
    and notice.generation == 1 + raises(log[..notice.serial], badge)
}

// Whether the log's last pin or unpin of this badge is a pin.
spec fn leaves_pinned(log: [Signing], badge: Badge) -> Bool {
  last = log.last() else return false
  if last.badge == badge and last.reason is :pin_change(change) { return change is :pin }
  leaves_pinned(log[..log.size - 1], badge)
}

// Whether an office with this log had the pin list along the way.
pub spec fn is_made(log: [Signing], pins: PinList) -> Bool {
  pins.serial <= log.size
    and (pins.serial == 0 or log[pins.serial - 1].reason is not :revoke)
    and every badge: Badge {
      pins.badges.has(badge) == leaves_pinned(log[..pins.serial], badge)
    }
}

// Whether the office made no pin list after the first serial, up to the second.
pub spec fn only_revokes(log: [Signing], after: Int, up_to: Int) -> Bool {
  every at, signing in log { at < after or at >= up_to or signing.reason is :revoke }
}

// A list that the office made, changed by its next pin or unpin, is the next list that it made.
pub proof fn next_list_is_made(log: [Signing], before: PinList, after: PinList) {
  require is_made(log, before), before.serial < after.serial <= log.size
  require only_revokes(log, before.serial, after.serial - 1)
  require log[after.serial - 1].reason is not :revoke
  require every badge: Badge {
    after.badges.has(badge)
      == if badge == log[after.serial - 1].badge {
        log[after.serial - 1].reason is :pin_change(:pin)
      } else {
        before.badges.has(badge)
      }
  }

  claim is_made(log, after)
}

// A badge's generation never falls as its serial rises.
pub proof fn signed_in_order(log: [Signing], badge: Badge, first: Notice, second: Notice) {
  require is_signed(log, badge, first), is_signed(log, badge, second)
  require first.serial <= second.serial
  claim first.is_no_later_than(second)
}

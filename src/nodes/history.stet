// For the proofs: what the office has signed so far, and what follows for the locks and cards.
part of nodes

// ---- What one request adds

// Whether this is `before` with one new notice, which has the next serial, and with the pin list
// that's due.
pub spec fn Office.has_added(self, before: Office, badge: Badge, reason: Reason) -> Bool {
  (now, was) = (@known.all, before.known.all)
  notice = now.notices.get(badge) else return false
  @log == before.log + [Signing { badge, reason }]
    and notice.generation == was.generation(badge) + Int(reason is :revoke)
    and notice.serial == before.log.size + 1
    and (if reason is :revoke {
      now.pins == was.pins
    } else {
      now.pins.serial == notice.serial and now.is_pinned(badge) == (reason is :pin_change(:pin))
    })
    and every other: Badge {
      other == badge
        or (now.notices.get(other) == was.notices.get(other)
          and now.is_pinned(other) == was.is_pinned(other))
    }
}

// Whether all that the locks and cards got from `before` is still good with this office, which has
// made at most one more pin list. Every request to the office leaves it so.
pub spec fn Office.carries_on_from(self, before: Office) -> Bool {
  (every lock: Lock { not lock.follows(before) or lock.follows(self) })
    and (every held: Table { not before.has_signed(held) or @has_signed(held) })
    and @has_at_most_one_new_pin_list(before)
}

// Whether every pin list so far is one that `before` had made, or else the latest.
pub spec fn Office.has_at_most_one_new_pin_list(self, before: Office) -> Bool {
  every pins: PinList {
    not is_made(@log, pins) or is_made(before.log, pins) or pins == @known.all.pins.value
  }
}

// ---- Tables that the office has signed

// Whether the office signed each of the table's notices, and made its pin list.
pub spec fn Office.has_signed(self, held: Table) -> Bool {
  is_made(@log, held.pins.value)
    and held.backs_its_pins()
    and every badge, notice in held.notices { is_signed(@log, badge, notice) }
}

// Whether the lock knows only what this office signed, and still has all that its last load gave
// it.
pub spec fn Lock.follows(self, office: Office) -> Bool {
  office.has_signed(@known.all)
    and @loaded_serial <= office.log.size
    and only_revokes(office.log, @known.all.pins.serial, @loaded_serial)
    and every badge, notice in office.known.all.notices {
      notice.serial > @loaded_serial or @known.all.notices.get(badge) == notice
    }
}

proof fn merge_still_follows(office: Office, before: Lock, source: Table, after: Lock) {
  require before.follows(office), office.has_signed(source)
  require after.known.all.is_merge_of(before.known.all, source)
  require after.loaded_serial == before.loaded_serial
  claim after.follows(office)

  office_covers(office, source)
}

// Nobody is ahead of the office.
pub proof fn office_covers(office: Office, held: Table) {
  require office.has_signed(held)
  claim office.known.all.covers(held)
}

pub proof fn signed_tables_agree(office: Office, a: Table, b: Table) {
  require office.has_signed(a), office.has_signed(b)
  claim a.agrees_with(b)

  prove every badge, ours in a.notices {
    if b.notices.get(badge) is some(theirs) {
      ours.is_no_later_than(theirs) or theirs.is_no_later_than(ours)
    }
  } by {
    // Either table may hold the earlier notice.
    if ours.serial <= b.notices[badge].serial {
      signing.signed_in_order(office.log, badge, ours, b.notices[badge])
    } else {
      signing.signed_in_order(office.log, badge, b.notices[badge], ours)
    }
  }
}

// So a card's N notices of highest serial never depend on how a tie is broken.
pub proof fn serials_are_distinct(office: Office, a: Table, b: Table) {
  require office.has_signed(a), office.has_signed(b)
  claim every badge, ours in a.notices {
    every other, theirs in b.notices {
      ours.serial != theirs.serial or (badge == other and ours == theirs)
    }
  }
}

// ---- A badge that stays pinned, for P11

// Whether the badge has been on every pin list from the one with this serial on.
pub spec fn Office.has_kept_pinned(self, badge: Badge, since: Int) -> Bool {
  every pins: PinList {
    pins.serial < since or not is_made(@log, pins) or pins.badges.has(badge)
  }
}

pub proof fn pinned_on_latest_list(office: Office, badge: Badge) {
  require office.known.all.is_pinned(badge)
  claim office.has_kept_pinned(badge, office.known.all.pins.serial)
}

pub proof fn pinned_on_next_list(before: Office, after: Office, badge: Badge, since: Int) {
  require before.has_kept_pinned(badge, since),
    after.has_at_most_one_new_pin_list(before),
    after.known.all.is_pinned(badge)
  claim after.has_kept_pinned(badge, since)
}

// What a card keeps of a merge (R4), and the two steps that spare its pinned notices from a trim.
part of tables

// Whether this is what a card keeps of a merge that gave `whole` (R4): its pin list, all of its
// pinned notices, and as many of the latest of the rest as there's room for.
pub spec fn Table.is_kept_of(self, whole: Table, carry: Size) -> Bool {
  @pins == whole.pins
    and @notices.size <= carry
    and @has_pins_of(whole)
    and (every badge, notice in @notices { whole.notices.get(badge) == notice })
    and every badge, notice in whole.notices {
      @notices.has(badge)
        or (@notices.size == carry
          and every other, kept in @notices { @is_pinned(other) or notice.serial <= kept.serial })
    }
}

// Whether each badge that's pinned in `whole` is pinned here too, with the same notice (P6).
pub spec fn Table.has_pins_of(self, whole: Table) -> Bool {
  every badge in whole.pins.badges {
    @is_pinned(badge) and @notices.get(badge) == whole.notices.get(badge)
  }
}

// Removes the notices for the badges that are pinned in `whole`.
pub fn Table.set_aside_pinned(edit self, whole: Table) {
  claim identical(@pins, old @pins)
  claim every badge: Badge {
    @notices.get(badge) == if whole.is_pinned(badge) { none } else { (old @notices).get(badge) }
  }

  for badge in whole.pins.badges { @notices.swap_remove(badge) }
}

// Adds the notices that are pinned in `whole`, once this table's own have been set aside.
pub fn Table.add_pinned(edit self, whole: Table) {
  proved require whole.backs_its_pins()
  proved require every badge in whole.pins.badges { not @notices.has(badge) }
  claim identical(@pins, old @pins) and @notices.size == old @notices.size + whole.pin_count()
  claim every badge: Badge {
    @notices.get(badge)
      == if whole.is_pinned(badge) { whole.notices.get(badge) } else { (old @notices).get(badge) }
  }

  for badge in whole.pins.badges {
    invariant @notices.size + _rest.size() == old @notices.size + whole.pin_count()
    invariant every other: Badge {
      @notices.get(other)
        == if whole.is_pinned(other) and not _rest.has(other) {
          whole.notices.get(other)
        } else {
          (old @notices).get(other)
        }
    }

    @learn(badge, whole.notices[badge])
  }
}

// P7: however many pins there are, a card keeps each of the latest N - P notices in its merge.
pub proof fn pins_leave_room(kept: Table, whole: Table, carry: Size, badge: Badge, notice: Notice) {
  require kept.is_kept_of(whole, carry), whole.notices.get(badge) == notice
  require whole.pin_count() <= pin_limit(carry)
  require whole.badges_from(notice.serial).size <= carry - pin_limit(carry)
  claim kept.notices.get(badge) == notice

  // Otherwise this notice and the card's unpinned ones would be more than N - P.
  if not kept.notices.has(badge) {
    pigeonhole(
      kept.notices.keys() + [badge],
      each_badge => each_badge,
      whole.pins.badges.keys() + whole.badges_from(notice.serial),
    )
  }
}

// The badges whose notices are at least as late as `serial`.
spec fn Table.badges_from(self, serial: Serial) -> [Badge] {
  @notices.keys().filter(badge => @notices.get(badge) is some(notice) and notice.serial >= serial)
}

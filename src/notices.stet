// Tables of revocation notices, and the three things that are done with one: merge, decide and
// trim.

pub type Badge = Text
pub type Generation = Int where it >= 1
pub type Serial = Int where it >= 1

// A notice's badge is its key in a table.
pub data Notice { generation: Generation, serial: Serial, is_pinned: Bool = false }
pub data Grant { badge: Badge, generation: Generation }

pub type Table { pub readonly notices: Map<Badge, Notice> = Map() }

pub spec fn Notice.is_no_later_than(self, other: Notice) -> Bool {
  self == other or (@generation <= other.generation and @serial < other.serial)
}

// Whether generations and serials put each badge's two notices in the same order.
pub spec fn Table.agrees_with(self, other: Table) -> Bool {
  every badge, ours in @notices {
    if other.notices.get(badge) is some(theirs) {
      ours.is_no_later_than(theirs) or theirs.is_no_later_than(ours)
    }
  }
}

pub fn Table.new() -> Table { Table {} }

// R1
pub fn Table.generation(self, badge: Badge) -> Generation {
  claim if @notices.has(badge) { result == @notices[badge].generation } else { result == 1 }

  @notices.get(badge)?.generation else 1
}

// Decide (P2).
pub fn Table.allows(self, grant: Grant) -> Bool {
  claim result == (grant.generation >= @generation(grant.badge))

  if @notices.get(grant.badge) is some(notice) {
    grant.generation >= notice.generation
  } else {
    true
  }
}

// Stores a notice and returns true, unless the table's notice for that badge is as new already.
pub fn Table.learn(edit self, badge: Badge, notice: Notice) -> ignorable Bool {
  if @notices.get(badge) is some(known)
      and (known.generation, known.serial) >= (notice.generation, notice.serial) {
    return false
  }

  @notices[badge] = notice
  true
}

pub fn Table.forget(edit self, badge: Badge) { @notices.swap_remove(badge) }

// The notice that a merge of two tables keeps for a badge (R2).
pub spec fn newest(a: Table, b: Table, badge: Badge) -> Notice? {
  first = a.notices.get(badge) else return b.notices.get(badge)
  second = b.notices.get(badge) else return first
  if second.generation == first.generation and second.serial > first.serial { return second }
  if second.generation > first.generation { second } else { first }
}

pub spec fn Table.is_merge_of(self, a: Table, b: Table) -> Bool {
  every badge: Badge { @notices.get(badge) == newest(a, b, badge) }
}

// Merge (P1).
pub fn Table.merge(edit self, source: Table) {
  claim @is_merge_of(old self, source)
  claim every badge: Badge {
    @notices.has(badge) == ((old self).notices.has(badge) or source.notices.has(badge))
  }

  claim every badge: Badge {
    @generation(badge) == max((old self).generation(badge), source.generation(badge))
  }

  claim @notices.size <= (old self).notices.size + source.notices.size

  // A notice is kept whole, so that its serial stays with its generation.
  claim every badge, notice in @notices {
    (old self).notices.get(badge) == notice or source.notices.get(badge) == notice
  }

  // No merge lets in a grant that either table refuses, however stale the other one is.
  claim every grant: Grant {
    @allows(grant) == ((old self).allows(grant) and source.allows(grant))
  }

  for badge, notice in source.notices { @learn(badge, notice) }
}

// Whether this has the `limit` notices of highest serial in `before`, or all if there are fewer.
pub spec fn Table.is_trim_of(self, before: Table, limit: Size) -> Bool {
  @notices.size == min(limit, before.notices.size)
    and (every badge, notice in @notices { before.notices.get(badge) == notice })
    and every badge, notice in before.notices {
      @notices.has(badge) or @crowds_out(notice.serial, limit)
    }
}

// Trim (P3).
pub fn Table.trim(edit self, limit: Size) {
  claim @is_trim_of(old self, limit)

  if @notices.size <= limit { return }
  spec before = @notices
  oldest_first = @notices.entry_list().sorted_by(entry => entry.value.serial)
  proof permutation_distinct(oldest_first, before.entry_list(), entry => entry.key)
  prove oldest_first.all_distinct(entry => entry.key)
  prove every entry in oldest_first { before.get(entry.key) == entry.value }
  prove every badge, notice in before {
    any entry in oldest_first { entry.key == badge and entry.value == notice }
  }

  for at in 0..oldest_first.size - limit {
    invariant @notices.size == oldest_first.size - at
    invariant every i in 0..oldest_first.size { @notices.has(oldest_first[i].key) == (i >= at) }
    invariant every badge, notice in @notices { before.get(badge) == notice }

    @notices.swap_remove(oldest_first[at].key)
  }
}

// Whether the table is full, with notices that are all at least as late as `serial`.
pub spec fn Table.crowds_out(self, serial: Serial, limit: Int) -> Bool {
  @notices.size == limit and every _, kept in @notices { serial <= kept.serial }
}

// Whether merging `other` into this table would add nothing.
pub spec fn Table.covers(self, other: Table) -> Bool {
  every badge, notice in other.notices {
    @notices.has(badge) and notice.is_no_later_than(@notices[badge])
  }
}

// Whether this table has the `limit` pinned notices of highest serial in `whole`, or all of them if
// there are fewer.
pub spec fn Table.is_latest_pins_of(self, whole: Table, limit: Size) -> Bool {
  @notices.size <= limit
    and (every badge, notice in @notices {
      notice.is_pinned and whole.notices.get(badge) == notice
    })
    and every badge, notice in whole.notices {
      not notice.is_pinned or @notices.has(badge) or @crowds_out(notice.serial, limit)
    }
}

// The same, for the notices in `whole` that aren't among `pins`, whether they're pinned or not.
pub spec fn Table.is_latest_rest_of(self, whole: Table, pins: Table, limit: Size) -> Bool {
  @notices.size <= limit
    and (every badge, notice in @notices {
      not pins.notices.has(badge) and whole.notices.get(badge) == notice
    })
    and every badge, notice in whole.notices {
      pins.notices.has(badge) or @notices.has(badge) or @crowds_out(notice.serial, limit)
    }
}

// Whether this is what a card keeps of a merge that gave `whole` (R4).
pub spec fn Table.is_kept_of(self, whole: Table, carry: Size) -> Bool {
  @notices.size <= carry and any pins: Table, rest: Table {
    pins.is_latest_pins_of(whole, pin_limit(carry))
      and rest.is_latest_rest_of(whole, pins, carry - pins.notices.size)
      and @is_merge_of(rest, pins)
  }
}

// The badges whose notices are at least as late as `serial`.
spec fn Table.badges_from(self, serial: Serial) -> [Badge] {
  @notices.keys().filter(badge => @notices.get(badge) is some(notice) and notice.serial >= serial)
}

// P7: however many pins there are, a card keeps each of the latest N - P notices in its merge.
pub proof fn pins_leave_room(kept: Table, whole: Table, carry: Size, badge: Badge, notice: Notice) {
  require kept.is_kept_of(whole, carry), whole.notices.get(badge) == notice
  require whole.badges_from(notice.serial).size <= carry - pin_limit(carry)
  claim kept.notices.get(badge) == notice

  prove every pins: Table, rest: Table {
    if pins.is_latest_pins_of(whole, pin_limit(carry))
        and rest.is_latest_rest_of(whole, pins, carry - pins.notices.size) {
      pins.notices.has(badge) or rest.notices.has(badge)
    }
  } by {
    // Otherwise this notice and all of the rest would be more than N - P.
    if not pins.notices.has(badge) and not rest.notices.has(badge) {
      pigeonhole(
        rest.notices.keys() + [badge],
        each_badge => each_badge,
        whole.badges_from(notice.serial),
      )
    }
  }
}

pub fn Table.is_pinned(self, badge: Badge) -> Bool {
  @notices.get(badge) is some(notice) and notice.is_pinned
}

pub spec fn Table.has_pins_of(self, whole: Table) -> Bool {
  every badge, notice in whole.notices { not notice.is_pinned or @notices.get(badge) == notice }
}

pub spec fn Table.pin_count(self) -> Int { @notices.values().count(notice => notice.is_pinned) }

// P, for a card that holds `carry` notices.
pub fn pin_limit(carry: Size) -> Size {
  claim 2 * result == carry or 2 * result == carry + 1

  carry.ceil_div(2)
}

// Returns `B=G` pairs in byte order of badge, with `*` after a pinned one, or `-` if there are
// none.
pub fn Table.listing(self) -> Text {
  if @notices.is_empty() { return "-" }
  @notices.keys()
    .sorted()
    .map(badge => {
      notice = @notices[badge]
      "{badge}={notice.generation}{if notice.is_pinned { "*" } else { "" }}"
    })
    .join(" ")
}

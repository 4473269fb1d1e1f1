// Notices, which tell of revoked badges, and the grants that they revoke. This also has the two
// ways that a collection of notices changes: it learns one, or is trimmed to the latest.

pub type Badge = Text
pub type Generation = Int where it >= 1
pub type Serial = Int where it >= 1

pub data Grant { badge: Badge, generation: Generation }
pub data Notice { generation: Generation, serial: Serial }

// At most one notice for each badge.
pub type Notices = Map<Badge, Notice>

pub spec fn Notice.is_no_later_than(self, other: Notice) -> Bool {
  self == other or (@generation <= other.generation and @serial < other.serial)
}

// Stores a notice and returns true, unless the one held for that badge is as new already.
pub fn learn(edit held: Notices, badge: Badge, notice: Notice) -> ignorable Bool {
  if held.get(badge) is some(known)
      and (known.generation, known.serial) >= (notice.generation, notice.serial) {
    return false
  }

  held[badge] = notice
  true
}

// Keeps the `limit` notices of highest serial, or all if there are fewer.
pub fn trim(edit held: Notices, limit: Size) {
  claim is_trim_of(held, old held, limit)

  if held.size <= limit { return }
  spec before = held
  oldest_first = held.entry_list().sorted_by(entry => entry.value.serial)
  prove every badge, notice in before {
    any entry in oldest_first { entry.key == badge and entry.value == notice }
  }

  for at in 0..oldest_first.size - limit {
    invariant held.size == oldest_first.size - at
    invariant every i in 0..oldest_first.size { held.has(oldest_first[i].key) == (i >= at) }
    invariant every badge, notice in held { before.get(badge) == notice }

    held.swap_remove(oldest_first[at].key)
  }
}

// Whether `after` has the `limit` notices of highest serial in `before`, or all if there are fewer.
pub spec fn is_trim_of(after: Notices, before: Notices, limit: Size) -> Bool {
  after.size == min(limit, before.size)
    and (every badge, notice in after { before.get(badge) == notice })
    and every badge, notice in before {
      after.has(badge) or crowds_out(after, notice.serial, limit)
    }
}

// Whether there are `limit` notices, all at least as late as `serial`.
pub spec fn crowds_out(held: Notices, serial: Serial, limit: Int) -> Bool {
  held.size == limit and every _, kept in held { serial <= kept.serial }
}

// The office, which issues cards, and signs every notice and pin list (R1, R3, R8).
part of nodes

pub type Office {
  pub readonly known: Archive,
  log: List<Signing> = [],  // One for each notice so far, in order of serial.
}
  // The office's table holds the last notice that it signed for each badge, and nothing else.
  claim every badge: Badge { @known.all.generation(badge) == 1 + raises(@log, badge) }
  claim every badge, notice in @known.all.notices { is_signed(@log, badge, notice) }
  claim every at, signing in @log {
    @known.all.notices.has(signing.badge) and @known.all.notices[signing.badge].serial > at
  }

  // Only a badge that has been revoked has a notice.
  claim every _, notice in @known.all.notices { notice.generation > 1 }

  // Its pin list is the last that it made.
  claim is_made(@log, @known.all.pins.value)
    and only_revokes(@log, @known.all.pins.serial, @log.size)

  // All of its pins fit on a card.
  claim @known.all.pin_count() <= pin_limit(@known.carry)

// A generation here is the office's for the badge, after the request.
pub type Revocation = raised(Generation) | already(Generation) | future(Generation)
pub type Pinning = no_notice | already(Generation) | full | changed(Generation)

pub fn Office.new(carry: Size) -> Office {
  claim result.known.all.is_blank() and result.log.is_empty()

  Office { known: Archive.new(carry) }
}

pub fn Office.issue(self, badge: Badge) -> Card {
  claim result.grant.badge == badge and result.grant.generation == @known.all.generation(badge)
  claim result.carried.is_blank()

  Card { grant: Grant { badge, generation: @known.all.generation(badge) }, carried: Table.new() }
}

// R3
pub fn Office.revoke(edit self, badge: Badge, generation: Generation) -> Revocation {
  spec before = old @known.all
  claim match result {
    :raised(now) => generation == before.generation(badge) and now == generation + 1
    :already(now) => now == before.generation(badge) and generation < now
    :future(now) => now == before.generation(badge) and generation > now
  }

  claim if result is :raised(_) {
    @has_added(old self, badge, :revoke)
  } else {
    identical(self, old self)
  }

  claim @carries_on_from(old self)

  // A raise refuses all of the badge's grants so far, and nobody else's.
  claim every grant: Grant {
    if result is :raised(_) and grant.badge == badge and grant.generation <= generation {
      not @known.all.allows(grant)
    } else {
      @known.all.allows(grant) == before.allows(grant)
    }
  }

  current = @known.all.generation(badge)
  if generation < current { return :already(current) }
  if generation > current { return :future(current) }

  @sign(badge, :revoke)
  :raised(current + 1)
}

// Pins or unpins a badge's notice, if R8 allows it.
pub fn Office.change_pin(edit self, badge: Badge, change: PinChange) -> Pinning {
  spec before = old @known.all
  claim match result {
    :no_notice => not before.notices.has(badge)
    :already(now) => before.notices.has(badge)
      and before.is_pinned(badge) == (change is :pin)
      and now == before.generation(badge)
    :full => before.notices.has(badge)
      and change is :pin
      and not before.is_pinned(badge)
      and before.pin_count() == pin_limit(@known.carry)
    :changed(now) => before.notices.has(badge)
      and before.is_pinned(badge) != (change is :pin)
      and now == before.generation(badge)
      and (change is :unpin or before.pin_count() < pin_limit(@known.carry))
  }

  claim if result is :changed(_) {
    @has_added(old self, badge, :pin_change(change))
  } else {
    identical(self, old self)
  }

  claim @known.carry == old @known.carry
  claim @carries_on_from(old self)

  // P8
  claim every other: Badge { @known.all.generation(other) == before.generation(other) }

  notice = @known.all.notices.get(badge) else return :no_notice
  if @known.all.is_pinned(badge) == (change is :pin) { return :already(notice.generation) }
  if change is :pin and @known.all.pin_count() >= pin_limit(@known.carry) { return :full }

  @sign(badge, :pin_change(change))
  :changed(notice.generation)
}

// Logs a new notice for the badge, with the next serial, and stores it.
fn Office.sign(edit self, badge: Badge, reason: Reason) {
  proved require reason is :revoke or @known.all.notices.has(badge)
  proved require reason is not :pin_change(:pin) or @known.all.pin_count() < pin_limit(@known.carry)
  claim @has_added(old self, badge, reason) and @known.carry == old @known.carry
  claim @carries_on_from(old self)

  generation = @known.all.generation(badge) + Int(reason is :revoke)
  @log.push(Signing { badge, reason })
  @known.record(@log, @log.size, Notice { generation, serial: @log.size })
}

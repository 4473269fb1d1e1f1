// A lock, which learns from loads, mirrors and taps, and decides whether to open.
part of nodes

pub type Lock {
  pub readonly known: Archive,
  pub readonly is_down: Bool = false,
  loaded_serial: Size = 0,  // The office's last serial, when this lock was last loaded.
}
  // A lock never forgets a revocation.
  claim every method {
    every badge: Badge {
      @known.all.generation(badge) >= (old self).known.all.generation(badge)
    }
  }

pub type Verdict = open | deny | down

pub fn Lock.new(carry: Size) -> Lock {
  claim result.known.all.is_blank() and not result.is_down

  Lock { known: Archive.new(carry) }
}

pub fn Lock.crash(edit self) {
  claim identical(self, Lock { ..old self, is_down: true })

  @is_down = true
}

pub fn Lock.restart(edit self) {
  claim identical(self, Lock { ..old self, is_down: false })

  @is_down = false
}

// Returns false if the lock is down (R7).
pub fn Lock.load(edit self, office: Office) -> Bool {
  proved require @follows(office) and @known.carry == office.known.carry
  claim @follows(office)
  claim result == not old @is_down
  claim if result { @known.all.is_copy_of(office.known.all) }
  claim @is_down == old @is_down and @known.carry == old @known.carry
  claim if old @is_down { identical(self, old self) }

  if @is_down { return false }

  // The lock knows nothing that the office doesn't, so either way gives it the office's table.
  proof office_covers(office, @known.all)
  if office.log.size - @loaded_serial < office.known.all.notices.size {
    @replay_news(office)
  } else {
    @known = office.known
  }

  @loaded_serial = office.log.size
  true
}

// Records what the office has signed since the last load, which is quicker than a copy if there's
// little of it. The pin list catches up a change at a time, because if the lock shared the
// office's, the office's next pin would have to copy the whole list.
fn Lock.replay_news(edit self, office: Office) {
  proved require @follows(office)
  claim office.has_signed(@known.all) and @known.all.is_copy_of(office.known.all)
  claim @is_down == old @is_down and @known.carry == old @known.carry

  proof office_covers(office, @known.all)
  for at, entry in office.log[@loaded_serial..] {
    invariant office.has_signed(@known.all) and @known.carry == old @known.carry
    invariant office.known.all.covers(@known.all)
    invariant only_revokes(office.log, @known.all.pins.serial, @loaded_serial + at)
    invariant every badge, notice in office.known.all.notices {
      notice.serial > @loaded_serial + at or @known.all.notices.get(badge) == notice
    }

    @known.record(office.log, @loaded_serial + at + 1, office.known.all.notices[entry.badge])
  }
}

// Returns false if either lock is down (R7). This merges, since a plain copy would forget whatever
// only this lock had heard (R10).
pub fn Lock.mirror(edit self, source: Lock) -> Bool {
  proved require @known.all.agrees_with(source.known.all)
  claim result == not (old @is_down or source.is_down)
  claim if result {
    @known.all.is_merge_of(old @known.all, source.known.all)
  } else {
    identical(self, old self)
  }

  claim @is_down == old @is_down and @known.carry == old @known.carry
  claim every office: Office {
    if (old self).follows(office) and source.follows(office) { @follows(office) }
  }

  if @is_down or source.is_down { return false }
  @known.merge(source.known.all)
  true
}

// R5 to R7
pub fn Lock.tap(edit self, edit card: Card, ending: TapEnding) -> Verdict {
  proved require @known.all.agrees_with(card.carried) and card.carried.backs_its_pins()
  proved require max(@known.all.pin_count(), card.carried.pin_count()) <= pin_limit(@known.carry)
  claim (result is :down) == (old @is_down or ending is :crash)
  claim if result is not :down {
    (result is :open)
      == ((old self).known.all.allows(card.grant) and (old card).carried.allows(card.grant))
  }

  // However the tap ends, a running lock learns all that the card carried, and nothing else.
  claim if not old @is_down {
    @known.all.is_merge_of((old self).known.all, (old card).carried)
  }

  claim @is_down == (result is :down)
  claim if result is :deny { not @known.all.allows(card.grant) }
  claim if old @is_down { identical(self, old self) }
  claim if result is :down or ending is :lost { identical(card, old card) }
  claim if result is not :down and ending is :complete {
    @known.all.is_merge_of((old card).carried, @known.all)
      and card.carried.is_kept_of(@known.all, @known.carry)
  }

  claim card.grant == old card.grant
  claim every office: Office {
    if (old self).follows(office) and office.has_signed((old card).carried) {
      @follows(office) and office.has_signed(card.carried)
    }
  }

  if @is_down { return :down }
  @known.merge(card.carried)

  // This step keeps the last claim's proof quick.
  prove every office: Office {
    if (old self).follows(office) and office.has_signed(card.carried) { @follows(office) }
  } by {
    merge_still_follows(office, old self, card.carried, self)
  }

  if ending is :crash {
    @crash()
    return :down
  }

  verdict: Verdict = if @known.all.allows(card.grant) { :open } else { :deny }
  if ending is :complete { @known.write_to(edit card.carried) }
  verdict
}

// The office, cards and locks, and what passes between them.
import ./archive { Archive }
import ./events { TapEnding }
import ./notices { Badge, Generation, Grant, Notice, Table }

pub type Office { pub readonly known: Archive, last_serial: Size }
pub type Card { pub readonly grant: Grant, pub readonly carried: Table }
pub type Lock { pub readonly known: Archive, pub readonly is_down: Bool }

// Each case holds the office's generation for the badge, after the request.
pub type Revocation = raised(Generation) | already(Generation) | future(Generation)
pub type Verdict = open | deny | down

pub fn Office.new() -> Office { Office { known: Archive.new(), last_serial: 0 } }

pub fn Office.issue(self, badge: Badge) -> Card {
  Card { grant: Grant { badge, generation: @known.all.generation(badge) }, carried: Table.new() }
}

// R3
pub fn Office.revoke(edit self, badge: Badge, generation: Generation) -> Revocation {
  current = @known.all.generation(badge)
  if generation < current { return :already(current) }
  if generation > current { return :future(current) }

  @last_serial += 1
  @known.learn(badge, Notice { generation: current + 1, serial: @last_serial })
  :raised(current + 1)
}

pub fn Card.sync(edit self, edit office: Office, carry: Size) {
  office.known.write_to(edit @carried, carry)
}

pub fn Lock.new() -> Lock { Lock { known: Archive.new(), is_down: false } }
pub fn Lock.crash(edit self) { @is_down = true }
pub fn Lock.restart(edit self) { @is_down = false }

// Returns false if the lock is down (R7).
pub fn Lock.load(edit self, office: Office) -> Bool {
  if @is_down { return false }
  @known.merge(office.known.all)
  true
}

// R5 to R7
pub fn Lock.tap(edit self, edit card: Card, ending: TapEnding, carry: Size) -> Verdict {
  if @is_down { return :down }
  @known.merge(card.carried)
  if ending is :crash {
    @crash()
    return :down
  }

  verdict: Verdict = if @known.all.allows(card.grant) { :open } else { :deny }
  if ending is :complete { @known.write_to(edit card.carried, carry) }
  verdict
}

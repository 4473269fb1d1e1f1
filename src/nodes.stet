// The office, cards and locks, and what passes between them.
import ./events { TapEnding }
import ./notices { Badge, Generation, Grant, Notice, Table }

pub type Office { pub readonly known: Table, last_serial: Size }
pub type Card { pub readonly grant: Grant, pub readonly carried: Table }
pub type Lock { pub readonly known: Table, pub readonly is_down: Bool }

// Each case holds the office's generation for the badge, after the request.
pub type Revocation = raised(Generation) | already(Generation) | future(Generation)
pub type Verdict = open | deny | down

pub fn Office.new() -> Office { Office { known: Table.new(), last_serial: 0 } }

pub fn Office.issue(self, badge: Badge) -> Card {
  Card { grant: Grant { badge, generation: @known.generation(badge) }, carried: Table.new() }
}

// R3
pub fn Office.revoke(edit self, badge: Badge, generation: Generation) -> Revocation {
  current = @known.generation(badge)
  if generation < current { return :already(current) }
  if generation > current { return :future(current) }

  @last_serial += 1
  @known.learn(badge, Notice { generation: current + 1, serial: @last_serial })
  :raised(current + 1)
}

// R4
fn Card.receive(edit self, source: Table, carry: Size) {
  @carried.merge(source)
  @carried.trim(carry)
}

pub fn Card.sync(edit self, office: Office, carry: Size) { @receive(office.known, carry) }

pub fn Lock.new() -> Lock { Lock { known: Table.new(), is_down: false } }
pub fn Lock.crash(edit self) { @is_down = true }
pub fn Lock.restart(edit self) { @is_down = false }

// Returns false if the lock is down (R7).
pub fn Lock.load(edit self, office: Office) -> Bool {
  if @is_down { return false }
  @known.merge(office.known)
  true
}

// R5 to R7
pub fn Lock.tap(edit self, edit card: Card, ending: TapEnding, carry: Size) -> Verdict {
  if @is_down { return :down }
  @known.merge(card.carried)
  if ending is :crash {
    @crash()
    return :down
  }

  verdict: Verdict = if @known.allows(card.grant) { :open } else { :deny }
  if ending is :complete { card.receive(@known, carry) }
  verdict
}

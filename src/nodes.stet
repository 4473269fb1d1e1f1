// The office, cards and locks, and what passes between them.
import ./archive { Archive }
import ./events { TapEnding }
import ./notices { Badge, Generation, Grant, Notice, Table }

pub type Office {
  pub readonly known: Archive,
  revoked: List<Badge> = [],  // The badge of each notice so far, in order of serial.
}

pub type Card { pub readonly grant: Grant, pub readonly carried: Table }

pub type Lock {
  pub readonly known: Archive,
  pub readonly is_down: Bool = false,
  loaded_serial: Size = 0,  // The office's last serial, when this lock was last loaded.
}
  // A lock never forgets a revocation.
  claim every method {
    every badge: Badge {
      @known.all.generation(badge) >= (old self).known.all.generation(badge)
    }
  }

// Each case holds the office's generation for the badge, after the request.
pub type Revocation = raised(Generation) | already(Generation) | future(Generation)
pub type Verdict = open | deny | down

pub fn Office.new() -> Office { Office { known: Archive.new() } }

pub fn Office.issue(self, badge: Badge) -> Card {
  Card { grant: Grant { badge, generation: @known.all.generation(badge) }, carried: Table.new() }
}

// R3
pub fn Office.revoke(edit self, badge: Badge, generation: Generation) -> Revocation {
  current = @known.all.generation(badge)
  if generation < current { return :already(current) }
  if generation > current { return :future(current) }

  @revoked.push(badge)
  @known.learn(badge, Notice { generation: current + 1, serial: @revoked.size })
  :raised(current + 1)
}

// Returns a part of the office's table that has every notice whose serial is above `serial`.
fn Office.news_after(self, serial: Size) -> Table {
  badges = @revoked[serial..]

  // If a few badges were revoked many times, the whole table is less to read.
  if badges.size >= @known.all.notices.size { return @known.all }

  var news = Table.new()
  for badge in badges { news.learn(badge, @known.all.notices[badge]) }
  news
}

pub fn Card.sync(edit self, edit office: Office, carry: Size) {
  office.known.write_to(edit @carried, carry)
}

pub fn Lock.new() -> Lock { Lock { known: Archive.new() } }
pub fn Lock.crash(edit self) { @is_down = true }
pub fn Lock.restart(edit self) { @is_down = false }

// Returns false if the lock is down (R7).
pub fn Lock.load(edit self, office: Office) -> Bool {
  claim result == not old @is_down
  claim if old @is_down { identical(self, old self) }

  if @is_down { return false }

  // A lock forgets nothing, so it still has all that its last load gave it.
  @known.merge(office.news_after(@loaded_serial))
  @loaded_serial = office.revoked.size
  true
}

// R5 to R7
pub fn Lock.tap(edit self, edit card: Card, ending: TapEnding, carry: Size) -> Verdict {
  claim (result is :down) == (old @is_down or ending is :crash)
  claim if result is not :down {
    (result is :open)
      == ((old self).known.all.allows(card.grant) and (old card).carried.allows(card.grant))
  }

  claim if result is :deny { not @known.all.allows(card.grant) }
  claim if old @is_down { identical(self, old self) }
  claim if result is :down or ending is :lost { identical(card, old card) }
  claim card.grant == old card.grant

  if @is_down { return :down }
  @known.merge(card.carried)
  if ending is :crash {
    @crash()
    return :down
  }

  verdict: Verdict = if @known.all.allows(card.grant) { :open } else { :deny }
  if ending is :complete { @known.write_to(edit card.carried, carry) }
  verdict
}

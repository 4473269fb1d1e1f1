// Runs generated events on a small site, to check P4 and P5 and to compare it with a plain model.
import random
import ./events { TapEnding }
import ./notices { Grant }

// ---- Steps

// There are few of each, so that steps often meet.
type CardId = Int where 0 <= it <= 2
type LockId = Int where 0 <= it <= 1
type BadgeId = Int where 0 <= it <= 4
type Carry = Int where 1 <= it <= 5
type Miss = Int where -1 <= it <= 1

// A card's id stands for the card that was last issued or copied under it, so every step is valid.
type Step =
  | issue(CardId, BadgeId)
  | copy_card(CardId, CardId)
  | revoke(BadgeId)
  | revoke_near(BadgeId, Miss)
  | pin(BadgeId)
  | unpin(BadgeId)
  | sync(CardId)
  | load(LockId)
  | mirror(LockId, LockId)
  | tap(CardId, LockId, TapEnding)
  | crash(LockId)
  | restart(LockId)
  | behind(BadgeId)

// A long run draws each kind of step in proportion to its weight. Restarts outweigh crashes, so
// that the locks are usually running.
table StepKind | weight: Size {
  issue        | 1
  copy_card    | 1
  revoke       | 4
  pin          | 4
  unpin        | 4
  sync         | 2
  load         | 1
  mirror       | 3
  complete_tap | 4
  any_tap      | 3
  crash        | 1
  restart      | 3
  behind       | 1
}

fn random_step(edit rng: random.Rng, kinds: [StepKind]) -> Step {
  at = rng.weighted(kinds.map(kind => F64(kind.weight))) else panic("a run has some kind of step")
  (card, lock, badge) = (rng.below(3), rng.below(2), rng.below(5))
  match kinds[at] {
    :issue => :issue(card, badge)
    :copy_card => :copy_card(card, rng.below(3))
    :revoke => :revoke(badge)
    :pin => :pin(badge)
    :unpin => :unpin(badge)
    :sync => :sync(card)
    :load => :load(lock)
    :mirror => :mirror(lock, rng.below(2))
    :complete_tap => :tap(card, lock, :complete)
    :any_tap => :tap(card, lock, TapEnding.all[rng.below(3)])
    :crash => :crash(lock)
    :restart => :restart(lock)
    :behind => :behind(badge)
  }
}

// ---- The model

// The model is written from SPEC.md, and calls none of the program's code. Its table is a list of
// rows and a list of pinned badges, which counts the pins and unpins that it has been through.
data Row { badge: Int, generation: Int, serial: Int }
data ModelTable { rows: List<Row> = [], pinned: List<Int> = [], pin_changes: Int = 0 }
data ModelCard { name: Text, badge: Int, generation: Int, held: ModelTable = ModelTable {} }
data ModelLock { held: ModelTable = ModelTable {}, is_down: Bool = false }

data Model {
  carry: Carry,
  office: ModelTable = ModelTable {},
  serial: Int = 0,
  cards_made: Int = 0,
  cards: List<ModelCard>,
  locks: List<ModelLock> = [ModelLock {}, ModelLock {}],
}

fn generation_in(held: ModelTable, badge: Int) -> Int {
  held.rows.first_where(row => row.badge == badge)?.generation else 1
}

fn merged(a: ModelTable, b: ModelTable) -> ModelTable {
  rows = a.rows.filter(row => not b.rows.any(other => beats(other, row)))
    + b.rows.filter(row => not a.rows.any(other => other == row or beats(other, row)))
  later = if a.pin_changes >= b.pin_changes { a } else { b }
  ModelTable { ..later, rows }
}

fn beats(winner: Row, loser: Row) -> Bool {
  if winner.badge != loser.badge { return false }
  if winner.generation == loser.generation { return winner.serial > loser.serial }
  winner.generation > loser.generation
}

fn latest(rows: [Row], places: Int) -> List<Row> {
  rows.filter(row => rows.count(other => other.serial > row.serial) < places)
}

fn trimmed(held: ModelTable, carry: Int) -> ModelTable {
  pins = held.rows.filter(row => held.pinned.has(row.badge))
  rest = latest(held.rows.filter(row => not pins.has(row)), carry - pins.size)
  ModelTable { ..held, rows: pins + rest }
}

fn shown(held: ModelTable) -> Text {
  if held.rows.is_empty() { return "-" }
  held.rows
    .map(row => "b{row.badge}={row.generation}" + "*".repeat(Int(held.pinned.has(row.badge))))
    .sorted()
    .join(" ")
}

// Takes a step, and returns its line of input and the answer that's due.
fn Model.take_step(edit self, step: Step) -> (Text, Text) {
  match step {
    :issue(card, badge) => {
      generation = generation_in(@office, badge)
      @cards[card] = ModelCard { name: @new_card_name(), badge, generation }
      ("issue {@cards[card].name} b{badge}", "grant b{badge} {generation}")
    }
    :copy_card(from, to) => {
      original = @cards[from]
      @cards[to] = ModelCard { ..original, name: @new_card_name() }
      ("copy {original.name} {@cards[to].name}", "ok")
    }
    :revoke(badge) => @revoke(badge, generation_in(@office, badge))
    :revoke_near(badge, miss) => @revoke(badge, max(generation_in(@office, badge) + miss, 1))
    :pin(badge) => ("pin b{badge}", @pin(badge))
    :unpin(badge) => ("unpin b{badge}", @unpin(badge))
    :sync(card) => {
      @cards[card].held = trimmed(merged(@cards[card].held, @office), @carry)
      ("sync {@cards[card].name}", "ok")
    }
    :load(lock) => {
      if @locks[lock].is_down { return ("load d{lock}", "down") }
      @locks[lock].held = merged(@locks[lock].held, @office)
      ("load d{lock}", "ok")
    }
    :mirror(from, to) => {
      line = "mirror d{from} d{to}"
      if @locks[from].is_down or @locks[to].is_down { return (line, "down") }
      @locks[to].held = merged(@locks[from].held, @locks[to].held)
      (line, "ok")
    }
    :tap(card, lock, ending) => {
      last_word = if ending is :complete { "" } else { ending.name }
      answer = @tap(card, lock, ending)
      ("tap {@cards[card].name} d{lock} {last_word}", answer)
    }
    :crash(lock) => {
      @locks[lock].is_down = true
      ("crash d{lock}", "ok")
    }
    :restart(lock) => {
      @locks[lock].is_down = false
      ("restart d{lock}", "ok")
    }
    :behind(badge) => ("behind b{badge}", @behind(badge))
  }
}

fn Model.behind(self, badge: Int) -> Text {
  if not @office.rows.any(row => row.badge == badge) { return "none" }
  var count = 0, names = ""
  for id, lock in @locks {
    if generation_in(lock.held, badge) >= generation_in(@office, badge) { continue }
    count += 1
    names.add(" d{id}")
  }

  "{count}{names}"
}

fn Model.new_card_name(edit self) -> Text {
  @cards_made += 1
  "new{@cards_made}"
}

fn Model.revoke(edit self, badge: Int, asked: Int) -> (Text, Text) {
  line = "revoke b{badge} {asked}"
  current = generation_in(@office, badge)
  if asked < current { return (line, "already {current}") }
  if asked > current { return (line, "future {current}") }
  @store(badge, current + 1)
  (line, "raised {current + 1}")
}

fn Model.pin(edit self, badge: Int) -> Text {
  known = @office.rows.first_where(row => row.badge == badge) else return "none"
  if @office.pinned.has(badge) { return "already {known.generation}" }
  if 2 * @office.pinned.size >= @carry { return "full" }
  @store(badge, known.generation)
  @office.pinned.push(badge)
  @office.pin_changes += 1
  "pinned {known.generation}"
}

fn Model.unpin(edit self, badge: Int) -> Text {
  known = @office.rows.first_where(row => row.badge == badge) else return "none"
  if not @office.pinned.has(badge) { return "already {known.generation}" }
  @store(badge, known.generation)
  @office.pinned.retain(other => other != badge)
  @office.pin_changes += 1
  "unpinned {known.generation}"
}

fn Model.store(edit self, badge: Int, generation: Int) {
  @serial += 1
  @office.rows.retain(row => row.badge != badge)
  @office.rows.push(Row { badge, generation, serial: @serial })
}

fn Model.tap(edit self, card_id: CardId, lock_id: LockId, ending: TapEnding) -> Text {
  edit card = @cards[card_id]
  edit lock = @locks[lock_id]
  if lock.is_down { return "down" }
  lock.held = merged(lock.held, card.held)
  if ending is :crash {
    lock.is_down = true
    return "down"
  }

  if ending is not :lost { card.held = trimmed(merged(card.held, lock.held), @carry) }
  if card.generation >= generation_in(lock.held, card.badge) { "open" } else { "deny" }
}

// ---- The site against the model

fn Site.answer(edit self, line: Str) -> Text {
  @apply(events.parse(line) else panic("a test's line has words"))
}

// Returns a site and its model, each with two locks and three cards.
fn start(carry: Carry) -> (Site, Model) {
  var site = Site.new(carry)
  for line in ["lock d0", "lock d1", "issue c0 b0", "issue c1 b1", "issue c2 b2"] {
    _ = site.answer(line)
  }

  cards = List.filled_by(3, id => ModelCard { name: "c{id}", badge: id, generation: 1 })
  (site, Model { carry, cards })
}

fn expect_same_as_model(carry: Carry, steps: [Step]) {
  var (site, model) = start(carry)
  for step in steps {
    (line, answer) = model.take_step(step)
    expect site.answer(line) == answer
    expect site.answer("show office") == shown(model.office)
    for id, lock in model.locks { expect site.answer("show d{id}") == shown(lock.held) }
    for card in model.cards { expect site.answer("show {card.name}") == shown(card.held) }
  }
}

test "every answer and table is the model's" (carry: Carry, steps: List<Step>) {
  expect_same_as_model(carry, steps)
}

// Generated lists are short, and seldom have a card drop a notice that it meets again, or a lock
// miss an unpin. Some runs leave out mirrors or pins, so that dropped notices stay missing.
test "a long run agrees with the model" {
  carry = each(1..=4)
  left_out = each<List<StepKind>>([], [:mirror], [:pin, :unpin], [:mirror, :pin, :unpin])
  kinds = StepKind.all.filter(kind => not left_out.has(kind))
  var rng = random.new(u64(carry))
  expect_same_as_model(carry, List.filled_by(3000, _ => random_step(edit rng, kinds)))
}

// ---- Promises, in runs where the model only writes the lines

test "no door, however stale, changes a card that has the office's latest news" {
  carry = each(1..=4)
  var (site, model) = start(carry)
  var rng = random.new(u64(carry))
  for _ in 0..1000 {
    step = random_step(edit rng, StepKind.all)
    _ = site.answer(model.take_step(step).0)

    var round = copy site
    _ = round.answer("sync c0")
    synced = round.answer("show c0")
    for lock in ["d0", "d1"] {
      _ = round.answer("restart {lock}")
      _ = round.answer("tap c0 {lock}")
      expect round.answer("show c0") == synced
    }
  }
}

test "P4: a lock's generations never fall, or pass the office's" (carry: Carry, steps: List<Step>) {
  var (site, model) = start(carry)
  for step in steps {
    before = site.locks
    _ = site.answer(model.take_step(step).0)
    for name, lock in site.locks {
      for id in 0..=4 {
        badge = "b{id}"
        expect lock.known.all.generation(badge) >= before[name].known.all.generation(badge)
        expect lock.known.all.generation(badge) <= site.office.known.all.generation(badge)
      }
    }
  }
}

test "P5: a lock never opens for a grant that it has denied" (carry: Carry, steps: List<Step>) {
  var (site, model) = start(carry)
  var denied = Set<(Int, Grant)>()
  for step in steps {
    answer = site.answer(model.take_step(step).0)
    if step is :tap(card, lock, _) and answer == "deny" {
      denied.add((lock, site.cards[model.cards[card].name].grant))
    }

    // Replay every card that was ever made for a denied grant, on a copy of the site.
    for name, card in site.cards {
      for lock in 0..=1 {
        if not denied.has((lock, card.grant)) { continue }
        var replay = copy site
        _ = replay.answer("restart d{lock}")
        expect replay.answer("tap {name} d{lock}") == "deny"
      }
    }
  }
}

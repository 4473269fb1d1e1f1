// Whole runs with pins: the answers, what a card keeps, and how pin lists travel.
import server/scenarios { run_command }
import /src/main { expect_refusal, expect_session, with_tool }

// ---- The answers to pin and unpin (R8)

test "pin and unpin give the first answer that applies, and a revoke keeps a pin" with scenarios {
  expect_session("--carry 3", [
    ("pin ann", "none"),
    ("unpin ann", "none"),
    ("revoke ann 1", "raised 2"),
    ("revoke bob 1", "raised 2"),
    ("revoke cy 1", "raised 2"),
    ("unpin ann", "already 2"),
    ("pin ann", "pinned 2"),
    ("pin bob", "pinned 2"),
    ("pin bob", "already 2"),
    ("pin cy", "full"),
    ("pin dee", "none"),
    ("revoke bob 2", "raised 3"),
    ("show office", "ann=2* bob=3* cy=2"),
    ("unpin ann", "unpinned 2"),
    ("pin cy", "pinned 2"),
    ("revoke ann 2", "raised 3"),
    ("show office", "ann=3 bob=3* cy=2*"),
    ("issue c cy", "grant cy 2"),
  ])
}

test "pin takes one badge, which may be called office" with scenarios {
  input = "revoke office 1\npin office\nbehind office\npin office 2\nshow office\n"
  expect_refusal("", input, "raised 2\npinned 2\n0\n", "line 4: malformed")
}

// ---- What a card keeps (R4, P6, P7)

test "a pinned notice outlasts later revocations, and reaches a door" with scenarios {
  expect_session("--carry 2", [
    ("lock d", "ok"),
    ("issue s ann", "grant ann 1"),
    ("issue g guard", "grant guard 1"),
    ("revoke ann 1", "raised 2"),
    ("revoke bob 1", "raised 2"),
    ("revoke cy 1", "raised 2"),
    ("sync g", "ok"),
    ("show g", "bob=2 cy=2"),
    ("pin ann", "pinned 2"),
    ("revoke dee 1", "raised 2"),
    ("revoke eve 1", "raised 2"),
    ("sync g", "ok"),
    ("show g", "ann=2* eve=2"),
    ("behind ann", "1 d"),
    ("tap s d", "open"),
    ("tap g d", "open"),
    ("behind ann", "0"),
    ("tap s d", "deny"),
    ("show s", "ann=2* eve=2"),
    ("behind bob", "1 d"),
  ])
}

test "a card fills the places that pins leave with the latest of the rest" with scenarios {
  expect_session("--carry 4", [
    ("issue g guard", "grant guard 1"),
    ("revoke ann 1", "raised 2"),
    ("pin ann", "pinned 2"),
    ("revoke bob 1", "raised 2"),
    ("revoke cy 1", "raised 2"),
    ("revoke dee 1", "raised 2"),
    ("revoke eve 1", "raised 2"),
    ("sync g", "ok"),
    ("show g", "ann=2* cy=2 dee=2 eve=2"),
    ("unpin ann", "unpinned 2"),
    ("revoke fay 1", "raised 2"),
    ("sync g", "ok"),
    ("show g", "ann=2 dee=2 eve=2 fay=2"),
    ("pin ann", "pinned 2"),
    ("pin bob", "pinned 2"),
    ("pin cy", "full"),
    ("sync g", "ok"),
    ("show g", "ann=2* bob=2* eve=2 fay=2"),
  ])
}

test "64 leavers don't bury a pinned notice, and 32 pins leave room for 32 of them" with scenarios {
  var input = "issue c cy\n", kept = List<Text>()
  for badge in 100..133 { input.add("revoke {badge} 1\npin {badge}\n") }
  for badge in 200..264 { input.add("revoke {badge} 1\n") }
  for badge in 100..132 { kept.push("{badge}=2*") }
  for badge in 232..264 { kept.push("{badge}=2") }
  with_tool(() => {
    output = run_command("", input: input + "pin 132\nsync c\nshow c\n").stdout
    expect output.ends_with("\nfull\nok\n{kept.join(" ")}\n")
  })
}

test "the 33rd pin is refused, and a card then drops the oldest of the rest" with scenarios {
  var steps: List<(Text, Text)> = [("issue c cy", "grant cy 1")], kept = List<Text>()
  for badge in 100..=132 {
    steps.push(("revoke {badge} 1", "raised 2"))
    steps.push(("pin {badge}", if badge < 132 { "pinned 2" } else { "full" }))
  }

  for badge in 200..=232 { steps.push(("revoke {badge} 1", "raised 2")) }
  for badge in 100..=131 { kept.push("{badge}=2*") }
  for badge in 201..=232 { kept.push("{badge}=2") }
  steps.push(("sync c", "ok"))
  steps.push(("show c", kept.join(" ")))
  expect_session("", steps.map(((event, answer)) => (event[..], answer[..])))
}

// ---- The later pin list wins (R2, R8, P12)

test "a replayed card doesn't undo an unpin" with scenarios {
  expect_session("--carry 2", [
    ("lock d", "ok"),
    ("issue g guard", "grant guard 1"),
    ("revoke ann 1", "raised 2"),
    ("pin ann", "pinned 2"),
    ("sync g", "ok"),
    ("copy g old", "ok"),
    ("unpin ann", "unpinned 2"),
    ("revoke bob 1", "raised 2"),
    ("revoke cy 1", "raised 2"),
    ("load d", "ok"),
    ("show old", "ann=2*"),
    ("tap old d", "open"),
    ("show d", "ann=2 bob=2 cy=2"),
    ("show old", "bob=2 cy=2"),
    ("sync g", "ok"),
    ("show g", "bob=2 cy=2"),
  ])
}

test "a lock that missed an unpin learns of it from a card's pin list" with scenarios {
  expect_session("--carry 2", [
    ("lock d", "ok"),
    ("issue g guard", "grant guard 1"),
    ("issue h host", "grant host 1"),
    ("revoke ann 1", "raised 2"),
    ("revoke bob 1", "raised 2"),
    ("pin ann", "pinned 2"),
    ("load d", "ok"),
    ("unpin ann", "unpinned 2"),
    ("revoke cy 1", "raised 2"),
    ("pin bob", "pinned 2"),
    ("sync g", "ok"),
    ("show g", "bob=2* cy=2"),
    ("tap g d", "open"),
    ("show d", "ann=2 bob=2* cy=2"),
    ("show g", "bob=2* cy=2"),
    ("load d", "ok"),
    ("show d", "ann=2 bob=2* cy=2"),
  ])
}

test "an old card passes its pins on until it meets a later list, which it can't undo"
    with scenarios {
  expect_session("--carry 2", [
    ("lock a", "ok"),
    ("lock b", "ok"),
    ("issue g guard", "grant guard 1"),
    ("revoke ann 1", "raised 2"),
    ("pin ann", "pinned 2"),
    ("sync g", "ok"),
    ("copy g old", "ok"),
    ("unpin ann", "unpinned 2"),
    ("revoke bob 1", "raised 2"),
    ("revoke cy 1", "raised 2"),
    ("sync g", "ok"),
    ("tap g a", "open"),
    ("tap old a lost", "open"),
    ("show a", "ann=2 bob=2 cy=2"),
    ("show old", "ann=2*"),
    ("tap old b", "open"),
    ("show b", "ann=2*"),
    ("tap old a", "open"),
    ("show old", "bob=2 cy=2"),
    ("tap old b crash", "down"),
    ("show b", "ann=2 bob=2 cy=2"),
  ])
}

test "a lock that was down passes its old pins on, until a card brings a later list"
    with scenarios {
  expect_session("--carry 3", [
    ("lock a", "ok"),
    ("issue g guard", "grant guard 1"),
    ("issue h host", "grant host 1"),
    ("issue s ann", "grant ann 1"),
    ("revoke ann 1", "raised 2"),
    ("pin ann", "pinned 2"),
    ("load a", "ok"),
    ("crash a", "ok"),
    ("unpin ann", "unpinned 2"),
    ("revoke bob 1", "raised 2"),
    ("revoke cy 1", "raised 2"),
    ("revoke dee 1", "raised 2"),
    ("sync g", "ok"),
    ("tap g a", "down"),
    ("show a", "ann=2*"),
    ("restart a", "ok"),
    ("tap h a", "open"),
    ("show h", "ann=2*"),
    ("tap g a lost", "open"),
    ("show a", "ann=2 bob=2 cy=2 dee=2"),
    ("tap h a", "open"),
    ("show h", "bob=2 cy=2 dee=2"),
    ("tap s a", "deny"),
  ])
}

test "a pin list and a badge's notice are each merged by their own age" with scenarios {
  expect_session("--carry 1", [
    ("lock a", "ok"),
    ("lock b", "ok"),
    ("issue g guard", "grant guard 1"),
    ("revoke ann 1", "raised 2"),
    ("pin ann", "pinned 2"),
    ("load b", "ok"),
    ("unpin ann", "unpinned 2"),
    ("load a", "ok"),
    ("pin ann", "pinned 2"),
    ("revoke ann 2", "raised 3"),
    ("revoke bob 1", "raised 2"),
    ("sync g", "ok"),
    ("tap g a", "open"),
    ("show a", "ann=3*"),
    ("unpin ann", "unpinned 3"),
    ("pin bob", "pinned 2"),
    ("sync g", "ok"),
    ("tap g b", "open"),
    ("show b", "ann=2 bob=2*"),
    ("mirror a b", "ok"),
    ("show b", "ann=3 bob=2*"),
  ])
}

test "a load catches up with a pin list that a card has already moved on" with scenarios {
  expect_session("--carry 4", [
    ("lock d", "ok"),
    ("issue g guard", "grant guard 1"),
    ("revoke ann 1", "raised 2"),
    ("revoke bob 1", "raised 2"),
    ("revoke cy 1", "raised 2"),
    ("revoke di 1", "raised 2"),
    ("revoke ed 1", "raised 2"),
    ("pin ann", "pinned 2"),
    ("load d", "ok"),
    ("unpin ann", "unpinned 2"),
    ("pin bob", "pinned 2"),
    ("sync g", "ok"),
    ("tap g d lost", "open"),
    ("show d", "ann=2 bob=2* cy=2 di=2 ed=2"),
    ("unpin bob", "unpinned 2"),
    ("pin cy", "pinned 2"),
    ("load d", "ok"),
    ("show d", "ann=2 bob=2 cy=2* di=2 ed=2"),
    ("show g", "ann=2 bob=2* di=2 ed=2"),
    ("tap g d", "open"),
    ("show g", "ann=2 bob=2 cy=2* ed=2"),
  ])
}

test "a pin at the office changes no list that a lock or a card already has" with scenarios {
  expect_session("--carry 2", [
    ("lock d", "ok"),
    ("issue g guard", "grant guard 1"),
    ("revoke ann 1", "raised 2"),
    ("pin ann", "pinned 2"),
    ("unpin ann", "unpinned 2"),
    ("revoke bob 1", "raised 2"),
    ("pin bob", "pinned 2"),
    ("load d", "ok"),
    ("unpin bob", "unpinned 2"),
    ("pin ann", "pinned 2"),
    ("show d", "ann=2 bob=2*"),
    ("show office", "ann=2* bob=2"),
    ("tap g d", "open"),
    ("show g", "ann=2 bob=2*"),
    ("sync g", "ok"),
    ("show g", "ann=2* bob=2"),
    ("show d", "ann=2 bob=2*"),
  ])
}

// ---- A door that missed an unpin does no harm to a synced card (P11)

test "a later unpin doesn't bring back a pin that was undone" with scenarios {
  expect_session("--carry 2", [
    ("lock d", "ok"),
    ("issue g guard", "grant guard 1"),
    ("revoke ann 1", "raised 2"),
    ("revoke bob 1", "raised 2"),
    ("pin ann", "pinned 2"),
    ("load d", "ok"),
    ("unpin ann", "unpinned 2"),
    ("pin bob", "pinned 2"),
    ("revoke cy 1", "raised 2"),
    ("sync g", "ok"),
    ("tap g d", "open"),
    ("show d", "ann=2 bob=2* cy=2"),
    ("show g", "bob=2* cy=2"),
    ("unpin bob", "unpinned 2"),
    ("revoke dee 1", "raised 2"),
    ("sync g", "ok"),
    ("tap g d", "open"),
    ("show g", "bob=2 dee=2"),
  ])
}

test "an undone pin doesn't push a standing one off a card" with scenarios {
  expect_session("--carry 3", [
    ("lock a", "ok"),
    ("lock b", "ok"),
    ("issue s ann", "grant ann 1"),
    ("issue g guard", "grant guard 1"),
    ("revoke ann 1", "raised 2"),
    ("pin ann", "pinned 2"),
    ("revoke bob 1", "raised 2"),
    ("pin bob", "pinned 2"),
    ("load a", "ok"),
    ("unpin bob", "unpinned 2"),
    ("revoke cy 1", "raised 2"),
    ("pin cy", "pinned 2"),
    ("revoke x 1", "raised 2"),
    ("revoke y 1", "raised 2"),
    ("sync g", "ok"),
    ("tap g a", "open"),
    ("tap g b", "open"),
    ("tap s b", "deny"),
    ("show g", "ann=2* cy=2* y=2"),
    ("show a", "ann=2* bob=2 cy=2* y=2"),
  ])
}

test "an undone pin doesn't hold up a later revocation" with scenarios {
  expect_session("--carry 1", [
    ("lock a", "ok"),
    ("lock b", "ok"),
    ("issue g guard", "grant guard 1"),
    ("issue s bob", "grant bob 1"),
    ("revoke ann 1", "raised 2"),
    ("pin ann", "pinned 2"),
    ("load a", "ok"),
    ("unpin ann", "unpinned 2"),
    ("revoke bob 1", "raised 2"),
    ("sync g", "ok"),
    ("tap g a", "open"),
    ("tap g b", "open"),
    ("tap s b", "deny"),
    ("show g", "bob=2"),
    ("show a", "ann=2 bob=2"),
    ("issue t ann", "grant ann 2"),
    ("behind ann", "1 b"),
  ])
}

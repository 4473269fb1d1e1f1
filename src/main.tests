// These tests run the real main on a simulated machine.
import server/scenarios { CommandResult, run_command }

fn with_tool(scene: fn()) { scenarios.run(main, autostart: false, scene) }

// Each step is a line of input and its answer.
fn expect_session(arguments: Str, steps: [(Str, Str)]) {
  input = steps.map(((event, _)) => "{event}\n").join("")
  stdout = steps.map(((_, answer)) => "{answer}\n").join("")
  with_tool(() => {
    expect run_command(arguments, input: input) == CommandResult { stdout }
  })
}

fn expect_refusal(arguments: Str, input: Str, stdout: Str, message: Str) {
  expected = CommandResult { exit_code: 2, stdout, stderr: "{message}\n" }
  with_tool(() => { expect run_command(arguments, input: input) == expected })
}

test "a synced card brings a revocation to a door" with scenarios {
  expect_session("", [
    ("lock d", "ok"),
    ("issue a ann", "grant ann 1"),
    ("issue b bob", "grant bob 1"),
    ("revoke ann 1", "raised 2"),
    ("tap a d", "open"),
    ("sync b", "ok"),
    ("tap b d", "open"),
    ("tap a d", "deny"),
    ("show d", "ann=2"),
  ])
}

test "revoke answers raised, already or future" with scenarios {
  expect_session("", [
    ("show office", "-"),
    ("revoke ann 2", "future 1"),
    ("revoke ann 1", "raised 2"),
    ("revoke ann 1", "already 2"),
    ("revoke ann 2", "raised 3"),
    ("show office", "ann=3"),
  ])
}

test "a replayed copy and a crash undo nothing" with scenarios {
  expect_session("", [
    ("lock d", "ok"),
    ("revoke ann 1", "raised 2"),
    ("issue a ann", "grant ann 2"),
    ("sync a", "ok"),
    ("copy a old", "ok"),
    ("revoke ann 2", "raised 3"),
    ("load d", "ok"),
    ("crash d", "ok"),
    ("restart d", "ok"),
    ("tap old d", "deny"),
    ("show d", "ann=3"),
    ("show a", "ann=2"),
    ("issue fresh ann", "grant ann 3"),
    ("tap fresh d", "open"),
  ])
}

test "a denied card carries the notice on, unless the write is lost" with scenarios {
  expect_session("", [
    ("lock d", "ok"),
    ("lock e", "ok"),
    ("issue a ann", "grant ann 1"),
    ("revoke ann 1", "raised 2"),
    ("load d", "ok"),
    ("tap a d lost", "deny"),
    ("show a", "-"),
    ("tap a e", "open"),
    ("tap a d", "deny"),
    ("tap a e", "deny"),
    ("show e", "ann=2"),
  ])
}

test "a card keeps its highest serials" with scenarios {
  expect_session("--carry 1", [
    ("lock d", "ok"),
    ("issue c cy", "grant cy 1"),
    ("revoke bob 1", "raised 2"),
    ("sync c", "ok"),
    ("revoke ann 1", "raised 2"),
    ("tap c d", "open"),
    ("sync c", "ok"),
    ("show c", "ann=2"),
    ("tap c d", "open"),
    ("show d", "ann=2 bob=2"),
    ("show c", "ann=2"),
  ])
}

test "a lock that crashes in a tap keeps what it learned" with scenarios {
  expect_session("", [
    ("lock d", "ok"),
    ("issue a ann", "grant ann 1"),
    ("issue b bob", "grant bob 1"),
    ("revoke ann 1", "raised 2"),
    ("sync b", "ok"),
    ("tap b d crash", "down"),
    ("revoke bob 1", "raised 2"),
    ("load d", "down"),
    ("tap a d", "down"),
    ("show d", "ann=2"),
    ("show a", "-"),
    ("restart d", "ok"),
    ("tap a d", "deny"),
    ("tap b d", "open"),
  ])
}

test "pin and unpin give the first answer that applies, and a revoke keeps a pin" with scenarios {
  expect_session("--carry 3", [
    ("pin ann", "none"),
    ("unpin ann", "none"),
    ("revoke ann 1", "raised 2"),
    ("revoke bob 1", "raised 2"),
    ("revoke cy 1", "raised 2"),
    ("unpin ann", "already 2"),
    ("pin ann", "pinned 2"),
    ("pin bob", "pinned 2"),
    ("pin bob", "already 2"),
    ("pin cy", "full"),
    ("pin dee", "none"),
    ("revoke bob 2", "raised 3"),
    ("show office", "ann=2* bob=3* cy=2"),
    ("unpin ann", "unpinned 2"),
    ("pin cy", "pinned 2"),
    ("revoke ann 2", "raised 3"),
    ("show office", "ann=3 bob=3* cy=2*"),
    ("issue c cy", "grant cy 2"),
  ])
}

test "a replayed card doesn't undo an unpin" with scenarios {
  expect_session("--carry 2", [
    ("lock d", "ok"),
    ("issue g guard", "grant guard 1"),
    ("revoke ann 1", "raised 2"),
    ("pin ann", "pinned 2"),
    ("sync g", "ok"),
    ("copy g old", "ok"),
    ("unpin ann", "unpinned 2"),
    ("revoke bob 1", "raised 2"),
    ("revoke cy 1", "raised 2"),
    ("load d", "ok"),
    ("show old", "ann=2*"),
    ("tap old d", "open"),
    ("show d", "ann=2 bob=2 cy=2"),
    ("show old", "bob=2 cy=2"),
    ("sync g", "ok"),
    ("show g", "bob=2 cy=2"),
  ])
}

test "a lock that missed an unpin learns of it from a card's pin list" with scenarios {
  expect_session("--carry 2", [
    ("lock d", "ok"),
    ("issue g guard", "grant guard 1"),
    ("issue h host", "grant host 1"),
    ("revoke ann 1", "raised 2"),
    ("revoke bob 1", "raised 2"),
    ("pin ann", "pinned 2"),
    ("load d", "ok"),
    ("unpin ann", "unpinned 2"),
    ("revoke cy 1", "raised 2"),
    ("pin bob", "pinned 2"),
    ("sync g", "ok"),
    ("show g", "bob=2* cy=2"),
    ("tap g d", "open"),
    ("show d", "ann=2 bob=2* cy=2"),
    ("show g", "bob=2* cy=2"),
    ("load d", "ok"),
    ("show d", "ann=2 bob=2* cy=2"),
  ])
}

test "a pinned notice outlasts later revocations, and reaches a door" with scenarios {
  expect_session("--carry 2", [
    ("lock d", "ok"),
    ("issue s ann", "grant ann 1"),
    ("issue g guard", "grant guard 1"),
    ("revoke ann 1", "raised 2"),
    ("revoke bob 1", "raised 2"),
    ("revoke cy 1", "raised 2"),
    ("sync g", "ok"),
    ("show g", "bob=2 cy=2"),
    ("pin ann", "pinned 2"),
    ("revoke dee 1", "raised 2"),
    ("revoke eve 1", "raised 2"),
    ("sync g", "ok"),
    ("show g", "ann=2* eve=2"),
    ("behind ann", "1 d"),
    ("tap s d", "open"),
    ("tap g d", "open"),
    ("behind ann", "0"),
    ("tap s d", "deny"),
    ("show s", "ann=2* eve=2"),
    ("behind bob", "1 d"),
  ])
}

test "a card fills the places that pins leave with the latest of the rest" with scenarios {
  expect_session("--carry 4", [
    ("issue g guard", "grant guard 1"),
    ("revoke ann 1", "raised 2"),
    ("pin ann", "pinned 2"),
    ("revoke bob 1", "raised 2"),
    ("revoke cy 1", "raised 2"),
    ("revoke dee 1", "raised 2"),
    ("revoke eve 1", "raised 2"),
    ("sync g", "ok"),
    ("show g", "ann=2* cy=2 dee=2 eve=2"),
    ("unpin ann", "unpinned 2"),
    ("revoke fay 1", "raised 2"),
    ("sync g", "ok"),
    ("show g", "ann=2 dee=2 eve=2 fay=2"),
    ("pin ann", "pinned 2"),
    ("pin bob", "pinned 2"),
    ("pin cy", "full"),
    ("sync g", "ok"),
    ("show g", "ann=2* bob=2* eve=2 fay=2"),
  ])
}

test "a lock that lacks only a pin isn't behind" with scenarios {
  expect_session("--carry 1", [
    ("lock e", "ok"),
    ("lock d", "ok"),
    ("lock d-2", "ok"),
    ("issue g guard", "grant guard 1"),
    ("behind ann", "none"),
    ("revoke ann 1", "raised 2"),
    ("crash e", "ok"),
    ("behind ann", "3 d d-2 e"),
    ("load d-2", "ok"),
    ("pin ann", "pinned 2"),
    ("behind ann", "2 d e"),
    ("revoke bob 1", "raised 2"),
    ("sync g", "ok"),
    ("show g", "ann=2*"),
    ("tap g e", "down"),
    ("load e", "down"),
    ("tap g d crash", "down"),
    ("behind ann", "1 e"),
    ("show d", "ann=2*"),
    ("show d-2", "ann=2"),
    ("tap g d-2 lost", "open"),
    ("show d-2", "ann=2*"),
    ("restart e", "ok"),
    ("load e", "ok"),
    ("show e", "ann=2* bob=2"),
    ("behind ann", "0"),
    ("behind bob", "2 d d-2"),
  ])
}

test "a later unpin doesn't bring back a pin that was undone" with scenarios {
  expect_session("--carry 2", [
    ("lock d", "ok"),
    ("issue g guard", "grant guard 1"),
    ("revoke ann 1", "raised 2"),
    ("revoke bob 1", "raised 2"),
    ("pin ann", "pinned 2"),
    ("load d", "ok"),
    ("unpin ann", "unpinned 2"),
    ("pin bob", "pinned 2"),
    ("revoke cy 1", "raised 2"),
    ("sync g", "ok"),
    ("tap g d", "open"),
    ("show d", "ann=2 bob=2* cy=2"),
    ("show g", "bob=2* cy=2"),
    ("unpin bob", "unpinned 2"),
    ("revoke dee 1", "raised 2"),
    ("sync g", "ok"),
    ("tap g d", "open"),
    ("show g", "bob=2 dee=2"),
  ])
}

test "an undone pin doesn't push a standing one off a card" with scenarios {
  expect_session("--carry 3", [
    ("lock a", "ok"),
    ("lock b", "ok"),
    ("issue s ann", "grant ann 1"),
    ("issue g guard", "grant guard 1"),
    ("revoke ann 1", "raised 2"),
    ("pin ann", "pinned 2"),
    ("revoke bob 1", "raised 2"),
    ("pin bob", "pinned 2"),
    ("load a", "ok"),
    ("unpin bob", "unpinned 2"),
    ("revoke cy 1", "raised 2"),
    ("pin cy", "pinned 2"),
    ("revoke x 1", "raised 2"),
    ("revoke y 1", "raised 2"),
    ("sync g", "ok"),
    ("tap g a", "open"),
    ("tap g b", "open"),
    ("tap s b", "deny"),
    ("show g", "ann=2* cy=2* y=2"),
    ("show a", "ann=2* bob=2 cy=2* y=2"),
  ])
}

test "an undone pin doesn't hold up a later revocation" with scenarios {
  expect_session("--carry 1", [
    ("lock a", "ok"),
    ("lock b", "ok"),
    ("issue g guard", "grant guard 1"),
    ("issue s bob", "grant bob 1"),
    ("revoke ann 1", "raised 2"),
    ("pin ann", "pinned 2"),
    ("load a", "ok"),
    ("unpin ann", "unpinned 2"),
    ("revoke bob 1", "raised 2"),
    ("sync g", "ok"),
    ("tap g a", "open"),
    ("tap g b", "open"),
    ("tap s b", "deny"),
    ("show g", "bob=2"),
    ("show a", "ann=2 bob=2"),
    ("issue t ann", "grant ann 2"),
    ("behind ann", "1 b"),
  ])
}

test "an old card passes its pins on until it meets a later list, which it can't undo"
    with scenarios {
  expect_session("--carry 2", [
    ("lock a", "ok"),
    ("lock b", "ok"),
    ("issue g guard", "grant guard 1"),
    ("revoke ann 1", "raised 2"),
    ("pin ann", "pinned 2"),
    ("sync g", "ok"),
    ("copy g old", "ok"),
    ("unpin ann", "unpinned 2"),
    ("revoke bob 1", "raised 2"),
    ("revoke cy 1", "raised 2"),
    ("sync g", "ok"),
    ("tap g a", "open"),
    ("tap old a lost", "open"),
    ("show a", "ann=2 bob=2 cy=2"),
    ("show old", "ann=2*"),
    ("tap old b", "open"),
    ("show b", "ann=2*"),
    ("tap old a", "open"),
    ("show old", "bob=2 cy=2"),
    ("tap old b crash", "down"),
    ("show b", "ann=2 bob=2 cy=2"),
  ])
}

test "a lock that was down passes its old pins on, until a card brings a later list"
    with scenarios {
  expect_session("--carry 3", [
    ("lock a", "ok"),
    ("issue g guard", "grant guard 1"),
    ("issue h host", "grant host 1"),
    ("issue s ann", "grant ann 1"),
    ("revoke ann 1", "raised 2"),
    ("pin ann", "pinned 2"),
    ("load a", "ok"),
    ("crash a", "ok"),
    ("unpin ann", "unpinned 2"),
    ("revoke bob 1", "raised 2"),
    ("revoke cy 1", "raised 2"),
    ("revoke dee 1", "raised 2"),
    ("sync g", "ok"),
    ("tap g a", "down"),
    ("show a", "ann=2*"),
    ("restart a", "ok"),
    ("tap h a", "open"),
    ("show h", "ann=2*"),
    ("tap g a lost", "open"),
    ("show a", "ann=2 bob=2 cy=2 dee=2"),
    ("tap h a", "open"),
    ("show h", "bob=2 cy=2 dee=2"),
    ("tap s a", "deny"),
  ])
}

test "a pin list and a badge's notice are each merged by their own age" with scenarios {
  expect_session("--carry 1", [
    ("lock a", "ok"),
    ("lock b", "ok"),
    ("issue g guard", "grant guard 1"),
    ("revoke ann 1", "raised 2"),
    ("pin ann", "pinned 2"),
    ("load b", "ok"),
    ("unpin ann", "unpinned 2"),
    ("load a", "ok"),
    ("pin ann", "pinned 2"),
    ("revoke ann 2", "raised 3"),
    ("revoke bob 1", "raised 2"),
    ("sync g", "ok"),
    ("tap g a", "open"),
    ("show a", "ann=3*"),
    ("unpin ann", "unpinned 3"),
    ("pin bob", "pinned 2"),
    ("sync g", "ok"),
    ("tap g b", "open"),
    ("show b", "ann=2 bob=2*"),
    ("mirror a b", "ok"),
    ("show b", "ann=3 bob=2*"),
  ])
}

test "64 leavers don't bury a pinned notice, and 32 pins leave room for 32 of them" with scenarios {
  var input = "issue c cy\n", kept = List<Text>()
  for badge in 100..133 { input.add("revoke {badge} 1\npin {badge}\n") }
  for badge in 200..264 { input.add("revoke {badge} 1\n") }
  for badge in 100..132 { kept.push("{badge}=2*") }
  for badge in 232..264 { kept.push("{badge}=2") }
  with_tool(() => {
    output = run_command("", input: input + "pin 132\nsync c\nshow c\n").stdout
    expect output.ends_with("\nfull\nok\n{kept.join(" ")}\n")
  })
}

test "pin takes one badge, which may be called office" with scenarios {
  input = "revoke office 1\npin office\nbehind office\npin office 2\nshow office\n"
  expect_refusal("", input, "raised 2\npinned 2\n0\n", "line 4: malformed")
}

test "behind lists the locks, running or down, that lack the office's generation" with scenarios {
  expect_session("", [
    ("behind ann", "none"),
    ("lock west", "ok"),
    ("lock d0", "ok"),
    ("lock d-2", "ok"),
    ("lock d", "ok"),
    ("issue g guard", "grant guard 1"),
    ("behind ann", "none"),
    ("revoke ann 1", "raised 2"),
    ("crash d0", "ok"),
    ("behind ann", "4 d d-2 d0 west"),
    ("load d", "ok"),
    ("behind ann", "3 d-2 d0 west"),
    ("revoke ann 2", "raised 3"),
    ("sync g", "ok"),
    ("tap g west crash", "down"),
    ("behind ann", "3 d d-2 d0"),
    ("behind west", "none"),
  ])
}

test "behind answers none for a badge that was never revoked, even with no locks" with scenarios {
  expect_session("", [
    ("behind ann", "none"),
    ("lock a", "ok"),
    ("issue s ann", "grant ann 1"),
    ("behind ann", "none"),
    ("revoke ann 2", "future 1"),
    ("behind ann", "none"),
    ("revoke ann 1", "raised 2"),
    ("behind anne", "none"),
    ("behind ann", "1 a"),
    ("tap s a", "open"),
    ("load a", "ok"),
    ("behind ann", "0"),
    ("behind anne", "none"),
  ])
}

test "a mirror brings a new door the notices that cards no longer carry" with scenarios {
  expect_session("--carry 1", [
    ("lock east", "ok"),
    ("issue s ann", "grant ann 1"),
    ("revoke ann 1", "raised 2"),
    ("revoke bob 1", "raised 2"),
    ("revoke cy 1", "raised 2"),
    ("load east", "ok"),
    ("lock west", "ok"),
    ("tap s west", "open"),
    ("behind ann", "1 west"),
    ("mirror east west", "ok"),
    ("show west", "ann=2 bob=2 cy=2"),
    ("show east", "ann=2 bob=2 cy=2"),
    ("show s", "-"),
    ("behind ann", "0"),
    ("tap s west", "deny"),
    ("show s", "cy=2"),
    ("issue n ann", "grant ann 2"),
    ("tap n west", "open"),
  ])
}

test "a mirror keeps each notice's serial and pin" with scenarios {
  expect_session("--carry 2", [
    ("lock east", "ok"),
    ("lock west", "ok"),
    ("issue g guard", "grant guard 1"),
    ("revoke dee 1", "raised 2"),
    ("pin dee", "pinned 2"),
    ("revoke cy 1", "raised 2"),
    ("revoke ann 1", "raised 2"),
    ("revoke bob 1", "raised 2"),
    ("load east", "ok"),
    ("mirror east west", "ok"),
    ("show west", "ann=2 bob=2 cy=2 dee=2*"),
    ("tap g west", "open"),
    ("show g", "bob=2 dee=2*"),
  ])
}

test "a mirror updates a door in service once, and makes no link" with scenarios {
  expect_session("", [
    ("lock east", "ok"),
    ("lock west", "ok"),
    ("revoke ann 1", "raised 2"),
    ("pin ann", "pinned 2"),
    ("revoke bob 1", "raised 2"),
    ("load west", "ok"),
    ("unpin ann", "unpinned 2"),
    ("revoke bob 2", "raised 3"),
    ("revoke cy 1", "raised 2"),
    ("load east", "ok"),
    ("revoke dee 1", "raised 2"),
    ("show west", "ann=2* bob=2"),
    ("mirror east west", "ok"),
    ("show west", "ann=2 bob=3 cy=2"),
    ("behind dee", "2 east west"),
    ("load west", "ok"),
    ("show west", "ann=2 bob=3 cy=2 dee=2"),
    ("show east", "ann=2 bob=3 cy=2"),
    ("revoke eve 1", "raised 2"),
    ("load east", "ok"),
    ("behind eve", "1 west"),
  ])
}

test "a mirror does nothing if either lock is down" with scenarios {
  expect_session("", [
    ("lock east", "ok"),
    ("lock west", "ok"),
    ("revoke ann 1", "raised 2"),
    ("load east", "ok"),
    ("crash east", "ok"),
    ("mirror east west", "down"),
    ("mirror east east", "down"),
    ("show west", "-"),
    ("restart east", "ok"),
    ("crash west", "ok"),
    ("mirror east west", "down"),
    ("show west", "-"),
    ("restart west", "ok"),
    ("mirror east east", "ok"),
    ("show east", "ann=2"),
    ("mirror east west", "ok"),
    ("crash west", "ok"),
    ("show west", "ann=2"),
  ])
}

test "a mirror takes exactly two locks" with scenarios {
  expect_refusal(
    "",
    "lock east\nlock west\nmirror east west\nshow west\nissue c ann\ncrash east\nmirror east c\n",
    "ok\nok\nok\n-\ngrant ann 1\nok\n",
    "line 7: unknown",
  )
  expect_refusal("", "lock west\nmirror office west\n", "ok\n", "line 2: unknown")
  expect_refusal(
    "",
    "lock east\nlock west\nmirror east west lost\n",
    "ok\nok\n",
    "line 3: malformed",
  )
}

test "a mirror doesn't let back in a card that the door has denied" with scenarios {
  expect_session("", [
    ("lock east", "ok"),
    ("lock west", "ok"),
    ("issue b bob", "grant bob 1"),
    ("revoke ann 1", "raised 2"),
    ("issue a ann", "grant ann 2"),
    ("load east", "ok"),
    ("revoke ann 2", "raised 3"),
    ("revoke bob 1", "raised 2"),
    ("load west", "ok"),
    ("tap a west lost", "deny"),
    ("tap b west lost", "deny"),
    ("mirror east west", "ok"),
    ("show west", "ann=3 bob=2"),
    ("show east", "ann=2"),
    ("tap a west lost", "deny"),
    ("tap b west lost", "deny"),
  ])
}

test "a mirror adds to what only the door had heard" with scenarios {
  expect_session("--carry 1", [
    ("lock east", "ok"),
    ("lock west", "ok"),
    ("issue g guard", "grant guard 1"),
    ("revoke ann 1", "raised 2"),
    ("load east", "ok"),
    ("revoke bob 1", "raised 2"),
    ("sync g", "ok"),
    ("tap g west", "open"),
    ("mirror east west", "ok"),
    ("show west", "ann=2 bob=2"),
    ("show east", "ann=2"),
  ])
}

test "a mirror keeps the later pin list, whichever lock had it" with scenarios {
  expect_session("--carry 2", [
    ("lock east", "ok"),
    ("lock west", "ok"),
    ("issue g guard", "grant guard 1"),
    ("revoke ann 1", "raised 2"),
    ("pin ann", "pinned 2"),
    ("load east", "ok"),
    ("unpin ann", "unpinned 2"),
    ("revoke bob 1", "raised 2"),
    ("pin bob", "pinned 2"),
    ("revoke cy 1", "raised 2"),
    ("sync g", "ok"),
    ("tap g west", "open"),
    ("mirror east west", "ok"),
    ("show west", "ann=2 bob=2* cy=2"),
    ("show east", "ann=2*"),
    ("mirror west east", "ok"),
    ("show east", "ann=2 bob=2* cy=2"),
  ])
}

test "a mirror doesn't let an old card undo an unpin" with scenarios {
  expect_session("", [
    ("lock east", "ok"),
    ("lock west", "ok"),
    ("issue old guard", "grant guard 1"),
    ("revoke ann 1", "raised 2"),
    ("load east", "ok"),
    ("pin ann", "pinned 2"),
    ("sync old", "ok"),
    ("unpin ann", "unpinned 2"),
    ("load west", "ok"),
    ("mirror east west", "ok"),
    ("tap old west", "open"),
    ("show west", "ann=2"),
  ])
}

test "empty input prints nothing" with scenarios { expect_session("", []) }

test "an unknown node stops the run, and blank lines are counted" with scenarios {
  expect_refusal("", "lock d\n\ntap ghost d\nshow d\n", "ok\n", "line 3: unknown")
}

test "a leading zero is malformed" with scenarios {
  expect_refusal("", "revoke ann 01\n", "", "line 1: malformed")
}

test "locks and cards share a namespace" with scenarios {
  expect_refusal("", "lock d\nissue d ann\n", "ok\n", "line 2: exists")
}

test "a card can't hold 0 notices" with scenarios { expect_refusal("--carry 0", "", "", "usage") }

test "any other arguments are refused before the first event" with scenarios {
  arguments = each(
    "--carry",
    "--carry 01",
    "--carry +1",
    "--carry ''",
    "--carry 1000000000",
    "--carry=1",
    "--carry 1 --carry 1",
    "--carry 1 1",
    "1 --carry",
    "--",
    "--cary 1",
    "--help",
    "1",
  )
  expect_refusal(arguments, "lock d\n", "", "usage")
}

test "a card holds 64 notices unless --carry says otherwise" with scenarios {
  (arguments, first_kept) =
    each(("", 101), ("--carry 10", 155), ("--carry 65", 100), ("--carry 999999999", 100))
  var input = "issue c cy\n", kept = List<Text>()
  for badge in 100..165 { input.add("revoke {badge} 1\n") }
  for badge in first_kept..165 { kept.push("{badge}=2") }
  with_tool(() => {
    output = run_command(arguments, input: input + "sync c\nshow c\n").stdout
    expect output.lines().last() == kept.join(" ")
  })
}

test "the last LF is optional" with scenarios {
  with_tool(() => {
    expect run_command("", input: " \nlock d\nshow d") == CommandResult { stdout: "ok\n-\n" }
  })
}

test "a CR isn't part of a line's end" with scenarios {
  expect_refusal("", "lock d\nshow d\r\n", "ok\n", "line 2: malformed")
}

test "a byte-order mark, a tab or a CR is part of a word, even on the first line" with scenarios {
  expect_refusal("", each("\u{feff}lock d\n", "\t\n", "\r\n", "lock d\r"), "", "line 1: malformed")
}

test "lines of spaces are counted, and so is a last line with no LF" with scenarios {
  expect_refusal("", "  \n".repeat(999) + "lock", "", "line 1000: malformed")
}

test "a badge may have the name of a node" with scenarios {
  expect_session("", [
    ("lock d", "ok"),
    ("issue c office", "grant office 1"),
    ("revoke office 1", "raised 2"),
    ("revoke d 1", "raised 2"),
    ("load d", "ok"),
    ("tap c d", "deny"),
    ("show office", "d=2 office=2"),
  ])
}

test "a bad event gets the first word that applies" with scenarios {
  (event, word) = each(
    ("tap ghost d late", "malformed"),
    ("issue d Ann", "malformed"),
    ("mirror ghost D", "malformed"),
    ("copy ghost d", "unknown"),
    ("copy d c", "unknown"),
    ("tap ghost d", "unknown"),
    ("tap d c", "unknown"),
    ("tap c ghost", "unknown"),
    ("tap c office", "unknown"),
    ("sync d", "unknown"),
    ("load c", "unknown"),
    ("sync office", "unknown"),
    ("load office", "unknown"),
    ("mirror d ghost", "unknown"),
    ("mirror ghost d", "unknown"),
    ("mirror ghost ghost", "unknown"),
    ("mirror c d", "unknown"),
    ("mirror c c", "unknown"),
    ("mirror d office", "unknown"),
    ("crash c", "unknown"),
    ("restart c", "unknown"),
    ("show ann", "unknown"),
    ("lock office", "exists"),
    ("lock c", "exists"),
    ("lock d", "exists"),
    ("issue c ann", "exists"),
    ("issue office ann", "exists"),
    ("copy c c", "exists"),
    ("copy c d", "exists"),
    ("copy c office", "exists"),
  )
  input = "lock d\ncrash d\nissue c ann\n{event}\nshow d\n"
  expect_refusal("", input, "ok\nok\ngrant ann 1\n", "line 4: {word}")
}

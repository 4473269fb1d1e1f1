// Whole runs in which one lock is mirrored to another.
import server/scenarios
import /src/main { expect_refusal, expect_session }

// ---- What a mirror copies (R10, P10)

test "a mirror brings a new door the notices that cards no longer carry" with scenarios {
  expect_session("--carry 1", [
    ("lock east", "ok"),
    ("issue s ann", "grant ann 1"),
    ("revoke ann 1", "raised 2"),
    ("revoke bob 1", "raised 2"),
    ("revoke cy 1", "raised 2"),
    ("load east", "ok"),
    ("lock west", "ok"),
    ("tap s west", "open"),
    ("behind ann", "1 west"),
    ("mirror east west", "ok"),
    ("show west", "ann=2 bob=2 cy=2"),
    ("show east", "ann=2 bob=2 cy=2"),
    ("show s", "-"),
    ("behind ann", "0"),
    ("tap s west", "deny"),
    ("show s", "cy=2"),
    ("issue n ann", "grant ann 2"),
    ("tap n west", "open"),
  ])
}

test "a mirror keeps each notice's serial and pin" with scenarios {
  expect_session("--carry 2", [
    ("lock east", "ok"),
    ("lock west", "ok"),
    ("issue g guard", "grant guard 1"),
    ("revoke dee 1", "raised 2"),
    ("pin dee", "pinned 2"),
    ("revoke cy 1", "raised 2"),
    ("revoke ann 1", "raised 2"),
    ("revoke bob 1", "raised 2"),
    ("load east", "ok"),
    ("mirror east west", "ok"),
    ("show west", "ann=2 bob=2 cy=2 dee=2*"),
    ("tap g west", "open"),
    ("show g", "bob=2 dee=2*"),
  ])
}

test "a mirror updates a door in service once, and makes no link" with scenarios {
  expect_session("", [
    ("lock east", "ok"),
    ("lock west", "ok"),
    ("revoke ann 1", "raised 2"),
    ("pin ann", "pinned 2"),
    ("revoke bob 1", "raised 2"),
    ("load west", "ok"),
    ("unpin ann", "unpinned 2"),
    ("revoke bob 2", "raised 3"),
    ("revoke cy 1", "raised 2"),
    ("load east", "ok"),
    ("revoke dee 1", "raised 2"),
    ("show west", "ann=2* bob=2"),
    ("mirror east west", "ok"),
    ("show west", "ann=2 bob=3 cy=2"),
    ("behind dee", "2 east west"),
    ("load west", "ok"),
    ("show west", "ann=2 bob=3 cy=2 dee=2"),
    ("show east", "ann=2 bob=3 cy=2"),
    ("revoke eve 1", "raised 2"),
    ("load east", "ok"),
    ("behind eve", "1 west"),
  ])
}

// ---- What its target keeps (R10, P5, P12)

test "a mirror doesn't let back in a card that the door has denied" with scenarios {
  expect_session("", [
    ("lock east", "ok"),
    ("lock west", "ok"),
    ("issue b bob", "grant bob 1"),
    ("revoke ann 1", "raised 2"),
    ("issue a ann", "grant ann 2"),
    ("load east", "ok"),
    ("revoke ann 2", "raised 3"),
    ("revoke bob 1", "raised 2"),
    ("load west", "ok"),
    ("tap a west lost", "deny"),
    ("tap b west lost", "deny"),
    ("mirror east west", "ok"),
    ("show west", "ann=3 bob=2"),
    ("show east", "ann=2"),
    ("tap a west lost", "deny"),
    ("tap b west lost", "deny"),
  ])
}

test "a mirror never lowers a generation, and the other way round it raises one" with scenarios {
  expect_session("", [
    ("lock east", "ok"),
    ("lock west", "ok"),
    ("revoke ann 1", "raised 2"),
    ("issue a ann", "grant ann 2"),
    ("load east", "ok"),
    ("revoke ann 2", "raised 3"),
    ("load west", "ok"),
    ("tap a west lost", "deny"),
    ("mirror east west", "ok"),
    ("show west", "ann=3"),
    ("tap a west lost", "deny"),
    ("tap a east lost", "open"),
    ("behind ann", "1 east"),
    ("mirror west east", "ok"),
    ("tap a east lost", "deny"),
    ("behind ann", "0"),
  ])
}

test "a mirror adds to what only the door had heard" with scenarios {
  expect_session("--carry 1", [
    ("lock east", "ok"),
    ("lock west", "ok"),
    ("issue g guard", "grant guard 1"),
    ("revoke ann 1", "raised 2"),
    ("load east", "ok"),
    ("revoke bob 1", "raised 2"),
    ("sync g", "ok"),
    ("tap g west", "open"),
    ("mirror east west", "ok"),
    ("show west", "ann=2 bob=2"),
    ("show east", "ann=2"),
  ])
}

test "a mirror keeps the later pin list, whichever lock had it" with scenarios {
  expect_session("--carry 2", [
    ("lock east", "ok"),
    ("lock west", "ok"),
    ("issue g guard", "grant guard 1"),
    ("revoke ann 1", "raised 2"),
    ("pin ann", "pinned 2"),
    ("load east", "ok"),
    ("unpin ann", "unpinned 2"),
    ("revoke bob 1", "raised 2"),
    ("pin bob", "pinned 2"),
    ("revoke cy 1", "raised 2"),
    ("sync g", "ok"),
    ("tap g west", "open"),
    ("mirror east west", "ok"),
    ("show west", "ann=2 bob=2* cy=2"),
    ("show east", "ann=2*"),
    ("mirror west east", "ok"),
    ("show east", "ann=2 bob=2* cy=2"),
  ])
}

test "a mirror doesn't let an old card undo an unpin" with scenarios {
  expect_session("", [
    ("lock east", "ok"),
    ("lock west", "ok"),
    ("issue old guard", "grant guard 1"),
    ("revoke ann 1", "raised 2"),
    ("load east", "ok"),
    ("pin ann", "pinned 2"),
    ("sync old", "ok"),
    ("unpin ann", "unpinned 2"),
    ("load west", "ok"),
    ("mirror east west", "ok"),
    ("tap old west", "open"),
    ("show west", "ann=2"),
  ])
}

// ---- When there's no mirror (R7)

test "a mirror does nothing if either lock is down" with scenarios {
  expect_session("", [
    ("lock east", "ok"),
    ("lock west", "ok"),
    ("revoke ann 1", "raised 2"),
    ("load east", "ok"),
    ("crash east", "ok"),
    ("mirror east west", "down"),
    ("mirror east east", "down"),
    ("show west", "-"),
    ("restart east", "ok"),
    ("crash west", "ok"),
    ("mirror east west", "down"),
    ("show west", "-"),
    ("restart west", "ok"),
    ("mirror east east", "ok"),
    ("show east", "ann=2"),
    ("mirror east west", "ok"),
    ("crash west", "ok"),
    ("show west", "ann=2"),
  ])
}

test "a mirror takes exactly two locks" with scenarios {
  expect_refusal(
    "",
    "lock east\nlock west\nmirror east west\nshow west\nissue c ann\ncrash east\nmirror east c\n",
    "ok\nok\nok\n-\ngrant ann 1\nok\n",
    "line 7: unknown",
  )
  expect_refusal("", "lock west\nmirror office west\n", "ok\n", "line 2: unknown")
  expect_refusal(
    "",
    "lock east\nlock west\nmirror east west lost\n",
    "ok\nok\n",
    "line 3: malformed",
  )
}

// Whole runs in which revocations travel by syncs, taps and loads, with no pins (R1 to R7).
import server/scenarios
import /src/main { expect_session }

test "revoke answers raised, already or future" with scenarios {
  expect_session("", [
    ("show office", "-"),
    ("revoke ann 2", "future 1"),
    ("revoke ann 1", "raised 2"),
    ("revoke ann 1", "already 2"),
    ("revoke ann 2", "raised 3"),
    ("show office", "ann=3"),
  ])
}

test "a synced card brings a revocation to a door" with scenarios {
  expect_session("", [
    ("lock d", "ok"),
    ("issue a ann", "grant ann 1"),
    ("issue b bob", "grant bob 1"),
    ("revoke ann 1", "raised 2"),
    ("tap a d", "open"),
    ("sync b", "ok"),
    ("tap b d", "open"),
    ("tap a d", "deny"),
    ("show d", "ann=2"),
  ])
}

test "a denied card carries the notice on, unless the write is lost" with scenarios {
  expect_session("", [
    ("lock d", "ok"),
    ("lock e", "ok"),
    ("issue a ann", "grant ann 1"),
    ("revoke ann 1", "raised 2"),
    ("load d", "ok"),
    ("tap a d lost", "deny"),
    ("show a", "-"),
    ("tap a e", "open"),
    ("tap a d", "deny"),
    ("tap a e", "deny"),
    ("show e", "ann=2"),
  ])
}

test "a card keeps its highest serials" with scenarios {
  expect_session("--carry 1", [
    ("lock d", "ok"),
    ("issue c cy", "grant cy 1"),
    ("revoke bob 1", "raised 2"),
    ("sync c", "ok"),
    ("revoke ann 1", "raised 2"),
    ("tap c d", "open"),
    ("sync c", "ok"),
    ("show c", "ann=2"),
    ("tap c d", "open"),
    ("show d", "ann=2 bob=2"),
    ("show c", "ann=2"),
  ])
}

test "a replayed copy and a crash undo nothing" with scenarios {
  expect_session("", [
    ("lock d", "ok"),
    ("revoke ann 1", "raised 2"),
    ("issue a ann", "grant ann 2"),
    ("sync a", "ok"),
    ("copy a old", "ok"),
    ("revoke ann 2", "raised 3"),
    ("load d", "ok"),
    ("crash d", "ok"),
    ("restart d", "ok"),
    ("tap old d", "deny"),
    ("show d", "ann=3"),
    ("show a", "ann=2"),
    ("issue fresh ann", "grant ann 3"),
    ("tap fresh d", "open"),
  ])
}

test "a lock that crashes in a tap keeps what it learned" with scenarios {
  expect_session("", [
    ("lock d", "ok"),
    ("issue a ann", "grant ann 1"),
    ("issue b bob", "grant bob 1"),
    ("revoke ann 1", "raised 2"),
    ("sync b", "ok"),
    ("tap b d crash", "down"),
    ("revoke bob 1", "raised 2"),
    ("load d", "down"),
    ("tap a d", "down"),
    ("show d", "ann=2"),
    ("show a", "-"),
    ("restart d", "ok"),
    ("tap a d", "deny"),
    ("tap b d", "open"),
  ])
}

// Whole runs that ask which locks are behind (R9, P13).
import server/scenarios
import /src/main { expect_session }

test "behind lists the locks, running or down, that lack the office's generation" with scenarios {
  expect_session("", [
    ("behind ann", "none"),
    ("lock west", "ok"),
    ("lock d0", "ok"),
    ("lock d-2", "ok"),
    ("lock d", "ok"),
    ("issue g guard", "grant guard 1"),
    ("behind ann", "none"),
    ("revoke ann 1", "raised 2"),
    ("crash d0", "ok"),
    ("behind ann", "4 d d-2 d0 west"),
    ("load d", "ok"),
    ("behind ann", "3 d-2 d0 west"),
    ("revoke ann 2", "raised 3"),
    ("sync g", "ok"),
    ("tap g west crash", "down"),
    ("behind ann", "3 d d-2 d0"),
    ("behind west", "none"),
  ])
}

test "behind answers none for a badge that was never revoked, even with no locks" with scenarios {
  expect_session("", [
    ("behind ann", "none"),
    ("lock a", "ok"),
    ("issue s ann", "grant ann 1"),
    ("behind ann", "none"),
    ("revoke ann 2", "future 1"),
    ("behind ann", "none"),
    ("revoke ann 1", "raised 2"),
    ("behind anne", "none"),
    ("behind ann", "1 a"),
    ("tap s a", "open"),
    ("load a", "ok"),
    ("behind ann", "0"),
    ("behind anne", "none"),
  ])
}

test "a lock that lacks only a pin isn't behind" with scenarios {
  expect_session("--carry 1", [
    ("lock e", "ok"),
    ("lock d", "ok"),
    ("lock d-2", "ok"),
    ("issue g guard", "grant guard 1"),
    ("behind ann", "none"),
    ("revoke ann 1", "raised 2"),
    ("crash e", "ok"),
    ("behind ann", "3 d d-2 e"),
    ("load d-2", "ok"),
    ("pin ann", "pinned 2"),
    ("behind ann", "2 d e"),
    ("revoke bob 1", "raised 2"),
    ("sync g", "ok"),
    ("show g", "ann=2*"),
    ("tap g e", "down"),
    ("load e", "down"),
    ("tap g d crash", "down"),
    ("behind ann", "1 e"),
    ("show d", "ann=2*"),
    ("show d-2", "ann=2"),
    ("tap g d-2 lost", "open"),
    ("show d-2", "ann=2*"),
    ("restart e", "ok"),
    ("load e", "ok"),
    ("show e", "ann=2* bob=2"),
    ("behind ann", "0"),
    ("behind bob", "2 d d-2"),
  ])
}

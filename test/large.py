#!/usr/bin/env python3
# Runs each kind of event 100,000 times on a site with as many badges. It takes a few seconds, and
# would pass its time limit if a tap, a sync or a load read a whole table.
import os
import subprocess

COUNT = 100_000
steps = [("lock loaded", "ok"), ("lock tapped", "ok"), ("issue guard guard", "grant guard 1")]
for i in range(COUNT):
    steps += [
        (f"issue c{i} b{i}", f"grant b{i} 1"),
        (f"copy c{i} old{i}", "ok"),
        (f"tap c{i} tapped lost", "open"),
        (f"revoke b{i} 1", "raised 2"),
        ("crash loaded", "ok"),
        ("restart loaded", "ok"),
        ("load loaded", "ok"),
        ("sync guard", "ok"),
        ("tap guard tapped", "open"),
        (f"tap old{i} tapped lost", "deny"),
    ]


def listing(ids):
    return " ".join(f"{badge}=2" for badge in sorted(f"b{i}" for i in ids))


steps += [(f"show {node}", listing(range(COUNT))) for node in ("office", "loaded", "tapped")]
steps += [("show" + " " * 10_000_000 + "guard", listing(range(COUNT - 64, COUNT)))]


def expect_session(arguments, steps):
    events = "".join(f"{event}\n" for event, _ in steps)
    command = [os.environ["PROGRAM"], *arguments]
    run = subprocess.run(
        command, input=events, capture_output=True, text=True, timeout=60, check=True
    )
    answers = run.stdout.splitlines()
    assert len(answers) == len(steps)
    for (event, expected), answer in zip(steps, answers):
        assert answer == expected, f"{event[:80]}: expected {expected[:80]}, but got {answer[:80]}"


expect_session([], steps)

# A card that holds nearly all of those badges, or all of them, passes them on through a door.
for carry in (COUNT - 1, 999_999_999):
    kept = listing(range(COUNT)[-carry:])
    steps = [("lock d", "ok"), ("issue a ann", "grant ann 1"), ("issue b bob", "grant bob 1")]
    steps += [(f"revoke b{i} 1", "raised 2") for i in range(COUNT)]
    steps += [("sync a", "ok"), ("tap a d", "open"), ("tap b d", "open")]
    steps += [(f"show {node}", kept) for node in ("a", "d", "b")]
    expect_session(["--carry", str(carry)], steps)

# Every badge is pinned in turn, and then unpinned. The first stays pinned, and has to keep
# travelling. This would pass its time limit if a tap or a sync read the pins that were undone.
steps = [("lock loaded", "ok"), ("lock tapped", "ok"), ("issue guard guard", "grant guard 1")]
steps += [("revoke b0 1", "raised 2"), ("pin b0", "pinned 2")]
for i in range(1, COUNT):
    steps += [
        (f"revoke b{i} 1", "raised 2"),
        (f"pin b{i}", "pinned 2"),
        ("load loaded", "ok"),
        (f"behind b{i}", "1 tapped"),
        (f"unpin b{i}", "unpinned 2"),
        ("sync guard", "ok"),
        ("tap guard tapped", "open"),
        ("tap guard loaded", "open"),
    ]
steps += [("show guard", "b0=2* " + listing(range(COUNT - 63, COUNT)))]
steps += [(f"show {node}", "b0=2* " + listing(range(1, COUNT))) for node in ("loaded", "tapped")]
expect_session([], steps)

# A door hears of every pin, and later revocations bury every unpin. This would pass its time limit
# if those pins piled up at the door, for each tap to read.
steps = [("lock d", "ok"), ("issue guard guard", "grant guard 1")]
round_trip = [("sync guard", "ok"), ("tap guard d", "open")]
for i in range(0, COUNT * 3, 3):
    steps += [(f"revoke b{i} 1", "raised 2"), (f"pin b{i}", "pinned 2"), *round_trip]
    steps += [(f"unpin b{i}", "unpinned 2")]
    steps += [(f"revoke b{i + 1} 1", "raised 2"), (f"revoke b{i + 2} 1", "raised 2"), *round_trip]
steps += [("show d", listing(range(COUNT * 3)))]
expect_session(["--carry", "2"], steps)

# The largest card has room for all of those badges as pins, and as many locks are behind.
locks = sorted(f"d{i}" for i in range(COUNT))
steps = [(f"lock {lock}", "ok") for lock in reversed(locks)] + [("issue a ann", "grant ann 1")]
for i in range(COUNT):
    steps += [(f"revoke b{i} 1", "raised 2"), (f"pin b{i}", "pinned 2")]
steps += [("sync a", "ok"), ("tap a d0", "open")]
steps += [("behind b0", f"{COUNT - 1} {' '.join(locks[1:])}")]
steps += [(f"show {node}", listing(range(COUNT)).replace("=2", "=2*")) for node in ("a", "d0")]
expect_session(["--carry", "999999999"], steps)

# A door is loaded after each of those pins. This would pass its time limit if a pin or a load
# copied the whole pin list.
steps = [("lock d", "ok")]
for i in range(COUNT):
    steps += [(f"revoke b{i} 1", "raised 2"), (f"pin b{i}", "pinned 2"), ("load d", "ok")]
steps += [("show d", listing(range(COUNT)).replace("=2", "=2*"))]
expect_session(["--carry", "999999999"], steps)

# A new door is mirrored from one with all of those badges, and keeps the one that only it had
# heard of. This would pass its time limit if each tap after that read the whole table.
steps = [("lock old", "ok"), ("lock new", "ok"), ("issue guard guard", "grant guard 1")]
steps += [("revoke b0 1", "raised 2"), ("pin b0", "pinned 2")]
steps += [(f"revoke b{i} 1", "raised 2") for i in range(1, COUNT - 1)]
steps += [("load old", "ok"), (f"revoke b{COUNT - 1} 1", "raised 2")]
steps += [("sync guard", "ok"), ("tap guard new", "open"), ("behind b1", "1 new")]
steps += [("mirror old new", "ok"), ("mirror new new", "ok"), ("behind b1", "0")]
steps += [("issue c cy", "grant cy 1")] + [("tap c new", "open")] * COUNT
steps += [("show c", "b0=2* " + listing(range(COUNT - 63, COUNT)))]
steps += [("show old", "b0=2* " + listing(range(1, COUNT - 1)))]
steps += [("show new", "b0=2* " + listing(range(1, COUNT)))]
expect_session([], steps)

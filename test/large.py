#!/usr/bin/env python3
# Runs the built program, $PROGRAM, on large sites, and checks every answer. Each run takes a few
# seconds at most, and would go over the time limit if an event did the extra work that it names.
import os
import subprocess

COUNT = 100_000
LARGEST_CARRY = 999_999_999
TIME_LIMIT_SECONDS = 60


def expect_session(steps, carry=None):
    """Each step is a line of input and its answer."""
    events = "".join(f"{event}\n" for event, _ in steps)
    command = [os.environ["PROGRAM"]] + (["--carry", str(carry)] if carry else [])
    run = subprocess.run(
        command,
        input=events,
        capture_output=True,
        text=True,
        timeout=TIME_LIMIT_SECONDS,
        check=True,
    )
    answers = run.stdout.splitlines()
    assert len(answers) == len(steps)
    for (event, expected), answer in zip(steps, answers):
        assert answer == expected, f"{event[:80]}: expected {expected[:80]}, but got {answer[:80]}"


def listing(ids, pinned=False):
    """What `show` prints for these badges, each revoked once."""
    mark = "*" if pinned else ""
    return " ".join(f"{badge}=2{mark}" for badge in sorted(f"b{i}" for i in ids))


def a_million_events_without_pins():
    """No tap, sync or load may read a whole table. The last line is also 10 MB long."""
    steps = [("lock loaded", "ok"), ("lock tapped", "ok"), ("issue guard guard", "grant guard 1")]
    for i in range(COUNT):
        steps += [
            (f"issue c{i} b{i}", f"grant b{i} 1"),
            (f"copy c{i} old{i}", "ok"),
            (f"tap c{i} tapped lost", "open"),
            (f"revoke b{i} 1", "raised 2"),
            ("crash loaded", "ok"),
            ("restart loaded", "ok"),
            ("load loaded", "ok"),
            ("sync guard", "ok"),
            ("tap guard tapped", "open"),
            (f"tap old{i} tapped lost", "deny"),
        ]
    steps += [(f"show {node}", listing(range(COUNT))) for node in ("office", "loaded", "tapped")]
    steps += [("show" + " " * 10_000_000 + "guard", listing(range(COUNT - 64, COUNT)))]
    expect_session(steps)


def a_huge_card_passes_its_notices_on(carry):
    """A card that holds nearly all of the badges, or all of them, passes them on through a door."""
    kept = listing(range(COUNT)[-carry:])
    steps = [("lock d", "ok"), ("issue a ann", "grant ann 1"), ("issue b bob", "grant bob 1")]
    steps += [(f"revoke b{i} 1", "raised 2") for i in range(COUNT)]
    steps += [("sync a", "ok"), ("tap a d", "open"), ("tap b d", "open")]
    steps += [(f"show {node}", kept) for node in ("a", "d", "b")]
    expect_session(steps, carry)


def a_pin_outlasts_many_others():
    """Every badge is pinned in turn, and all but the first are unpinned again.

    That one has to keep travelling, and no tap or sync may read the pins that were undone.
    """
    steps = [("lock loaded", "ok"), ("lock tapped", "ok"), ("issue guard guard", "grant guard 1")]
    steps += [("revoke b0 1", "raised 2"), ("pin b0", "pinned 2")]
    for i in range(1, COUNT):
        steps += [
            (f"revoke b{i} 1", "raised 2"),
            (f"pin b{i}", "pinned 2"),
            ("load loaded", "ok"),
            (f"behind b{i}", "1 tapped"),
            (f"unpin b{i}", "unpinned 2"),
            ("sync guard", "ok"),
            ("tap guard tapped", "open"),
            ("tap guard loaded", "open"),
        ]
    steps += [("show guard", "b0=2* " + listing(range(COUNT - 63, COUNT)))]
    for node in ("loaded", "tapped"):
        steps += [(f"show {node}", "b0=2* " + listing(range(1, COUNT)))]
    expect_session(steps)


def a_door_misses_every_unpin():
    """A door hears of every pin, and later revocations bury every unpin.

    Those pins mustn't pile up at the door, for each tap to read.
    """
    steps = [("lock d", "ok"), ("issue guard guard", "grant guard 1")]
    round_trip = [("sync guard", "ok"), ("tap guard d", "open")]
    for i in range(0, COUNT * 3, 3):
        steps += [(f"revoke b{i} 1", "raised 2"), (f"pin b{i}", "pinned 2"), *round_trip]
        steps += [(f"unpin b{i}", "unpinned 2")]
        steps += [(f"revoke b{i + 1} 1", "raised 2"), (f"revoke b{i + 2} 1", "raised 2")]
        steps += round_trip
    steps += [("show d", listing(range(COUNT * 3)))]
    expect_session(steps, carry=2)


def a_huge_card_is_full_of_pins():
    """The largest card has room for every badge as a pin, and as many locks are behind."""
    locks = sorted(f"d{i}" for i in range(COUNT))
    steps = [(f"lock {lock}", "ok") for lock in reversed(locks)] + [("issue a ann", "grant ann 1")]
    for i in range(COUNT):
        steps += [(f"revoke b{i} 1", "raised 2"), (f"pin b{i}", "pinned 2")]
    steps += [("sync a", "ok"), ("tap a d0", "open")]
    steps += [("behind b0", f"{COUNT - 1} {' '.join(locks[1:])}")]
    steps += [(f"show {node}", listing(range(COUNT), pinned=True)) for node in ("a", "d0")]
    expect_session(steps, LARGEST_CARRY)


def a_door_is_loaded_after_every_pin():
    """No pin or load may copy the whole pin list."""
    steps = [("lock d", "ok")]
    for i in range(COUNT):
        steps += [(f"revoke b{i} 1", "raised 2"), (f"pin b{i}", "pinned 2"), ("load d", "ok")]
    steps += [("show d", listing(range(COUNT), pinned=True))]
    expect_session(steps, LARGEST_CARRY)


def a_new_door_is_mirrored():
    """A new door gets every badge from an old one, and keeps the one that only it had heard of.

    No tap after that may read the whole table.
    """
    steps = [("lock old", "ok"), ("lock new", "ok"), ("issue guard guard", "grant guard 1")]
    steps += [("revoke b0 1", "raised 2"), ("pin b0", "pinned 2")]
    steps += [(f"revoke b{i} 1", "raised 2") for i in range(1, COUNT - 1)]
    steps += [("load old", "ok"), (f"revoke b{COUNT - 1} 1", "raised 2")]
    steps += [("sync guard", "ok"), ("tap guard new", "open"), ("behind b1", "1 new")]
    steps += [("mirror old new", "ok"), ("mirror new new", "ok"), ("behind b1", "0")]
    steps += [("issue c cy", "grant cy 1")] + [("tap c new", "open")] * COUNT
    steps += [("show c", "b0=2* " + listing(range(COUNT - 63, COUNT)))]
    steps += [("show old", "b0=2* " + listing(range(1, COUNT - 1)))]
    steps += [("show new", "b0=2* " + listing(range(1, COUNT)))]
    expect_session(steps)


a_million_events_without_pins()
a_huge_card_passes_its_notices_on(COUNT - 1)
a_huge_card_passes_its_notices_on(LARGEST_CARRY)
a_pin_outlasts_many_others()
a_door_misses_every_unpin()
a_huge_card_is_full_of_pins()
a_door_is_loaded_after_every_pin()
a_new_door_is_mirrored()

# Carried badge revocation gossip

Offline door locks learn of revoked badges from the cards that visit them. This program simulates an
office, its locks and its cards, so that you can check that replays and crashes never undo a learned
revocation. It reads one event on each line of standard input, and prints an answer to each.
SPEC.md lists the events, and NOTES.md settles what it leaves open.

## Running it

Build it with `stet build`. Here Ann's revoked card opens a door, until Bob's card brings the news:

    $ printf 'lock d\nissue a ann\nissue b bob\nrevoke ann 1\ntap a d\nsync b\ntap b d\ntap a d\n' | tmp/main
    ok
    grant ann 1
    grant bob 1
    raised 2
    open
    ok
    open
    deny

`--carry N` sets how many notices a card holds, which is otherwise 64. A bad event or argument stops
the run with exit code 2.

A tap or a sync takes time in step with the notices on a card, and a load with what has changed
since that lock's last load. Each lock has its own table in memory.

## What's proved

- **Merge (P1)** gives exactly the badges in either table, each at the greater generation. The
  result refuses a grant exactly when either table did.
- **Decide (P2)** allows a grant exactly when its generation is at least the table's.
- **Trim (P3)** keeps exactly the N notices of highest serial, or all if there are fewer.
- No tap, load, crash or restart lowers a lock's generation for any badge.
- A tap on a running lock that doesn't crash opens exactly when both the lock's table and the card's
  allow the card's grant.
- A tap or a load on a lock that's down changes neither the lock nor the card.
- An event that's `unknown` or `exists` changes nothing.

## What's only tested

- Over whole runs, a lock's generations never fall or pass the office's (P4), and it never opens for
  a grant that it has denied (P5).
- Which notices a tap, a sync or a load passes on. For speed, they read only the part of a table
  that can matter. Generated runs compare every answer and table with a plain model of the spec.
- Issuing and revoking, finding the nodes that an event names, reading events and arguments, and
  what's printed.

## The code

| In src/ | What it holds |
|-|-|
| notices.stet | Tables, with merge, decide and trim |
| archive.stet | A lock's or the office's table, with its latest notices kept apart |
| nodes.stet | The office, cards and locks |
| events.stet | Reading a line as an event |
| site.stet | The nodes by name, and each event's answer |
| main.stet | Arguments, streams and exit codes |

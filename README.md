# Carried badge revocation gossip

Offline door locks learn of revoked badges from the cards that visit them. This program simulates an
office, its locks and its cards, so that you can check that replays and crashes never undo a learned
revocation. It reads one event on each line of standard input, and prints an answer to each.
SPEC.md lists the events, and NOTES.md settles what it leaves open.

## Running it

Build it with `stet build`. Here Ann's revoked card opens a door, until Bob's card brings the news:

    $ printf 'lock d\nissue a ann\nissue b bob\nrevoke ann 1\ntap a d\nsync b\ntap b d\ntap a d\n' | tmp/main
    ok
    grant ann 1
    grant bob 1
    raised 2
    open
    ok
    open
    deny

`--carry N` sets how many notices a card holds, which is otherwise 64. A bad event or argument stops
the run with exit code 2. If any answer couldn't be written, the exit code is 101 instead.

Routine revocations push an urgent one off the cards. `pin ann` keeps Ann's notice travelling,
`behind ann` lists the doors that haven't heard, and `unpin ann` frees its place. Pins get up to P
of a card's N places, which is half, rounded up. So with `--carry 1`, a pin takes the only place.
`behind` answers `none` for a badge that was never revoked, so a mistyped one can't pass for `0`.

The office's list of pinned badges travels whole, with every sync, tap, load and mirror, and takes
none of a card's places. Each lock and card keeps the latest list that it has met, so a door that
missed an unpin can't put that pin back on a card that has synced since. But a lock or card that
hasn't met a later list still holds its old pins, and passes them on. They keep their places on
such cards until a later list arrives, and `behind` doesn't show which doors have them.

A door that's fitted late has missed revocations that cards no longer carry. `mirror east west`
gives west the whole table of east, once, however small `--carry` is. It never makes a door forget:
if west has a notice that east lacks, a later one or a later pin list, west keeps it. Otherwise
`show west` then prints what `show east` does.

A tap or a sync takes time in step with the notices on a card, a load with what has changed since
that lock's last load, a mirror with the table that it copies, and `behind` with the number of
locks. So 300,000 taps and syncs among 100 locks take about 7 s, or a minute with `--carry 1000`.
With pins on the cards, they take about half as long again. A mirror of a million notices takes
under a second.

Memory grows with locks times badges, with cards times N, and with the notices signed. 1,000 locks
that are each loaded with 10,000 notices take about 1 GB, 20,000 full cards with `--carry 1000` take
about 2 GB, and four million pins and unpins of one badge take 200 to 400 MB.

## What's proved

A card's *grant* is for one *generation* of a badge, and a revoke raises the badge's generation. The
office records each revoke, pin and unpin in a *notice*, and a later notice has a higher *serial*. A
*table* is the notices that a card, a lock or the office holds, and its *pin list*, which says which
of them are pinned. Labels such as P1 and R4 are SPEC.md's.

- **Merge (P1)** gives exactly the badges in either table, each at the greater generation, and the
  later pin list. The result refuses a grant exactly when either table did.
- **Decide (P2)** allows a grant exactly when its generation is at least the table's.
- **Trim (P3)** keeps exactly the N notices of highest serial, or all if there are fewer.

These hold after any run of events, on a site of any size:

- **A lock's generations never fall, or pass the office's (P4).** No lock or card holds a notice
  or a pin list that the office didn't make, and no two notices share a serial.
- **A lock that has denied a grant never opens for it again (P5),** on any card. Nor does a lock
  open for a grant that was revoked before a load that answered `ok`. It denies only revoked grants.
- **Issue and revoke (R1, R3).** A new card is empty, with a grant at the office's generation that
  never changes. A revoke of the current generation raises that badge alone, with the next serial,
  and leaves the pin list as it was. Any other revoke changes nothing.
- **Pin and unpin (R8, P8)** replace that badge's notice alone, with the next serial, and make a
  later pin list that differs in that badge alone, or else change nothing. They never change a
  generation at the office, which never has more than P pins.
- **No lock or card has more than P pins, or goes back to an earlier pin list (P12).** So no replay
  or mirror undoes a pin or an unpin that it has learned. A lock never goes back to an earlier
  notice either, but a card can, once it has dropped the later one.
- **A tap on a running lock (R5, R6)** merges in all that the card carried, even with `lost` or
  `crash`. With `crash` the lock goes down. Otherwise it opens exactly when both its table and the
  card's allow the grant. With `lost` or `crash`, the card is unchanged.
- **A sync, or a tap that finishes (R4),** merges the office's or the lock's whole table into the
  card. The card keeps all the notices that are pinned after that merge, and then the latest of the
  rest, up to N in all. So pins never crowd out the latest N − P (P7).
- **A card that has just synced carries all of the office's pins (P6).** A running lock that it taps
  next never again opens for a grant that they revoke, however that tap ends.
- **The card keeps each of those notices until the office unpins it (P11),** whatever else happens.
  It may swap one for a later notice of the same badge.
- **`behind` (R9, P13)** answers `0` exactly when the badge has been revoked and every lock has its
  latest generation, and `none` if the office has no notice for it. Otherwise it finds exactly the
  locks whose generation is below the office's, each once and in order. It changes nothing.
- **A load** leaves a running lock with exactly the office's table.
- **A mirror between running locks (R10)** leaves the second with exactly the merge of their tables.
  That's a copy of the first's, except that the second keeps any notice or pin list that's later,
  and any notice that only it had. The second never again opens for a grant that either would have
  denied (P9). No card, no other lock and nothing at the office changes (P10).
- **A lock that's down (R7)** answers `down` to a tap, a load or a mirror to or from it, which then
  changes nothing. A crash or a restart keeps its table.
- **Every event** but `show` and `behind` gives the spec's answer, word for word, and no event
  changes a node that it isn't about. An event is `unknown` or `exists` exactly when the spec says
  so, and then it changes nothing.

Those proofs start from an event that has been read, and end at the text of its answer. Two more are
about the whole command:

- **Answers that couldn't be written are reported.** When the run ends, even at a bad event, it asks
  the system whether all that it printed was written, and exits with 101 if not. A closed pipe or a
  signal ends it before that check.
- **No input makes its own code panic,** short of 2^63 lines.

Nothing is proved about time or memory, so a large enough site can still run out of memory.

## What's only tested

- Reading a line as an event, and so which lines are `malformed`.
- Reading `--carry`, counting lines, printing the answers and errors, and the other exit codes.
- That every line of input gets read. A file that grows during the run is read only up to the size
  that it had at the start, with no warning.
- How `show` writes a table, and how `behind` writes a count above 0 and its names. That they pick
  the right table and the right locks is proved.
- That no tap changes a card that has synced since the office's last notice, however stale the door.
- Speed, and so that a tap, a sync or a load needn't read a whole table. test/large.py runs a
  million events with the default `--carry`, nearly as many again with pins, a door that misses
  100,000 unpins, a load after each of 100,000 pins, and a mirror of 100,000 notices.

Generated runs also test P4 and P5, and compare every answer and table with a plain model of the
spec, which shares nothing with the code or its claims.

## The code

| In src/ | What it holds |
|-|-|
| notices.stet | Tables and pin lists, with merge, decide and trim, and what a card has to keep |
| archive.stet | A lock's or the office's table, with its latest notices kept apart |
| nodes.stet | The office, cards and locks |
| events.stet | Reading a line as an event |
| site.stet | The nodes by name, and each event's answer |
| outcomes.stet | For the proofs: what each event has to do, in terms of whole tables |
| promises.stet | For the proofs: P5, P6, P9, P11, P13 and other promises about runs of events |
| main.stet | Arguments, streams and exit codes |

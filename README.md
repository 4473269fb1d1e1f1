# Carried badge revocation gossip

Offline door locks can't ask anyone whether a badge has been revoked, so they learn it from the
cards that visit them. This program simulates an office, its locks and its cards. Access-control
engineers use it to check that replayed cards and crashes never undo a revocation that a lock has
learned.

## Running it

The program reads one event on each line of standard input, and prints an answer to each. Build it
with `stet build`. In this run, Ann's revoked card opens a door until Bob's card brings the news:

    $ printf 'lock d\nissue a ann\nissue b bob\nrevoke ann 1\ntap a d\nsync b\ntap b d\ntap a d\n' | tmp/main
    ok
    grant ann 1
    grant bob 1
    raised 2
    open
    ok
    open
    deny

A bad event or argument stops the run with exit code 2. If any answer couldn't be written, the exit
code is 101 instead.

## How it works

Each person has a *badge*, whose *generation* starts at 1. A card holds a *grant* for one generation
of one badge. Revoking the badge raises its generation, which makes the earlier grants out of date.

The office records each revocation in a *notice*, and a later notice has a higher *serial*. The
office, each lock and each card has a *table* of the notices that it knows. To *merge* one table
into another is to keep the later notice for each badge. A lock denies a grant if its table has a
higher generation for that badge.

Locks keep every badge, but a card holds only N notices, so later revocations push earlier ones off
it. N is 64 unless you pass `--carry N`. To keep an urgent notice travelling, the office can *pin*
it. Pins get up to P of a card's places, where P is half of N, rounded up, so with `--carry 1` a pin
takes the only place. Each table has a *pin list*, which says which of its notices are pinned. The
list takes none of a card's places, and a merge keeps the later of the two lists.

## The events

L and M stand for locks, C and D for cards, B for a badge and G for a generation.

| Event | What it does | Its answer |
|-|-|-|
| `lock L` | Creates a lock. | `ok` |
| `issue C B` | Creates a card with a grant for B's current generation. | `grant B G` |
| `copy C D` | Creates a copy of C, to replay later. | `ok` |
| `revoke B G` | Raises B's generation, if G is the current one. | `raised G`, `already G` or `future G` |
| `pin B` | Pins B's notice. | `pinned G`, `already G`, `full` or `none` |
| `unpin B` | Frees that notice's place again. | `unpinned G`, `already G` or `none` |
| `sync C` | Merges the office's table into C. | `ok` |
| `load L` | Merges the office's table into L. | `ok` or `down` |
| `mirror L M` | Merges L's whole table into M, once, as for a door that's fitted late. | `ok` or `down` |
| `tap C L` | Merges C's table into L, which decides, and then merges its table into C. | `open`, `deny` or `down` |
| `tap C L lost` | Does the same, but the write to C is lost. | `open`, `deny` or `down` |
| `tap C L crash` | Merges C's table into L, which then goes down. | `down` |
| `crash L`, `restart L` | Takes L down, or brings it back. It keeps its table. | `ok` |
| `show X` | Prints the table of a lock, a card or `office`, with `*` for a pin. | `ann=2* bob=3`, or `-` |
| `behind B` | Counts and names the locks that lack B's latest generation. | `2 east west`, `0` or `none` |

A generation in an answer is the office's, after the event. `none` means that B was never revoked,
and `full` that the office already has P pins. SPEC.md has the exact rules, and NOTES.md settles
what it leaves open.

## Limits

**Old pins.** A lock or card that hasn't met a later pin list still holds its old pins, and passes
them on. They keep their places on such cards until a later list arrives, and `behind` doesn't show
which doors have them. They can't get back onto a card that has synced since the unpin.

**Time.** A tap or a sync takes time in step with the notices on a card, a load with what has
changed since that lock's last load, a mirror with the table that it copies, and `behind` with the
number of locks. So 300,000 taps and syncs among 100 locks take about 7 s, or a minute with
`--carry 1000`. With pins on the cards, they take about half as long again. A mirror of a million
notices takes under a second.

**Memory.** It grows with locks times badges, with cards times N, and with the notices signed. 1,000
locks that are each loaded with 10,000 notices take about 1 GB, 20,000 full cards with
`--carry 1000` take about 2 GB, and four million pins and unpins of one badge take 200 to 400 MB.

## What's proved

`stet prove` shows that these hold after any run of events, on a site of any size. The labels are
SPEC.md's.

- Every event changes the site as SPEC.md says, and leaves the other locks and cards alone. That
  includes merging, deciding and trimming to a card's size (P1 to P3, P10). Its answer is the spec's,
  word for word, apart from the wording of `show` and `behind`.
- A lock never forgets a revocation, or knows of one that the office didn't make. Once it has denied
  a grant, it never opens for that grant again (P4, P5).
- A card never holds more than N notices, and pins never crowd out the latest N − P (P7).
- A card that syncs gets every notice that's pinned at the office, and a running lock that it taps
  next never again opens for the grants that they revoke. The card keeps each one, or a later notice
  for that badge, until the office unpins it (P6, P11).
- Pinning and unpinning never change a generation at the office. No lock or card has more than P
  pins, or goes back to an earlier pin list (P8, P12).
- After a mirror that answers `ok`, its target never opens for a grant that either lock would have
  denied (P9).
- `behind` answers `0` exactly when the badge has been revoked and every lock has its latest
  generation (P13).
- If a run ends by itself and answers were lost, it exits with 101. A closed pipe or a signal ends
  it before that check.
- No input makes the program's own code panic, short of 2^63 lines.

It's proved that a lock never goes back to an earlier notice for a badge, but that isn't proved of a
card. Nothing is proved about time or memory, so a large enough site can still run out of memory.

## What's only tested

The proofs start from an event that has been read, and end at the text of its answer.
`stet test --scripts` tests the rest:

- It tests reading the arguments and every line of input, deciding which lines are `malformed`,
  printing the answers and errors, and the other exit codes.
- It tests how `show` writes a table, and how `behind` writes a count above 0 and its names. That
  they pick the right table and the right locks is proved.
- It tests that no tap changes a card that has synced since the office's last notice.
- It tests speed, with runs of up to a million events in test/large.py.

Generated runs also compare every answer and table with a plain model of the spec, which shares
nothing with the code or its claims.

## The code

Each file builds on the ones below it, so start at the top.

| In src/ | What it holds |
|-|-|
| main.stet | Arguments, streams and exit codes |
| site.stet | The locks and cards by name, and each event's answer |
| nodes/office.stet, nodes/card.stet, nodes/lock.stet | What the office, a card and a lock do, as parts of nodes.stet |
| events.stet | Reading a line as an event |
| archive.stet | A lock's or the office's table, and writing it to a card |
| signing.stet | The office's log of what it has signed |
| tables.stet, tables/kept.stet | Tables, with decide, merge and trim, and what a card keeps |
| pins.stet, notices.stet | Pin lists, notices and grants |

Three more files are only for the proofs. outcomes.stet says what each event has to do,
promises.stet has the promises about runs of events and says where the others are, and
nodes/history.stet says what follows from the office's log.

A module's tests are in the .tests file beside it. src/sessions/ has whole runs by topic,
src/site.tests has the model, and the scripts in test/ run the built program.

# Reviews

## 2027-01-06, at cbdfe06: no bug found

### What I tried
- **Rules.** 12,000 random runs of the built program matched a separate model, written from SPEC.md,
  in every answer, error and exit code. They had every event, up to 1,200 in a run, with `--carry`
  from 1 to 999999999. A third were short, with odd words: keywords as names, names of 32 and 33
  characters, signs, huge numbers, CR, NUL, bad UTF-8, and words missing or added.
- **Streams.** Bad arguments. A reader or a writer that stalls for 70 s, on blocking and
  non-blocking pipes. Closed streams, a full disk, a file size limit and signals. An input file
  that's linked, partly read, cut short, replaced or growing. The program piped into itself, and
  appending to its own input.
- **Size.** Taps, syncs, loads and mirrors with a million notices, a chain of mirrors through
  100,000 locks, and a line of 100 MB. README.md's figures for taps, mirrors and memory held.

### For the owner to decide
SPEC.md or NOTES.md allows each of these, so none is a bug. In the inputs, `;` is a line break.

1. **A pin that was undone can push a standing pin off a card, and a revoked card gets in.** With
   `--carry 3`:

       lock a; lock b; issue s ann; issue g guard; revoke ann 1; pin ann; revoke bob 1; pin bob
       load a; unpin bob; revoke cy 1; pin cy; revoke x 1; revoke y 1
       sync g; tap g a; tap g b; tap s b

   The last answer is `open`, though Ann is pinned at the office and the guard synced two taps ago.
   Without `tap g a` it's `deny`. Door a missed Bob's unpin, and his old pin took Ann's place on
   the card (R4, R8). P6 covers only the first door after a sync. Is that enough for an urgent
   revocation? A replayed card or a mirror can also bring such a pin to a door that never had it.
2. **A file that's still being written is read only in part, and the exit is 0.** With the file
   ending in `revoke ann 1` at the start, I added `2; show office` during the run. The program
   answered `raised 2`, where the whole line `revoke ann 12` gets `future 1`, and it never answered
   `show`. Should it warn, or read on?
3. **A mirror isn't always the copy that the ticket asked for.** After
   `lock east; lock west; revoke bob 1; load west; mirror east west`, east shows `-` and west shows
   `bob=2`. The answer is still `ok`. This is the open question in NOTES.md. I'd keep it, since a
   copy would let Bob's revoked card back in.
4. **Taps can get slow.** With `--carry 999999999` and 100,000 notices, 1,000 taps that bring no
   news take 3 s, so 100,000 would take about five minutes. A door that keeps missing unpins slows
   down too, even with `--carry 2`: 90,000 events that left 10,000 old pins at one door took 8 s.

## 2027-01-06, at 2131b4e: no bug found

This second review looked where the one above didn't. The four points there still stand.

### What I tried
- **Long runs, and every order.** A new model, written from SPEC.md, matched the built program in
  40 runs of 100,000 events, with bursts of revokes, pins and unpins, and `--carry` from 1 to 200.
  It also matched in every sequence of four events out of twelve, after a fixed start with a pin
  and a stale card, with `--carry` 1, 2 and 3 (62,208 runs).
- **Live use.** A terminal with Ctrl-D in mid-line, a caller that waits for each answer, a socket
  that's half closed or reset, stopping and continuing the program, and standard error closed or
  full. Lines split at every byte across likely buffer edges, and a bad event on line 2,200,000,001.
- **Hidden costs.** Events that should be quick, on tables of 1,000 and of 300,000 notices, and
  among as many locks and cards. Only a mirror that answers `down` slowed, to 10 ms. Half a million
  long names that are nearly alike, and 23 card sizes, showed no slow case.
- **"Answers as before, and as fast".** Builds from before pins (f786d76) and before mirror
  (f982e62) gave the same answers on large runs. Today's was at worst about a tenth slower.
- **Running out of memory.** Under a limit of 1 GB, it printed its earlier answers, said that it
  had run out, and exited with 102.

### For the owner to decide
SPEC.md allows each of these, so none is a bug. In the inputs, `;` is a line break.

1. **A pin that was undone can spread and hold up later revocations, even when the office has no
   pins.** Point 1 above needed a standing pin, and this doesn't. With `--carry 1`:

       lock a; lock b; issue g guard; issue s bob; revoke ann 1; pin ann; load a; unpin ann
       revoke bob 1; sync g; tap g a; tap g b; tap s b

   The last answer is `open`, and without `tap g a` it's `deny`. Bob's notice buried the unpin, so
   cards no longer bring it, and at both doors `ann=2*` now takes a card's only place (R4, R8).
   With the default `--carry`, 32 such pins at one door spread to two more, and took half of the
   guard's card. The 33rd latest revocation hadn't reached the second door after 100 rounds of sync
   and tap, though it did without those pins. `behind ann` answers `0` and `unpin ann` answers
   `already 2`, so only a `show` of each door finds them. Pinning and unpinning again, and then a
   sync and a tap at each door, cleared it. Should a pin expire, or `behind` list such doors?
2. **`behind` answers `0` for a mistyped badge, just as when every door has heard.** After
   `lock a; issue s ann; revoke ann 1`, `behind anne` answers `0`, and `tap s a` answers `open`
   (R9). Should it answer `none` where the office has no notice, as `pin` does?
3. **Memory also grows with cards and with events,** where NOTES.md names only locks times badges.
   20,000 synced cards took 1.9 GB with `--carry 1000`, and 130 MB with the default. Pinning and
   unpinning one badge four million times, with no locks or cards, took 380 MB.

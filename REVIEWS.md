# Reviews

## 2027-01-06, at cbdfe06: no bug found

### What I tried
- **Rules.** 12,000 random runs of the built program matched a separate model, written from SPEC.md,
  in every answer, error and exit code. They had every event, up to 1,200 in a run, with `--carry`
  from 1 to 999999999. A third were short, with odd words: keywords as names, names of 32 and 33
  characters, signs, huge numbers, CR, NUL, bad UTF-8, and words missing or added.
- **Streams.** Bad arguments. A reader or a writer that stalls for 70 s, on blocking and
  non-blocking pipes. Closed streams, a full disk, a file size limit and signals. An input file
  that's linked, partly read, cut short, replaced or growing. The program piped into itself, and
  appending to its own input.
- **Size.** Taps, syncs, loads and mirrors with a million notices, a chain of mirrors through
  100,000 locks, and a line of 100 MB. README.md's figures for taps, mirrors and memory held.

### For the owner to decide
SPEC.md or NOTES.md allows each of these, so none is a bug. In the inputs, `;` is a line break.

1. **A pin that was undone can push a standing pin off a card, and a revoked card gets in.** With
   `--carry 3`:

       lock a; lock b; issue s ann; issue g guard; revoke ann 1; pin ann; revoke bob 1; pin bob
       load a; unpin bob; revoke cy 1; pin cy; revoke x 1; revoke y 1
       sync g; tap g a; tap g b; tap s b

   The last answer is `open`, though Ann is pinned at the office and the guard synced two taps ago.
   Without `tap g a` it's `deny`. Door a missed Bob's unpin, and his old pin took Ann's place on
   the card (R4, R8). P6 covers only the first door after a sync. Is that enough for an urgent
   revocation? A replayed card or a mirror can also bring such a pin to a door that never had it.
2. **A file that's still being written is read only in part, and the exit is 0.** With the file
   ending in `revoke ann 1` at the start, I added `2; show office` during the run. The program
   answered `raised 2`, where the whole line `revoke ann 12` gets `future 1`, and it never answered
   `show`. Should it warn, or read on?
3. **A mirror isn't always the copy that the ticket asked for.** After
   `lock east; lock west; revoke bob 1; load west; mirror east west`, east shows `-` and west shows
   `bob=2`. The answer is still `ok`. This is the open question in NOTES.md. I'd keep it, since a
   copy would let Bob's revoked card back in.
4. **Taps can get slow.** With `--carry 999999999` and 100,000 notices, 1,000 taps that bring no
   news take 3 s, so 100,000 would take about five minutes. A door that keeps missing unpins slows
   down too, even with `--carry 2`: 90,000 events that left 10,000 old pins at one door took 8 s.

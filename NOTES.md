# Notes

## Open questions about the spec
- **Is a CR before the LF allowed?** The spec names only spaces and LF, so a CR, a tab or a
  byte-order mark is part of a word, and makes its line `malformed`.
- **What if standard input can't be read?** The spec says "otherwise the exit is 0", but that would
  pass off a run that was cut short as a whole one. The program gives the reason on standard error,
  and exits with 1.
- **What if standard output can't be written?** For the same reason, the program says so on standard
  error when the run ends, and exits with 101. It does that after reporting a bad event too, where
  the spec's exit 2 would say that the earlier answers stand. If the reader has closed the pipe, it
  ends quietly with 141.
- **What if the file on standard input is still being written?** It's read only up to the size that
  it had at the start, with no warning. So later events get no answer, and a half-written last line
  counts as a whole one. The other choice is to read on, but then a file that's cut short during
  the run wouldn't be noticed, as it is now with exit 1. A pipe is always read to its end.
- **How large a site and `--carry` have to run well?** The spec sets no limit. Time grows with the
  notices on a card, even for a tap that brings no news, and memory with locks times badges.
  README.md has figures. Sites much larger than those would need tables that share their notices.
- **How is generation 1000000000 revoked?** `revoke B 999999999` can raise a badge to it, but no
  event can name it, so its cards can never be revoked. It takes a billion revokes to get there.

## Rules that must always hold
1. A lock never forgets a revocation that it has learned, whatever is replayed, lost or crashed,
   and never knows of one that the office didn't make (P1, P4).
2. A door opens exactly when the card's grant is at least as new as what the lock knows (P2).
3. Once a lock has denied a grant, it never opens for that grant again (P5).
4. A card carries the N latest notices that it was given, and no more (P3, R4).
5. A lock that's down keeps its table, learns nothing, teaches nothing and opens for nobody (R7).
6. A bad event changes nothing and stops the run, and the earlier answers stand.
7. After a load, a running lock knows all that the office knows. After a tap, it knows all that the
   card carried, even if it crashed or the write was lost (R5, R6).
8. A door never denies a grant that the office hasn't revoked.
9. Each notice has its own serial, and a badge's higher generation has the higher serial (R3).
10. A run that lost an answer never exits with 0, 1 or 2.

## Other rules that a user would notice
- The arguments are either none, or `--carry` and a number written as in an event. Anything else is
  bad, including `--help`, `--carry=5` and a second `--carry`.
- `office` is neither a lock nor a card, so only `show` can name it. A badge may be called `office`.
- A tap with an unknown card is `unknown`, even if the lock is down.

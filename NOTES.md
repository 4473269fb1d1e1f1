# Notes

## Open questions about the spec
None.

## Rules that must always hold
1. **Nothing that has been learned is undone,** whatever is replayed, lost, crashed or mirrored. A
   lock never forgets a revocation, so once it has denied a grant, it never opens for that grant
   again. No lock or card goes back to an earlier pin list, so an old card never undoes a pin or an
   unpin that a lock has learned (R2, P1, P4, P5, P12).
2. **A door opens exactly when the card's grant is at least as new as what the lock knows.** A lock
   never knows of a revocation that the office didn't make, so it never denies a grant that the
   office hasn't revoked (P2, P4).
3. **A card holds at most N notices: the pinned ones in its merge, and then the latest of the
   rest.** So a card that syncs gets every notice that's pinned at the office, and a running lock
   that it taps next denies the grants that they revoke. It carries each of those, through any taps
   and syncs, until the office unpins it (R4, P3, P6, P11).
4. **The office, a lock or a card never has more than P pinned notices,** so pins never crowd out
   the latest N − P (P7, P12).
5. **A running lock learns all that it's told.** After a load, it knows all that the office knows.
   After a tap, it knows all that the card carried, even if it crashed or the write was lost. Once
   `mirror L M` has answered `ok`, M denies every grant that L would have denied at that moment
   (R5, R6, P9).
6. **A lock that's down** keeps its table, learns nothing, teaches nothing and opens for nobody (R7).
7. **A mirror** changes no card, no lock other than its target, and nothing at the office (P10).
8. **A pin or an unpin** never changes a generation at the office (P8).
9. **Each notice has its own serial,** and a badge's higher generation has the higher serial (R3, R8).
10. **`behind B` answers `0`** only when B has been revoked and every lock has its latest generation
    (P13).
11. **A bad event** changes nothing and stops the run, and the earlier answers stand.
12. **A run that lost an answer** never exits with 0, 1 or 2.

## Other rules that a user would notice
- The arguments are either none, or `--carry` and a number written as in an event. Anything else is
  bad, including `--help`, `--carry=5` and a second `--carry`.
- `office` is neither a lock nor a card, so only `show` can name it. A badge may be called `office`.
- A tap with an unknown card is `unknown`, even if the lock is down.
- A CR, a tab or a byte-order mark is part of a word, and makes its line `malformed`.
- If standard input can't be read, the program gives the reason on standard error, and exits with 1.
- Lost answers are reported on standard error when the run ends, even after a bad event. If the
  reader has closed the pipe, the program ends quietly with 141.
- A file on standard input is read only up to the size that it had at the start, with no warning.
  So if it's still being written, later events get no answer, and a half-written last line counts
  as a whole one. If it's cut short during the run, the exit is 1. A pipe is read to its end.
- The sizes in README.md are as large as a site and `--carry` have to run well. Time grows with the
  notices on a card, even for a tap that brings no news.
- `revoke B 999999999` can raise a badge to generation 1000000000. No event can name that one, so
  its cards can never be revoked.

# Notes

## Open questions about the spec
None.

## Rules that must always hold
1. A lock never forgets a revocation that it has learned, whatever is replayed, lost, crashed or
   mirrored, and never knows of one that the office didn't make (P1, P4).
2. A door opens exactly when the card's grant is at least as new as what the lock knows (P2).
3. Once a lock has denied a grant, it never opens for that grant again (P5).
4. A card holds at most N notices. It keeps the pinned ones in its merge, and then the
   latest of the rest, so pins never crowd out the latest N − P (P3, R4).
5. A lock that's down keeps its table, learns nothing, teaches nothing and opens for nobody (R7).
6. A bad event changes nothing and stops the run, and the earlier answers stand.
7. After a load, a running lock knows all that the office knows. After a tap, it knows all that the
   card carried, even if it crashed or the write was lost (R5, R6).
8. A door never denies a grant that the office hasn't revoked.
9. Each notice has its own serial, and a badge's higher generation has the higher serial (R3, R8).
10. A run that lost an answer never exits with 0, 1 or 2.
11. The office has at most P pinned notices, and a card that has just synced carries them all. A
    running lock that it taps next denies the grants that they revoke (P6).
12. A pin or an unpin never changes a generation at the office (P8).
13. Replaying an old card never undoes a pin or an unpin that a lock has learned (R2).
14. Once `mirror L M` has answered `ok`, M denies every grant that L would have denied at that
    moment (P9).
15. A mirror changes no card, no lock other than M, and nothing at the office (P10).
16. A card that synced while a badge was pinned carries that badge's notice, through any taps and
    syncs, until the office unpins it (P11).
17. No lock or card ever holds more than P pinned notices, or goes back to an earlier pin list,
    whatever is replayed or mirrored (P12).
18. `behind B` answers `0` only when B has been revoked and every lock has its latest generation
    (P13).

## Other rules that a user would notice
- The arguments are either none, or `--carry` and a number written as in an event. Anything else is
  bad, including `--help`, `--carry=5` and a second `--carry`.
- `office` is neither a lock nor a card, so only `show` can name it. A badge may be called `office`.
- A tap with an unknown card is `unknown`, even if the lock is down.
- A CR, a tab or a byte-order mark is part of a word, and makes its line `malformed`.
- If standard input can't be read, the program gives the reason on standard error, and exits with 1.
- If standard output can't be written, the program says so on standard error when the run ends, and
  exits with 101, even after reporting a bad event. If the reader has closed the pipe, it ends
  quietly with 141.
- A file on standard input is read only up to the size that it had at the start, with no warning.
  So if it's still being written, later events get no answer, and a half-written last line counts
  as a whole one. If it's cut short during the run, the exit is 1. A pipe is read to its end.
- The sizes in README.md are as large as a site and `--carry` have to run well. Time grows with the
  notices on a card, even for a tap that brings no news.
- `revoke B 999999999` can raise a badge to generation 1000000000. No event can name that one, so
  its cards can never be revoked.

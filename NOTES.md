# Notes

## Open questions
None.

## Rules that must always hold
1. I earn nothing from what was released before I held a stake, or after I left.
2. I get my full share of everything released while I hold a stake, and no fraction of it is lost.
3. Claimed, claimable, carried and set-aside amounts add up exactly to everything released.
4. Adding or leaving out claims, anywhere in any history, changes nobody's total, and doesn't change
   which reports are refused.
5. The pool never pays out more than it was given, counting what stops return. No unit is paid twice, or
   both returned and paid, unless the caller asks by name for a copy or a restore that can pay again.
   Across a restart, that takes a caller who gives their true total and count, and runs one pool at a time.
6. A report that's refused changes nothing.
7. A payout or a stop takes no longer when there are more holders. On average, a stop's time grows no
   faster than the logarithm of the number of running streams. A stopped stream takes no room in a save.
8. Saving and restoring, anywhere in any history and however often, changes no answer and no refusal.
9. Any pool that was saved can be restored, by this version and by every later one.
10. No bytes at all make restoring panic, or give a pool whose totals don't add up.
11. Stopping a stream changes nothing that any other stream releases.
12. The checked restore never accepts a save that lacks a counted report, or has one too many.
13. No report panics because of the save that its pool came from.

## Other rules
- A stream releases fractions of a unit, microsecond by microsecond. It can be stopped, but not changed.
- A stop that gives a negative amount, or an end that isn't after the start, names no running stream. Nor
  does one whose start is after the stop, even if a stream with that rate and end is running.
- A stop that's out of order is refused for that, whatever stream it names. One that names no running
  stream is refused for that, even if a count is full.
- A stream of no length is refused, and isn't taken for a lump sum. An amount of 0 is accepted.
- A holder who leaves is never forgotten, so that their fraction is there if they come back. A million
  of them take about 120 MB.
- A holder that the pool has never heard of has 0 of everything. Their claim returns 0.
- What's set aside never goes to a holder by itself. Spending it is up to the caller.
- A pool takes 2^63 - 1 units at most in its life, not counting those that stops return. Claims don't make
  room for more.
- In the totals, `released` and `set_aside` are rounded down.
- A save doesn't say what kind its holders are. Any kind that can read them all, and tell them apart,
  will do. So a save with no holders can be restored as any kind.
- `restore` only compares the total and the count. A save that lacks a later advance passes, and so does
  another pool's save, or a copy's, that happens to have the same two numbers.
- An edited save is also refused as damaged if it owes less than was paid in.

# Notes

## Open questions
None.

## Rules that must always hold
1. I get my full share of everything released while I hold a stake, and no fraction of it is lost. I earn
   nothing from what was released before I held a stake, or after I left.
2. Claimed, claimable, carried and set-aside amounts add up exactly to everything released.
3. Adding or leaving out claims, anywhere in any history, changes nobody's total and no refusal.
4. The pool never pays out more than it was given, counting what stops return. No unit is paid twice, or
   both returned and paid, unless the caller asks by name for a copy or a restore that can pay again. So
   `restore` never accepts a save that lacks a report, or has one too many. Across a restart, all that takes
   a caller who gives their true total and count, and runs one pool at a time.
5. A report or an advance that's refused changes nothing.
6. Stopping a stream changes nothing that any other stream releases, and a stopped stream takes no room
   in a save.
7. A payout or a stop takes no longer when there are more holders. On average, a stop's time grows no
   faster than the logarithm of the number of running streams.
8. Any pool that was saved can be restored, by this version and by every later one. Saving and restoring,
   anywhere in any history and however often, changes no answer and no refusal.
9. No bytes at all make restoring panic, or give a pool whose totals don't add up or that panics at a
   later report or advance.

## Other rules
- A stream releases fractions of a unit, microsecond by microsecond. Its amount and end can't be changed.
- A lump sum or a stream of 0 is accepted. A stream can be stopped at the very time that it starts.
- A stop names no running stream if its amount is negative, its end isn't after its start, or its start is
  after the stop, even if a stream with that rate and end is running.
- A stop that's out of order is refused for that, whatever stream it names. One that names no running
  stream is refused for that, even if a count is full.
- Claims don't make room under the limit on `paid_in`, so it's a limit on the pool's whole life.
- A holder who leaves is never forgotten, so that their fraction is there if they come back. A million
  of them take about 120 MB.
- A holder that the pool has never heard of has 0 of everything. Their claim returns 0.
- What's set aside never goes to a holder by itself. Spending it is up to the caller, and the pool doesn't
  record that it's been spent.
- A save doesn't say what kind its holders are. Any kind that can read them all, and tell them apart,
  will do. So a save with no holders can be restored as any kind.
- `restore` only compares the total and the count. A save that lacks a later advance passes, and so does
  another pool's save, or a copy's, that happens to have the same two numbers.
- An edited save is refused as damaged if it owes less than was paid in, and not just if it owes more.

# Notes

## Open questions
- **Should a date in the future be refused?** The pool reads no clock, so it believes one. A report with
  the wrong year releases the running streams in full, and every report before that year is then refused.
  A stream that's reported a month in advance moves the time in the same way. The only way back is to
  make the reports again without it. The alternatives are a limit on how far one report may move the
  time, and a way to schedule a stream.
- **Must a share be an exact fraction, whatever that costs?** The common denominator of exact shares
  grows with nearly every stake change, so a busy pool would get slower and larger without end. We
  count in 2^-256 of a unit and round every division up instead. No holder is ever short, thirds add
  up to whole units, and the pool never pays more than it was given. The one difference from exact
  fractions is that an amount within 2^-128 of the next whole unit may count as that unit.
- **What becomes of the amount that's set aside?** SPEC.md doesn't say. The pool reports it and never
  gives it to a holder. Spending it is up to the caller.
- **Is 2^63 - 1 units enough for a pool's whole life?** Claims don't make room for more. That's ample
  for cents, but a coin with 18 decimal places is refused at the tenth coin. The alternative is to take
  and return big integers.

## Rules that must always hold
1. I earn nothing from what was released before I held a stake, or after I left.
2. I get my full share of everything released while I hold a stake, and no fraction of it is lost.
3. Claimed, claimable, carried and set-aside amounts add up exactly to everything released.
4. Adding or leaving out claims, anywhere in any history, changes nobody's total, and doesn't change
   which reports are refused.
5. The pool never pays out more than it was given. No unit is paid twice, unless the caller asks for a
   copy by name and pays from both.
6. A report that's refused changes nothing.
7. A payout takes no longer when there are more holders.

## Other rules
- A stream releases fractions of a unit, microsecond by microsecond, and can't be changed or canceled.
- A stream of no length is refused, and isn't taken for a lump sum. An amount of 0 is accepted.
- A holder who leaves is never forgotten, so that their fraction is there if they come back. A million
  of them take about 120 MB.
- A holder that the pool has never heard of has 0 of everything. Their claim returns 0.
- In the totals, `released` and `set_aside` are rounded down.

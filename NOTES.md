# Notes

## Open questions
- **Must a share be an exact fraction, whatever that costs?** The common denominator of exact shares
  grows with nearly every stake change, so a busy pool would get slower and larger without end. We
  count in 2^-256 of a unit and round every division up instead. No holder is ever short, thirds add
  up to whole units, and the pool never pays more than it was given. The one difference from exact
  fractions is that an amount within 2^-128 of the next whole unit may count as that unit.
- **Should a report that's dated before an earlier claim be accepted?** It's refused as out of order,
  though without that claim it might have been taken. So a caller who reports late, and drops what's
  refused, gets totals that depend on the claims. We kept the refusal, since a stake change that went
  in behind a claim could give someone else the units that the claim has already paid out.
- **What becomes of the amount that's set aside?** SPEC.md doesn't say. The pool reports it and never
  gives it to a holder. Spending it is up to the caller.

## Rules that must always hold
1. I earn nothing from what was released before I held a stake, or after I left.
2. I get my full share of everything released while I hold a stake, and no fraction of it is lost.
3. Claimed, claimable, carried and set-aside amounts add up exactly to everything released.
4. Claiming often or rarely makes no difference to my total, or to anyone else's. A claim moves the
   pool's time, so a report that's dated before it is refused, and never counted differently.
5. The pool never pays out more than it was given, and never pays the same unit twice.
6. A report that's refused changes nothing.
7. A payout takes no longer when there are more holders.

## Other rules
- A stream releases fractions of a unit, microsecond by microsecond, and can't be changed or canceled.
- A stream of no length is refused, and isn't taken for a lump sum. An amount of 0 is accepted.
- A holder who leaves is never forgotten, so that their fraction is there if they come back.
- A holder that the pool has never heard of has 0 of everything. Their claim succeeds, and returns 0.
- In the totals, `released` and `set_aside` are rounded down. The fraction that's set aside counts
  toward `carried`.

# Recording and recovering
This page says how to keep a pool across restarts and crashes, so that no unit is lost or paid twice.
README.md shows how to save and restore one.

You keep two numbers in your own records. Your *total* is the sum of all that the pool's claims have ever
returned. Your *count* is how many reports it has accepted, which are stake changes, lump sums, streams and
stops. **Never take either from a save, or from a refusal,** and **run one pool at a time.**

## Recording each call
**Save a new pool at once. Then take each report, advance and claim through these steps,** and let each be
safely stored before the next:
1. Make the call. If it's refused, there's nothing to record.
2. Record it, all in one write. Add a claim's units to your total, or 1 to your count for a stake change,
   lump sum, stream or stop. Put the call in your log, with your total and count as they are now. Note any
   units that a claim or a stop returned as not yet handed over.
3. Save, replacing the last save in one step, as `io.save` does.
4. Clear the log. Keep your total, your count and what's not yet handed over.
5. Hand the units over, or take back a stop's, and mark that in your records.

You may leave out 3 and 4 together, and save only now and then. But **never save, use what a call returned
or tell anyone that it's done, until it's recorded.**

## Recovering
**After any crash, even one in these steps,** recover like this:
1. `restore` with your total and count. If it refuses since the save's total or count is *lower* than yours,
   use `restore_that_can_pay_again`. If it's higher, your own records have lost something, so don't go on.
2. Go through your log in order, and make again just the calls in the table. The save has all the others.
   **Don't record these again, or hand over or take back what they return.**
3. Check that `totals().claimed` and `report_count` are now your total and count. If not, that save is older
   than your log, or is another pool's, so don't go on.
4. Save, clear the log and hand over what hasn't been, as above. If the crash may have come during a payment,
   first find out whether that went through. Give each one an id, so that you can ask.

| In the log | Make it again only if |
|-|-|
| A stake change, lump sum, stream or stop | The count that's logged with it is more than the pool's `report_count`. |
| An advance | Its time is later than the pool's `now()`. |
| A claim | The total that's logged with it is more than `totals().claimed` was just after restoring. |

A call that was made but not recorded was lost with the pool, and doesn't count. Take it through the steps
as a new one.

## When a restore is refused
| `RestoreRefusal` | Why |
|-|-|
| `:damaged` | It's empty, isn't a save, is cut short, has bytes added or has a byte changed. Or it's been edited into a pool that can't be, such as one that owes more than was paid in. |
| `:later_version(version)` | A later version of this package wrote it, or its version's byte was changed. |
| `:unreadable_holders` | Its holders can't be read as the kind that you asked for. |
| `:wrong_total(saved, given)` | Its claims add up to less or more than your total. |
| `:wrong_count(saved, given)` | Its count of reports is lower or higher than yours. This is checked last, after the total. |

`restore_that_can_pay_again(save)` skips just the last two checks, so the pool that it returns will pay again
whatever was claimed or taken back since the save. Use it only to look at an old save, or to recover as above.

## Saves of version 1
**A save from before there was a count (version 1) has a count of 0,** whatever reports are in it. So the
count can't tell one such save from another, or show that it lacks a report, even a stop. Before you
upgrade, save with the old version after your last report, and clear your log. Then restore that save with
a count of 0, and count on from there.

## When a save fails
A save fails with `UnwritableHolder` if a holder wouldn't read back as itself, as "Bob@coop" wouldn't if
addresses are read in lower case. Asking `can_save` before you first set a stake prevents that.

**If you didn't ask, and `save` fails,** keep your last save and your log. The failure has that holder's
position in `holders()`. Choose a new name for them, which `can_save` accepts and which **isn't in
`holders()` or your log,** since a name that's in use would mix up two holders' stakes and claims. Put it in
place of the old one all through your log, and do the same for any other holder that `can_save` turns down.
Then drop the pool, and recover as after a crash. Your total and count stay as they are, and the holder has
the same stake, earnings and claims under the new name.

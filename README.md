# payouts
A Stet package that shares a stream of payouts among holders whose stakes keep changing, such as the
members of a cooperative. You report stake changes, lump sums and amounts that are released steadily
over time. It tells you how many whole units each holder can claim, and carries their fractions
forward. A payout never visits the holders.

Add it with `stet add PATH/TO/THIS/FOLDER coop/payouts`, and then:

```stet
import coop/payouts { Pool }

fn main() {
  monday = Moment.from_seconds(1_799_020_800)
  var pool = Pool<Text>.new(monday)
  pool.set_stake("ann", 1, at: monday)
  pool.set_stake("bob", 2, at: monday)
  pool.pay(100, at: monday)
  pool.stream(700, at: monday, until: monday + 24h * 7)

  pool.advance_to(monday + 24h)
  cents = pool.claim("ann")
  Console.print("Ann gets {cents}, and carries {pool.carried("ann")}")
}
```

That prints `Ann gets 66, and carries 0.666666666`. demo/main.stet follows a cooperative through a
week. To see it, run `stet build demo/main.stet -o tmp/demo && tmp/demo`.

## Using it
Amounts are whole units of your choosing, such as cents. A holder is any value that can be a Map's key
and owns its data, such as an Int or a Text, but not a Str.

| Report | What it does |
|-|-|
| `set_stake(holder, stake, at)` | Replaces a stake. A holder leaves with 0, and keeps what they earned. |
| `pay(amount, at)` | Releases a lump sum. |
| `stream(amount, at, until)` | Starts to release an amount evenly. Streams may overlap. |
| `stop_stream(amount, start, until, at)` | Stops a running stream, and returns the units that it had yet to release. |
| `advance_to(time)` | Moves the time on, so that what you read or claim next includes the streams up to then. |

**Report things in the order they happen.** Each report moves the pool's time to `at`, so report a
stream when it starts, and not in advance. Reports with the same time count in the order they're made.

**To stop a stream,** name it as you reported it, as in
`rest = pool.stop_stream(700, start: monday, until: monday + 24h * 7, at: friday)`. It counts up to `at`,
which may be its start, and releases nothing later. The rest is yours again, and comes off `paid_in`.
Streams with the same rate and end count as the same, and a report stops just one of them. **The rest is
rounded down,** and any fraction is released at the stop, like a lump sum. So a stream of 100 that's
stopped a third of the way in returns 66, and has released 34.

**`claim(holder)` returns what `claimable(holder)` shows,** and counts it as claimed. You hand it over.
A claim isn't a report: it has no time, never moves the pool's, and is never refused. To pay up to
Friday, first call `advance_to(friday)`. That's your word that all before Friday has been reported, so
a payment that's dated Wednesday is then refused.

**Take times from your own clock, and never from a member's request.** The pool believes any time that
it's given. A date far ahead releases the running streams to today's holders, and gets every report
before that date refused.

| Read, as of `now()` | What it gives |
|-|-|
| `claimable(holder)`, `claimed(holder)` | Whole units. |
| `carried(holder)` | The fraction toward the next unit, shown to nine places. |
| `stake(holder)`, `total_stake()`, `holders()` | The stakes, and everyone whose stake has ever been set. |
| `paid_in` | All lump sums and streams, whether released yet or not, less what stops have returned. |
| `report_count` | How many stake changes, lump sums, streams and stops have been accepted. `advance_to`, claims and refused reports add nothing. |
| `totals()` | `released`, and its parts: `claimed`, `claimable`, `carried` (the whole units that the holders' fractions and the set-aside one add up to) and `set_aside` (what was released while nobody held a stake). |
| `set_aside_fraction()` | The fraction of a unit that's set aside beyond `totals().set_aside`, rounded down to nine places. |

A report fails with a `Refusal`, and changes nothing, if it's `:out_of_order`, if a stake or an amount is
`:negative`, if a stream `:ends_too_soon`, or if it's `:too_large`, which means that the total stake,
`paid_in`, `report_count` or the save's count of stake changes and stops would pass 2^63 - 1. In practice,
only an edited save brings a count that far. A stop is refused with `:no_such_stream` if that stream isn't
running at its time: it was never reported, hasn't started, was stopped already, or has ended, even at that
very time. A report with several of those faults gets one of them.

A pool lives in memory, and reads no clock. To keep one, see "Saving and restoring" below.

**A pool can't be copied by accident,** since the copy would pay the same units again. Code that would
copy one doesn't compile. Keep pools in a map or a record, and use them in place, as in
`pools[id].claim("ann")` or `edit pool = pools.get(id) else …`. A helper that finds one can return
`edit Pool<Text>`.

**To look ahead or to undo,** `copy_that_can_pay_again()` returns a separate pool in the same state. **A
claim on that one isn't recorded in the original,** or the other way round. So hand over what's claimed
from only one of them, and if you go back to a copy, first think of the claims that you've paid since.

**Precision.** The pool counts in *grains*, each 2^-256 of a unit, and rounds its divisions up. So three
thirds make a whole unit, and nobody is ever short. All the rounding in a pool's life is under 2^-128
of a unit, and an amount that close to the next whole unit may count as that unit.

**Speed.** Only `totals()`, `holders()`, making a copy, saving and restoring visit every holder. A stream
costs a heap operation and a lookup when it starts and when it ends. A stop costs a lookup, and now and then
one clears out the stopped streams, so on average it takes no longer among more of them. Stopping all of
40,000 took 20 ms. The rest takes constant time. A million reports and claims, with 100,000 holders and
40,000 streams running, took under a second and about 20 MB.

## Saving and restoring
`save()` returns bytes for you to store, and changes nothing. `restore` gives back the same pool, with
every fraction in full.

```stet
import coop/payouts { Pool }
import io

fn store(pool: Pool<Text>) { io.save("pool.save", pool.save()) }

// Both numbers come from your own records. One is the sum of all that this pool's claims have ever
// returned, and the other is how many stake changes, lump sums, streams and stops it has accepted.
fn load(total_claimed: Int, report_count: Int) -> Pool<Text> {
  Pool<Text>.restore(io.read("pool.save"), total_claimed, report_count)
}
```

A save knows nothing of the claims and reports made after it. Your total stops it from paying those claims
again, and your count stops it from losing a report, or paying what a stop has returned. So **never take
either from the save, or from a refusal.** `restore_that_can_pay_again(save)` skips just those two checks.
It's for looking at an old save, and for the recovery below.

| `RestoreRefusal` | Why |
|-|-|
| `:damaged` | It's empty, isn't a save, is cut short, has bytes added or has a byte changed. Or it's been edited into a pool that can't be, such as one that owes more than was paid in. |
| `:later_version(version)` | A later version of this package wrote it, or its version's byte was changed. |
| `:unreadable_holders` | Its holders can't be read as the kind that you asked for. |
| `:wrong_total(saved, given)` | Its claims add up to less or more than your total. |
| `:wrong_count(saved, given)` | Its count of reports is lower or higher than yours. This is checked last, after the total. |

**A save from before there was a count (version 1) has a count of 0,** whatever reports are in it. So the
count can't tell one such save from another, or show that it lacks a report, even a stop. Before you
upgrade, save with the old version after your last report, and clear your log. Then restore that save with
a count of 0, and count on from there.

**Save a new pool at once. Then take each report, advance and claim through these steps,** and let each be
safely stored before the next:
1. Make the call. If it's refused, there's nothing to record.
2. Record it, all in one write. Add a claim's units to your total, or 1 to your count for a stake change,
   lump sum, stream or stop. Put the call in your log, with your total and count as they are now. Note any
   units that a claim or a stop returned as not yet handed over.
3. Save, replacing the last save in one step, as `io.save` does.
4. Clear the log. Keep your total, your count and what's not yet handed over.
5. Hand the units over, or take back a stop's, and mark that in your records.

You may leave out 3 and 4 together, and save only now and then. But **never save, use what a call returned
or tell anyone that it's done, until it's recorded.**

**After any crash, even one in these steps,** recover like this:
1. `restore` with your total and count. If it refuses since the save's total or count is *lower* than yours,
   use `restore_that_can_pay_again`. If it's higher, your own records have lost something, so don't go on.
2. Go through your log in order, and make again just the calls in the table. The save has all the others.
   **Don't record these again, or hand over or take back what they return.**
3. Check that `totals().claimed` and `report_count` are now your total and count. If not, that save is older
   than your log, or is another pool's, so don't go on.
4. Save, clear the log and hand over what hasn't been, as above. If the crash may have come during a payment,
   first find out whether that went through. Give each one an id, so that you can ask.

| In the log | Make it again only if |
|-|-|
| A stake change, lump sum, stream or stop | The count that's logged with it is more than the pool's `report_count`. |
| An advance | Its time is later than the pool's `now()`. |
| A claim | The total that's logged with it is more than `totals().claimed` was just after restoring. |

A call that was made but not recorded was lost with the pool, and doesn't count. Take it through the steps
as a new one.

**A save isn't secret or signed.** Anyone who has it can read the holders and their amounts, and one
that's been edited with care may be accepted. **Two pools restored from one save can each pay** the same
units, and so can the pool that was saved, so run one at a time.

**Holders** that are Ints or Texts need nothing more. Give a type of your own a line such as
`Member is Bytes`, after `import bytes { Bytes }`, or choose how it's written with a stand-in
(`stet doc BYTES.StandIn`). Without that, the pool works, but a call to `save` doesn't compile. Before
you release a program that saves, Stet asks you to run `stet accept`.

**With a type of your own, ask `pool.can_save(holder)` before you first set a holder's stake,** even to 0.
It changes nothing. The answer is no if that holder wouldn't read back as itself, as "Bob@coop" wouldn't if
addresses are read in lower case. `set_stake` accepts them all the same, and a holder is never removed, so
every later `save` would fail with `UnwritableHolder`.

**If you didn't ask, and `save` fails,** keep your last save and your log. The failure has that holder's
position in `holders()`. Choose a new name for them, which `can_save` accepts and which **isn't in
`holders()` or your log,** since a name that's in use would mix up two holders' stakes and claims. Put it in
place of the old one all through your log, and do the same for any other holder that `can_save` turns down.
Then drop the pool, and recover as after a crash. Your total and count stay as they are, and the holder has
the same stake, earnings and claims under the new name.

**Size.** A save takes at most 200 bytes, plus 51 for each running stream, plus 80 and the name for each
holder, however many reports and claims there have been. With a million holders it was 72 MB, and took
0.3 s to make and 0.6 s to restore. SAVE-FORMAT.md has its form, which every later version will open.

## What's proved
These hold for every history of claims and reports, refused ones included. The laws about many of them
are in proved.stet. An *exact* amount is the one that laws/books.stet works out from the reports alone,
in fractions, with nothing rounded.

**Shares**
- Over a pool's whole life, no holder is short of their exact share, or as much as 2^-128 of a unit
  over it. Their claimed plus claimable units are what they've earned, rounded down.
- A holder earns nothing while they have no stake, and gains nothing by getting one. A stake change
  leaves what everyone has earned as it was.
- From one stake change to the next, each holder earns their share of what's released in between,
  rounded up by less than a grain for each unit of stake. If nobody holds a stake, all of it is set aside.
- A lump sum is released at once, and a stream at one rate from its start to its end or its stop.

**Stops**
- A stop returns the exact part of the stream's amount that's still to come, rounded down, and `paid_in`
  goes down by that much. Any fraction of a unit that's left is released then, like a lump sum.
- It takes out just one stream, and every other releases what it would have, to the grain.
- A stop that's in order is accepted if a stream with that end and exactly that rate is running, the
  start that you name has come, and the counts have room. Otherwise it's refused.

**Totals**
- Claimed, claimable, carried and set-aside units add up exactly to the units released. The pool never
  releases more than `paid_in`, and has released all of that once the streams have nothing left.
- The units released and the units set aside are the exact amounts, rounded down. One that's within
  2^-128 of the next unit may count as that unit.
- `set_aside_fraction()` is the rest of the amount that's set aside, rounded down to nine places. That
  amount is never short of the exact one, or as much as 2^-128 of a unit over it.
- The total stake, and the totals of claimed and claimable units, are the sums of each holder's own.

**Claims**
- A claim returns just what `claimable` showed, which is every whole unit that the holder has earned and
  not yet claimed. It changes nothing but what that holder has claimed and can claim.
- Adding or leaving out claims, anywhere in any history, changes nobody's total, and doesn't change which
  reports are refused. A total is the holder's claimed plus claimable units, and their carried fraction.
- Calling `advance_to` often or just once at the end gives everyone the same total, so long as no report
  is dated before an earlier `advance_to`. Such a report would be refused.

**Saves**
- Any pool can be saved. Restoring that gives the same time, count, holders, stakes, earnings, claims,
  streams and set-aside amount, to the grain. If your total isn't the sum of the claims up to that save,
  `restore` refuses it instead, and gives both numbers. If the total is right, it does the same for a count
  that's lower or higher than the save's.
- `can_save` says yes for every Int and Text.
- Saving and then restoring that save, anywhere in any history and however often, changes no claim's
  answer, no read and no refusal.
- Given the true total and count, `restore` accepts an old save only if no report has been counted since,
  and no claim has returned units. Then all that it can lack is time, so it pays nothing that's been claimed,
  or that a stop has returned. That takes a count that has run from that save on, so it doesn't cover reports
  that were made before there was one.
- `restore` and `restore_that_can_pay_again` both refuse a save that's cut short, has bytes added or has
  any one byte changed.
- No bytes at all make restoring panic, or give a pool whose totals don't add up, that owes more than was
  paid in, or in which someone has claimed more than they earned.

**The rest**
- `holders()` lists just those whose stake has been set, once each, in the order they first came.
- A copy that you ask for starts in just the same state as the original.
- A report is refused in just the cases under "Using it", for a fault that it really has, and then
  changes nothing.
- Each accepted stake change, lump sum, stream and stop adds 1 to `report_count`, which starts at 0. Advances,
  claims and refused reports add nothing.
- No method of a pool panics or overflows, whatever save it came from, unless it runs out of memory or stack.

**Where the proofs stop.** What one call does is proved for holders that are Ints or Texts, and the laws
about many reports for Texts. Other kinds of holder run the same code, but are only tested. The proofs
rely on those of Stet's `big` package and standard library, and don't show that a call ends or how long
it takes. They take the reports as true, and handing over what a claim returns is up to you.

## What's only tested
- That every amount you can read equals that of a slow model in exact fractions, with no allowance for
  rounding (tests/model.tests). Its holders are a variant, and it meets every kind of refusal.
- The speed: a million reports and claims (test/large.stet), and that each of those, or any read but
  `totals()` and `holders()`, takes about as long with 10,000 holders and streams as with 10
  (test/scaling.stet). That 40,000 streams are stopped in under two seconds, and then take no room in a save
  (test/many_stops.stet). The memory was only measured by hand.
- That a restored pool saves as the same bytes as one that was never restored (tests/model.tests).
- Which reason a bad save is refused for, and saving holders of your own kind (tests/saving.tests). That
  each kind of careful edit is refused as damaged (tests/edited.tests).
- That `can_save` turns down just the holders who'd make a save fail, and the way to recover from one
  (tests/unwritable.tests).
- That the kept saves open, and that version 1's count is 0 (tests/version_1.tests, tests/version_2.tests).
- That the steps above hand over or take back each unit once, with a crash between any two, or during
  recovery (tests/crashes.tests).
- A save's size, and saving and restoring a million holders, and stops among 100,000 streams
  (test/million.stet).
- That a program which saves its own kind of holder passes its own `stet prove` (test/importer.sh).
- That a program doesn't compile if it copies a pool, passes a time to `claim`, or restores without a total
  or a count (test/misuse.sh). Stet lets test code, and only test code, write `copy pool` all the same.
- Each refusal's message.

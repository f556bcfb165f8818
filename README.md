# payouts
This Stet package shares payouts among holders whose stakes keep changing, such as the members of a
cooperative. You report stake changes, lump sums and amounts that are released steadily over time. It tells
you how many whole units each holder can claim, and carries their fractions forward. A payout takes no
longer when there are more holders.

## A first program
Make a project with `stet new coop tool empty`, and in its folder run
`stet add PATH/TO/THIS/FOLDER coop/payouts`. Put this in src/main.stet, and run `stet run src/main.stet`.

```stet
import coop/payouts { Pool }

fn main() {
  monday = Moment.from_seconds(1_799_020_800)
  var pool = Pool<Text>.new(monday)
  pool.set_stake("ann", 1, at: monday)
  pool.set_stake("bob", 2, at: monday)
  pool.pay(100, at: monday)
  pool.stream(700, at: monday, until: monday + 24h * 7)

  pool.advance_to(monday + 24h)
  cents = pool.claim("ann")
  Console.print("Ann gets {cents}, and carries {pool.carried("ann")}")
}
```

It prints `Ann gets 66, and carries 0.666666666`. For a longer example, run `stet run demo/main.stet` here.

## Using a pool
Amounts are whole units of your choosing, such as cents. A holder is any value that can be a Map's key and
owns its data, such as an Int or a Text. There are four kinds of *report*, and each that's accepted adds 1
to `report_count`.

| Report | What it does |
|-|-|
| `set_stake(holder, stake, at)` | It replaces a stake. A holder leaves with 0, and keeps what they earned. |
| `pay(amount, at)` | It releases a lump sum. |
| `stream(amount, at, until)` | It starts to release an amount evenly. Streams may overlap. |
| `stop_stream(amount, start, until, at)` | It stops one running stream, which you name as you reported it. Streams with the same rate and end count as the same. It returns the whole units that were still to come, which are yours again, and releases any fraction at once. |

Two more calls change a pool. **They aren't reports, and add nothing to `report_count`.**
- `advance_to(time)` moves the pool's time on, so that what you read or claim next includes the streams up
  to then. It's your word that all before then has been reported.
- `claim(holder)` returns what `claimable(holder)` shows, for you to hand over, and counts it as claimed. It
  doesn't move the time, and is never refused.

**Report things in the order they happen,** since each report moves the pool's time to `at`. So report a
stream when it starts, and not in advance. Reports with the same time count in the order they're made.

**Take times from your own clock, and never from a member's request.** A date far ahead releases the running
streams to today's holders, and gets every report before that date refused.

| Read, as of `now()` | What it gives |
|-|-|
| `claimable(holder)`, `claimed(holder)` | These are whole units. |
| `carried(holder)` | This is the fraction toward the next unit, rounded down to nine places. |
| `stake(holder)`, `total_stake()`, `holders()` | These are the stakes, and everyone whose stake has ever been set. |
| `paid_in` | This is all lump sums and streams, released yet or not, less what stops have returned. |
| `totals()` | This has `released`, and its parts: `claimed`, `claimable`, `carried` (all the fractions together) and `set_aside` (what was released while nobody held a stake). |
| `set_aside_fraction()` | This is the fraction that's set aside beyond `totals().set_aside`, to nine places. |

A report that has a fault fails with a `Refusal` for one of its faults, and changes nothing.

| `Refusal` | Why |
|-|-|
| `:out_of_order` | Its time is before `now()`. `advance_to` is refused for this too. |
| `:negative` | A stake, a lump sum or a new stream's amount is below 0. |
| `:ends_too_soon` | A new stream doesn't end after it starts. |
| `:no_such_stream` | The stream to stop was never reported, hasn't started, was stopped already, or has ended, even at that very time. |
| `:too_large` | The total stake, `paid_in`, `report_count` or the save's count of stake changes and stops would pass 2^63 - 1. |

**A pool can't be copied by accident,** since the copy would pay the same units again. Use it in place, as in
`pools[id].claim("ann")`. To look ahead or to undo, call `copy_that_can_pay_again()`. Neither pool then hears
of the other's claims, so hand over what's claimed from only one of them, and before you go back to a copy,
think of the claims that you've paid since.

## Saving and restoring
A pool lives in memory. `save()` returns bytes for you to store, and `restore` gives back the same pool.

```stet
import coop/payouts { Pool }
import io

fn main() {
  monday = Moment.from_seconds(1_799_020_800)
  var pool = Pool<Text>.new(monday)
  pool.set_stake("ann", 1, at: monday)
  pool.pay(100, at: monday)
  cents = pool.claim("ann")
  io.save("pool.save", pool.save())

  // Both numbers come from your own records: all that claims have returned, and how many reports
  // were accepted.
  var restored = Pool<Text>.restore(io.read("pool.save"), total_claimed: cents, report_count: 2)
  restored.pay(5, at: monday + 24h)
  Console.print("Ann has had {restored.claimed("ann")}, and can claim {restored.claimable("ann")}")
}
```

Let it use that file with `stet needs src/main.stet --fix`, and run it as you did the first.
It prints `Ann has had 100, and can claim 5`.

A save knows nothing of what came after it. Your total stops it from paying later claims again, and your
count stops it from losing a report, or paying what a stop has returned. So **never take either from the
save, or from a refusal.** **Before you pay real money, follow [RECOVERY.md](RECOVERY.md),** which says when
to record, save and hand over, and what to do after a crash or a refused restore.

**Run one pool at a time.** Two pools restored from one save can each pay the same units, and so can the pool
that was saved. **A save isn't secret or signed,** so anyone who has it can read it, and one that's been
edited with care may be accepted. Before you release a program that saves, run `stet accept`.

Holders that are Ints or Texts can always be saved. For a type of your own:
- Give it a line such as `Member is Bytes`, after `import bytes { Bytes }`, or a stand-in
  (`stet doc BYTES.StandIn`). Without one, a call to `save` doesn't compile.
- If it has an `upgrade`, its line also needs `is_saved = true`, or older saves' holders won't be upgraded.
- **Ask `pool.can_save(holder)` before you first set a holder's stake,** even to 0. It says no if they
  wouldn't read back as themselves. `set_stake` accepts them all the same, and a holder is never removed, so
  every later `save` would fail with `UnwritableHolder`.

## Precision, speed and size
The pool counts in *grains*, each 2^-256 of a unit, and rounds its divisions up, so three thirds make a whole
unit. All the rounding in its life is under 2^-128 of a unit, and an amount that close to the next whole unit
may count as that unit.

Only `totals()`, `holders()`, copying, saving and restoring visit every holder. A million reports and claims,
among 100,000 holders and 40,000 streams, took under a second and about 20 MB. A save takes at most 200
bytes, plus 51 for each running stream, plus 80 and the name for each holder.
[SAVE-FORMAT.md](SAVE-FORMAT.md) has its form, which every later version will open.

## What's proved
These hold for every history of reports, advances and claims, refused ones included. An *exact* amount is the
one that laws/books.stet works out in fractions, with nothing rounded.

- **Shares.** No holder is short of their exact share, or as much as 2^-128 of a unit over it. Their claimed
  plus claimable units are what they've earned, rounded down. They earn nothing while they have no stake, and
  a stake change leaves what everyone has earned as it was. `holders()` lists each once, in the order they came.
- **Stops.** A stop returns the exact amount that's still to come, rounded down, and releases the fraction.
  It takes out just one stream, and every other releases what it would have.
- **Totals.** Claimed, claimable, carried and set-aside units add up exactly to the units released. That's
  never more than `paid_in`, and is all of it once the streams have nothing left. The units released and set
  aside are the exact amounts, rounded down with the precision above.
- **Claims.** A claim returns every whole unit that the holder has earned and not yet claimed. Adding or
  leaving out claims changes nobody's total, and doesn't change which reports are refused. Advancing
  often or just once at the end gives the same totals, so long as nothing is dated before an earlier advance.
- **Refusals.** A report or an advance is refused in just the cases above, for a fault that it really has,
  and then changes nothing. Only accepted reports add to `report_count`.
- **Saves.** Any pool of Ints or Texts can be saved. It's restored as it was, to the grain, if your total and
  count match the save's, and is refused otherwise. Saving and restoring, however often, changes no claim's
  answer, no read and no refusal. A copy also starts in the same state as its original.
- **Old saves.** Given the true total and count, `restore` accepts an old save only if all that it lacks is
  time. That doesn't cover reports that were made before there was a count (version 1).
- **Bad saves.** A save that's cut short, has bytes added or has any one byte changed is refused. No bytes at
  all give a pool whose totals don't add up, that owes more than was paid in, or in which someone has claimed
  more than they earned.
- **Panics.** No method of a pool panics or overflows, whatever save it's given or came from, unless it runs
  out of memory or stack.

What one call does is proved for holders that are Ints or Texts, and the laws about many calls for Texts. The
proofs rely on those of Stet's `big` package and standard library, and don't show that a call ends. They take
your reports as true, and handing over what a claim returns is up to you.

## What's only tested
- Other kinds of holder work, and are saved and upgraded, and `can_save` turns down just those who'd make a
  save fail. A program that saves its own kind passes its own `stet prove`.
- Every amount that you can read equals that of a slow model in exact fractions, with no allowance for rounding.
- The steps in RECOVERY.md hand over or take back each unit once, with a crash between any two of them.
- The kept saves of each version open, a bad save is refused for the right reason, and a restored pool saves
  as the same bytes.
- Reports, claims and reads of one holder take about as long among 10,000 holders and streams as among 10, and
  40,000 streams are stopped in under two seconds. Saves keep to the size above. Memory was only measured by hand.
- A program doesn't compile if it copies a pool outside a test, passes a time to `claim`, or restores without
  a total or a count.
- Each refusal has its own message, and the examples on this page run as shown.

## Working on the package
Run `stet prove --thorough`, and then `stet test --thorough --scripts`. [NOTES.md](NOTES.md) has the rules
that a change has to keep.

| Where | What's there |
|-|-|
| payouts.stet, pool/ | This is the module that callers import. Its parts have its saving, and what its proofs need. |
| core/ | These modules have the ledger, the streams, the allowance for rounding and the form of a save. |
| proved.stet, laws/ | These are the laws about whole histories, and their proofs. |
| tests/ | These tests use the package as a caller would, in a sandbox where time is simulated. A module's own tests are beside it. |
| test/ | These scripts need a real clock or the compiler, so they only run with `--scripts`. Stet chooses both folders' names. |

// Shares a stream of payouts among holders whose stakes keep changing, without visiting every
// holder at each payout and without losing fractions.
//
//     var pool = Pool<Text>.new(monday)
//     pool.set_stake("ann", 1, at: monday)
//     pool.set_stake("bob", 2, at: monday)
//     pool.pay(100, at: monday)
//     pool.stream(700, at: monday, until: monday + 168h)
//     units = pool.claim("ann", at: monday + 24h)   // 66, and two thirds are carried forward
//
// Amounts are whole units of the caller's choosing, such as cents. Each report says when it
// happened, and reports have to come in that order. Those with the same time count in the order in
// which they're made.

pub module

import ./core/grains
import ./core/ledger { Ledger }
import ./core/streams { Streams }

// A part of a unit, to nine places.
pub type Fraction = grains.Fraction

// Where everything that's been released is, in whole units:
// `released == claimed + claimable + carried + set_aside`.
pub type Totals = ledger.Totals

// Why a report was refused. A refused report changes nothing, not even the pool's time.
pub type Refusal = out_of_order | negative | too_large | ends_too_soon

pub Refusal is Shown {
  fn text(self) -> Text {
    match self {
      :out_of_order => "the time is earlier than one that was already reported"
      :negative => "a stake or an amount can't be negative"
      :too_large => "the stakes, or the amounts paid in, would add up to more than 2^63 - 1"
      :ends_too_soon => "a stream has to end after it starts"
    }
  }
}

// A Holder is whatever names one, such as a member's number.
pub type Pool<Holder: Key + Copy + Owned> {
  ledger: Ledger<Holder>,
  streams: Streams,

  // All the lump sums and streams so far, including what the streams have yet to release.
  pub readonly paid_in: Int,
}

// Returns a pool with no holders, which takes reports from `start` on.
pub fn Pool.new(start: Moment) -> Pool<Holder> {
  Pool { ledger: Ledger.new(), streams: Streams.new(start), paid_in: 0 }
}

// Replaces a holder's stake. A holder joins with their first stake, and leaves with a stake of 0.
// One who has left keeps what they earned, including the fraction.
pub fn Pool.set_stake(edit self, holder: Holder, stake: Int, at: Moment) fails Refusal {
  if stake < 0 { fail :negative }
  if not @ledger.has_room_for(holder, stake) { fail :too_large }
  @advance_to(at)
  @ledger.set_stake(holder, stake)
}

// Releases a lump sum to those who hold a stake at that time.
pub fn Pool.pay(edit self, amount: Int, at: Moment) fails Refusal {
  @check_amount(amount)
  @advance_to(at)
  @ledger.release(grains.from_units(amount))
  @paid_in += amount
}

// Starts a stream, which releases an amount evenly between `at` and `until`. Streams may overlap.
// Report one when it starts and no sooner, since `at` becomes the pool's time, as in any report.
pub fn Pool.stream(edit self, amount: Int, at: Moment, until: Moment) fails Refusal {
  @check_amount(amount)
  if until <= at { fail :ends_too_soon }
  @advance_to(at)
  @streams.start(grains.from_units(amount), until)
  @paid_in += amount
}

// Returns the whole units that the holder can claim at that time, and counts them as claimed. It's
// up to the caller to hand them over.
pub fn Pool.claim(edit self, holder: Holder, at: Moment) -> Int fails Refusal {
  @advance_to(at)
  @ledger.claim(holder)
}

// Reports that time has passed. Every other report does this for itself, so it's only needed to
// read amounts that are up to date while a stream is running.
pub fn Pool.advance_to(edit self, time: Moment) fails Refusal {
  if time < @now() { fail :out_of_order }
  @ledger.release(@streams.advance_to(time))
}

fn Pool.check_amount(self, amount: Int) fails Refusal {
  if amount < 0 { fail :negative }
  if amount > Int.max_value() - @paid_in { fail :too_large }
}

// Returns the latest time that was reported. The methods below answer as of that time, and give 0
// for a holder that the pool has never heard of.
pub fn Pool.now(self) -> Moment { @streams.now }

pub fn Pool.stake(self, holder: Holder) -> Int { @ledger.stake(holder) }

pub fn Pool.total_stake(self) -> Int { @ledger.total_stake }

// Returns the whole units that the holder has earned and not yet claimed.
pub fn Pool.claimable(self, holder: Holder) -> Int { @ledger.claimable(holder) }

// Returns the sum of the holder's claims so far.
pub fn Pool.claimed(self, holder: Holder) -> Int { @ledger.claimed(holder) }

// Returns the fraction that the holder has earned toward their next unit. It's rounded down for
// showing, and the pool itself keeps all of it.
pub fn Pool.carried(self, holder: Holder) -> Fraction { grains.fraction(@ledger.earned(holder)) }

// Returns everyone whose stake has ever been set, in the order they first came.
pub fn Pool.holders(self) -> List<Holder> { @ledger.holders() }

// Adds up the whole pool. Unlike a report, this visits every holder.
pub fn Pool.totals(self) -> Totals { @ledger.totals() }

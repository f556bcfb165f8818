// Shares a stream of payouts among holders whose stakes keep changing, without visiting every
// holder at each payout and without losing fractions.
//
//     var pool = Pool<Text>.new(monday)
//     pool.set_stake("ann", 1, at: monday)
//     pool.set_stake("bob", 2, at: monday)
//     pool.pay(100, at: monday)
//     pool.stream(700, at: monday, until: monday + 168h)
//     pool.advance_to(monday + 24h)
//     units = pool.claim("ann")   // 66, and two thirds are carried forward
//
// Amounts are whole units of the caller's choosing, such as cents. Each report says when it
// happened, and reports have to come in that order. Those with the same time count in the order in
// which they're made. An advance has to keep that order too, but it isn't a report, and nor is a
// claim, which has no time of its own.
//
// Saving and restoring are in pool/saving.stet.

pub module

part pool/saving, pool/definitions, pool/lemmas

import bytes { Anywhere, Bytes }
import ./core/allowance
import ./core/form { Body, State }
import ./core/frame
import ./core/grains { Grains, unit }
import ./core/ledger { Ledger }
import ./core/streams { Pace, Stream, Streams, micros_left, pace_of }

// A part of a unit, to nine places.
pub type Fraction = grains.Fraction

// Where everything that's been released is, in whole units:
// `released == claimed + claimable + carried + set_aside`.
pub type Totals = ledger.Totals

// Why a report or an advance was refused. If it has several faults, this is one of them. A refused
// call changes nothing, not even the pool's time.
pub type Refusal = out_of_order | negative | too_large | ends_too_soon | no_such_stream

pub Refusal is Shown {
  fn text(self) -> Text {
    match self {
      :out_of_order => "the time is earlier than one that was already reported"
      :negative => "a stake or an amount can't be negative"
      :too_large => "the total stake, the total paid in or a count of reports would pass 2^63 - 1"
      :ends_too_soon => "a stream has to end after it starts"
      :no_such_stream => "no such stream is running at that time"
    }
  }
}

// A Holder is whatever names one, such as a member's number. A method that divides has to allow for
// "deep recursion", since `big` is recursive for numbers that are far longer than a pool's.
//
// A pool is unique, since a copy that was made by accident would pay the same units again.
pub unique type Pool<Holder: Key + Copy + Owned> {
  internal readonly ledger: Ledger<Holder>,
  streams: Streams,

  // All the lump sums and streams so far, including what the streams have yet to release, less
  // what stops have returned.
  pub readonly paid_in: Int,

  // How many stake changes, lump sums, streams and stops have been accepted. Advancing the time and
  // claiming add nothing.
  pub readonly report_count: Int,
}
  claim @report_count >= 0

  // What was paid in has been released or is still in a stream. Rounding adds to that, but only
  // within the allowance.
  claim @paid_in >= 0
  claim 0
    <= @ledger.released() + @streams.left_at(@streams.now) - @paid_in * unit()
    <= allowance.limit(@paid_in, @ledger.roundings)

// Returns a pool with no holders, which takes reports from `start` on.
pub fn Pool.new(start: Moment) -> Pool<Holder> {
  claim never panics
  claim result.now() == start and result.paid_in == 0 and result.released() == 0
  claim result.ledger.unbanked() == 0 and result.holders().is_empty() and result.report_count == 0
  claim every holder: Holder { result.stake(holder) == 0 and result.earnings(holder) == 0 }
  claim every pace: Pace { result.running(pace) == 0 }

  Pool { ledger: Ledger.new(), streams: Streams.new(start), paid_in: 0, report_count: 0 }
}

// Replaces a holder's stake. A holder joins with their first stake, and leaves with a stake of 0.
// One who has left keeps what they earned, including the fraction.
pub fn Pool.set_stake(edit self, holder: Holder, stake: Int, at: Moment) fails Refusal {
  spec total = (old self).total_stake() - (old self).stake(holder) + stake
  spec is_too_large = total > Int.max_value()
    or not (old self).has_room_for_report()
    or not (old self).has_room_for_roundings(1)

  claim never panics except ["deep recursion"]
  claim fails == (at < (old self).now() or stake < 0 or is_too_large)
  claim if fails :out_of_order { at < (old self).now() }
  claim if fails :negative { stake < 0 }
  claim if fails :too_large { is_too_large }
  claim never fails :ends_too_soon
  claim never fails :no_such_stream
  claim if fails { identical(self, old self) }
  claim if succeeds {
    @has_advanced(old self, at) and @paid_in == old @paid_in and @total_stake() == total
  }

  claim @report_count == old @report_count + Int(succeeds)

  // No other report adds a holder, and none removes one.
  claim if succeeds {
    @holders() == ledger.with_holder((old self).holders(), holder)
  }

  // What was released until then is shared by the old stakes.
  claim if succeeds {
    every anyone: Holder {
      @stake(anyone) == (if anyone == holder { stake } else { (old self).stake(anyone) })
        and @earnings(anyone) == (old self).earnings_at(anyone, at)
        and @claimed(anyone) == (old self).claimed(anyone)
    }
  }

  // It's set aside if there were none, and a new stretch of steady stakes begins.
  claim if succeeds {
    @ledger.unbanked() == 0
      and @ledger.ownerless()
        == (old @ledger).ownerless()
          + if (old self).total_stake() == 0 { (old self).flow_until(at) } else { 0 }
  }

  if stake < 0 { fail :negative }
  if not @ledger.has_room_for_stake(holder, stake) { fail :too_large }
  if not @ledger.has_room_for_rounding() { fail :too_large }
  @check_report_count()
  @advance_to(at)
  @ledger.set_stake(holder, stake)
  @report_count += 1
}

// Releases a lump sum to those who hold a stake at that time.
pub fn Pool.pay(edit self, amount: Int, at: Moment) fails Refusal {
  claim never panics
  claim fails == (at < (old self).now() or not (old self).can_take(amount))
  claim if fails :out_of_order { at < (old self).now() }
  claim if fails :negative { amount < 0 }
  claim if fails :too_large {
    old @paid_in + amount > Int.max_value() or not (old self).has_room_for_report()
  }

  claim never fails :ends_too_soon
  claim never fails :no_such_stream
  claim if fails { identical(self, old self) }
  claim if succeeds {
    @has_advanced(old self, at)
      and @ledger.has_shared(old @ledger, (old self).flow_until(at) + amount * unit())
      and @paid_in == old @paid_in + amount
  }

  claim @ledger.has_same_claims(old @ledger)
  claim @report_count == old @report_count + Int(succeeds)

  @check_amount(amount)
  @check_report_count()
  @advance_to(at)
  @ledger.release(grains.from_units(amount))
  @paid_in += amount
  @report_count += 1
}

// Starts a stream, which releases an amount evenly between `at` and `until`. Streams may overlap.
// Report one when it starts and no sooner, since `at` becomes the pool's time, as in any report.
pub fn Pool.stream(edit self, amount: Int, at: Moment, until: Moment) fails Refusal {
  claim never panics except ["deep recursion"]
  claim fails == (at < (old self).now() or until <= at or not (old self).can_take(amount))
  claim if fails :out_of_order { at < (old self).now() }
  claim if fails :negative { amount < 0 }
  claim if fails :too_large {
    old @paid_in + amount > Int.max_value() or not (old self).has_room_for_report()
  }

  claim if fails :ends_too_soon { until <= at }
  claim never fails :no_such_stream
  claim if fails { identical(self, old self) }
  claim if succeeds {
    @now() == at
      and @ledger.has_shared(old @ledger, (old self).flow_until(at))
      and @paid_in == old @paid_in + amount
  }

  // Each microsecond until the end releases the same part of the amount.
  claim if succeeds {
    every later: Moment {
      if later >= at {
        @left_at(later)
          == (old self).left_at(later)
            + (amount * unit()).ceil_div(micros_left(at, until)) * micros_left(later, until)
      }
    }
  }

  claim if succeeds {
    @has_streams_of(old self, pace_of(amount * unit(), at, until), more: 1)
  }

  claim @ledger.has_same_claims(old @ledger)
  claim @report_count == old @report_count + Int(succeeds)

  @check_amount(amount)
  if until <= at { fail :ends_too_soon }
  @check_report_count()
  @advance_to(at)
  @streams.start(grains.from_units(amount), until)
  @paid_in += amount
  @report_count += 1
}

// Stops one running stream, which is named as it was reported, and returns the whole units that it
// had yet to release. Those are the caller's again. If there's a fraction of a unit besides, it's
// released at `at`, like a lump sum. On average, it takes no longer among more streams.
pub fn Pool.stop_stream(edit self, amount: Int, start: Moment, until: Moment, at: Moment) -> Int
    fails Refusal {
  spec pace = pace_of(amount * unit(), start, until)
  spec is_running = start <= at < until and (old self).running(pace) > 0
  spec exact_rest = (amount * micros_left(at, until)).floor_div(max(micros_left(start, until), 1))

  claim never panics except ["deep recursion"]
  claim if at < (old self).now() {
    fails :out_of_order
  } else if not is_running {
    fails :no_such_stream
  } else if (old self).has_room_for_report()
      and (old self).has_room_for_roundings((old self).roundings_added_by_stop(exact_rest)) {
    succeeds
  } else {
    fails :too_large
  }

  claim if fails { identical(self, old self) }

  // It returns the exact part of the amount that's still to come, rounded down.
  claim if succeeds {
    result == exact_rest
      and 0 <= result <= amount
      and @paid_in == old @paid_in - result
      and @now() == at
  }

  // One such stream is gone, and the others will release just what they would have.
  claim if succeeds { @has_streams_of(old self, pace, more: -1) }
  claim if succeeds {
    every later: Moment {
      if later >= at {
        @left_at(later) == (old self).left_at(later) - pace.left_at(later)
      }
    }
  }

  // No grain of the stream is lost, or both returned and released, and nothing is taken back from a
  // holder.
  claim if succeeds {
    0 <= pace.left_at(at) - result * unit() < unit()
      and @ledger.has_shared_with_roundings(
        old @ledger,
        (old self).flow_until(at) + pace.left_at(at) - result * unit(),
        roundings: (old self).roundings_added_by_stop(result),
      )
  }

  claim @ledger.has_same_claims(old @ledger)
  claim @report_count == old @report_count + Int(succeeds)

  if at < @now() { fail :out_of_order }
  if not (start <= at < until) { fail :no_such_stream }
  stream = Stream.new(grains.from_units(amount), start, until)
  if not @streams.has(stream) { fail :no_such_stream }
  @check_report_count()

  left = stream.left_at(at)
  proof rest_is_exact(amount, micros_left(start, until), micros_left(at, until))
  rest = grains.whole_units(left)
  prove rest == exact_rest and stream.pace() == pace
  roundings = @roundings_after_stop(rest) else fail :too_large

  @advance_to(at)
  spec advanced = self
  @streams.stop(stream)
  @ledger.release(grains.remainder(left))
  @ledger.raise_roundings_to(roundings)
  @paid_in -= rest
  @report_count += 1

  // The pool had the rest to give back, and its excess is as it was, so that's still allowed.
  proof rest_was_paid_in(advanced, left.value())
  prove @ledger.released() + @streams.left_at(at) - @paid_in * unit() == (old self).excess()
  rest
}

// Returns the whole units that `claimable` shows, and counts them as claimed. It's up to the caller
// to hand them over. To pay up to a later time than `now()`, call `advance_to` first.
pub fn Pool.claim(edit self, holder: Holder) -> Int {
  claim never panics except ["deep recursion"]
  claim result == (old self).claimable(holder)

  // The holder has now had every whole unit that they've earned, and has had it once.
  claim result >= 0 and @claimed(holder) == @earnings(holder).floor_div(unit())
  claim every anyone: Holder {
    @claimed(anyone) == (old self).claimed(anyone) + if anyone == holder { result } else { 0 }
  }

  // So the caller's own sum of the claims is the total that `restore` asks for.
  claim @ledger.all_claimed() == (old @ledger).all_claimed() + result

  // Nobody has earned any more or less for it.
  claim every anyone: Holder { @earnings(anyone) == (old self).earnings(anyone) }

  // Nothing else changes. If the time moved, a report that's still on its way would be refused.
  claim @now() == (old self).now() and identical(@streams, old @streams)
  claim @ledger.has_shared(old @ledger, 0) and @paid_in == old @paid_in
  claim @report_count == old @report_count

  proof owes_no_more_than_paid_in(self)
  @ledger.claim(holder)
}

// Moves the time on, which says that all that happened before then has been reported. It isn't
// counted as a report. Each report does this for itself, so it's only needed to read or claim what
// the streams have released since the last one.
pub fn Pool.advance_to(edit self, time: Moment) fails Refusal {
  claim never panics
  claim if time < (old self).now() { fails :out_of_order } else { succeeds }
  claim if fails { identical(self, old self) }
  claim if succeeds {
    @has_advanced(old self, time)
      and @ledger.has_shared(old @ledger, (old self).flow_until(time))
      and @paid_in == old @paid_in
  }

  claim @ledger.has_same_claims(old @ledger) and @report_count == old @report_count

  if time < @now() { fail :out_of_order }
  @ledger.release(@streams.advance_to(time))
}

// Returns the time of the last report or advance. The methods below answer as of that time, and
// give 0 for a holder that the pool has never heard of.
pub fn Pool.now(self) -> Moment {
  claim never panics

  @streams.now
}

pub fn Pool.stake(self, holder: Holder) -> Int {
  claim never panics

  @ledger.stake(holder)
}

pub fn Pool.total_stake(self) -> Int {
  claim never panics
  claim result == @holders().sum(holder => @stake(holder))

  @ledger.total_stake
}

// Returns the whole units that the holder has earned and not yet claimed.
pub fn Pool.claimable(self, holder: Holder) -> Int {
  claim never panics except ["deep recursion"]
  claim result >= 0 and result + @claimed(holder) == @earnings(holder).floor_div(unit())

  proof owes_no_more_than_paid_in(self)
  @ledger.claimable(holder)
}

// Returns the sum of the holder's claims so far.
pub fn Pool.claimed(self, holder: Holder) -> Int {
  claim never panics

  @ledger.claimed(holder)
}

// Returns the fraction that the holder has earned toward their next unit. It's rounded down for
// showing, and the pool itself keeps all of it.
pub fn Pool.carried(self, holder: Holder) -> Fraction {
  claim never panics except ["deep recursion"]
  claim result.units == (@earnings(holder).floor_mod(unit()) * 1_000_000_000).floor_div(unit())

  grains.fraction(@ledger.earned(holder))
}

// Returns the fraction of a unit that's set aside beyond `totals().set_aside`, rounded down like a
// holder's. The totals count it toward `carried`.
pub fn Pool.set_aside_fraction(self) -> Fraction {
  claim never panics
  claim result.units == (@ledger.ownerless().floor_mod(unit()) * 1_000_000_000).floor_div(unit())

  @ledger.set_aside_fraction()
}

// Returns everyone whose stake has ever been set, in the order they first came.
pub fn Pool.holders(self) -> List<Holder> {
  claim never panics

  // Nobody is listed twice, and nobody who's left out holds a stake or has earned anything.
  claim every holder in result { result.count_of(holder) == 1 }
  claim every holder: Holder {
    result.has(holder) or (@stake(holder) == 0 and @earnings(holder) == 0)
  }

  @ledger.holders()
}

// Adds up the whole pool. Unlike a report, this visits every holder.
pub fn Pool.totals(self) -> Totals {
  spec due = @paid_in * unit() - @left_at(@now())

  claim never panics except ["deep recursion"]
  claim result.released == result.claimed + result.claimable + result.carried + result.set_aside
  claim result.claimed == @ledger.all_claimed() and result.claimable == @ledger.all_claimable()
  claim result.set_aside == @ledger.ownerless().floor_div(unit())

  // It's what was paid in, less what's still in the streams, to within 2^-128 of a unit.
  claim due.floor_div(unit()) <= result.released <= (due + (1 << 128)).floor_div(unit())

  // The pool never owes more than it was given, and in the end it has released all of that.
  claim result.claimed + result.claimable + result.set_aside <= result.released <= @paid_in
  claim if @left_at(@now()) == 0 { result.released == @paid_in }

  proof owes_no_more_than_paid_in(self)
  @ledger.totals()
}

// Returns a separate pool in the same state, to look ahead with or to go back to. Neither hears of
// the other's reports or claims, so hand over what's claimed from only one of them.
pub fn Pool.copy_that_can_pay_again(self) -> Pool<Holder> {
  claim never panics
  claim identical(result, self)

  Pool { ledger: @ledger, streams: @streams, paid_in: @paid_in, report_count: @report_count }
}

fn Pool.check_amount(self, amount: Int) fails Refusal {
  if amount < 0 { fail :negative }
  if amount > Int.max_value() - @paid_in { fail :too_large }
}

// It would take centuries to reach this limit, but an edited save can start a pool there.
fn Pool.check_report_count(self) fails Refusal {
  if @report_count == Int.max_value() { fail :too_large }
}

// Returns the ledger's count of roundings after a stop that returns `rest`, or none if that's no
// Int.
fn Pool.roundings_after_stop(self, rest: Int) -> Int? {
  spec count = @ledger.roundings + @roundings_added_by_stop(rest)

  require rest >= 0

  claim (result is not none) == (count <= Int.max_value())
  claim if result is some(found) {
    found == count and @excess() <= allowance.limit(@paid_in - rest, found)
  }

  excess = allowance.excess(owed: @ledger.released_grains().add(@streams.left), @paid_in)
  allowance.roundings_after_stop(excess, @paid_in - rest, @ledger.roundings)
}

// Reports and claims as values, so that a law can be about any list of them.

import ../core/grains { unit }
import ../core/ledger
import ../core/streams { Pace, micros_left, pace_of }
import ../payouts { Pool, Refusal }

// To the laws, an advance is one more kind of report, since it has a time and may be refused.
pub data Report { at: Moment, action: Action }

pub type Action =
  | set_stake(Text, Int)
  | pay(Int)
  | stream(Int, Moment)
  | stop(Int, Moment, Moment)
  | advance

// Whether it adds 1 to `report_count`, if it's accepted.
pub fn Report.is_counted(self) -> Bool { @action is not :advance }

// One step of a pool's history.
pub type Step = report(Report) | claim(Text)

// Takes the step on a real pool, which may refuse it if it's a report.
pub fn take_step(edit pool: Pool<Text>, step: Step) {
  claim if step is :report(report) { send(_, report) called }
  claim if step is :claim(holder) { Pool<Text>.claim(_, holder) called }

  match step {
    :report(report) => _ = send(edit pool, report)
    :claim(holder) => _ = pool.claim(holder)
  }
}

// Makes the report to a real pool, and returns why it was refused, if it was. Every law goes
// through here, so if this dropped or changed some kind of report, they'd all say nothing about
// that kind. Its claims rule that out.
pub fn send(edit pool: Pool<Text>, report: Report) -> Refusal? {
  claim (result is none) == is_acceptable(old pool, report)
  claim if result is not none { identical(pool, old pool) }
  claim if result is none { has_recorded(old pool, pool, report) }
  claim if result is none { has_released(old pool, pool, report) }
  claim pool.ledger.has_same_claims((old pool).ledger)
  claim pool.ledger.all_claimed() == (old pool).ledger.all_claimed()

  {
    match report.action {
      :set_stake(holder, stake) => pool.set_stake(holder, stake, report.at)
      :pay(amount) => pool.pay(amount, report.at)
      :stream(amount, until) => pool.stream(amount, report.at, until)
      :stop(amount, start, until) => _ = pool.stop_stream(amount, start, until, report.at)
      :advance => pool.advance_to(report.at)
    }
  } catch refusal {
    return refusal
  }

  spec newcomer = if report.action is :set_stake(holder, _) { holder } else { "" }
  proof ledger.same_claims_same_total((old pool).ledger, pool.ledger, newcomer)
  none
}

pub spec fn is_acceptable(pool: Pool<Text>, report: Report) -> Bool {
  report.at >= pool.now()
    and (not report.is_counted() or pool.has_room_for_report())
    and 0 <= report.units_paid_in() <= Int.max_value() - pool.paid_in
    and match report.action {
      :set_stake(holder, stake) => pool.has_room_for_roundings(1)
        and 0 <= stake <= Int.max_value() - pool.total_stake() + pool.stake(holder)
      :stream(_, until) => until > report.at
      :stop(_, start, until) => start <= report.at < until
        and pool.running(report.pace()) > 0
        and pool.has_room_for_roundings(pool.roundings_added_by_stop(report.units_returned()))
      :pay(_) | :advance => true
    }
}

// Whether the pool has the report's time, and any stake, payment, stream or stop that's in it.
pub spec fn has_recorded(before: Pool<Text>, after: Pool<Text>, report: Report) -> Bool {
  after.now() == report.at
    and after.paid_in == before.paid_in + report.units_paid_in() - report.units_returned()
    and after.report_count == before.report_count + Int(report.is_counted())
    and after.total_stake() == match report.action {
      :set_stake(holder, stake) => before.total_stake() - before.stake(holder) + stake
      else => before.total_stake()
    }
    and every holder: Text {
      after.stake(holder) == match report.action {
        :set_stake(named, stake) if named == holder => stake
        else => before.stake(holder)
      }
    }
    and every later: Moment {
      if later >= report.at {
        after.left_at(later) == before.left_at(later) + report.left_at(later)
      }
    }
    and after.has_streams_of(before, report.pace(), more: report.streams())
}

// Whether the stakes before the report have shared what the streams released until then, and any
// lump sum, or fraction that a stop leaves.
pub spec fn has_released(before: Pool<Text>, after: Pool<Text>, report: Report) -> Bool {
  flow = before.flow_until(report.at)
  match report.action {
    :set_stake(named, _) => after.ledger.unbanked() == 0
      and after.ledger.holders() == ledger.with_holder(before.ledger.holders(), named)
      and after.ledger.roundings == before.ledger.roundings + 1
      and after.released()
        == before.released()
          + flow
          + rounding(before.ledger.unbanked() + flow, before.total_stake())
      and after.ledger.ownerless()
        == before.ledger.ownerless() + (if before.total_stake() == 0 { flow } else { 0 })
      and every holder: Text {
        after.earnings(holder) == before.earnings_at(holder, report.at)
      }
    :pay(amount) => after.ledger.has_shared(before.ledger, flow + amount * unit())
    :stop(_, _, _) => after.ledger.has_shared_with_roundings(
      before.ledger,
      flow + report.fraction(),
      roundings: before.roundings_added_by_stop(report.units_returned()),
    )
    :stream(_, _) | :advance => after.ledger.has_shared(before.ledger, flow)
  }
}

// What sharing an amount adds to it.
spec fn rounding(amount: Int, total_stake: Int) -> Int {
  claim if total_stake > 0 { 0 <= result < total_stake }

  if total_stake > 0 { total_stake * ledger.share(amount, total_stake) - amount } else { 0 }
}

pub spec fn Report.units_paid_in(self) -> Int {
  match @action {
    :pay(amount) | :stream(amount, _) => amount
    :set_stake(_, _) | :stop(_, _, _) | :advance => 0
  }
}

// The whole units that a stopped stream had yet to release.
pub spec fn Report.units_returned(self) -> Int {
  :stop(amount, start, until) = @action else return 0
  (amount * micros_left(@at, until)).floor_div(max(micros_left(start, until), 1))
}

// How the report changes the grains that a pool has yet to release at a later time.
pub spec fn Report.left_at(self, later: Moment) -> Int {
  match @action {
    :stream(_, _) => @pace().left_at(later)
    :stop(_, _, _) => -@pace().left_at(later)
    else => 0
  }
}

// The grains that a stopped stream has left beyond the units that are returned.
pub spec fn Report.fraction(self) -> Int { @pace().left_at(@at) - @units_returned() * unit() }

// The stream that the report starts or stops, if any.
pub spec fn Report.pace(self) -> Pace {
  match @action {
    :stream(amount, until) => pace_of(amount * unit(), @at, until)
    :stop(amount, start, until) => pace_of(amount * unit(), start, until)
    else => Pace { rate: 0, end: @at }
  }
}

// How many more of those there are after it.
pub spec fn Report.streams(self) -> Int {
  match @action {
    :stream(_, _) => 1
    :stop(_, _, _) => -1
    else => 0
  }
}

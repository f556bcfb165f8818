// The definitions that a pool's claims are written in. Their amounts are grains (core/grains.stet).

part of payouts

internal spec fn Pool.released(self) -> Int { @ledger.released() }

// All that the holder has earned, claimed or not.
internal spec fn Pool.earnings(self, holder: Holder) -> Int { @ledger.earnings(holder) }

// What that will be at a time, if nothing else is reported first.
internal spec fn Pool.earnings_at(self, holder: Holder, time: Moment) -> Int {
  @ledger.banked(holder)
    + @stake(holder) * ledger.share(@ledger.unbanked() + @flow_until(time), @total_stake())
}

internal spec fn Pool.left_at(self, time: Moment) -> Int { @streams.left_at(time) }

// What the streams release between now and a time.
internal spec fn Pool.flow_until(self, time: Moment) -> Int { @left_at(@now()) - @left_at(time) }

// How many such streams are running.
internal spec fn Pool.running(self, pace: Pace) -> Int { @streams.count(pace) }

// Whether it has the streams of `before` that haven't ended since, and `more` of one kind.
internal spec fn Pool.has_streams_of(self, before: Pool<Holder>, changed: Pace, more: Int) -> Bool {
  every pace: Pace {
    if pace.end > @now() {
      @running(pace) == before.running(pace) + if pace == changed { more } else { 0 }
    }
  }
}

// What a stop that returns `rest` adds to the ledger's count of roundings.
internal spec fn Pool.roundings_added_by_stop(self, rest: Int) -> Int {
  allowance.roundings_added_by_stop(@excess(), @paid_in - rest, @ledger.roundings)
}

// What the pool owes beyond what was paid in.
internal spec fn Pool.excess(self) -> Int { @released() + @left_at(@now()) - @paid_in * unit() }

internal spec fn Pool.has_room_for_roundings(self, more: Int) -> Bool {
  @ledger.roundings + more <= Int.max_value()
}

internal spec fn Pool.has_room_for_report(self) -> Bool { @report_count < Int.max_value() }

spec fn Pool.can_take(self, amount: Int) -> Bool {
  0 <= amount <= Int.max_value() - @paid_in and @has_room_for_report()
}

// Whether the time has moved on since `before`, and the streams will carry on as they would have.
spec fn Pool.has_advanced(self, before: Pool<Holder>, time: Moment) -> Bool {
  @now() == time
    and every later: Moment {
      if later >= time { @left_at(later) == before.left_at(later) }
    }
    and every pace: Pace {
      if pace.end > time { @running(pace) == before.running(pace) }
    }
}

// Whether the two have the same time, count, stakes, earnings, claims and streams, to the grain.
internal spec fn Pool.is_same_as(self, other: Pool<Holder>) -> Bool {
  @has_advanced(other, other.now())
    and @paid_in == other.paid_in
    and @report_count == other.report_count
    and @ledger.has_shared(other.ledger, 0)
    and @ledger.has_same_claims(other.ledger)
}

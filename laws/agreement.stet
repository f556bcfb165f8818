// Shows that a pool stays in step with the exact books, one report at a time.

import ../core/allowance { per_rounding }
import ../core/grains { unit }
import ../core/ledger { share }
import ../core/streams { Pace, micros_left }
import ../payouts { Pool }
import ./books { Books, Flow, exact_share, flowed }
import ./ratio { Ratio, drift, is_close, whole }
import ./reports { Report, has_recorded, has_released, is_acceptable }

// Whether the pool has the books' time, stakes and streams.
pub spec fn has_same_facts(pool: Pool<Text>, books: Books) -> Bool {
  pool.now() == books.now
    and pool.paid_in == books.paid_in
    and pool.report_count == books.report_count
    and pool.total_stake() == books.total_stake()
    and every holder: Text { pool.stake(holder) == books.stake(holder) }
    and every flow in books.flows { flow.amount >= 0 and flow.length() > 0 }
    and every later: Moment {
      if later >= books.now { pool.left_at(later) == left_in(books.flows, later) }
    }
    and every pace: Pace {
      if pace.end > books.now { pool.running(pace) == count_in(books.flows, pace) }
    }
}

spec fn count_in(flows: [Flow], pace: Pace) -> Int { flows.count(flow => has_pace(flow, pace)) }

spec fn has_pace(flow: Flow, pace: Pace) -> Bool {
  rate(flow) == pace.rate and flow.end == pace.end
}

spec fn left_in(flows: [Flow], time: Moment) -> Int {
  flows.sum(flow => rate(flow) * micros_left(time, flow.end))
}

spec fn rate(flow: Flow) -> Int { (flow.amount * unit()).ceil_div(max(flow.length(), 1)) }

// The most that the pool's rounding can come to, in grains. All that's been released may have come
// from streams, and each rounding that the ledger counts adds less than 2^63.
pub spec fn slack(pool: Pool<Text>) -> Int {
  drift(pool.released()) + pool.ledger.roundings * per_rounding()
}

spec fn parts(pool: Pool<Text>) -> Int { max(pool.total_stake(), 1) }

// The holder's earnings times `parts`, before the rounding since the last stake change.
spec fn unrounded(pool: Pool<Text>, holder: Text) -> Int {
  pool.ledger.banked(holder) * parts(pool) + pool.stake(holder) * pool.ledger.unbanked()
}

pub spec fn agrees(pool: Pool<Text>, books: Books, holder: Text) -> Bool {
  has_same_facts(pool, books)
    and is_close(
      unrounded(pool, holder),
      parts(pool),
      exact_share(books.releases, holder),
      slack(pool),
    )
}

pub proof fn new_pool_agrees(pool: Pool<Text>, holder: Text) {
  require pool.paid_in == 0,
    pool.report_count == 0,
    pool.total_stake() == 0,
    pool.ledger.roundings == 0,
    pool.released() == 0,
    pool.earnings(holder) == 0
  require every time: Moment { pool.left_at(time) == 0 }
  require every pace: Pace { pool.running(pace) == 0 }
  claim agrees(pool, Books { now: pool.now() }, holder)
}

// The pool knows a stream by its rounded rate and the books by its exact one, but they find the
// same.
pub proof fn both_find_the_stream(pool: Pool<Text>, report: Report, books: Books) {
  require has_same_facts(pool, books)
  claim if report.action is :stop(amount, start, end)
      and books.now <= report.at
      and start <= report.at < end {
    if books.find(Flow { amount, start, end }) is some(position) {
      pool.running(report.pace()) > 0 and has_pace(books.flows[position], report.pace())
    } else {
      pool.running(report.pace()) == 0
    }
  }

  if report.action is :stop(amount, start, end)
      and books.now <= report.at
      and start <= report.at < end {
    named = Flow { amount, start, end }
    prove every flow in books.flows { flow.is_like(named) == has_pace(flow, report.pace()) } by {
      ratio.rates_stay_apart(flow.amount, flow.length(), amount, named.length())
    }
  }
}

// What a stopped stream has left beyond its whole units.
pub spec fn exact_fraction(report: Report) -> Ratio {
  :stop(amount, start, end) = report.action else return whole(0)
  length = max(micros_left(start, end), 1)
  Ratio { top: (amount * micros_left(report.at, end)).floor_mod(length), bottom: length }
}

// The books release that at a stop, and the pool's fraction is close to it.
pub proof fn stop_is_close(pool: Pool<Text>, report: Report, books: Books) {
  spec waited = books.waiting_until(report.at)

  require has_same_facts(pool, books), is_acceptable(pool, report), report.action is :stop(_, _, _)

  claim identical(books.after(report).releases, waited.releasing(exact_fraction(report)).releases)
  claim is_close(report.fraction(), 1, exact_fraction(report), per_rounding())
    and report.fraction() >= 0

  both_find_the_stream(pool, report, books)
  if report.action is :stop(amount, start, end) {
    ratio.fraction_is_close(amount, micros_left(start, end), micros_left(report.at, end))
  }
}

pub proof fn report_keeps_agreement(
  before: Pool<Text>,
  after: Pool<Text>,
  report: Report,
  books: Books,
  holder: Text,
) {
  require agrees(before, books, holder), is_acceptable(before, report)
  require has_recorded(before, after, report), has_released(before, after, report)
  claim agrees(after, books.after(report), holder)

  facts_stay_the_same(before, after, report, books)
  share_stays_close(before, after, report, books, holder)
}

pub proof fn claim_keeps_agreement(
  before: Pool<Text>,
  after: Pool<Text>,
  books: Books,
  holder: Text,
) {
  require agrees(before, books, holder), after.ledger.has_shared(before.ledger, 0)
  require after.now() == before.now(), after.paid_in == before.paid_in
  require after.report_count == before.report_count
  require every time: Moment { after.left_at(time) == before.left_at(time) }
  require every pace: Pace { after.running(pace) == before.running(pace) }
  claim agrees(after, books, holder)
}

proof fn facts_stay_the_same(before: Pool<Text>, after: Pool<Text>, report: Report, books: Books) {
  require has_same_facts(before, books),
    is_acceptable(before, report),
    has_recorded(before, after, report)
  claim has_same_facts(after, books.after(report))

  both_find_the_stream(before, report, books)
  next = books.after(report)
  prove next.now == report.at and next.paid_in == after.paid_in
  match report.action {
    :set_stake(holder, stake) => {
      prove identical(next.stakes, books.stakes.with_entry(holder, stake))
        and next.flows == books.flows
      prove next.total_stake() == books.total_stake() - books.stake(holder) + stake
    }
    :stream(amount, end) => {
      flow = Flow { amount, start: report.at, end }
      prove identical(next.stakes, books.stakes) and next.flows == books.flows + [flow]
      prove rate(flow) == (amount * unit()).ceil_div(micros_left(report.at, end))
      prove every later: Moment {
        left_in(next.flows, later) == left_in(books.flows, later) + report.left_at(later)
      }

      prove every pace: Pace {
        count_in(next.flows, pace) == count_in(books.flows, pace) + Int(pace == report.pace())
      }
    }
    :stop(amount, start, end) => {
      position = books.find(Flow { amount, start, end }) else 0
      prove has_pace(books.flows[position], report.pace())
      prove identical(next.stakes, books.stakes) and next.flows == books.flows.without(position)
      prove every later: Moment {
        left_in(next.flows, later) == left_in(books.flows, later) + report.left_at(later)
      }

      prove every pace: Pace {
        count_in(next.flows, pace) == count_in(books.flows, pace) - Int(pace == report.pace())
      }
    }
    :pay(_) | :advance => prove identical(next.stakes, books.stakes) and next.flows == books.flows
  }
}

// The slack grows enough to cover the streams' rounding until the report, and a stake change's
// or a stop's.
pub proof fn slack_grows(before: Pool<Text>, after: Pool<Text>, report: Report) {
  spec so_far = slack(before) + drift(before.flow_until(report.at))

  require is_acceptable(before, report),
    has_recorded(before, after, report),
    has_released(before, after, report)

  claim if report.action is :set_stake(_, _) | :stop(_, _, _) {
    slack(after) >= so_far + per_rounding()
  } else {
    slack(after) >= so_far
  }

  if report.action is :stop(amount, start, end) {
    ratio.fraction_is_close(amount, micros_left(start, end), micros_left(report.at, end))
  }
}

proof fn share_stays_close(
  before: Pool<Text>,
  after: Pool<Text>,
  report: Report,
  books: Books,
  holder: Text,
) {
  require agrees(before, books, holder), is_acceptable(before, report)
  require has_recorded(before, after, report), has_released(before, after, report)
  claim is_close(
    unrounded(after, holder),
    parts(after),
    exact_share(books.after(report).releases, holder),
    slack(after),
  )

  stake = before.stake(holder)
  flow = before.flow_until(report.at)
  exact_flow = flowed(books.flows, books.now, report.at)
  streams_are_close(before, books, report.at)
  slack_grows(before, after, report)
  sharing_is_close(
    books,
    holder,
    unrounded(before, holder),
    slack(before),
    flow,
    exact_flow,
    drift(flow),
  )

  // That's how things stand at the report's time, before the report itself.
  waited = books.waiting_until(report.at)
  sum = unrounded(before, holder) + stake * flow
  so_far = slack(before) + drift(flow)
  prove is_close(sum, parts(before), exact_share(waited.releases, holder), so_far)

  match report.action {
    :set_stake(_, _) => {
      earnings = before.earnings_at(holder, report.at)
      rounding_is_small(
        before.ledger.banked(holder),
        stake,
        before.ledger.unbanked() + flow,
        before.total_stake(),
      )
      ratio.rounded_is_close(
        sum,
        parts(before),
        exact_share(waited.releases, holder),
        so_far,
        earnings,
        slack(after) - so_far,
        parts(after),
      )
      prove after.earnings(holder) == earnings
      prove unrounded(after, holder) == earnings * parts(after)
    }
    :pay(amount) => {
      ratio.whole_is_close(amount)
      sharing_is_close(waited, holder, sum, so_far, amount * unit(), whole(amount), 0)
      unrounded_grows(before, after, holder, flow, amount * unit())
      ratio.more_slack(
        unrounded(after, holder),
        parts(after),
        exact_share(books.after(report).releases, holder),
        so_far,
        slack(after),
      )
    }
    :stop(_, _, _) => {
      stop_is_close(before, report, books)
      ratio.more_slack(
        report.fraction(),
        1,
        exact_fraction(report),
        per_rounding(),
        slack(after) - so_far,
      )
      sharing_is_close(
        waited,
        holder,
        sum,
        so_far,
        report.fraction(),
        exact_fraction(report),
        slack(after) - so_far,
      )
      unrounded_grows(before, after, holder, flow, report.fraction())
      prove parts(after) == max(books.total_stake(), 1)
      prove identical(
        exact_share(books.after(report).releases, holder),
        exact_share(waited.releasing(exact_fraction(report)).releases, holder),
      )
      prove is_close(
        unrounded(after, holder),
        parts(after),
        exact_share(books.after(report).releases, holder),
        slack(after),
      )
    }
    :stream(_, _) | :advance => {
      prove unrounded(after, holder) == sum
      ratio.more_slack(
        sum,
        parts(after),
        exact_share(waited.releases, holder),
        so_far,
        slack(after),
      )
    }
  }
}

// The prover needs a long search to see this among all that `share_stays_close` knows.
proof fn unrounded_grows(
  before: Pool<Text>,
  after: Pool<Text>,
  holder: Text,
  flow: Int,
  lump: Int,
) {
  spec stake = before.stake(holder)
  spec roundings = after.ledger.roundings - before.ledger.roundings

  require after.ledger.has_shared_with_roundings(before.ledger, flow + lump, roundings)

  claim unrounded(after, holder) == unrounded(before, holder) + stake * flow + stake * lump
}

// A release keeps the holder's unrounded `sum` close to their exact share, with `more` slack.
proof fn sharing_is_close(
  books: Books,
  holder: Text,
  sum: Int,
  so_far: Int,
  grains: Int,
  exact: Ratio,
  more: Int,
) {
  spec stake = books.stake(holder)
  spec total = books.total_stake()

  require 0 <= stake <= total, more >= 0
  require is_close(sum, max(total, 1), exact_share(books.releases, holder), so_far),
    is_close(grains, 1, exact, more)

  claim is_close(
    sum + stake * grains,
    max(total, 1),
    exact_share(books.releasing(exact).releases, holder),
    so_far + more,
  )

  if total > 0 {
    ratio.part_is_close(grains, exact, more, stake, total)
    ratio.sum_is_close(
      sum,
      stake * grains,
      total,
      exact_share(books.releases, holder),
      exact.times(stake, total),
      so_far,
      more,
    )
  }
}

proof fn rounding_is_small(banked: Int, stake: Int, amount: Int, total: Int) {
  require 0 <= stake <= total < 1 << 63
  claim banked * max(total, 1) + stake * amount
    <= (banked + stake * share(amount, total)) * max(total, 1)
    <= banked * max(total, 1) + stake * amount + per_rounding() * max(total, 1)
}

// What the agreement means for the holder's earnings.
pub proof fn earnings_are_close(pool: Pool<Text>, books: Books, holder: Text) {
  require agrees(pool, books, holder)
  claim is_close(pool.earnings(holder), 1, exact_share(books.releases, holder), (1 << 128) - 1)

  rounding_is_small(
    pool.ledger.banked(holder),
    pool.stake(holder),
    pool.ledger.unbanked(),
    pool.total_stake(),
  )
  ratio.rounded_is_close(
    unrounded(pool, holder),
    parts(pool),
    exact_share(books.releases, holder),
    slack(pool),
    pool.earnings(holder),
    per_rounding(),
    1,
  )
  ratio.more_slack(
    pool.earnings(holder),
    1,
    exact_share(books.releases, holder),
    slack(pool) + per_rounding(),
    (1 << 128) - 1,
  )
}

// What the pool's streams will release until a time is close to the exact amount.
pub proof fn streams_are_close(pool: Pool<Text>, books: Books, time: Moment) {
  spec exact = flowed(books.flows, books.now, time)

  require has_same_facts(pool, books), time >= books.now

  claim is_close(pool.flow_until(time), 1, exact, drift(pool.flow_until(time)))
  claim pool.flow_until(time) >= 0

  flow_is_close(books.flows, books.now, time)
}

proof fn flow_is_close(flows: [Flow], from: Moment, to: Moment) {
  spec grains = left_in(flows, from) - left_in(flows, to)

  require from <= to, every flow in flows { flow.amount >= 0 and flow.length() > 0 }

  claim is_close(grains, 1, flowed(flows, from, to), drift(grains)) and grains >= 0

  if flows.last() is some(flow) {
    earlier = flows[..flows.size - 1]
    overlap = micros_left(from, flow.end) - micros_left(to, flow.end)
    others = left_in(earlier, from) - left_in(earlier, to)
    own = rate(flow) * overlap
    flow_is_close(earlier, from, to)
    ratio.rate_is_close(flow.amount, flow.length(), overlap)
    exact = whole(flow.amount).times(overlap, flow.length())
    ratio.sum_is_close(others, own, 1, flowed(earlier, from, to), exact, drift(others), drift(own))
    ratio.more_slack(grains, 1, flowed(flows, from, to), drift(others) + drift(own), drift(grains))
  }
}

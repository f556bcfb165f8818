// Shows that a pool's totals stay close to those of the exact books, one report at a time.

import ../core/allowance { per_rounding }
import ../core/grains { unit }
import ../payouts { Pool }
import ./agreement { exact_fraction, has_same_facts, slack }
import ./books { Books, exact_released, exact_set_aside, flowed }
import ./ratio { Ratio, drift, is_close, whole }
import ./reports { Report, has_recorded, has_released, is_acceptable }

pub spec fn totals_agree(pool: Pool<Text>, books: Books) -> Bool {
  are_close(books, pool.released(), pool.ledger.ownerless(), slack(pool))
}

spec fn are_close(books: Books, released: Int, set_aside: Int, error: Int) -> Bool {
  is_close(released, 1, exact_released(books.releases), error)
    and is_close(set_aside, 1, exact_set_aside(books.releases), error)
}

pub proof fn report_keeps_totals(
  before: Pool<Text>,
  after: Pool<Text>,
  report: Report,
  books: Books,
) {
  require has_same_facts(before, books), totals_agree(before, books), is_acceptable(before, report)
  require has_recorded(before, after, report), has_released(before, after, report)
  claim totals_agree(after, books.after(report))

  flow = before.flow_until(report.at)
  exact_flow = flowed(books.flows, books.now, report.at)
  more = drift(flow)
  agreement.streams_are_close(before, books, report.at)
  agreement.slack_grows(before, after, report)
  releasing_is_close(
    books,
    before.released(),
    before.ledger.ownerless(),
    slack(before),
    flow,
    exact_flow,
    more,
  )

  // That's how things stand at the report's time, before the report itself.
  waited = books.waiting_until(report.at)
  released = before.released() + flow
  set_aside = before.ledger.ownerless() + if books.total_stake() == 0 { flow } else { 0 }
  so_far = slack(before) + more

  match report.action {
    :set_stake(_, _) => {
      ratio.rounded_is_close(
        released,
        1,
        exact_released(waited.releases),
        so_far,
        after.released(),
        slack(after) - so_far,
        1,
      )
      ratio.more_slack(set_aside, 1, exact_set_aside(waited.releases), so_far, slack(after))
    }
    :pay(amount) => {
      releasing_is_close(
        waited,
        released,
        set_aside,
        so_far,
        amount * unit(),
        whole(amount),
        slack(after) - so_far,
      )
    }
    :stop(_, _, _) => {
      agreement.stop_is_close(before, report, books)
      ratio.more_slack(
        report.fraction(),
        1,
        exact_fraction(report),
        per_rounding(),
        slack(after) - so_far,
      )
      releasing_is_close(
        waited,
        released,
        set_aside,
        so_far,
        report.fraction(),
        exact_fraction(report),
        slack(after) - so_far,
      )
      prove identical(
        books.after(report).releases,
        waited.releasing(exact_fraction(report)).releases,
      )
      prove after.released() == released + report.fraction()
      prove after.ledger.ownerless()
        == set_aside + if books.total_stake() == 0 { report.fraction() } else { 0 }
      prove totals_agree(after, books.after(report))
    }
    :stream(_, _) | :advance => {
      ratio.more_slack(released, 1, exact_released(waited.releases), so_far, slack(after))
      ratio.more_slack(set_aside, 1, exact_set_aside(waited.releases), so_far, slack(after))
    }
  }
}

proof fn releasing_is_close(
  books: Books,
  released: Int,
  set_aside: Int,
  so_far: Int,
  grains: Int,
  exact: Ratio,
  more: Int,
) {
  spec ownerless = if books.total_stake() == 0 { grains } else { 0 }

  require are_close(books, released, set_aside, so_far), is_close(grains, 1, exact, more), more >= 0

  claim are_close(books.releasing(exact), released + grains, set_aside + ownerless, so_far + more)

  ratio.sum_is_close(released, grains, 1, exact_released(books.releases), exact, so_far, more)
  ratio.sum_is_close(set_aside, grains, 1, exact_set_aside(books.releases), exact, so_far, more)
}

// What the agreement means for the amounts that `totals()` and `set_aside_fraction()` round down.
pub proof fn totals_are_close(pool: Pool<Text>, books: Books) {
  spec released = exact_released(books.releases)
  spec set_aside = exact_set_aside(books.releases)

  require totals_agree(pool, books)

  claim ratio.is_whole_part(pool.ledger.credited().floor_div(unit()), released)
  claim ratio.is_whole_part(pool.ledger.ownerless().floor_div(unit()), set_aside)
  claim ratio.is_all_but_exact(pool.ledger.ownerless(), set_aside)

  credited = pool.ledger.credited()
  ratio.rounded_is_close(pool.released(), 1, released, slack(pool), credited, per_rounding(), 1)
  ratio.more_slack(pool.ledger.ownerless(), 1, set_aside, slack(pool), (1 << 128) - 1)
  ratio.closeness_in_units(credited, released)
}

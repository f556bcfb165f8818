// Shows that a pool which wasn't restored from an edited save has room to count its roundings. The
// exact books have none, so they'd otherwise accept a report that the pool refuses.

import ../core/allowance { per_rounding }
import ../core/grains { unit }
import ../core/streams { micros_left }
import ../payouts { Pool }
import ./reports { Report, has_recorded, has_released, is_acceptable }

// No report has added more than 1 to the ledger's count, or more rounding than that covers.
pub spec fn has_few_roundings(pool: Pool<Text>) -> Bool {
  pool.ledger.roundings <= pool.report_count and pool.excess() <= pool.report_count * per_rounding()
}

pub proof fn there_is_room(pool: Pool<Text>, report: Report) {
  require has_few_roundings(pool), pool.report_count < 1 << 62
  claim pool.has_room_for_roundings(1)
  claim if report.action is :stop(_, start, until) and start <= report.at < until {
    pool.has_room_for_roundings(pool.roundings_added_by_stop(report.units_returned()))
  }

  if report.action is :stop(amount, start, until) and start <= report.at < until {
    prove report.units_returned() <= max(amount, 0)
  }
}

pub proof fn report_keeps_roundings_few(before: Pool<Text>, after: Pool<Text>, report: Report) {
  require has_few_roundings(before), is_acceptable(before, report)
  require has_recorded(before, after, report), has_released(before, after, report)
  claim has_few_roundings(after)

  prove after.left_at(report.at) == before.left_at(report.at) + report.left_at(report.at)

  if report.action is :stream(amount, until) {
    prove report.left_at(report.at) < amount * unit() + micros_left(report.at, until)
  }
}

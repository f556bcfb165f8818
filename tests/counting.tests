// Counts reports, and restores saves that are behind or ahead of the caller's own records.

import payouts { Pool }
import ./helpers { day, pool_of }

test "each accepted report adds 1 to the count, and advances, claims and refusals add nothing" {
  var pool = Pool<Text>.new(day(0))
  expect pool.report_count == 0
  for _ in 0..2 { pool.set_stake("ann", 1, at: day(0)) }
  pool.pay(0, at: day(0))
  save = pool.save()

  pool.advance_to(day(2))
  expect pool.claim("ann") == 0
  expect pool.pay(5, at: day(1)) fails :out_of_order
  expect pool.stop_stream(700, start: day(0), until: day(7), at: day(2)) fails :no_such_stream
  expect pool.report_count == 3 and pool.copy_that_can_pay_again().report_count == 3
  expect Pool<Text>.restore(save, total_claimed: 0, report_count: 3).report_count == 3
}

test "a save from before a stop is refused, and is only restored by name" {
  var pool = pool_of([("ann", 1)])
  pool.stream(1_200_000, at: day(0), until: day(360))
  expect pool.report_count == 2
  save = pool.save()
  expect pool.stop_stream(1_200_000, start: day(0), until: day(360), at: day(120)) == 800_000
  expect pool.report_count == 3
  expect Pool<Text>.restore(save, total_claimed: 0, report_count: 3) fails :wrong_count(
    saved: 2,
    given: 3,
  )

  pool = Pool<Text>.restore_that_can_pay_again(save)
  expect pool.report_count == 2
  expect pool.stop_stream(1_200_000, start: day(0), until: day(360), at: day(120)) == 800_000
  pool.advance_to(day(360))
  expect pool.claim("ann") == 400_000
}

test "a save from before an advance is restored, and takes reports from its own time on" {
  var pool = pool_of([("ann", 1)])
  pool.stream(1000, at: day(0), until: day(10))
  save = pool.save()
  pool.advance_to(day(5))

  pool = Pool<Text>.restore(save, total_claimed: 0, report_count: 2)
  expect pool.now() == day(0)
  pool.set_stake("bob", 1, at: day(2))
  pool.advance_to(day(10))
  expect pool.claimable("ann") == 600 and pool.claimable("bob") == 400
}

test "the count has to be exact, and is checked after the total" {
  var pool = pool_of([("ann", 1)])
  pool.pay(1000, at: day(5))
  save = pool.save()
  given = each(Int.min_value(), -2, 0, 1, 3, Int.max_value())
  expect Pool<Text>.restore(save, total_claimed: 0, report_count: given) fails :wrong_count(
    saved: 2,
    given,
  )
  expect Pool<Text>.restore(save, total_claimed: 7, report_count: given) fails :wrong_total(
    saved: 0,
    given: 7,
  )

  pool = Pool<Text>.restore(save, total_claimed: 0, report_count: 2)
  expect pool.claim("ann") == 1000
}

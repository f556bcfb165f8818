// Stops streams early, as a program that imports the package would.

import payouts { Pool, Totals }
import ./helpers { day, largest, pool_of }

test "a stream counts up to its stop, and the rest is returned" {
  var pool = pool_of([("ann", 1), ("bob", 3)])
  pool.stream(1_200_000, at: day(0), until: day(360))
  expect pool.stop_stream(1_200_000, start: day(0), until: day(360), at: day(120)) == 800_000
  expect pool.now() == day(120) and pool.paid_in == 400_000

  pool.advance_to(day(360))
  expect pool.claimable("ann") == 100_000 and pool.claimable("bob") == 300_000
  expect pool.totals().released == 400_000
}

test "another stream carries on" {
  var pool = pool_of([("ann", 1)])
  pool.stream(1000, at: day(0), until: day(10))
  pool.stream(600, at: day(2), until: day(8))
  expect pool.stop_stream(1000, start: day(0), until: day(10), at: day(4)) == 600
  expect pool.claimable("ann") == 600

  pool.advance_to(day(10))
  expect pool.claimable("ann") == 1000 and pool.paid_in == 1000
}

test "streams that are alike are stopped one at a time" {
  var pool = pool_of([("ann", 1)])
  for _ in 0..2 { pool.stream(700, at: day(0), until: day(7)) }
  expect pool.stop_stream(700, start: day(0), until: day(7), at: day(2)) == 500
  expect pool.stop_stream(700, start: day(0), until: day(7), at: day(3)) == 400
  expect pool.stop_stream(700, start: day(0), until: day(7), at: day(3)) fails :no_such_stream

  pool.advance_to(day(7))
  expect pool.claimable("ann") == 500
}

test "a stopped stream doesn't end a later one with the same rate and end" {
  var pool = pool_of([("ann", 1)])
  pool.stream(700, at: day(0), until: day(7))
  expect pool.stop_stream(700, start: day(0), until: day(7), at: day(2)) == 500
  pool.stream(400, at: day(3), until: day(7))

  pool.advance_to(day(7))
  expect pool.claimable("ann") == 600 and pool.paid_in == 600 and pool.report_count == 4
}

test "a stream that's stopped in a copy carries on in the original" {
  var pool = pool_of([("ann", 1)])
  pool.stream(700, at: day(0), until: day(7))
  var other = pool.copy_that_can_pay_again()
  expect other.stop_stream(700, start: day(0), until: day(7), at: day(2)) == 500

  other.advance_to(day(7))
  pool.advance_to(day(7))
  expect other.claimable("ann") == 200 and other.report_count == 3
  expect pool.claimable("ann") == 700 and pool.report_count == 2
}

test "a stop that's late, or names no running stream, changes nothing" {
  var pool = pool_of([("ann", 1)])
  pool.stream(1000, at: day(0), until: day(10))
  pool.advance_to(day(4))
  before = pool.save()

  expect pool.stop_stream(each(1000, 999), day(0), day(10), at: day(3)) fails :out_of_order
  expect pool.stop_stream(999, day(0), day(10), at: day(5)) fails :no_such_stream
  expect pool.stop_stream(1000, day(0), day(10), at: day(10)) fails :no_such_stream
  expect pool.stop_stream(-1000, day(0), day(10), at: day(5)) fails :no_such_stream
  expect pool.stop_stream(1000, day(each(10, 20)), day(10), at: day(5)) fails :no_such_stream
  expect pool.now() == day(4) and pool.paid_in == 1000 and pool.save() == before
}

test "a stream that's stopped at its start is returned in full, and makes room" {
  var pool = pool_of([("ann", 1)])
  pool.stream(largest, at: day(0), until: day(7))
  expect pool.stop_stream(largest, start: day(0), until: day(7), at: day(0)) == largest
  expect pool.paid_in == 0

  pool.pay(5, at: day(0))
  pool.advance_to(day(7))
  expect pool.claimable("ann") == 5
}

test "what a stopped stream released to nobody stays set aside" {
  var pool = pool_of([])
  pool.stream(900, at: day(0), until: day(9))
  pool.set_stake("ann", 1, at: day(2))
  expect pool.stop_stream(900, start: day(0), until: day(9), at: day(5)) == 400

  pool.advance_to(day(9))
  expect pool.totals()
    == Totals { released: 500, claimed: 0, claimable: 300, carried: 0, set_aside: 200 }
}

test "a stream can be named by any amount and start that give its rate, once that start has come" {
  var pool = pool_of([("ann", 1)])
  pool.stream(1000, at: day(0), until: day(10))
  expect pool.stop_stream(500, start: day(5), until: day(10), at: day(4)) fails :no_such_stream

  (amount, start) = each((500, day(5)), (2000, day(-10)))
  expect pool.stop_stream(amount, start, until: day(10), at: day(5)) == 500
  expect pool.paid_in == 500 and pool.claimable("ann") == 500
}

test "two streams aren't one of twice the rate, and a stream of nothing can be stopped once" {
  var pool = pool_of([("ann", 1)])
  for amount in [8, 8, 0] { pool.stream(amount, at: day(0), until: day(8)) }
  expect pool.stop_stream(16, start: day(0), until: day(8), at: day(1)) fails :no_such_stream
  expect pool.stop_stream(0, start: day(0), until: day(8), at: day(1)) == 0
  expect pool.stop_stream(0, start: day(0), until: day(8), at: day(1)) fails :no_such_stream
}

test "a fraction that can't be returned is released at the stop" {
  var pool = pool_of([("ann", 1)])
  pool.stream(100, at: day(0), until: day(3))
  pool.set_stake("ann", 0, at: day(1))
  has_holder = each(true, false)
  if has_holder { pool.set_stake("bob", 1, at: day(1)) }
  expect pool.stop_stream(100, start: day(0), until: day(3), at: day(1)) == 66

  pool.advance_to(day(each(1, 3)))
  expect pool.paid_in == 34
  expect pool.totals()
    == Totals { released: 34, claimed: 0, claimable: 33, carried: 1, set_aside: 0 }
  expect pool.carried("ann") == 0.333333333
  expect (if has_holder { pool.carried("bob") } else { pool.set_aside_fraction() }) == 0.666666666
}

test "the fractions that stops release add up, and go to whoever holds a stake then" {
  var pool = pool_of([("ann", 1)])
  for _ in 0..3 { pool.stream(1, at: day(0), until: day(3)) }
  pool.set_stake("ann", 0, at: day(1))
  pool.set_stake("bob", 1, at: day(1))
  for _ in 0..3 {
    expect pool.stop_stream(1, start: day(0), until: day(3), at: day(1)) == 0
  }

  expect pool.claimable("ann") == 1 and pool.carried("ann") == 0
  expect pool.claimable("bob") == 2 and pool.carried("bob") == 0
}

test "the longest stream can be stopped a microsecond from either end" {
  first = Moment.checked_from_micros(-(1 << 59)) else panic("that's the earliest Moment")
  last = Moment.checked_from_micros(1 << 59) else panic("that's the latest Moment")
  (amount, at, rest) =
    each((1, first + 1us, 0), (largest, first + 1us, largest - 8), (largest, last - 1us, 7))
  var pool = Pool<Text>.new(first)
  pool.set_stake("ann", largest, at: first)
  pool.stream(amount, at: first, until: last)
  expect pool.stop_stream(amount, start: first, until: last, at) == rest
  expect pool.claim("ann") == amount - rest
}

// Each leaves its rounding in the pool, with nothing paid in to show for it.
test "a pool can be restored after any number of streams that were reported by mistake" {
  var pool = pool_of([])
  until = Moment.epoch() + ((1 << 59) - 1) * 1us
  for amount in 1..=200 {
    pool.stream(amount, at: day(0), until)
    expect pool.stop_stream(amount, start: day(0), until, at: day(0)) == amount
    pool = Pool<Text>.restore(pool.save(), total_claimed: 0, report_count: amount * 2)
  }

  expect pool.paid_in == 0 and pool.totals().released == 0 and pool.set_aside_fraction() == 0
}

test "a save from before a stop has the stream running, and the stop can be made again" {
  var pool = pool_of([("ann", 1)])
  pool.stream(100, at: day(0), until: day(3))
  before = pool.save()
  expect pool.stop_stream(100, start: day(0), until: day(3), at: day(1)) == 66

  var recovered = Pool<Text>.restore_that_can_pay_again(before)
  expect recovered.paid_in == 100
  expect recovered.stop_stream(100, start: day(0), until: day(3), at: day(1)) == 66
  expect recovered.save() == pool.save()

  var restored = Pool<Text>.restore(pool.save(), total_claimed: 0, report_count: 3)
  expect restored.stop_stream(100, start: day(0), until: day(3), at: day(1)) fails :no_such_stream
}

// Restores saves that are behind or ahead of the caller's own records.

import payouts { Pool }

fn day(count: Int) -> Moment { Moment.epoch() + 24h * count }

fn pool_with_ann() -> Pool<Text> {
  var pool = Pool<Text>.new(day(0))
  pool.set_stake("ann", 1, at: day(0))
  pool
}

test "a save from before a stop is refused" {
  var pool = pool_with_ann()
  pool.stream(1_200_000, at: day(0), until: day(360))
  save = pool.save()
  expect pool.stop_stream(1_200_000, start: day(0), until: day(360), at: day(120)) == 800_000
  expect Pool<Text>.restore(save, total_claimed: 0) fails _
}

// What the test files have in common.
//
// The files in tests/ are run by `stet test`, in a sandbox where time is simulated. Those in test/
// are scripts, for what needs a real clock or the compiler. Stet chooses both folders' names.

import payouts { Pool }

pub const largest = Int.max_value()

pub fn day(count: Int) -> Moment { Moment.epoch() + 24h * count }

// Returns a pool that starts on day 0, with these stakes.
pub fn pool_of(stakes: [(Str, Int)]) -> Pool<Text> {
  var pool = Pool<Text>.new(day(0))
  for (holder, stake) in stakes { pool.set_stake(holder, stake, at: day(0)) }
  pool
}

// Laws about saving and restoring. Each is a function that does that to a real Pool, and is only
// here for its proof.

import ../payouts { Pool }

// Any pool can be saved, and comes back as it was if the total is right, and not at all otherwise.
pub fn restarted(pool: Pool<Text>, total_claimed: Int) -> Pool<Text> {
  claim succeeds == (total_claimed == pool.ledger.all_claimed())
  claim if succeeds { result.is_same_as(pool) }

  Pool<Text>.restore(pool.save(), total_claimed)
}

// The same goes for holders that are whole numbers.
pub fn restarted_with_numbers(pool: Pool<Int>, total_claimed: Int) -> Pool<Int> {
  claim succeeds == (total_claimed == pool.ledger.all_claimed())
  claim if succeeds { result.is_same_as(pool) }

  Pool<Int>.restore(pool.save(), total_claimed)
}

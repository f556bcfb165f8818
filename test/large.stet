// Runs a pool that's far busier than a cooperative's. It would take hours if a report visited every
// holder or every stream, or if the numbers grew with each stake change.

import payouts { Pool }
import random

const holder_count = 100_000
const round_count = 250_000

// The run takes about a second. This turns one that would take hours into a failure.
fn check_time(began: MonotonicTime) {
  if Clock.monotonic() - began > 60s { panic("the reports have become far too slow") }
}

fn main() {
  began = Clock.monotonic()
  var rng = random.new(1), at = Moment.epoch(), pool = Pool<Int>.new(at), received = 0
  for holder in 0..holder_count {
    check_time(began)
    pool.set_stake(holder, rng.below(1 << 40), at)
  }

  // About 40,000 streams are running at a time.
  for _ in 0..round_count {
    check_time(began)
    at += 1s
    pool.set_stake(rng.below(holder_count), rng.below(1 << 40), at)
    pool.pay(rng.below(1000), at)
    pool.stream(rng.below(1000), at, until: at + (1 + rng.below(80_000)) * 1s)
    received += pool.claim(rng.below(holder_count))
  }

  pool.advance_to(at + 24h)
  for holder in pool.holders() { received += pool.claim(holder) }

  totals = pool.totals()
  Console.print("{totals}, in {Clock.monotonic() - began}")
  if received != totals.claimed or received + totals.carried != pool.paid_in {
    panic("the holders didn't get what was paid in")
  }
}

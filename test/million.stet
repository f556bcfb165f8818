// Saves and restores a pool with a million holders, and checks that a save's size doesn't follow
// the number of reports and claims.

import payouts { Pool }
import random

const holder_count = 1_000_000
const stream_count = 100_000

// The limit that README.md gives.
fn check_size(pool: Pool<Text>, save: [u8]) {
  names = pool.holders().sum(holder => holder.size)
  if save.size > 200 + 80 * holder_count + names + 51 * stream_count {
    panic("the save is too large")
  }
}

fn main() {
  var rng = random.new(1), at = Moment.epoch(), pool = Pool<Text>.new(at), received = 0
  for _ in 0..stream_count {
    pool.stream(rng.below(1 << 40), at, until: at + 2400h + rng.below(50_000) * 1s)
  }

  for round in 0..2 {
    for number in 0..holder_count {
      at += 1ms
      pool.set_stake("member {number}", rng.below(1 << 40), at)
      pool.pay(rng.below(1 << 40), at)
      received += pool.claim("member {rng.below(number + 1)}")
    }

    began = Clock.monotonic()
    save = pool.save()
    saved = Clock.monotonic()
    restored = Pool<Text>.restore(save, total_claimed: received)
    Console.print(
      "round {round}: {save.size} bytes, saved in {saved - began}, restored in {Clock.monotonic() - saved}"
    )

    // Each takes about a second.
    if Clock.monotonic() - began > 60s { panic("saving and restoring have become far too slow") }
    check_size(pool, save)
    if restored.save() != save or restored.totals() != pool.totals() {
      panic("the pool has changed")
    }

    pool = restored
  }
}

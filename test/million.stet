// Saves and restores a pool with a million holders, and checks that a save's size doesn't follow
// the number of reports and claims. It also stops some streams in the restored pool.

import payouts { Pool }
import random

const holder_count = 1_000_000
const stream_count = 100_000
const stop_count = 2_000

// The limit that README.md gives.
fn check_size(pool: Pool<Text>, save: [u8], running_count: Int) {
  names = pool.holders().sum(holder => holder.size)
  if save.size > 200 + 80 * holder_count + names + 51 * running_count {
    panic("the save is too large")
  }
}

// The streams are amounts and ends, and all started at the epoch.
fn stop_some(edit pool: Pool<Text>, edit streams: List<(Int, Moment)>) {
  began = Clock.monotonic()
  for _ in 0..stop_count {
    (amount, until) = streams.pop() else panic("there are plenty")
    paid_in = pool.paid_in
    rest = pool.stop_stream(amount, start: Moment.epoch(), until, at: pool.now())
    left = amount.mul_div((until - pool.now()).micros(), until.micros(), :floor)
    if left != rest or pool.paid_in != paid_in - rest { panic("a stop returned the wrong amount") }
  }

  Console.print("a stop took {(Clock.monotonic() - began) / stop_count}")

  // They take a few milliseconds in all, and would take many seconds if each visited every stream.
  if Clock.monotonic() - began > 1s { panic("stops have become far too slow") }
}

fn main() {
  var rng = random.new(1), at = Moment.epoch(), pool = Pool<Text>.new(at), received = 0
  var streams =
    List.filled_by(stream_count, _ => (rng.below(1 << 40), at + 2400h + rng.below(50_000) * 1s))
  for (amount, until) in streams { pool.stream(amount, at, until) }

  for round in 0..2 {
    report_count = stream_count + (round + 1) * holder_count * 2 + round * stop_count
    for number in 0..holder_count {
      at += 1ms
      pool.set_stake("member {number}", rng.below(1 << 40), at)
      pool.pay(rng.below(1 << 40), at)
      received += pool.claim("member {rng.below(number + 1)}")
    }

    began = Clock.monotonic()
    save = pool.save()
    saved = Clock.monotonic()
    restored = Pool<Text>.restore(save, total_claimed: received, report_count)
    Console.print(
      "round {round}: {save.size} bytes, saved in {saved - began}, restored in {Clock.monotonic() - saved}"
    )

    // Each takes about a second.
    if Clock.monotonic() - began > 60s { panic("saving and restoring have become far too slow") }
    check_size(pool, save, running_count: streams.size)
    if restored.save() != save or restored.totals() != pool.totals() {
      panic("the pool has changed")
    }

    pool = restored
    stop_some(edit pool, edit streams)
  }
}

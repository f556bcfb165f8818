// Stops every one of 40,000 running streams, in several orders.

import payouts { Pool }
import random

type Order = first_to_last | last_to_first | shuffled

fn stop_all(order: Order) {
  start = Moment.epoch()
  until = start + 24h * 360
  var pool = Pool<Text>.new(start), amounts = List.filled_by(40_000, i => 360 * (i + 1))
  pool.set_stake("ann", 1, at: start)
  for amount in amounts { pool.stream(amount, at: start, until) }

  var rng = random.new(1)
  match order {
    :first_to_last => {}
    :last_to_first => amounts.reverse()
    :shuffled => rng.shuffle(edit amounts)
  }

  began = Clock.monotonic()
  for amount in amounts {
    rest = pool.stop_stream(amount, start, until, at: start + 24h)
    if rest != amount / 360 * 359 { panic("a stop returned the wrong amount") }
    if Clock.monotonic() - began >= 2s { panic("the stops take two seconds or more") }
  }

  Console.print("{order.name}: {Clock.monotonic() - began}")
  if pool.save().size > 200 + 80 + "ann".size { panic("stopped streams take room in a save") }

  pool.advance_to(until)
  if pool.claimable("ann") != 800_020_000 { panic("Ann didn't get the first day of each stream") }
}

fn main() {
  for order in Order.all { stop_all(order) }
}

// Checks that a report or a read takes no longer in a crowded pool than in a tiny one. The margin
// is wide, for the sake of busy machines, but a call that visited every holder or stream would be
// far over it. A stop may visit every stream, so its crowded pool only has more holders.

import payouts { Pool }

const margin = 10

type Kind = set_stake | pay | stream | stop_stream | claim | advance_to | reads

// Returns a pool with this many holders, and this many streams that are still running.
fn pool_of(holders: Int, streams: Int) -> Pool<Int> {
  at = Moment.epoch()
  var pool = Pool<Int>.new(at)
  for holder in 0..holders { pool.set_stake(holder, 1 + holder, at) }
  for _ in 0..streams { pool.stream(1000, at, until: at + 24h) }
  pool
}

// Makes the reads that visit no holders. It uses each answer, so that none is optimized away.
fn read_all(pool: Pool<Int>, holder: Int) {
  amounts = [
    pool.stake(holder),
    pool.total_stake(),
    pool.claimable(holder),
    pool.claimed(holder),
    pool.carried(holder).units,
    pool.set_aside_fraction().units,
  ]

  if amounts.any(amount => amount < 0) { panic("a stake or an amount is negative") }
}

// Returns the best of several tries, since other programs can only slow one down.
fn time_calls(edit pool: Pool<Int>, kind: Kind) -> Duration {
  var best = 24h
  for _ in 0..9 {
    began = Clock.monotonic()
    for round in 0..500 {
      at = pool.now() + 1ms
      match kind {
        :set_stake => pool.set_stake(0, 1 + round, at)
        :pay => pool.pay(round, at)
        :stream => pool.stream(round, at, until: at + 1ms)
        :stop_stream => {
          pool.stream(round, at, until: at + 3us)
          _ = pool.stop_stream(round, start: at, until: at + 3us, at: at + 1us)
        }
        :claim => {
          pool.advance_to(at)
          _ = pool.claim(0)
        }
        :advance_to => pool.advance_to(at)
        :reads => read_all(pool, round % 10)
      }
    }

    best = min(best, Clock.monotonic() - began)
  }

  best
}

fn main() {
  for kind in Kind.all {
    var tiny = pool_of(10, streams: 10)
    var crowded = pool_of(10_000, streams: if kind is :stop_stream { 10 } else { 10_000 })
    quick = time_calls(edit tiny, kind)
    slow = time_calls(edit crowded, kind)
    Console.print("{kind.name}: {quick} with 10 holders, and {slow} with 10,000")
    if slow > quick * margin { panic("a call takes longer when there are more holders") }
  }
}

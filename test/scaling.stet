// Checks that a report takes no longer in a crowded pool than in a tiny one. The margin is wide,
// for the sake of busy machines, but a report that visited every holder or stream would be far over
// it.

import payouts { Pool }

const margin = 10

type Kind = set_stake | pay | stream | claim | advance_to

// Returns a pool with this many holders, and as many streams that are still running.
fn pool_of(size: Int) -> Pool<Int> {
  at = Moment.epoch()
  var pool = Pool<Int>.new(at)
  for holder in 0..size {
    pool.set_stake(holder, 1 + holder, at)
    pool.stream(1000, at, until: at + 24h)
  }

  pool
}

// Returns the best of several tries, since other programs can only slow one down.
fn time_reports(edit pool: Pool<Int>, kind: Kind) -> Duration {
  var best = 24h
  for _ in 0..9 {
    began = Clock.monotonic()
    for round in 0..500 {
      at = pool.now() + 1ms
      match kind {
        :set_stake => pool.set_stake(0, 1 + round, at)
        :pay => pool.pay(round, at)
        :stream => pool.stream(round, at, until: at + 1ms)
        :claim => _ = pool.claim(0, at)
        :advance_to => pool.advance_to(at)
      }
    }

    best = min(best, Clock.monotonic() - began)
  }

  best
}

fn main() {
  var tiny = pool_of(10), crowded = pool_of(10_000)
  for kind in Kind.all {
    quick = time_reports(edit tiny, kind)
    slow = time_reports(edit crowded, kind)
    Console.print("{kind.name}: {quick} with 10 holders, and {slow} with 10,000")
    if slow > quick * margin { panic("a report takes longer when there are more holders") }
  }
}

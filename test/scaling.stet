// Checks that a report or a read takes no longer in a crowded pool than in a tiny one. The margin
// is wide, for the sake of busy machines, but a call that visited every holder or stream would be
// far over it.

import payouts { Pool }

const margin = 10

type Kind = set_stake | pay | stream | stop_stream | stop_early | claim | advance_to | reads

// What the running streams have in common.
type Streams = alike | same_end | same_rate

// Returns a pool with this many holders, and as many streams that are still running.
fn pool_of(size: Int, streams: Streams) -> Pool<Int> {
  at = Moment.epoch()
  var pool = Pool<Int>.new(at)
  for holder in 0..size { pool.set_stake(holder, 1 + holder, at) }
  for days in 1..=size {
    match streams {
      :alike => pool.stream(1000, at, until: at + 24h)
      :same_end => pool.stream(1000 * days, at, until: at + 24h)
      :same_rate => pool.stream(1000 * days, at, until: at + 24h * days)
    }
  }

  pool
}

// Makes the reads that visit no holders. It uses each answer, so that none is optimized away.
fn read_all(pool: Pool<Int>, holder: Int) {
  amounts = [
    pool.stake(holder),
    pool.total_stake(),
    pool.claimable(holder),
    pool.claimed(holder),
    pool.carried(holder).units,
    pool.set_aside_fraction().units,
  ]

  if amounts.any(amount => amount < 0) { panic("a stake or an amount is negative") }
}

// Returns the best of several tries, since other programs can only slow one down.
fn time_calls(edit pool: Pool<Int>, kind: Kind) -> Duration {
  var best = 24h
  for _ in 0..9 {
    began = Clock.monotonic()
    for round in 0..500 {
      at = pool.now() + 1ms
      match kind {
        :set_stake => pool.set_stake(0, 1 + round, at)
        :pay => pool.pay(round, at)
        :stream => pool.stream(round, at, until: at + 1ms)
        :stop_stream => {
          pool.stream(round, at, until: at + 3us)
          _ = pool.stop_stream(round, start: at, until: at + 3us, at: at + 1us)
        }
        :stop_early => {
          pool.stream(round, at, until: at + 48h)
          _ = pool.stop_stream(round, start: at, until: at + 48h, at)
        }
        :claim => {
          pool.advance_to(at)
          _ = pool.claim(0)
        }
        :advance_to => pool.advance_to(at)
        :reads => read_all(pool, round % 10)
      }
    }

    best = min(best, Clock.monotonic() - began)
  }

  best
}

fn main() {
  for kind in Kind.all {
    for streams in Streams.all {
      var tiny = pool_of(10, streams), crowded = pool_of(10_000, streams)
      quick = time_calls(edit tiny, kind)
      slow = time_calls(edit crowded, kind)
      Console.print("{kind.name}, {streams.name}: {quick} with 10, and {slow} with 10,000")
      if slow > quick * margin {
        panic("a call takes longer when there are more holders or streams")
      }
    }
  }
}

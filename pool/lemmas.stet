// The lemmas that a pool's proofs use. None of this is run.

part of payouts

// A rate is rounded up, but never by enough to change the whole units that a stream has left.
proof fn rest_is_exact(amount: Int, length: Int, left: Int) {
  spec rate = (amount * unit()).ceil_div(length)

  require 0 < left <= length <= 1 << 60, rate >= 0

  claim (rate * left).floor_div(unit()) == (amount * left).floor_div(length)
  claim 0 <= (amount * left).floor_div(length) <= amount

  rest = (amount * left).floor_div(length)
  prove amount * unit() * left <= rate * length * left <= (amount * unit() + length) * left
  prove rest * unit() * length <= rate * left * length < (rest + 1) * unit() * length
}

// A stop never returns more than the pool was given.
proof fn rest_was_paid_in<Holder: Key + Copy + Owned>(pool: Pool<Holder>, left: Int) {
  require 0 <= left <= pool.left_at(pool.now())
  claim 0 <= left.floor_div(unit()) <= pool.paid_in

  ledger.released_is_not_negative(pool.ledger)
}

// This is why every amount's whole units fit in an Int.
proof fn owes_no_more_than_paid_in<Holder: Key + Copy + Owned>(pool: Pool<Holder>) {
  claim 0 <= pool.ledger.credited().floor_div(unit()) <= pool.paid_in
}

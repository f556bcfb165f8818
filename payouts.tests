import ./tests/helpers { day, largest, pool_of }

test "a lump sum and a stream are shared by stake, and the fraction is carried" {
  var pool = pool_of([("ann", 1), ("bob", 2)])
  pool.pay(100, at: day(0))
  pool.stream(700, at: day(0), until: day(7))
  pool.advance_to(day(1))
  expect pool.claim("ann") == 66
  expect pool.claimed("ann") == 66 and pool.claimable("ann") == 0
  expect pool.carried("ann") == 0.666666666
  expect pool.claimable("bob") == 133 and pool.carried("bob") == 0.333333333
}

test "someone who joins or leaves during a stream earns only for their own stretch" {
  var pool = pool_of([("ann", 5)])
  pool.stream(1000, at: day(0), until: day(10))
  pool.set_stake("bob", 5, at: day(4))
  pool.set_stake("ann", 0, at: day(8))
  pool.advance_to(day(30))
  expect pool.claimable("ann") == 400 + 200 and pool.claimable("bob") == 200 + 200
}

test "a huge stake that's held for no time takes nothing from a stream" {
  var pool = pool_of([("ann", 1)])
  pool.stream(1, at: day(0), until: day(2))
  pool.set_stake("raider", largest - 1, at: day(1))
  pool.set_stake("raider", 0, at: day(1))
  pool.advance_to(day(2))
  expect pool.claim("ann") == 1
  expect pool.claimable("raider") == 0 and pool.carried("raider") == 0
}

test "reports with the same time count in the order they're made" {
  var pool = pool_of([("ann", 1)])
  pool.pay(10, at: day(1))
  pool.set_stake("bob", 1, at: day(1))
  pool.pay(2, at: day(1))
  expect pool.claimable("ann") == 11 and pool.claimable("bob") == 1
}

test "a sole holder gets all of a payout, whatever their stake" {
  var pool = pool_of([("ann", each(1, 3, 101, largest))])
  amount = each(1, 10, largest)
  pool.pay(amount, at: day(0))
  pool.set_stake("ann", 0, at: day(0))
  expect pool.claim("ann") == amount
}

test "a half, a third and a sixth make a whole unit, even after leaving and coming back" {
  var pool = pool_of([])
  for others in [1, 2, 5] {
    pool.set_stake("ann", 1, at: day(0))
    pool.set_stake("others", others, at: day(0))
    expect pool.claimable("ann") == 0
    pool.pay(1, at: day(0))
    pool.set_stake("ann", 0, at: day(0))
  }

  expect pool.claimable("ann") == 1 and pool.carried("ann") == 0
}

test "the longest stream is released in full at its last microsecond, and no sooner" {
  first = Moment.checked_from_micros(-(1 << 59)) else panic("that's the earliest Moment")
  last = Moment.checked_from_micros(1 << 59) else panic("that's the latest Moment")
  var pool = Pool<Text>.new(first)
  pool.set_stake("ann", largest, at: first)
  pool.stream(1, at: first, until: last)
  pool.advance_to(last - 1us)
  expect pool.claim("ann") == 0
  pool.advance_to(last)
  expect pool.claim("ann") == 1
}

test "a stranger has nothing, and doesn't become a holder by claiming" {
  var pool = pool_of([("ann", 1)])
  pool.pay(5, at: day(0))
  expect pool.claim("eve") == 0
  expect pool.stake("eve") == 0 and pool.claimed("eve") == 0 and pool.carried("eve") == 0
  expect pool.holders() == ["ann"]
}

test "each holder is listed once, in the order they first came, even with a stake of 0" {
  pool = pool_of([("cy", 1), ("ann", 2), ("cy", 0), ("bob", 0), ("cy", 3)])
  expect pool.holders() == ["cy", "ann", "bob"]
}

test "a refused report changes nothing" {
  var pool = pool_of([("ann", 1)])
  pool.stream(10, at: day(1), until: day(9))

  expect pool.set_stake("bob", 1, at: day(0)) fails :out_of_order
  expect pool.pay(1, at: day(0)) fails :out_of_order
  expect pool.stream(1, at: day(0), until: day(3)) fails :out_of_order
  expect pool.advance_to(day(1) - 1us) fails :out_of_order

  expect pool.set_stake("ann", -1, at: day(2)) fails :negative
  expect pool.pay(-1, at: day(2)) fails :negative
  expect pool.stream(-1, at: day(2), until: day(3)) fails :negative

  expect pool.set_stake("bob", largest, at: day(2)) fails :too_large
  expect pool.pay(largest - 9, at: day(2)) fails :too_large
  expect pool.stream(largest - 9, at: day(2), until: day(3)) fails :too_large

  expect pool.stream(1, at: day(2), until: day(each(1, 2))) fails :ends_too_soon

  expect pool.now() == day(1) and pool.paid_in == 10 and pool.total_stake() == 1
  pool.advance_to(day(9))
  expect pool.claimable("ann") == 10
}

test "a payment that's dated before an advance is refused, and can be made at the pool's time" {
  var pool = pool_of([("ann", 1)])
  pool.advance_to(day(5))
  expect pool.pay(100, at: day(3)) fails :out_of_order
  expect pool.claimable("ann") == 0

  pool.pay(100, at: pool.now())
  expect pool.claimable("ann") == 100
}

test "a claim doesn't cost someone their share, if their joining is reported late" {
  var pool = pool_of([("ann", 1)])
  pool.stream(1000, at: day(0), until: day(10))
  expect pool.claim("eve") == 0 and pool.claim("ann") == 0 and pool.now() == day(0)

  pool.set_stake("bob", 1, at: day(2))
  pool.advance_to(day(10))
  expect pool.claimable("ann") == 600 and pool.claimable("bob") == 400
}

test "a claim pays up to the last advance, and nobody can join before that" {
  var pool = pool_of([("ann", 1)])
  pool.stream(1000, at: day(0), until: day(10))
  pool.advance_to(day(5))
  expect pool.claim("ann") == 500
  expect pool.claim("ann") == 0

  expect pool.set_stake("bob", 1, at: day(2)) fails :out_of_order
  pool.set_stake("bob", 1, at: day(5))
  pool.advance_to(day(10))
  expect pool.claimed("ann") == 500 and pool.claimable("ann") == 250
  expect pool.claimable("bob") == 250
}

test "a claim leaves the fraction for the next one" {
  var pool = pool_of([("ann", 1), ("bob", 2)])
  pool.pay(100, at: day(0))
  pool.stream(700, at: day(0), until: day(7))
  expect pool.claim("ann") == 33 and pool.carried("ann") == 0.333333333

  pool.advance_to(day(1))
  expect pool.claim("ann") == 33
  expect pool.claimed("ann") == 66 and pool.carried("ann") == 0.666666666
}

fn find(pools: Map<Int, Pool<Text>>, id: Int) -> edit Pool<Text> { pools[id] }

test "a pool in a map is reported to in place, and pays once" {
  var pools = Map<Int, Pool<Text>>()
  pools[1] = pool_of([("ann", 1)])
  pools[1].pay(100, at: day(0))
  expect pools[1].claim("ann") == 100

  edit pool = pools.get(1) else panic("it was just added")
  expect pool.claim("ann") == 0
  pool.pay(5, at: day(1))
  expect find(edit pools, 1).claim("ann") == 5 and pools[1].claimed("ann") == 105
}

data Cooperative { pool: Pool<Text> }

test "a pool in a record is reported to in place, and a copy can undo a report" {
  var coop = Cooperative { pool: pool_of([("ann", 1)]) }
  coop.pool.pay(100, at: day(0))
  expect coop.pool.claim("ann") == 100

  saved = coop.pool.copy_that_can_pay_again()
  coop.pool.pay(7, at: day(9))
  coop.pool = saved
  expect coop.pool.now() == day(0) and coop.pool.paid_in == 100
  expect coop.pool.claimed("ann") == 100 and coop.pool.claim("ann") == 0
}

test "a copy can look ahead, and the original doesn't hear of it" {
  var pool = pool_of([("ann", 1)])
  pool.stream(1000, at: day(0), until: day(10))
  pool.advance_to(day(2))

  var ahead = pool.copy_that_can_pay_again()
  ahead.advance_to(day(10))
  expect ahead.claimable("ann") == 1000 and ahead.claim("ann") == 1000

  expect pool.now() == day(2) and pool.claimable("ann") == 200 and pool.claimed("ann") == 0
  pool.pay(50, at: day(3))
  expect pool.claimable("ann") == 350 and ahead.claimable("ann") == 0
}

test "each refusal has its own message" {
  refusal = each(Refusal.all)
  expect "{refusal}" == match refusal {
    :out_of_order => "the time is earlier than one that was already reported"
    :negative => "a stake or an amount can't be negative"
    :too_large => "the total stake, the total paid in or a count of reports would pass 2^63 - 1"
    :ends_too_soon => "a stream has to end after it starts"
    :no_such_stream => "no such stream is running at that time"
  }
}

test "the totals say where every released unit is" {
  var pool = pool_of([])
  pool.stream(100, at: day(0), until: day(8))
  for holder in ["ann", "bob", "cy"] { pool.set_stake(holder, 1, at: day(1)) }
  pool.advance_to(day(8))
  _ = pool.claim("ann")

  // The first day's 12.5 units had no owner, and each holder has earned 29 and a sixth.
  expect pool.totals()
    == Totals { released: 100, claimed: 29, claimable: 58, carried: 1, set_aside: 12 }
}

test "a stretch after the last holder leaves is set aside, and the next one doesn't get it" {
  var pool = pool_of([("ann", 3)])
  pool.stream(100, at: day(0), until: day(10))
  pool.set_stake("ann", 0, at: day(2))
  pool.pay(7, at: day(3))
  pool.set_stake("bob", 3, at: day(5))
  pool.advance_to(day(6))
  expect pool.holders() == ["ann", "bob"] and pool.claimable("bob") == 10
  expect pool.totals()
    == Totals { released: 67, claimed: 0, claimable: 30, carried: 0, set_aside: 37 }
}

test "the fraction that's set aside is the rest of what the totals say is carried" {
  var pool = pool_of([])
  pool.stream(1, at: day(0), until: day(2))
  pool.set_stake("ann", 1, at: day(1))
  pool.advance_to(day(2))
  expect pool.totals() == Totals { released: 1, claimed: 0, claimable: 0, carried: 1, set_aside: 0 }
  expect pool.carried("ann") == 0.5 and pool.set_aside_fraction() == 0.5
}

test "the fraction that's set aside is rounded down, and is 0 once it makes a whole unit" {
  var pool = pool_of([])
  pool.stream(100, at: day(0), until: day(3))
  pool.advance_to(day(2))
  expect pool.totals().set_aside == 66 and pool.set_aside_fraction() == 0.666666666

  pool.advance_to(day(3))
  expect pool.totals().set_aside == 100 and pool.set_aside_fraction() == 0
}

test "the largest stakes and amounts are paid out to the unit" {
  third = largest / 3
  var pool = pool_of([("ann", third), ("bob", third), ("cy", third), ("dee", 1)])
  expect pool.total_stake() == largest

  pool.stream(largest - 1, at: day(0), until: day(7))
  pool.set_stake("ann", third, at: day(3))
  pool.pay(1, at: day(5))
  pool.advance_to(day(7))
  for holder in pool.holders() { expect pool.claim(holder) == pool.stake(holder) }
  expect pool.totals()
    == Totals { released: largest, claimed: largest, claimable: 0, carried: 0, set_aside: 0 }
}

test "a claim makes no room for more to be paid in, but a lump sum of 0 needs none" {
  var pool = pool_of([("ann", 1)])
  pool.pay(largest, at: day(0))
  expect pool.claim("ann") == largest
  expect pool.pay(1, at: day(0)) fails :too_large

  pool.pay(0, at: day(0))
  expect pool.report_count == 3
}

// This is the one difference from exact fractions, which README.md describes. It takes totals
// that are chosen for it: Ann's exact share is 1 / (the product of all five) short of a whole
// number.
test "a share that's all but whole counts as whole, and the pool still covers it" {
  var pool = pool_of([("ann", 1)])
  payments = [
    (1_000_000_000_000_000_001, 677_083_333_333_333_334),
    (1_000_000_000_000_000_002, 57_142_857_142_857_143),
    (1_000_000_000_000_000_003, 895_833_333_333_333_336),
    (1_000_000_000_000_000_007, 904_166_666_666_666_673),
    (1_000_000_000_000_000_009, 465_773_809_523_809_528),
  ]

  for (total, amount) in payments {
    pool.set_stake("bob", total - 1, at: day(0))
    pool.pay(amount, at: day(0))
  }

  expect pool.claimable("ann") == 3 and pool.carried("ann") == 0
  expect pool.claimable("ann") + pool.claimable("bob") == pool.paid_in
}

// Stops and stake changes are refused once the count is full, so it mustn't grow by more than this,
// whatever a stop returns.
test "a stop counts as just one rounding" (plans: [(u32, u32, u8)]) {
  var pool = pool_of([])
  streams =
    plans.map(((amount, shift, _)) => (Int(amount) << 16, day(256) + (Int(shift) << 26) * 1us))
  for (amount, until) in streams { pool.stream(amount, at: day(0), until) }
  for position, (amount, until) in streams {
    _ = pool.stop_stream(amount, start: day(0), until, at: max(pool.now(), day(plans[position].2)))
  }

  expect pool.ledger.roundings == streams.size
}

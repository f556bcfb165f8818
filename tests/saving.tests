// Saves and restores pools, as a program that imports the package would.

import bytes { Bytes }
import payouts { Pool, RestoreRefusal, Totals, UnwritableHolder }

const largest = Int.max_value()

fn day(count: Int) -> Moment { Moment.epoch() + 24h * count }

fn pool_of(stakes: [(Str, Int)]) -> Pool<Text> {
  var pool = Pool<Text>.new(day(0))
  for (holder, stake) in stakes { pool.set_stake(holder, stake, at: day(0)) }
  pool
}

test "an old save can be looked at, and the pool doesn't hear of it" {
  var pool = pool_of([("ann", 1)])
  pool.stream(1000, at: day(0), until: day(10))
  pool.advance_to(day(4))
  save = pool.save()
  expect pool.claim("ann") == 400

  var earlier = Pool<Text>.restore_that_can_pay_again(save)
  expect earlier.save() == save and earlier.claimable("ann") == 400
  earlier.advance_to(day(10))
  expect earlier.claim("ann") == 1000 and pool.claimed("ann") == 400 and pool.now() == day(4)
}

test "holders can be any whole numbers" {
  holders: List<Int> = [7, Int.min_value(), 0, largest, -1]
  var pool = Pool<Int>.new(day(0))
  for holder in holders { pool.set_stake(holder, 1, at: day(0)) }
  expect Pool<Int>.restore_that_can_pay_again(pool.save()).holders() == holders
  expect Pool<Text>.restore_that_can_pay_again(pool.save()) fails :unreadable_holders
}

test "holders can be any texts" (names: List<Text>) {
  var pool = pool_of([])
  for name in names { pool.set_stake(name, 1, at: day(0)) }
  expect Pool<Text>.restore_that_can_pay_again(pool.save()).holders() == pool.holders()
}

type Member { branch: Text, number: Int }
Member is Bytes

test "holders can be of the caller's own kind" {
  north = Member { branch: "north", number: 1 }
  south = Member { branch: "south", number: 1 }
  var pool = Pool<Member>.new(day(0))
  pool.set_stake(south, 1, at: day(0))
  pool.set_stake(north, 3, at: day(0))
  pool.pay(8, at: day(0))

  restored = Pool<Member>.restore_that_can_pay_again(pool.save())
  expect restored.holders() == [south, north] and restored.claimable(north) == 6
  expect Pool<Int>.restore_that_can_pay_again(pool.save()) fails :unreadable_holders
}

data Forgetful { number: Int, branch: Text = "" }
Forgetful is Bytes { skip branch }

test "a pool isn't saved if a holder would come back as another" {
  var pool = Pool<Forgetful>.new(day(0))
  pool.set_stake(Forgetful { number: 1 }, 1, at: day(0))
  expect Pool<Forgetful>.restore_that_can_pay_again(pool.save()).total_stake() == 1

  pool.set_stake(Forgetful { number: 1, branch: "north" }, 1, at: day(0))
  expect pool.save() fails UnwritableHolder { position: 1 }
}

data Branchless { number: Int }
Branchless is Bytes { removed = ["branch"] }

test "a kind that would take two holders for one can't read them" {
  var pool = Pool<Member>.new(day(0))
  pool.set_stake(Member { branch: "north", number: 1 }, 1, at: day(0))
  expect Pool<Branchless>.restore_that_can_pay_again(pool.save()).total_stake() == 1

  pool.set_stake(Member { branch: "south", number: 1 }, 1, at: day(0))
  expect Pool<Branchless>.restore_that_can_pay_again(pool.save()) fails :unreadable_holders
}

type Nameless { number: Int }

test "a pool whose holders can't be written still works" {
  var pool = Pool<Nameless>.new(day(0))
  pool.set_stake(Nameless { number: 1 }, 1, at: day(0))
  pool.pay(5, at: day(0))
  expect pool.claim(Nameless { number: 1 }) == 5
}

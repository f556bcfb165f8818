// Saves and restores pools, as a program that imports the package would.

import bytes { Bytes }
import payouts { Pool, RestoreRefusal, Totals, UnwritableHolder }
import ./helpers { day, largest, pool_of }

// Saves a pool and restores it, and checks that saving it at once gives the same bytes.
fn restarted(pool: Pool<Text>, total_claimed: Int) -> Pool<Text> {
  save = pool.save()
  restored = Pool<Text>.restore(save, total_claimed, pool.report_count)
  expect restored.save() == save
  restored
}

test "a restored pool has the fractions in full" {
  var pool = pool_of([("ann", 1), ("bob", 2)])
  pool.pay(100, at: day(0))
  pool = restarted(pool, 0)
  expect pool.claimable("ann") == 33 and pool.carried("ann") == 0.333333333

  pool.pay(200, at: day(0))
  expect pool.claimable("ann") == 100 and pool.claimable("bob") == 200
  expect pool.carried("ann") == 0 and pool.carried("bob") == 0
}

fn four_days_into_a_stream() -> Pool<Text> {
  var pool = pool_of([("ann", 1)])
  pool.stream(1000, at: day(0), until: day(10))
  pool.advance_to(day(4))
  expect pool.claim("ann") == 400
  pool
}

test "a restored pool has the time, the claims and the running streams" {
  var pool = restarted(four_days_into_a_stream(), 400)
  expect pool.pay(1, at: day(3)) fails :out_of_order
  pool.set_stake("bob", 1, at: day(4))

  pool.advance_to(day(10))
  expect pool.claimed("ann") == 400 and pool.claimable("ann") == 300
  expect pool.claimable("bob") == 300
}

test "a save whose claims don't add up to the caller's total is only restored by name" {
  var pool = pool_of([("ann", 1)])
  pool.pay(100, at: day(0))
  before = pool.save()
  expect pool.claim("ann") == 100
  after = pool.save()

  expect Pool<Text>.restore(before, total_claimed: 100, report_count: 2) fails :wrong_total(
    saved: 0,
    given: 100,
  )
  expect Pool<Text>.restore(after, total_claimed: 0, report_count: 2) fails :wrong_total(
    saved: 100,
    given: 0,
  )

  pool = Pool<Text>.restore(after, total_claimed: 100, report_count: 2)
  expect pool.claim("ann") == 0
  expect Pool<Text>.restore_that_can_pay_again(before).claimable("ann") == 100
}

test "the total has to be exact" {
  given = each(Int.min_value(), -400, 399, 401, largest)
  expect restarted(four_days_into_a_stream(), given) fails :wrong_total(400, given)
}

test "a restored pool has the leavers, the order of the holders and what's set aside" {
  var pool = pool_of([])
  pool.stream(100, at: day(0), until: day(3))
  pool.set_stake("cy", 1, at: day(1))
  pool.set_stake("ann", 2, at: day(1))
  pool.set_stake("cy", 0, at: day(2))
  pool = restarted(pool, 0)
  expect pool.holders() == ["cy", "ann"]
  expect pool.claimable("cy") == 11 and pool.carried("cy") == 0.111111111
  expect pool.set_aside_fraction() == 0.333333333

  pool.advance_to(day(3))
  expect pool.claimable("ann") == 55 and pool.carried("ann") == 0.555555555
  expect pool.totals()
    == Totals { released: 100, claimed: 0, claimable: 66, carried: 1, set_aside: 33 }
}

test "thousands of restarts lose nothing, and leave no trace in the save" {
  var pool = pool_of([("ann", 1), ("bob", 2)]), steady = pool_of([("ann", 1), ("bob", 2)])
  for _ in 0..3000 {
    pool.pay(1, at: day(0))
    steady.pay(1, at: day(0))
    pool = restarted(pool, 0)
  }

  expect pool.claimable("ann") == 1000 and pool.claimable("bob") == 2000
  expect pool.save().size < 2000 and pool.save() == steady.save()
}

test "odd names and the largest numbers are restored, but not as whole-number holders" {
  var pool = pool_of([("", 1), ("\"\né", largest - 1)])
  pool.pay(largest, at: day(0))
  pool = restarted(pool, 0)
  expect pool.claimable("") == 1 and pool.claimable("\"\né") == largest - 1
  expect pool.pay(1, at: day(0)) fails :too_large

  // That comes before the checks of the total and the count.
  expect Pool<Int>.restore(
    pool.save(),
    total_claimed: each(0, 1),
    report_count: each(3, 4),
  ) fails :unreadable_holders
  expect Pool<Int>.restore_that_can_pay_again(pool.save()) fails :unreadable_holders
}

test "the earliest time and the longest stream are restored" {
  first = Moment.checked_from_micros(-(1 << 59)) else panic("that's the earliest Moment")
  last = Moment.checked_from_micros(1 << 59) else panic("that's the latest Moment")
  var pool = restarted(Pool<Text>.new(first), 0)
  pool.set_stake("ann", each(1, largest), at: first)
  pool.stream(largest, at: first, until: each(first + 1us, last))
  pool = restarted(pool, 0)
  pool.advance_to(last)
  expect pool.claim("ann") == largest and restarted(pool, largest).now() == last
}

// The total and the count are tried right and wrong, since a bad save is refused as one either way.
fn expect_refused(save: [u8], reason: RestoreRefusal) {
  expect Pool<Text>.restore_that_can_pay_again(save) fails reason
  for (total, count) in [(400, 2), (0, 0)] {
    expect Pool<Text>.restore(save, total, count) fails reason
  }
}

test "a save that's cut short or has a byte added is damaged" {
  save = four_days_into_a_stream().save()
  for size in 0..save.size { expect_refused(save[..size], :damaged) }
  for byte in 0..256 { expect_refused(save + [u8(byte)], :damaged) }
}

test "a save that has any one byte changed is refused" {
  save = four_days_into_a_stream().save()
  for at, was in save {
    var changed = copy save
    for byte in 0..256 {
      if byte == was { continue }
      changed[at] = u8(byte)
      expect_refused(changed, if at == 8 and byte > 2 { :later_version(byte) } else { :damaged })
    }
  }
}

test "what isn't a save is damaged" (junk: List<u8>) {
  expect_refused(junk, :damaged)
  expect_refused("PAYOUTS FOR JANUARY: ann 400, bob 0", :damaged)
}

test "each reason has its own message" {
  expect "{RestoreRefusal.damaged}" == "the save is damaged, or isn't a save of a pool"
  expect "{RestoreRefusal.later_version(2)}"
    == "the save is of version 2, which is later than this package knows"
  expect "{RestoreRefusal.unreadable_holders}"
    == "the save's holders can't be read as the kind that was asked for"
  expect "{RestoreRefusal.wrong_total(saved: 0, given: 100)}"
    == "the claims in the save add up to 0, but the caller's add up to 100"
  expect "{RestoreRefusal.wrong_count(saved: 2, given: 3)}"
    == "the save's count of reports is 2, but the caller's is 3"
  expect "{UnwritableHolder { position: 3 }}"
    == "the holder at position 3 wouldn't read back as itself"
}

test "an old save can be looked at, and the pool doesn't hear of it" {
  var pool = pool_of([("ann", 1)])
  pool.stream(1000, at: day(0), until: day(10))
  pool.advance_to(day(4))
  save = pool.save()
  expect pool.claim("ann") == 400

  var earlier = Pool<Text>.restore_that_can_pay_again(save)
  expect earlier.save() == save and earlier.claimable("ann") == 400
  earlier.advance_to(day(10))
  expect earlier.claim("ann") == 1000 and pool.claimed("ann") == 400 and pool.now() == day(4)
}

test "holders can be any whole numbers" {
  holders: List<Int> = [7, Int.min_value(), 0, largest, -1]
  var pool = Pool<Int>.new(day(0))
  for holder in holders { pool.set_stake(holder, 1, at: day(0)) }
  expect Pool<Int>.restore_that_can_pay_again(pool.save()).holders() == holders
  expect Pool<Text>.restore_that_can_pay_again(pool.save()) fails :unreadable_holders
}

test "holders can be any texts" (names: List<Text>) {
  var pool = pool_of([])
  for name in names { pool.set_stake(name, 1, at: day(0)) }
  expect Pool<Text>.restore_that_can_pay_again(pool.save()).holders() == pool.holders()
}

test "a save with no holders is restored with another kind" {
  var texts = pool_of([])
  texts.pay(50, at: day(0))

  var numbers = Pool<Int>.restore(texts.save(), total_claimed: 0, report_count: 1)
  numbers.set_stake(7, 1, at: day(0))
  numbers.pay(10, at: day(0))
  expect numbers.claimable(7) == 10 and numbers.totals().set_aside == 50
}

type Member { branch: Text, number: Int }
Member is Bytes

test "holders can be of the caller's own kind" {
  north = Member { branch: "north", number: 1 }
  south = Member { branch: "south", number: 1 }
  var pool = Pool<Member>.new(day(0))
  pool.set_stake(south, 1, at: day(0))
  pool.set_stake(north, 3, at: day(0))
  pool.pay(8, at: day(0))

  restored = Pool<Member>.restore_that_can_pay_again(pool.save())
  expect restored.holders() == [south, north] and restored.claimable(north) == 6
  expect Pool<Int>.restore_that_can_pay_again(pool.save()) fails :unreadable_holders
}

data CardV1 { number: Int }
CardV1 is Bytes

data Card { number: Int, branch: Text }

Card is Bytes {
  version = 2
  is_saved = true

  fn upgrade(take old: CardV1) -> Card { Card { number: old.number, branch: "north" } }
}

test "holders are upgraded to a later version of their kind" {
  var pool = Pool<CardV1>.new(day(0))
  pool.set_stake(CardV1 { number: 7 }, 1, at: day(0))
  pool.pay(100, at: day(0))

  restored = Pool<Card>.restore(pool.save(), total_claimed: 0, report_count: 2)
  expect restored.claimable(Card { number: 7, branch: "north" }) == 100
}

data Forgetful { number: Int, branch: Text = "" }
Forgetful is Bytes { skip branch }

test "a pool isn't saved if a holder would come back as another" {
  var pool = Pool<Forgetful>.new(day(0))
  pool.set_stake(Forgetful { number: 1 }, 1, at: day(0))
  expect Pool<Forgetful>.restore_that_can_pay_again(pool.save()).total_stake() == 1

  pool.set_stake(Forgetful { number: 1, branch: "north" }, 1, at: day(0))
  expect pool.save() fails UnwritableHolder { position: 1 }
}

data Branchless { number: Int }
Branchless is Bytes { removed = ["branch"] }

test "a kind that would take two holders for one can't read them" {
  var pool = Pool<Member>.new(day(0))
  pool.set_stake(Member { branch: "north", number: 1 }, 1, at: day(0))
  expect Pool<Branchless>.restore_that_can_pay_again(pool.save()).total_stake() == 1

  pool.set_stake(Member { branch: "south", number: 1 }, 1, at: day(0))
  expect Pool<Branchless>.restore_that_can_pay_again(pool.save()) fails :unreadable_holders
}

type Nameless { number: Int }

test "a pool whose holders can't be written still works" {
  var pool = Pool<Nameless>.new(day(0))
  pool.set_stake(Nameless { number: 1 }, 1, at: day(0))
  pool.pay(5, at: day(0))
  expect pool.claim(Nameless { number: 1 }) == 5
}

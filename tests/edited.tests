// Restores saves that have been edited with care, so that their size and checksum are right. The
// records here follow SAVE-FORMAT.md, but can hold what a save mustn't.

import bytes { Anywhere, Bytes }
import payouts { Pool }
import ./helpers { day, largest, with_checksum }
import ./version_1
import ./version_2

// The time of the saves below, which is day 1 in microseconds.
const saved_at = 86_400_000_000

data Account { stake: Int, banked: List<u8>, claimed: Int }
data Ledger { accounts: List<Account>, pending: List<u8>, set_aside: List<u8>, stake_changes: Int }
data Stream { rate: List<u8>, end: Int }

data Body is Bytes {
  now: Int,
  paid_in: Int,
  holders: List<List<u8>>,
  ledger: Ledger,
  streams: List<Stream>,
}

data CountedBody is Bytes { pool: Body, report_count: Int }

fn amount(units: u64, grains: u64 = 0) -> List<u8> {
  concat([units.be_bytes(), [u8(0); 24], grains.be_bytes()])
}

// Ann has earned 30 and claimed it, and Bob has earned 60. A stream of nothing is running.
fn sound() -> Body {
  Body {
    now: saved_at,
    paid_in: 100,
    holders: [bytes.encode("ann"), bytes.encode("bob")],
    ledger: Ledger {
      accounts: [
        Account { stake: 1, banked: amount(20), claimed: 30 },
        Account { stake: 2, banked: amount(40), claimed: 0 },
      ],
      pending: amount(30),
      set_aside: amount(10),
      stake_changes: 0,
    },
    streams: [Stream { rate: amount(0), end: saved_at + 1 }],
  }
}

// Nobody has ever held a stake, and nothing has been released or is running.
fn without_holders(paid_in: Int) -> Body {
  Body {
    now: saved_at,
    paid_in,
    holders: [],
    ledger: Ledger { accounts: [], pending: amount(0), set_aside: amount(0), stake_changes: 0 },
    streams: [],
  }
}

fn framed(version: u8, body: [u8]) -> List<u8> {
  var save: List<u8> = [0x89]
  save.extend("PAYOUTS")
  save.push(version)
  save.put_be64(u64(body.size))
  save.extend(body)
  with_checksum(save)
}

fn encoded(version: u8, body: Body, report_count: Int = 0) -> List<u8> {
  if version == 1 {
    bytes.encode(body)
  } else {
    bytes.encode(CountedBody { pool: body, report_count })
  }
}

// Returns what's inside a save's frame.
fn decoded<T: Owned + Bytes<Anywhere>>(save: [u8]) -> T {
  bytes.try_decode<T>(save[17..save.size - 4]) else panic("the save has that form")
}

fn restored(body: Body, report_count: Int = 0) -> Pool<Text> {
  Pool<Text>.restore_that_can_pay_again(framed(2, encoded(2, body, report_count)))
}

fn expect_damaged(body: Body) {
  for version in u8(1)..=2 {
    save = framed(version, encoded(version, body))
    expect Pool<Text>.restore_that_can_pay_again(save) fails :damaged
    expect Pool<Text>.restore(save, total_claimed: 30, report_count: 0) fails :damaged
  }
}

test "a save that's written by hand from the form is restored" {
  version: u8 = each(1, 2)
  pool = Pool<Text>.restore_that_can_pay_again(framed(version, encoded(version, sound())))
  expect pool.claimed("ann") == 30 and pool.claimable("ann") == 0 and pool.claimable("bob") == 60
  expect pool.save() == framed(2, encoded(2, sound()))
}

test "it's damaged if its body is of the other version, or its count is negative" {
  expect Pool<Text>.restore_that_can_pay_again(framed(1, encoded(2, sound(), 5))) fails :damaged
  expect Pool<Text>.restore_that_can_pay_again(framed(2, encoded(1, sound()))) fails :damaged
  expect restored(sound(), report_count: each(-1, Int.min_value())) fails :damaged
}

test "a report that would take the count past its limit is refused, and the rest still works" {
  var pool = restored(sound(), report_count: largest - 1)
  start = pool.now()
  pool.stream(6, at: start, until: start + 2s)
  expect pool.report_count == largest

  before = pool.save()
  at = start + 1s
  expect pool.set_stake("cy", 1, at) fails :too_large
  expect pool.pay(0, at) fails :too_large
  expect pool.stream(0, at, until: at + 1s) fails :too_large
  expect pool.stop_stream(6, start, until: start + 2s, at) fails :too_large
  expect pool.save() == before

  pool.advance_to(at)
  expect pool.claim("ann") == 1
  expect_sound(edit pool)
}

test "with a full count of reports, a stop's other faults come first" {
  body = decoded<CountedBody>(version_2.kept_save()).pool
  save = framed(2, encoded(2, body, report_count: largest))
  var pool = Pool<Text>.restore(save, total_claimed: 27, report_count: largest)
  expect pool.stop_stream(699, start: day(2), until: day(9), at: day(4)) fails :no_such_stream
  expect pool.stop_stream(700, start: day(2), until: day(9), at: day(4)) fails :too_large
  expect pool.stop_stream(700, start: day(2), until: day(9), at: day(1)) fails :out_of_order

  pool.advance_to(day(9))
  expect pool.claimable("zoé") == 733
}

test "it's damaged if it lists a holder twice, or the accounts don't match the holders" {
  var body = sound()
  body.holders = each("ann ann", "ann", "ann bob cy").words().map(name => bytes.encode(name))
  expect_damaged(body)
}

test "it's damaged if a stake is negative, or the stakes are too large" {
  var body = sound()
  body.ledger.accounts[0].claimed = 0
  body.ledger.accounts[1].stake = largest - 1
  expect restored(body).total_stake() == largest

  body.ledger.accounts[1].stake = each(Int.min_value(), -1, largest)
  expect_damaged(body)
}

test "it's damaged if a stream has already ended" {
  var body = sound()
  body.streams[0].end = each(saved_at, saved_at - 1, -(1 << 59))
  expect_damaged(body)
}

test "it's damaged if someone has claimed more than they earned, or less than nothing" {
  var body = sound()
  body.ledger.accounts[0].claimed = each(31, largest, -1)
  expect_damaged(body)
}

test "it's damaged if it owes more than was paid in, wherever that is" {
  var body = sound()
  match each(0..6) {
    0 => body.paid_in = 99
    1 => body.ledger.accounts[1].banked = amount(41)
    2 => body.ledger.pending = amount(31)
    3 => body.ledger.set_aside = amount(11)
    4 => body.streams[0].rate = amount(1)
    else => body.streams[0] = Stream { rate: List.filled(40, u8(255)), end: 1 << 59 }
  }

  // No count of stake changes excuses a whole unit.
  body.ledger.stake_changes = each(0, largest)
  expect_damaged(body)
}

test "it may owe as much as rounding can add, and not a grain more" {
  var body = without_holders(paid_in: 1)
  body.ledger.set_aside = amount(1, 9 << 60)
  body.ledger.stake_changes = 1
  expect restored(body).totals().set_aside == 1

  body.ledger.set_aside = amount(1, (9 << 60) + 1)
  expect_damaged(body)
}

test "it's damaged if units have gone missing, or are shared among no stakes" {
  expect_damaged(Body { ..sound(), paid_in: 101 })

  var body = sound()
  for edit account in body.ledger.accounts { account = Account { ..account, stake: 0, claimed: 0 } }
  expect_damaged(body)
}

test "it's damaged if a number is outside its range" {
  var body = sound()
  match each(0..5) {
    0 => body.now = -(1 << 59) - 1
    1 => body.streams[0].end = (1 << 59) + 1
    2 => body.ledger.stake_changes = -1
    3 => body.ledger.pending.insert(0, 0)
    else => body.ledger.pending.remove_range(0, 1)
  }

  expect_damaged(body)
}

// Checks that a pool's totals add up, now and when it has paid everything, and that it can be
// saved.
fn expect_sound(edit pool: Pool<Text>) {
  for time in [pool.now(), Moment.epoch() + (1 << 59) * 1us] {
    pool.advance_to(time)
    sums = pool.totals()
    expect sums.released == sums.claimed + sums.claimable + sums.carried + sums.set_aside
    expect sums.claimable == pool.holders().sum(holder => pool.claim(holder))
    total_claimed = sums.claimed + sums.claimable
    expect Pool<Text>.restore(pool.save(), total_claimed, pool.report_count).save() == pool.save()
  }

  expect pool.totals().released == pool.paid_in
}

test "a stream can be stopped even if the save owes as much rounding as it may, or none" {
  var body = without_holders(paid_in: 1 << 40)
  body.streams = [Stream { rate: amount(1 << 40), end: saved_at + 1 }]
  if each(true, false) { body.ledger.set_aside[27] = 1 << 4 }  // That's 2^100 grains.

  var pool = restored(body)
  now = pool.now()
  expect pool.stop_stream(1 << 40, start: now, until: now + 1us, at: now) == 1 << 40
  expect pool.paid_in == 0
  expect_sound(edit pool)
}

test "the last rounding that can be counted is taken, unless a stop would need more than one" {
  var body = without_holders(paid_in: 1 << 40)
  body.ledger.stake_changes = largest - 1
  body.streams = [Stream { rate: amount(1 << 40), end: saved_at + 1 }]
  needs_more = each(true, false)
  if needs_more { body.ledger.set_aside[24] = 1 << 6 }  // That's 2^126 grains.

  var pool = restored(body)
  now = pool.now()
  if needs_more {
    expect pool.stop_stream(1 << 40, start: now, until: now + 1us, at: now) fails :too_large
    expect pool.save() == restored(body).save()
    pool.set_stake("ann", 1, at: now)
  } else {
    expect pool.stop_stream(1 << 40, start: now, until: now + 1us, at: now) == 1 << 40
  }

  expect pool.set_stake("ann", 2, at: now) fails :too_large
  expect_sound(edit pool)
}

test "with the most stake changes that a save can have, another or a stop is too large" {
  var body = decoded<Body>(version_1.kept_save())
  body.ledger.stake_changes = largest
  var pool = Pool<Text>.restore(framed(1, encoded(1, body)), total_claimed: 27, report_count: 0)
  expect pool.set_stake("cy", 1, at: day(4)) fails :too_large
  expect pool.stop_stream(700, start: day(2), until: day(9), at: day(4)) fails :too_large
  expect pool.now() == day(2) and pool.report_count == 0

  pool.pay(5, at: day(2))
  pool = Pool<Text>.restore(pool.save(), total_claimed: 27, report_count: 1)
  pool.advance_to(day(9))
  expect pool.claimable("zoé") == 738
}

test "whichever byte of the body is edited, it's refused or its totals add up" {
  version: u8 = each(1, 2)
  body = encoded(version, sound())
  var accepted = 0
  for at, was in body {
    for byte in [0, 1, 0x1f, 0x3f, 0x5f, 0x7f, 0xbf, 0xff, was +% 1, was -% 1] {
      var edited = copy body
      edited[at] = byte
      var pool = Pool<Text>.restore_that_can_pay_again(framed(version, edited)) catch _ { continue }
      expect_sound(edit pool)
      if byte != was { accepted += 1 }
    }
  }

  expect accepted > 100
}

// Its units are made to add up, or hardly any would get past that check.
test "whatever its accounts hold, it's refused or its totals add up" (
  accounts: List<(Int, u32, u8)>,
  pending: u32,
  rate: u8,
  length: u32,
) {
  var body = sound()
  body.holders = List.filled_by(accounts.size, position => bytes.encode("{position}"))
  body.ledger.accounts =
    accounts.map(((stake, banked, claimed)) => Account { stake, banked: amount(banked), claimed })
  body.ledger.pending = amount(pending)
  body.streams = [Stream { rate: amount(rate), end: saved_at + length }]
  body.paid_in = accounts.sum(account => Int(account.1)) + pending + 10 + Int(rate) * length
  var pool = restored(body) catch :damaged { return }
  expect_sound(edit pool)
}

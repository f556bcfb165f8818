// Asks whether holders can be saved, when some of them wouldn't read back as themselves.

import payouts { Pool, UnwritableHolder }
import ./helpers { day }

data Address { text: Text }

Address is StandIn {
  fn stand_in(self) -> Text { @text }
  fn from_stand_in(take text: Text) -> Address? { Address { text: text.lower_ascii() } }
}

fn address(text: Str) -> Address { Address { text } }

test "a holder who would stop every later save is known before their stake is set" {
  var pool = Pool<Address>.new(day(0))
  expect pool.can_save(address("ann@coop")) and not pool.can_save(address("Bob@coop"))
  expect pool.holders().is_empty()

  pool.set_stake(address("ann@coop"), 1, at: day(0))
  expect Pool<Address>.restore(pool.save(), total_claimed: 0, report_count: 1).total_stake() == 1

  pool.set_stake(address("Bob@coop"), each(0, 1), at: day(0))
  expect pool.save() fails UnwritableHolder { position: 1 }
}

fn make_the_log(edit pool: Pool<Address>, bob: Address) {
  pool.set_stake(bob, 3, at: day(1))
  pool.pay(40, at: day(2))
  expect pool.claim(bob) == 30
}

test "such a holder is mended by making the log again under a name that's new to the pool" {
  var pool = Pool<Address>.new(day(0))
  pool.set_stake(address("bob@coop"), 1, at: day(0))
  last_save = pool.save()
  make_the_log(edit pool, bob: address("Bob@coop"))
  expect pool.save() fails UnwritableHolder { position: 1 }

  pool = Pool<Address>.restore_that_can_pay_again(last_save)
  make_the_log(edit pool, bob: address("bob.2@coop"))
  pool = Pool<Address>.restore(pool.save(), total_claimed: 30, report_count: 3)
  expect pool.claimable(address("bob@coop")) == 10
  expect pool.stake(address("bob.2@coop")) == 3 and pool.claimable(address("bob.2@coop")) == 0
}

// There's one of these for each way of being read back: as itself, as another, or not at all.
type Ticket = kept(u8) | changed(u8) | unreadable(u8)

Ticket is StandIn {
  fn stand_in(self) -> Int {
    match self {
      :kept(number) => number
      :changed(number) => 256 + Int(number)
      :unreadable(number) => -1 - Int(number)
    }
  }

  fn from_stand_in(take number: Int) -> Ticket? { :kept(try u8.of(number % 256)) }
}

test "a save fails at the first holder for whom the answer was no, and at no other" (
  tickets: [Ticket],
) {
  var careless = Pool<Ticket>.new(day(0)), careful = Pool<Ticket>.new(day(0))
  for ticket in tickets {
    careless.set_stake(ticket, 1, at: day(0))
    expect careful.can_save(ticket) == (ticket is :kept(_))
    if careful.can_save(ticket) { careful.set_stake(ticket, 1, at: day(0)) }
  }

  expect Pool<Ticket>.restore_that_can_pay_again(careful.save()).holders() == careful.holders()
  if careless.holders().find_where(ticket => not careless.can_save(ticket)) is some(position) {
    expect careless.save() fails UnwritableHolder { position }
  } else {
    expect careless.save() == careful.save()
  }
}

// Asks whether holders can be saved, when some of them wouldn't read back as themselves.

import payouts { Pool, UnwritableHolder }

data Address { text: Text }

Address is StandIn {
  fn stand_in(self) -> Text { @text }
  fn from_stand_in(take text: Text) -> Address? { Address { text: text.lower_ascii() } }
}

fn address(text: Str) -> Address { Address { text } }

fn day(count: Int) -> Moment { Moment.epoch() + 24h * count }

test "a holder who would stop every later save is known before their stake is set" {
  var pool = Pool<Address>.new(day(0))
  expect pool.can_save(address("ann@coop")) and not pool.can_save(address("Bob@coop"))
  expect pool.holders().is_empty()

  pool.set_stake(address("ann@coop"), 1, at: day(0))
  expect Pool<Address>.restore(pool.save(), total_claimed: 0, report_count: 1).total_stake() == 1

  pool.set_stake(address("Bob@coop"), each(0, 1), at: day(0))
  expect pool.save() fails UnwritableHolder { position: 1 }
}

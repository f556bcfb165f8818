fn Ledger.release_units(edit self, units: Int) { @release(grains.from_units(units)) }

test "a release is shared in proportion to the stakes" {
  var ledger = Ledger<Text>.new()
  ledger.set_stake("ann", 1)
  ledger.set_stake("bob", 3)
  ledger.release_units(100)
  expect ledger.claimable("ann") == 25 and ledger.claimable("bob") == 75
}

test "a new stake earns nothing from earlier releases, and an old one keeps what it earned" {
  var ledger = Ledger<Text>.new()
  ledger.set_stake("ann", 7)
  ledger.release_units(10)
  ledger.set_stake("bob", 1_000_000)
  expect ledger.earned("bob").is_zero()

  ledger.set_stake("ann", 0)
  ledger.release_units(5)
  expect ledger.claimable("ann") == 10 and ledger.claimable("bob") == 5
}

test "a unit is claimed once, and its fraction waits for the next" {
  var ledger = Ledger<Text>.new()
  ledger.set_stake("ann", 1)
  ledger.set_stake("bob", 1)
  ledger.release_units(3)
  expect ledger.claim("ann") == 1
  expect ledger.claim("ann") == 0

  ledger.release_units(1)
  expect ledger.claim("ann") == 1 and ledger.claimed("ann") == 2
}

test "what's released while nobody holds a stake is set aside" {
  var ledger = Ledger<Text>.new()
  ledger.release_units(4)
  ledger.set_stake("ann", 1)
  expect ledger.earned("ann").is_zero() and ledger.set_aside == grains.from_units(4)
}

test "a ledger comes back from its saved form with every grain" {
  var ledger = Ledger<Text>.new()
  ledger.release_units(4)
  ledger.set_stake("bob", 2)
  ledger.set_stake("ann", 1)
  ledger.release_units(10)
  ledger.set_stake("bob", 6)
  ledger.release_units(1)
  expect ledger.claim("ann") == 3

  saved = ledger.to_saved()
  restored = Ledger.from_saved(ledger.holders(), saved) else panic("it was just saved")
  for holder in ["ann", "bob"] { expect restored.earned(holder) == ledger.earned(holder) }
  expect restored.holders() == ["bob", "ann"] and restored.totals() == ledger.totals()
  expect restored.to_saved() == saved
}

test "a stake change counts as one rounding, and a stop raises the count" {
  var ledger = Ledger<Text>.new()
  ledger.set_stake("ann", 1)
  expect ledger.roundings == 1
  ledger.raise_roundings_to(2)
  expect ledger.roundings == 2
}

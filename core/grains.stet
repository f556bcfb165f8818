// Amounts that have a fraction. They're counted in grains, and a unit is 2^256 grains.
//
// A grain is so small that every division can round up. All the rounding in a pool's life then
// comes to less than 2^-128 of a unit, and three thirds make a whole unit, where rounding down
// would leave a holder one unit short.

import big

pub type Grains = big.Integer

// A part of a unit, to nine places.
pub type Fraction = Decimal(9)

const fraction_bits = 256

// The grains in a unit. It's written out so that claims don't depend on `fraction_bits`.
pub spec fn unit() -> Int { 1 << 256 }

pub fn zero() -> Grains {
  claim result.value() == 0

  Grains.from_int(0)
}

pub fn from_units(units: Int) -> Grains {
  claim result.value() == units * unit()

  Grains.from_int(units).shl(fraction_bits)
}

// Returns the whole units in an amount.
pub fn whole_units(amount: Grains) -> Int {
  claim result == amount.value().floor_div(unit())

  checked_whole_units(amount) else panic("no amount is more than the pool was given")
}

// The same, or none if they don't fit in an Int.
pub fn checked_whole_units(amount: Grains) -> Int? {
  spec units = amount.value().floor_div(unit())

  claim never panics
  claim (result is not none) == (Int.min_value() <= units <= Int.max_value())
  claim if result is some(found) { found == units }

  amount.shr(fraction_bits).to_int()
}

// Returns what's left of an amount without its whole units.
pub fn remainder(amount: Grains) -> Grains {
  claim result.value() == amount.value().floor_mod(unit()) and not result.negative

  part = amount.sub(amount.shr(fraction_bits).shl(fraction_bits))

  // It equals its absolute value, so it has no minus sign.
  proof part.equals_by_value(part.abs())
  part
}

// Returns the remainder in a form that can be shown, rounded down.
pub fn fraction(amount: Grains) -> Fraction {
  claim result.units == (amount.value().floor_mod(unit()) * 1_000_000_000).floor_div(unit())

  billionths = remainder(amount).mul_int(1_000_000_000)
  prove 0 <= billionths.value().floor_div(unit()) < 1_000_000_000
  Fraction.units(whole_units(billionths))
}

// Divides an amount into equal parts, and returns one of them, rounded up.
pub fn divide_up(amount: Grains, parts: Int) -> Grains {
  require parts > 0
  claim result.value() == amount.value().ceil_div(parts)

  amount.div_rounded(Grains.from_int(parts), :ceiling) else panic("parts isn't 0")
}

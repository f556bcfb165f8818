// The allowance for rounding, which is how much more a pool may owe than was paid in.
//
// Every division rounds up, so a pool owes a few grains that it was never given. Those are its
// *excess*. The allowance for it has two parts, which together stay under 2^-128 of a unit:
// - 2^60 grains for each unit that's paid in. A stream's rate is rounded up by less than a grain,
//   and no stream lasts over 2^60 microseconds.
// - 2^63 grains for each *rounding* that the ledger has counted. A stake change counts one, since
//   it rounds up by less than a grain for each unit of stake. So does a stop. That adds no excess,
//   but it lowers `paid_in`, so the first part may no longer cover its stream's.
//
// A save that's over its allowance is refused, so a pool has to stay within it.

import ./grains { Grains, unit }

const bits_per_unit_paid_in = 60
const bits_per_rounding = 63

pub fn excess(owed: Grains, paid_in: Int) -> Grains {
  claim result.value() == owed.value() - paid_in * unit()

  owed.sub(grains.from_units(paid_in))
}

// Whether a pool can have this excess. A negative one would mean that it has lost something.
pub fn covers(excess: Grains, paid_in: Int, roundings: Int) -> Bool {
  claim result == (0 <= excess.value() <= limit(paid_in, roundings))

  most = for_paid_in(paid_in).add(Grains.from_int(roundings).shl(bits_per_rounding))
  excess.compare(grains.zero()) >= 0 and excess.compare(most) <= 0
}

// Returns the count of roundings after a stop that leaves this much paid in, or none if that's no
// Int. One more is enough to cover the excess, unless the count came from an edited save.
pub fn roundings_after_stop(excess: Grains, paid_in: Int, roundings: Int) -> Int? {
  spec count = roundings + roundings_added_by_stop(excess.value(), paid_in, roundings)

  require roundings >= 0

  claim (result is not none) == (count <= Int.max_value())
  claim if result is some(found) { found == count and excess.value() < limit(paid_in, found) }

  uncovered = excess.sub(for_paid_in(paid_in))
  needed = if uncovered.sign() < 0 { 0 } else { try uncovered.shr(bits_per_rounding).to_int() }
  max(roundings, needed).checked_add(1)
}

fn for_paid_in(paid_in: Int) -> Grains { Grains.from_int(paid_in).shl(bits_per_unit_paid_in) }

// The claims are written in terms of these definitions. Their amounts are grains, and are written
// out so that they don't depend on the constants above.

pub spec fn per_unit_paid_in() -> Int { 1 << 60 }

pub spec fn per_rounding() -> Int { 1 << 63 }

// The largest excess that's allowed.
pub spec fn limit(paid_in: Int, roundings: Int) -> Int {
  paid_in * per_unit_paid_in() + roundings * per_rounding()
}

pub spec fn roundings_added_by_stop(excess: Int, paid_in: Int, roundings: Int) -> Int {
  max((excess - paid_in * per_unit_paid_in()).floor_div(per_rounding()) - roundings, 0) + 1
}

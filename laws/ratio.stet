// Exact fractions of a unit, and what it means for a count of grains to be close to one. Only
// proofs use these, so the fractions are never reduced.

import ../core/allowance { per_rounding }
import ../core/grains { unit }

pub spec data Ratio { top: Int, bottom: Int }

pub spec fn whole(units: Int) -> Ratio { Ratio { top: units, bottom: 1 } }

pub spec fn Ratio.plus(self, other: Ratio) -> Ratio {
  opaque

  Ratio { top: @top * other.bottom + other.top * @bottom, bottom: @bottom * other.bottom }
}

pub spec fn Ratio.times(self, top: Int, bottom: Int) -> Ratio {
  opaque

  Ratio { top: @top * top, bottom: @bottom * bottom }
}

// Whether the grains are at least the exact amount, and less than 2^-128 of a unit more.
pub spec fn is_all_but_exact(grains: Int, exact: Ratio) -> Bool {
  excess = grains * exact.bottom - exact.top * unit()
  exact.bottom > 0 and 0 <= excess * (1 << 128) < exact.bottom * unit()
}

// Whether the units are the exact amount, rounded down. If that's within 2^-128 of the next unit,
// they may be that too.
pub spec fn is_whole_part(units: Int, exact: Ratio) -> Bool {
  exact.bottom > 0
    and exact.top < (units + 1) * exact.bottom
    and (units * exact.bottom - exact.top) * (1 << 128) < exact.bottom
}

// Whether `grains / parts` is no less than the exact amount, and at most `slack` grains more.
pub spec fn is_close(grains: Int, parts: Int, exact: Ratio, slack: Int) -> Bool {
  opaque

  parts > 0
    and exact.bottom > 0
    and exact.top * unit() * parts
      <= grains * exact.bottom
      <= (exact.top * unit() + slack * exact.bottom) * parts
}

pub proof fn closeness_in_units(grains: Int, exact: Ratio) {
  require is_close(grains, 1, exact, (1 << 128) - 1)
  claim is_all_but_exact(grains, exact) and is_whole_part(grains.floor_div(unit()), exact)
}

pub proof fn whole_is_close(units: Int) { claim is_close(units * unit(), 1, whole(units), 0) }

pub proof fn more_slack(grains: Int, parts: Int, exact: Ratio, slack: Int, more: Int) {
  require is_close(grains, parts, exact, slack), slack <= more
  claim is_close(grains, parts, exact, more)
}

pub proof fn sum_is_close(
  a: Int,
  b: Int,
  parts: Int,
  x: Ratio,
  y: Ratio,
  slack_a: Int,
  slack_b: Int,
) {
  require is_close(a, parts, x, slack_a), is_close(b, parts, y, slack_b)
  claim is_close(a + b, parts, x.plus(y), slack_a + slack_b)
}

// A part of an amount has no more error than the whole of it.
pub proof fn part_is_close(grains: Int, exact: Ratio, slack: Int, part: Int, parts: Int) {
  require is_close(grains, 1, exact, slack), 0 <= part <= parts, parts > 0, slack >= 0
  claim is_close(part * grains, parts, exact.times(part, parts), slack)
}

// Rounding `grains / parts` up to `rounded` adds to the slack. The result can be counted in any new
// parts.
pub proof fn rounded_is_close(
  grains: Int,
  parts: Int,
  exact: Ratio,
  slack: Int,
  rounded: Int,
  rounding: Int,
  new_parts: Int,
) {
  require is_close(grains, parts, exact, slack), new_parts > 0
  require grains <= rounded * parts <= grains + rounding * parts
  claim is_close(rounded * new_parts, new_parts, exact, slack + rounding)
}

// The most rounding that there can be in this many grains from streams. A rate is rounded up by
// less than a grain, and any but 0 is at least 2^196 grains, since no stream lasts over 2^60
// microseconds.
pub spec fn drift(grains: Int) -> Int { grains.floor_div(1 << 196) }

pub proof fn rate_is_close(units: Int, length: Int, micros: Int) {
  spec rate = (units * unit()).ceil_div(length)

  require units >= 0, 0 < length <= 1 << 60, micros >= 0

  claim is_close(rate * micros, 1, whole(units).times(micros, length), drift(rate * micros))
  claim rate * micros >= 0

  if units > 0 {
    prove is_close(rate * micros, 1, whole(units).times(micros, length), micros)
  }
}

// Two rates that differ at all do so by far more than a grain, so rounding never makes them one.
pub proof fn rates_stay_apart(a: Int, a_length: Int, b: Int, b_length: Int) {
  spec a_rate = (a * unit()).ceil_div(a_length)
  spec b_rate = (b * unit()).ceil_div(b_length)

  require 0 < a_length <= 1 << 60, 0 < b_length <= 1 << 60

  claim (a_rate == b_rate) == (a * b_length == b * a_length)

  both = a_length * b_length
  prove 0 < both <= 1 << 120
  prove a * b_length * unit() <= a_rate * both < a * b_length * unit() + both
  prove b * a_length * unit() <= b_rate * both < b * a_length * unit() + both
}

// What a stream has left beyond its whole units is close to the exact fraction.
pub proof fn fraction_is_close(units: Int, length: Int, left: Int) {
  spec rate = (units * unit()).ceil_div(length)
  spec grains = rate * left - (units * left).floor_div(length) * unit()

  require 0 < left <= length <= 1 << 60

  claim is_close(
    grains,
    1,
    Ratio { top: (units * left).floor_mod(length), bottom: length },
    per_rounding(),
  )
  claim grains >= 0

  prove units * unit() <= rate * length < units * unit() + length
}

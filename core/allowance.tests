fn after_stop(excess: Grains) -> Int? { roundings_after_stop(excess, paid_in: 0, roundings: 1) }

test "a stop counts as one rounding, or as many as it takes to cover the excess" {
  expect after_stop(Grains.from_int(each(-5, 0, Int.max_value()))) == 2
  expect after_stop(Grains.from_int(9).shl(63).add_int(1)) == 10
  expect after_stop(Grains.from_int(Int.max_value()).shl(each(63, 64))) is none
}

test "what's still paid in covers some of the excess" {
  expect roundings_after_stop(Grains.from_int(9).shl(63), paid_in: 16, roundings: 1) == 8
}

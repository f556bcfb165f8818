test "whole units come back as they went in" (units: Int) {
  expect whole_units(from_units(units)) == units
  expect remainder(from_units(units)).is_zero()
}

test "the parts of an amount add up to it again" (units: u32, divisor: u32) {
  parts = Int(divisor) + 1
  total = divide_up(from_units(units), parts).mul_int(parts)
  expect whole_units(total) == units and fraction(total) == 0
}

test "a fraction is shown rounded down" {
  expect fraction(divide_up(from_units(5), 3)) == 0.666666666
  expect fraction(divide_up(from_units(1), 10)) == 0.1
  expect fraction(from_units(1).sub_int(1)) == 0.999999999
}

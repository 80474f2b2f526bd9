// Tries the three ways of allowing fractions together, over each integer type. Each way also has a
// file of its own: within.tests, measures.tests and wheels.tests.

import fractions { Fraction, Wheels, Whole }

fn check_each_way<T: Whole>(two: T, three: T, largest: T) {
  (target, whole) = (Fraction(largest, two), Fraction.whole(largest))
  expect target.closest_within(largest, three) == target
  expect target.closest_within(three, two, :at_most) == Fraction.whole(three)
  expect Fraction.closest_to_float_within(1e300, largest, largest) == whole
  expect target.closest_measure([three, two]) == target
  expect target.closest_measure([three]) fails :overflow
  expect target.closest_wheels([two, largest, three]) == Wheels { top: largest, bottom: two }
}

test "each way of allowing fractions reaches the top of all eight types" {
  check_each_way(2, 3, i8.max_value())
  check_each_way(2, 3, i16.max_value())
  check_each_way(2, 3, i32.max_value())
  check_each_way(2, 3, Int.max_value())
  check_each_way(2, 3, u8.max_value())
  check_each_way(2, 3, u16.max_value())
  check_each_way(2, 3, u32.max_value())
  check_each_way(2, 3, u64.max_value())
}

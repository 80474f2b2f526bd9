import big { Integer }
import fractions { Fraction, Whole }
import math { pi }
import ./model { Model, integer, outcome }
import ./ranges { Ranged }

test "a float's exact value" {
  expect Fraction<Int>.from_float(-2.75) == Fraction(-11, 4)
  expect Fraction<Int>.from_float(0.1) == Fraction(3_602_879_701_896_397, 1 << 55)
  expect Fraction<u8>.from_float(-0.0) == Fraction<u8>.whole(0)
  expect Fraction<i32>.from_float(0.1) fails :overflow
  expect Fraction<Int>.from_float(
    each(F64.nan(), F64.infinity(), -F64.infinity())
  ) fails :not_finite
}

test "the fraction that a float stands for" {
  expect Fraction.closest_to_float(0.1, 1000) == Fraction(1, 10)
  expect Fraction.closest_to_float(-1.0 / 3.0, 1_000_000) == Fraction(-1, 3)
  expect Fraction<u8>.closest_to_float(3.14159, 7) == Fraction<u8>(22, 7)
  expect Fraction<u8>.closest_to_float(3.14159, 255) fails :overflow
  expect Fraction<u8>.closest_to_float(-0.001, 255) == Fraction<u8>.whole(0)
  expect Fraction.closest_to_float(F64.nan(), 10) fails :not_finite
  expect Fraction.closest_to_float(0.5, 0) fails :not_positive
}

test "a large limit is used in full" {
  expect Fraction.closest_to_float(pi, 1_000_000) == Fraction(3_126_535, 995_207)
  expect Fraction.closest_to_float(pi, 1_000_000_000) == Fraction(2_698_940_791, 859_099_536)
  expect Fraction.closest_to_float(pi, Int.max_value()) == Fraction<Int>.from_float(pi)
}

test "a very small float of either sign is closest to 0" {
  x = each(1e-30, -1e-30, 5e-324, -5e-324, 0.0, -0.0)
  expect Fraction.closest_to_float(x, 1000) == Fraction.whole(0)
  expect Fraction<u8>.closest_to_float(x, 255) == Fraction<u8>.whole(0)
}

test "floats at the edges of what a u64 fraction holds" {
  top = u64.max_value()
  expect Fraction.closest_to_float(1.0.ldexp(-65), top) == Fraction<u64>.whole(0)
  expect Fraction.closest_to_float(1.0000000000000002.ldexp(-65), top) == Fraction(1, top)
  expect Fraction.closest_to_float(5e-324, top) == Fraction<u64>.whole(0)
  expect Fraction.closest_to_float(18_446_744_073_709_549_568.0, top).numerator == top - 2047
  expect Fraction.closest_to_float(1.0.ldexp(64), top) fails :overflow
}

// Every finite float is a whole number of 2^-1127ths.
fn exact_value(x: F64) -> Model {
  (fraction, exponent) = x.frexp()
  mantissa = Integer.from_float(fraction.ldexp(53)) else never
  Model { top: mantissa.shl(exponent + 1074), bottom: integer(1).shl(1127) }
}

fn check_exact_value(x: F64) {
  value = exact_value(x)
  expect outcome(() => Fraction<u64>.from_float(x)) == value.outcome<u64>()
  expect outcome(() => Fraction<Int>.from_float(x)) == value.outcome<Int>()
}

test "exact values agree with big integers at every exponent" {
  mantissa = each(1.0, -1.0, 1.5, -1.0000000000000002, 1.9999999999999998)
  for exponent in -1074..=1023 { check_exact_value(mantissa.ldexp(exponent)) }
}

test "no fraction is closer to a float" (mantissa: i32, shift: u8, limit: u8) {
  if limit == 0 { return }
  x = (F64(mantissa) / 7.0).ldexp(-Int(shift % 40))
  check_exact_value(x)

  value = exact_value(x)
  found = Fraction<Int>.closest_to_float(x, limit)
  error = model.of(found).sub(value).abs()
  expect found.denominator <= limit
  for q in 1..=Int(limit) {
    p = value.top.mul_int(q).div_rounded(value.bottom, :half_up) else never
    expect Model { top: p, bottom: integer(q) }.sub(value).abs().compare(error) >= 0
  }
}

fn check_closest<T: Ranged>(x: F64, limit: T) {
  expect outcome(() => Fraction.closest_to_float(x, limit))
    == exact_value(x).closest(integer(limit)).outcome<T>()
}

test "the closest fraction agrees with continued fractions at every exponent" {
  mantissa = each(1.0, -1.0, 1.5, -1.5, pi / 2.0, -1.9999999999999998)
  for exponent in -1074..=1023 {
    x = mantissa.ldexp(exponent)
    for limit in [1, 1000, 1_000_000_000, Int.max_value()] { check_closest(x, limit) }

    check_closest(x, u64.max_value())
    check_closest(x, i8.max_value())
  }
}

test "the closest fraction agrees with continued fractions at limits of every size" (
  mantissa: Int,
  shift: u8,
) {
  x = (F64(mantissa) / 7.0).ldexp(-Int(shift % 130))
  for bits in 0..63 {
    check_closest(x, Int.max_value() >> bits)
    check_closest(x, u64.max_value() >> bits)
  }
}

test "floats with both terms limited" {
  expect Fraction<u8>.closest_to_float_within(3.14159, 255, 255) == Fraction<u8>(245, 78)
  expect Fraction<u8>.closest_to_float_within(1e300, 255, 255) == Fraction<u8>.whole(255)
  expect Fraction<u8>.closest_to_float_within(-1e-9, 255, 255) == Fraction<u8>.whole(0)
  expect Fraction<u8>.closest_to_float_within(each(-3.0, -1e300), 255, 255) fails :overflow
  expect Fraction.closest_to_float_within(-1e300, 7, 9) == Fraction.whole(-7)
}

test "floats tie as fractions do, whether or not the numerator is limited" {
  (x, limit, whole) = each((0.75, 2, 1), (0.25, 2, 0), (-2.5, 1, -2))
  expect Fraction.closest_to_float(x, limit) == Fraction.whole(whole)
  expect Fraction.closest_to_float_within(x, 9, limit) == Fraction.whole(whole)
}

test "a float just outside the type's range overflows only if its closest does" {
  expect Fraction<u8>.closest_to_float(255.5, 1) == Fraction<u8>.whole(255)
  expect Fraction<u8>.closest_to_float(-0.5, 1) == Fraction<u8>.whole(0)
  expect Fraction<u8>.closest_to_float(each(255.75, -0.75), 1) fails :overflow
  expect Fraction<u8>.closest_to_float_within(255.75, 255, 1) == Fraction<u8>.whole(255)
}

test "a denominator limit is checked before the float is" {
  expect Fraction.closest_to_float(F64.nan(), 0) fails :not_positive
  infinity = each(F64.infinity(), -F64.infinity())
  expect Fraction.closest_to_float(infinity, -1) fails :not_positive
  expect Fraction.closest_to_float(infinity, 1) fails :not_finite
}

test "both limits are checked before the float is" {
  x = each(F64.nan(), F64.infinity(), -F64.infinity())
  expect Fraction.closest_to_float_within(x, 1, 1) fails :not_finite
  expect Fraction.closest_to_float_within(x, 0, 1) fails :not_positive
  expect Fraction.closest_to_float_within(x, 1, -1) fails :not_positive
}

fn check_within<T: Ranged>(x: F64, max_top: T, max_bottom: T) {
  value = exact_value(x)
  candidates = value.candidates_within(integer(max_top), integer(max_bottom))
  expect outcome(() => Fraction.closest_to_float_within(x, max_top, max_bottom))
    == value.choice<T>(candidates, :closest)
}

test "limits on both terms agree with continued fractions at every exponent" {
  mantissa = each(1.0, -1.0, 1.5, pi / 2.0, -1.9999999999999998)
  for exponent in -1074..=1023 {
    x = mantissa.ldexp(exponent)
    check_within(x, 1000, Int.max_value())
    check_within(x, u64.max_value(), u64.max_value())
    check_within(x, i8.max_value(), 1)
  }
}

test "limits on both terms agree with continued fractions at limits of every size" (
  mantissa: Int,
  shift: u8,
  top_bits: u8,
) {
  x = (F64(mantissa) / 7.0).ldexp(-Int(shift % 130))
  for bits in 0..63 {
    (max_top, max_bottom) = (Int.max_value() >> (top_bits % 63), Int.max_value() >> bits)
    check_within(x, max_top, max_bottom)
  }
}

// The bits are compared, since `==` takes -0.0 for 0.0.
fn check_nearest_floats<T: Whole>(numbers: [T]) {
  for fraction in model.fractions_of(numbers) {
    x = model.of(fraction)
    nearest = x.top.divide_to_float(x.bottom) else never
    expect fraction.to_float().bits() == nearest.bits()
  }
}

test "a fraction becomes the nearest float" {
  expect Fraction(-1, 3).to_float() == -1.0 / 3.0

  // Dividing the terms as floats gives 3002399751580330.5.
  expect Fraction((1 << 53) + 1, 3).to_float() == 3_002_399_751_580_331.0
  expect Fraction.whole((1 << 53) + 1).to_float() == 9_007_199_254_740_992.0

  // This is above a tie by less than the quotient's last bit.
  expect Fraction<u64>(0x8000_0000_0000_03ff, 0x7fff_ffff_ffff_ffff).to_float()
    == 1.0000000000000002
  check_nearest_floats(model.edges_of_int)
  check_nearest_floats(model.edges_of_u64)
}

test "a fraction that's halfway between two floats becomes the even one" {
  expect Fraction.whole((1 << 53) + 3).to_float() == 9_007_199_254_740_996.0
  expect Fraction(-(1 << 53) - 3, 2).to_float() == -4_503_599_627_370_498.0
  expect Fraction((1 << 54) - 1, 1 << 54).to_float() == 1.0
}

// An odd number of 54 bits is halfway between two floats, and stays so over any power of 2. A
// factor in both terms makes room for the fractions just beside it.
test "fractions at and beside any tie become the nearest float" (bits: u64, extra: u8, shift: u8) {
  tie = Int(bits >> 10) | (1 << 53) | 1
  factor = Int(extra) + 1
  (top, bottom) = (tie * factor, factor << (shift % 55))
  check_nearest_floats([top - 1, top, top + 1, bottom, -bottom])
  check_nearest_floats([u64(top) * 4 - 1, u64(top) * 4, u64(top) * 4 + 1, u64(bottom) * 2])
}

test "zero becomes the float 0.0, and not -0.0" {
  expect Fraction(0, each(1, -1)).to_float().bits() == 0
  expect Fraction<Int>.from_float(-0.0).to_float().bits() == 0
}

test "any fraction becomes the nearest float" (a: [Int; 4], b: [u64; 4]) {
  check_nearest_floats(a)
  check_nearest_floats(b)
}

import fractions { Fraction, Whole }

fn terms<T: Whole>(numerator: T, denominator: T) -> (T, T) {
  fraction = Fraction(numerator, denominator)
  (fraction.numerator, fraction.denominator)
}

test "a fraction is in lowest terms, with its sign on top" {
  expect terms(6, 8) == (3, 4)
  expect terms(6, -8) == (-3, 4)
  expect terms(-6, -8) == (3, 4)
  expect terms(0, -5) == (0, 1)
  expect Fraction(1, 0) fails :division_by_zero
  expect Fraction(0, 0) fails :division_by_zero
}

test "the ends of a type's range" {
  expect terms<i8>(-128, -128) == (1, 1)
  expect terms<i8>(2, -128) == (-1, 64)
  expect terms<i8>(-128, 127) == (-128, 127)
  expect Fraction<i8>(1, -128) fails :overflow
  expect Fraction<i8>(-128, -1) fails :overflow
  expect terms(Int.min_value(), 2) == (-(1 << 62), 1)
  expect Fraction(Int.min_value(), -1) fails :overflow
  expect terms<u64>(u64.max_value(), 5) == (0x3333_3333_3333_3333, 1)
}

test "equal fractions are one key" (numerator: i16, denominator: i16, factor: i32) {
  if denominator == 0 or factor == 0 { return }
  plain = Fraction<Int>(numerator, denominator)
  scaled = Fraction(Int(numerator) * factor, Int(denominator) * factor)
  expect plain == scaled
  expect Set.of([plain, scaled]).size == 1
}

test "a fraction prints as its terms" {
  expect "{Fraction(3, -4)} {Fraction(4, 2)} {Fraction.whole(0)}" == "-3/4 2 0"
  expect Fraction(4, 2).is_whole() and not Fraction(3, 2).is_whole()
}

test "a fraction moves to any type that holds it" {
  expect Fraction(200, 3).convert<u8>() == Fraction<u8>(200, 3)
  expect Fraction(200, 3).convert<i8>() fails :overflow
  expect Fraction(3, 200).convert<i8>() fails :overflow
  expect Fraction(-1, 3).convert<u64>() fails :overflow
}

import fractions { Fraction, Whole }
import ./model { integer }

fn decimal(numerator: Int, denominator: Int) -> Text {
  Fraction(numerator, denominator).to_decimal(99)
}

test decimal {
  0, 1      => "0"
  -12, 1    => "-12"
  -1, 8     => "-0.125"
  1, 3      => "0.(3)"
  1, 6      => "0.1(6)"
  -22, 7    => "-3.(142857)"
  1, 11     => "0.(09)"
  3227, 555 => "5.8(144)"
  1, 750    => "0.001(3)"
}

test "max_places counts the digits after the point" {
  expect Fraction(1001, 1).to_decimal(0) == "1001"
  expect Fraction(1, 8).to_decimal(3) == "0.125"
  expect Fraction(1, 8).to_decimal(2) fails :too_many_places
  expect Fraction(1, 14).to_decimal(7) == "0.0(714285)"
  expect Fraction(1, 14).to_decimal(6) fails :too_many_places
  expect Fraction<u64>(1, u64.max_value() - 58).to_decimal(1000) fails :too_many_places
}

// Long division as it's taught, which looks for a remainder that it has seen before.
fn by_hand(numerator: i128, denominator: i128) -> Text {
  if numerator < 0 { return "-{by_hand(-numerator, denominator)}" }

  var seen = List<i128>(), digits = "", remainder = numerator % denominator
  while remainder != 0 and not seen.has(remainder) {
    seen.push(remainder)
    digits.add("{remainder * 10 / denominator}")
    remainder = remainder * 10 % denominator
  }

  if seen.find(remainder) is some(at) { digits = "{digits[..at]}({digits[at..]})" }
  "{numerator / denominator}.{digits}".trim_suffix(".")
}

test "every u8 fraction prints as it would by hand" {
  for n in 0..=255 {
    for d in 1..=255 {
      expect Fraction(u8(n), u8(d)).to_decimal(255) == by_hand(n, d)
    }
  }
}

test "every fraction of small negative numbers prints as it would by hand" {
  for n in -300..0 {
    for d in 1..=127 { expect Fraction(n, d).to_decimal(127) == by_hand(n, d) }
  }
}

// The decimal is given when it has just enough room or plenty, and refused with one place less.
fn check_room(numerator: u64, denominator: u64) {
  fraction = Fraction(numerator, denominator)
  expected = by_hand(numerator, denominator)
  places = (expected.cut('.').1 else "").bytes.count(c => c.is_digit())
  expect fraction.to_decimal(places) == expected
  expect fraction.to_decimal(1 << 56) == expected
  if places > 0 {
    expect fraction.to_decimal(places - 1) fails :too_many_places
  }
}

test "a decimal is as short as it can be, for every count of 2s and 5s in its denominator" {
  (numerator, rest) = (each(1, u64.max_value() - 58), each(1, 3, 7, 97, 999_999_999))
  for twos in 0..64 {
    for fives in 0..28 {
      denominator = u64.of((i128(1) << twos) * Int(5).pow(fives)) else continue
      check_room(numerator, denominator.checked_mul(u64(rest)) else continue)
    }
  }
}

fn fixed(numerator: Int, denominator: Int, places: Size, rule: Round) -> Text {
  Fraction(numerator, denominator).to_fixed(places, rule)
}

test fixed {
  2, 3, 2, :half_up       => "0.67"
  1, 8, 2, :half_even     => "0.12"
  3, 8, 2, :half_even     => "0.38"
  -5, 2, 0, :half_even    => "-2"
  9999, 1000, 2, :half_up => "10.00"
  1999, 10_000, 3, :up    => "0.200"
  -1, 1000, 2, :half_up   => "0.00"
  -1, 1000, 2, :floor     => "-0.01"
  7, 1, 3, :up            => "7.000"
}

fn check_fixed<T: Whole>(numbers: [T], places: Size, rule: Round) {
  for fraction in model.fractions_of(numbers) {
    x = model.of(fraction)
    units = x.top.mul(integer(10).pow(places)).div_rounded(x.bottom, rule) else never
    digits = "{units.abs()}".pad_start(places + 1, '0')
    point = digits.size - places
    expected = "{if units.negative { "-" } else { "" }}{digits[..point]}.{digits[point..]}"
    expect fraction.to_fixed(places, rule) == expected.trim_suffix(".")
  }
}

test "rounded decimals agree with big integers" {
  (places, rule) = (each(0, 1, 2, 19, 70), each(Round.all))
  check_fixed(model.edges_of_i8, places, rule)
  check_fixed(model.edges_of_int, places, rule)
  check_fixed(model.edges_of_u64, places, rule)
}

test "mixed numbers" {
  expect [6, -11, 3, -3, 8, 0].map(quarters => Fraction(quarters, 4).to_mixed())
    == ["1 1/2", "-2 3/4", "3/4", "-3/4", "2", "0"]
}

// Takes the whole part away with big integers, and writes what's left after it.
fn check_spellings<T: Whole>(numbers: [T]) {
  for fraction in model.fractions_of(numbers) {
    x = model.of(fraction)
    whole = x.top.div_rounded(x.bottom, :down) else never
    part = x.top.sub(whole.mul(x.bottom)).abs()
    if part.is_zero() {
      expect ["{fraction}", fraction.to_mixed(), fraction.to_decimal(0)].all(t => t == "{whole}")
    } else {
      expect "{fraction}" == "{x.top}/{x.bottom}"
      expect fraction.to_mixed()
        == if whole.is_zero() { "{fraction}" } else { "{whole} {part}/{x.bottom}" }
    }
  }
}

test "whole numbers, fractions and mixed numbers are spelled plainly, at the ends of the ranges" {
  check_spellings(model.edges_of_i8)
  check_spellings(model.edges_of_int)
  check_spellings(model.edges_of_u64)
}

test "they're spelled plainly for any numbers" (a: [i8; 3], b: [Int; 3], c: [u64; 3]) {
  check_spellings(a)
  check_spellings(b)
  check_spellings(c)
}

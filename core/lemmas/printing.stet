// Why long division gives a fraction's digits.

part of printing

// Whether a long division that began with this remainder has given these digits so far.
spec fn divides_into(start: Int, digits: [u8], division: LongDivision) -> Bool {
  are_digits(digits)
    and start * pow10(digits.size)
      == value_of_digits(digits, 10) * division.divisor + division.remainder
}

// The digits before the point.
spec fn whole_digits(x: Exact) -> [u8] {
  require x.denominator > 0

  decimal(magnitude(x.numerator) / x.denominator)
}

spec fn up_to_point(x: Exact) -> [u8] {
  require x.denominator > 0

  notation.sign_text(x.numerator < 0) + whole_digits(x) + "."
}

proof fn places_spell_it(x: Exact, places: [u8], division: LongDivision) {
  spec so_far = notation.ending(whole_digits(x), places)

  require division.divisor == x.denominator
  require divides_into(magnitude(x.numerator) % x.denominator, places, division)

  claim magnitude(x.numerator) * so_far.denominator
    == so_far.numerator * x.denominator + division.remainder
  claim if division.remainder == 0 { is_decimal_of(up_to_point(x) + places, x) }
  claim place_count(up_to_point(x) + places) == places.size

  notation.digits_join(whole_digits(x), places)
  notation.meaning_of_decimal(x.numerator < 0, whole_digits(x), places)
}

proof fn cycle_spells_it(x: Exact, places: [u8], cycle: [u8], division: LongDivision) {
  spec text = up_to_point(x) + places + "(" + cycle + ")"

  require division.divisor == x.denominator, cycle.size > 0
  require divides_into(magnitude(x.numerator) % x.denominator, places, division)
  require divides_into(division.remainder, cycle, division)

  claim is_decimal_of(text, x) and place_count(text) == places.size + cycle.size

  after_point = places + "(" + cycle + ")"
  notation.cut_at_first(notation.sign_text(x.numerator < 0) + whole_digits(x), '.', after_point)
  prove text == notation.sign_text(x.numerator < 0) + whole_digits(x) + "." + after_point
  prove after_point[places.size] == '('
  places_spell_it(x, places, division)
  notation.meaning_of_cycle(x.numerator < 0, whole_digits(x), places, cycle)
  size = notation.with_cycle(notation.ending(whole_digits(x), places), cycle)
  prove magnitude(x.numerator) * size.denominator == size.numerator * x.denominator
}

spec fn as_text(digits: [Digit]) -> [u8] {
  claim result.size == digits.size and are_digits(result)

  digits.map(digit => u8(digit + '0'))
}

proof fn one_digit_changes(digits: [Digit], at: Int, digit: Digit) {
  require 0 <= at < digits.size

  claim value_of_digits(as_text(digits.with_item_at(at, digit)), 10)
    == value_of_digits(as_text(digits), 10) + (digit - digits[at]) * pow10(digits.size - at - 1)

  (before, after) = (as_text(digits), as_text(digits.with_item_at(at, digit)))
  prove after[..at] == before[..at] and after[at + 1..] == before[at + 1..]
  notation.digits_join(before[..at + 1], before[at + 1..])
  notation.digits_join(after[..at + 1], after[at + 1..])
  prove value_of_digits(after[..at + 1], 10)
    == value_of_digits(before[..at + 1], 10) + digit - digits[at]
}

proof fn only_zeros_make_zero(digits: [Digit]) {
  decreases digits.size

  claim (value_of_digits(as_text(digits), 10) == 0) == every digit in digits { digit == 0 }

  if digits.size > 0 { only_zeros_make_zero(digits[..digits.size - 1]) }
}

// The digits so far are x in units of the last place, rounded toward 0, and they end in the digit
// that says whether that's odd.
proof fn last_place_rounds(
  x: Exact,
  digits: [Digit],
  division: LongDivision,
  rule: Round,
  is_odd: Bool,
) {
  spec whole = magnitude(x.numerator) / x.denominator
  spec toward_zero = whole * pow10(digits.size) + value_of_digits(as_text(digits), 10)
  spec is_away =
    rounding.goes_away(rule, x.numerator < 0, is_odd, division.remainder, division.divisor)
  spec size = if is_away { toward_zero + 1 } else { toward_zero }

  require division.divisor == x.denominator
  require divides_into(magnitude(x.numerator) % x.denominator, as_text(digits), division)
  require is_odd == if digits.last() is some(last) { last % 2 == 1 } else { whole % 2 == 1 }

  claim rounded(x.numerator * pow10(digits.size), x.denominator, rule)
    == if x.numerator < 0 { -size } else { size }

  scaled = x.numerator * pow10(digits.size)
  division_is_unique(magnitude(scaled), x.denominator, toward_zero, division.remainder)
}

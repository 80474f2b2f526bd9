// Fractions as decimals and as mixed numbers.

part lemmas/cycles, lemmas/printing

import ./exact { Exact }
import ./factors { magnitude }
import ./notation { are_digits, is_decimal_of, needs_places, place_count, spells }
import ./ratio { Positive, Ratio, Wide }
import ./rounding { rounded }

type Digit = u8 where it <= 9

// Gives the digits after the point, one at a time.
type LongDivision { remainder: Wide, divisor: Positive } where 0 <= remainder < divisor

fn LongDivision.new(x: Ratio) -> LongDivision {
  LongDivision { remainder: x.numerator.abs() % x.denominator, divisor: x.denominator }
}

fn LongDivision.next_digit(edit self) -> Digit {
  claim (old @remainder) * 10 == result * @divisor + @remainder and @divisor == old @divisor

  tens = @remainder * 10
  digit = tens / @divisor
  @remainder = tens % @divisor
  Digit(digit)
}

// Returns none if it would take more than max_places digits after the point.
pub fn repeating(x: Ratio, max_places: Size) -> Text? {
  claim if result is some(text) {
    is_decimal_of(text, x.exact())
      and place_count(text) <= max_places
      and needs_places(x.exact(), place_count(text))
  } else {
    needs_places(x.exact(), max_places + 1)
  }

  proof notation.terms_spell_it(x.exact())
  proof needs_leading_places(x.exact())
  if x.denominator == 1 { return "{x.numerator}" }

  var division = LongDivision(x), text = "{minus(x)}{whole_part(x)}."
  spec start = text
  spec var places: [u8] = []
  leading = places_before_cycle(x.denominator)
  if leading > max_places { return none }
  for done in 0..leading {
    invariant text == start + places and places.size == done and division.divisor == x.denominator
    invariant divides_into(magnitude(x.numerator) % x.denominator, places, division)

    digit = division.next_digit()
    text.add_int(digit)
    spec places = places + [digit + '0']
  }

  proof places_spell_it(x.exact(), places, division)
  if division.remainder == 0 { return text }

  // The cycle ends when its first remainder comes back, so no others have to be remembered.
  first = division.remainder
  spec var cycle: [u8] = []
  text.push('(')
  for done in leading..max_places {
    invariant text == start + places + "(" + cycle and division.divisor == x.denominator
    invariant divides_into(first, cycle, division) and cycle.size == done - leading
    invariant has_no_cycle_within(cycle.size, first, x.denominator)

    proof needs_one_more_place(x.exact(), places, first, cycle.size)
    digit = division.next_digit()
    text.add_int(digit)
    spec cycle = cycle + [digit + '0']
    if division.remainder == first {
      proof cycle_spells_it(x.exact(), places, cycle, division)
      return text + ")"
    }

    proof cycle_goes_on(first, cycle, division)
  }

  proof needs_one_more_place(x.exact(), places, first, cycle.size)
  none
}

// Each place before the cycle takes a 2, a 5 or both out of the denominator.
fn places_before_cycle(denominator: Positive) -> Int {
  claim result == leading_places(denominator)

  var rest = denominator, fives = 0
  while rest % 5 == 0 {
    // Each turn takes at least 4 from rest, which keeps fives under 2^62, so it can't overflow.
    invariant rest > 0 and 0 <= 4 * fives <= denominator - rest
    invariant fives + factor_count(rest, 5) == factor_count(denominator, 5)
    decreases rest

    rest /= 5
    fives += 1
  }

  proof zeros_count_twos(u64(denominator))
  max(fives, u64(denominator).trailing_zeros())
}

pub fn fixed(x: Ratio, places: Size, rule: Round) -> Text {
  spec units = rounded(x.numerator * pow10(places), x.denominator, rule)

  claim notation.is_fixed(result, units, places)

  var division = LongDivision(x), digits = List<Digit>()
  for done in 0..places {
    invariant digits.size == done and division.divisor == x.denominator
    invariant divides_into(magnitude(x.numerator) % x.denominator, as_text(digits), division)

    digits.push(division.next_digit())
  }

  is_odd = if digits.last() is some(last) { last % 2 == 1 } else { whole_part(x) % 2 == 1 }
  is_away = rounding.goes_away(rule, x.numerator < 0, is_odd, division.remainder, x.denominator)
  proof last_place_rounds(x.exact(), digits, division, rule, is_odd)
  has_carry = is_away and add_one(edit digits)
  whole = whole_part(x) + i128(has_carry)
  prove magnitude(units) == whole * pow10(places) + value_of_digits(as_text(digits), 10)

  is_zero = whole == 0 and digits.all(digit => digit == 0)
  proof only_zeros_make_zero(digits)
  prove is_zero == (units == 0)
  var text = "{if is_zero { "" } else { minus(x) }}{whole}"
  if places > 0 { text.push('.') }
  spec start = text
  for at, digit in digits {
    invariant text == start + as_text(digits[..at])

    text.add_int(digit)
  }

  proof notation.parts_make_fixed(units, whole, as_text(digits))
  text
}

// Adds one in the last place, and returns true if that carries out of the first.
fn add_one(edit digits: [Digit]) -> Bool {
  spec next = value_of_digits(as_text(old digits), 10) + 1

  claim value_of_digits(as_text(digits), 10)
    == if result { next - pow10(digits.size) } else { next }

  for at in reverse 0..digits.size {
    invariant value_of_digits(as_text(digits), 10) + pow10(digits.size - at) == next

    proof one_digit_changes(digits, at, (digits[at] + 1) % 10)
    digits[at] = (digits[at] + 1) % 10
    if digits[at] != 0 { return false }
  }

  true
}

pub fn mixed(x: Ratio) -> Text {
  claim spells(result, x.exact())

  proof notation.terms_spell_it(x.exact())
  if x.denominator == 1 { return "{x.numerator}" }
  if whole_part(x) == 0 { return "{x.numerator}/{x.denominator}" }
  part = x.numerator.abs() % x.denominator
  proof notation.meaning_of_mixed(x.numerator < 0, whole_part(x), part, x.denominator)
  "{minus(x)}{whole_part(x)} {part}/{x.denominator}"
}

fn minus(x: Ratio) -> Str {
  if x.numerator < 0 { "-" } else { "" }
}

fn whole_part(x: Ratio) -> i128 { x.numerator.abs() / x.denominator }

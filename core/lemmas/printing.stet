// Why long division gives a fraction's digits.

part of printing

// Whether a long division that began with this remainder has given these digits so far.
spec fn divides_into(start: Int, digits: [u8], division: LongDivision) -> Bool {
  are_digits(digits)
    and start * pow10(digits.size)
      == value_of_digits(digits, 10) * division.divisor + division.remainder
}

// The digits before the point.
spec fn whole_digits(x: Exact) -> [u8] {
  require x.denominator > 0

  decimal(magnitude(x.numerator) / x.denominator)
}

spec fn up_to_point(x: Exact) -> [u8] {
  require x.denominator > 0

  notation.sign_text(x.numerator < 0) + whole_digits(x) + "."
}

proof fn places_spell_it(x: Exact, places: [u8], division: LongDivision) {
  spec so_far = notation.ending(whole_digits(x), places)

  require division.divisor == x.denominator
  require divides_into(magnitude(x.numerator) % x.denominator, places, division)

  claim magnitude(x.numerator) * so_far.denominator
    == so_far.numerator * x.denominator + division.remainder
  claim if division.remainder == 0 { spells(up_to_point(x) + places, x) }

  notation.prints_as_digits(magnitude(x.numerator) / x.denominator)
  notation.digits_join(whole_digits(x), places)
  notation.meaning_of_decimal(x.numerator < 0, whole_digits(x), places)
}

proof fn cycle_spells_it(x: Exact, places: [u8], cycle: [u8], division: LongDivision) {
  require division.divisor == x.denominator, cycle.size > 0
  require divides_into(magnitude(x.numerator) % x.denominator, places, division)
  require divides_into(division.remainder, cycle, division)

  claim spells(up_to_point(x) + places + "(" + cycle + ")", x)

  places_spell_it(x, places, division)
  notation.prints_as_digits(magnitude(x.numerator) / x.denominator)
  notation.meaning_of_cycle(x.numerator < 0, whole_digits(x), places, cycle)
  prove pow10(cycle.size) >= 10
  size = notation.with_cycle(notation.ending(whole_digits(x), places), cycle)
  prove magnitude(x.numerator) * size.denominator == size.numerator * x.denominator
}

// Why reading finds the number that's written, and only gives up on one that doesn't fit.

part of reading

spec fn stands_for(found: Exact, x: Exact) -> Bool {
  found.denominator > 0 and found.reduced() == x.reduced()
}

spec fn is_too_large(x: Exact) -> Bool { not ratio.is_wide(x.reduced()) }

spec fn has_few_digits(x: Exact, count: Int) -> Bool {
  0 <= x.numerator <= pow10(count) and 0 < x.denominator <= pow10(count)
}

proof fn powers_of_ten_agree(exponent: Int) { claim big.power(10, exponent) == pow10(exponent) }

proof fn leading_zero_is_ignored(whole: [u8], places: [u8]) {
  claim notation.are_digits("0" + whole + places)
    == (notation.are_digits(whole) and notation.are_digits(places))
  claim value_of_digits("0" + whole + places, 10) == value_of_digits(whole + places, 10)

  notation.digits_join("0", whole + places)
}

proof fn nines_are_one_short(nines: [u8]) {
  require every c in nines { c == '9' }
  decreases nines.size

  claim value_of_digits(nines, 10) == pow10(nines.size) - 1

  if nines.size > 0 { nines_are_one_short(nines[..nines.size - 1]) }
}

proof fn ending_has_few_digits(whole: [u8], places: [u8], count: Int) {
  require notation.are_digits(whole), notation.are_digits(places), whole.size + places.size <= count

  claim has_few_digits(notation.ending(whole, places), count)

  notation.digits_are_below_a_power(whole + places)
}

proof fn cycle_has_few_digits(whole: [u8], places: [u8], cycle: [u8], count: Int) {
  spec before = whole.size + places.size

  require notation.are_digits(whole), notation.are_digits(places), notation.are_digits(cycle)
  require cycle.size > 0, before + cycle.size <= count

  claim has_few_digits(notation.with_cycle(notation.ending(whole, places), cycle), count)

  ending_has_few_digits(whole, places, before)
  notation.digits_are_below_a_power(whole + places)
  pow10_of_sum(before, cycle.size)
  pow10_grows(before + cycle.size, count)
}

proof fn zero_is_zero(denominator: Int, scale: Int) {
  require denominator > 0, scale > 0

  claim lowest_terms(0, denominator * scale) == lowest_terms(0, denominator)
}

proof fn far_point_overflows(x: Exact, count: Int, distance: Int) {
  spec scale = pow10(distance)

  require has_few_digits(x, count), x.numerator > 0, count >= 0

  claim if distance > count + 20 {
    is_too_large(Exact { numerator: x.numerator * scale, denominator: x.denominator })
      and is_too_large(Exact { numerator: x.numerator, denominator: x.denominator * scale })
  }

  if distance <= count + 20 { return }
  pow10_of_sum(count, 20)
  pow10_grows(count + 20, distance)

  // Whichever term is scaled, it's then at least 2^64 times the other.
  lopsided_terms_overflow(x.numerator * scale, x.denominator)
  lopsided_terms_overflow(x.numerator, x.denominator * scale)  // The point moved left.
}

proof fn lopsided_terms_overflow(top: Int, bottom: Int) {
  require top > 0, bottom > 0, top > ratio.widest * bottom or bottom > ratio.widest * top

  claim not ratio.is_wide(lowest_terms(top, bottom))

  exact.lowest_terms_are_right(top, bottom)
}

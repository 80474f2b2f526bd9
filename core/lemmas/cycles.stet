// Why no decimal for a fraction is shorter than the one that long division finds.
//
// A decimal with p places and then a cycle of c is a whole number over 10^p times c nines, so the
// fraction's denominator divides that. Only 10^p can hold its 2s and 5s, which puts a floor under
// p. And the nines bring the remainder after that floor back within c steps.

part of printing

spec fn factor_count(n: Int, prime: Int) -> Int {
  decreases max(n, 0)
  claim result >= 0

  if n > 0 and prime > 1 and n % prime == 0 { 1 + factor_count(n / prime, prime) } else { 0 }
}

spec fn leading_places(denominator: Int) -> Int {
  max(factor_count(denominator, 2), factor_count(denominator, 5))
}

// Whether long division takes more than this many steps to come back to the remainder.
spec fn has_no_cycle_within(steps: Int, remainder: Int, divisor: Int) -> Bool {
  divisor > 0 and every size in 1..=steps { remainder * pow10(size) % divisor != remainder }
}

proof fn zeros_count_twos(n: u64) {
  require n > 0
  decreases n

  claim n.trailing_zeros() == factor_count(n, 2)

  if n % 2 == 0 {
    zeros_count_twos(n / 2)
    prove n.trailing_zeros() == u64(n / 2).trailing_zeros() + 1 by bits
  }
}

// The prime is in 10^places * rest exactly `places` times, and d and k share those out.
proof fn factors_share_out(prime: Int, d: Int, k: Int, places: Int, rest: Int) {
  require prime == 2 or prime == 5, d > 0, places >= 0, rest % prime != 0
  require d * k == pow10(places) * rest
  decreases places

  claim factor_count(d, prime) <= places
  claim if factor_count(d, prime) < places { k % prime == 0 }

  if d % prime == 0 {
    if places > 0 {
      other_prime = if prime == 2 { 5 } else { 2 }
      factors_share_out(prime, d / prime, k, places - 1, rest * other_prime)
    }
  } else if places > 0 {
    prove d * k == 10 * (pow10(places - 1) * rest)
    prove d * k == prime * (d / prime * k + d % prime * (k / prime)) + d % prime * (k % prime)
  }
}

proof fn extra_places_drop(d: Int, k: Int, places: Int, nines: Int) {
  spec leading = leading_places(d)

  require d > 0, places >= 0, nines % 2 != 0, nines % 5 != 0, d * k == pow10(places) * nines
  decreases places

  claim leading <= places and pow10(leading) * nines % d == 0

  factors_share_out(2, d, k, places, nines)
  factors_share_out(5, d, k, places, nines)

  // With a 2 and a 5 to spare, k is a multiple of 10, and one place fewer would do.
  if leading < places { extra_places_drop(d, k / 10, places - 1, nines) }
}

proof fn any_decimal_has_room(text: [u8], x: Exact) {
  spec shape = notation.shape_of(text)
  spec leading = leading_places(x.denominator)

  require x.is_in_lowest_terms(), is_decimal_of(text, x)

  claim shape.cycle >= 0 and leading + shape.cycle <= place_count(text)
  claim pow10(leading) * shape.nines() % x.denominator == 0

  notation.shape_gives_denominator(text, x)
  if notation.meaning(text) is some(written) {
    (top, bottom) = (written.numerator, written.denominator)
    factors.equal_terms_are_multiples(x.numerator, x.denominator, top, bottom)
    extra_places_drop(x.denominator, bottom / x.denominator, shape.places, shape.nines())
  }
}

proof fn needs_leading_places(x: Exact) {
  require x.is_in_lowest_terms()

  claim needs_places(x, leading_places(x.denominator))

  prove every text: Text {
    if is_decimal_of(text, x) { place_count(text) >= leading_places(x.denominator) }
  } by {
    if is_decimal_of(text, x) { any_decimal_has_room(text, x) }
  }
}

proof fn needs_one_more_place(x: Exact, places: [u8], first: Int, steps: Int) {
  spec d = x.denominator

  require x.is_in_lowest_terms(), places.size == leading_places(d), 0 < first < d, steps >= 0
  require magnitude(x.numerator) % d * pow10(places.size) == value_of_digits(places, 10) * d + first
  require has_no_cycle_within(steps, first, d)

  claim needs_places(x, places.size + steps + 1)

  prove every text: Text {
    if is_decimal_of(text, x) { place_count(text) >= places.size + steps + 1 }
  } by {
    if is_decimal_of(text, x) {
      any_decimal_has_room(text, x)
      start = magnitude(x.numerator) % d
      remainder_comes_back(
        d,
        start,
        pow10(places.size),
        value_of_digits(places, 10),
        first,
        notation.shape_of(text),
      )
    }
  }
}

proof fn remainder_comes_back(
  d: Int,
  start: Int,
  scale: Int,
  digits: Int,
  first: Int,
  shape: notation.Shape,
) {
  require 0 < first < d, start * scale == digits * d + first, scale * shape.nines() % d == 0

  claim shape.cycle > 0 and first * pow10(shape.cycle) % d == first

  k = scale * shape.nines() / d

  // So d divides the remainder times the nines, which are 10^cycle - 1.
  prove first * shape.nines() == (start * k - digits * shape.nines()) * d
}

proof fn cycle_goes_on(first: Int, cycle: [u8], division: LongDivision) {
  spec d = division.divisor

  require first > 0, division.remainder != first, divides_into(first, cycle, division)
  require has_no_cycle_within(cycle.size - 1, first, d)

  claim has_no_cycle_within(cycle.size, first, d)
}

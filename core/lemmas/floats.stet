// Why a float's parts give its exact value, and why the very large and very small need no search.

part of floats

proof fn subnormal_is_tiny(x: F64) {
  require x != 0.0, (x.bits() >> 52) & 0x7ff == 0

  claim Value.tiny.describes(exact_value(x))

  prove x.bits() % (1 << 52) != 0
}

proof fn zeros_move_to_exponent(odd: Int, zeros: Int, exponent: Int) {
  spec moved = times_two_to(odd, exponent)

  require zeros >= 0

  claim times_two_to(odd * (1 << zeros), exponent - zeros)
    .has_value(moved.numerator, moved.denominator)
}

proof fn sort_by_exponent(x: Exact, odd: Int, exponent: Int) {
  spec plain = times_two_to(odd, exponent)

  require x.denominator > 0, x.has_value(plain.numerator, plain.denominator)
  require magnitude(odd) % 2 == 1, magnitude(odd) < 1 << 53

  claim are_coprime(plain.numerator, plain.denominator)
  claim if exponent < -120 { Value.tiny.describes(x) }
  claim if exponent >= 64 or magnitude(plain.numerator) >= 1 << 64 { Value.huge.describes(x) }

  if exponent < 0 {
    odd_is_coprime(odd, -exponent)
    if exponent < -120 {
      shift_of_sum(121, -exponent - 121)
      prove magnitude(x.numerator) * plain.denominator == magnitude(odd) * x.denominator
      product_grows(magnitude(x.numerator), 1 << 121, magnitude(x.numerator), plain.denominator)
    }
  } else if exponent >= 64 {
    shift_of_sum(64, exponent - 64)
  }
}

proof fn odd_is_coprime(odd: Int, count: Int) {
  require magnitude(odd) % 2 == 1, count >= 0
  decreases count

  claim are_coprime(odd, 1 << count)

  if count > 0 {
    odd_is_coprime(odd, count - 1)

    // An odd number shares nothing with one more 2.
    factors.coprime_by_sum(2, odd, (1 - odd) / 2, 1)
    factors.product_is_coprime(2, 1 << (count - 1), odd)
  }
}

proof fn lowest_terms_of_value(value: Value, x: Exact) {
  spec lowest = lowest_terms(x.numerator, x.denominator)

  require x.denominator > 0, value.describes(x)

  claim if value is :terms(numerator, denominator) {
    lowest == Exact { numerator, denominator } and lowest == lowest_terms(numerator, denominator)
  } else {
    not ratio.is_wide(lowest)
  }

  exact.lowest_terms_are_right(x.numerator, x.denominator)
  if value is :terms(numerator, denominator) {
    exact.found_lowest_terms(Exact { numerator, denominator }, x.numerator, x.denominator)
  }
}

proof fn zero_is_best(limits: Limits, x: Exact) {
  spec zero = Exact { numerator: 0, denominator: 1 }

  require Value.tiny.describes(x)

  claim limits.allowed().is_best(zero, :closest, x)

  prove every other: Exact {
    if limits.allowed().has(other) { zero.is_as_good_as(other, x) }
  } by {
    zero_is_as_good(other, x)
  }
}

proof fn zero_is_as_good(other: Exact, x: Exact) {
  require Value.tiny.describes(x), 0 < other.denominator <= ratio.widest

  claim Exact { numerator: 0, denominator: 1 }.is_as_good_as(other, x)
}

proof fn same_value_has_same_best(limits: Limits, found: Exact, x: Exact, same: Exact) {
  require x.denominator > 0, same.denominator > 0, same.has_value(x.numerator, x.denominator)
  require limits.allowed().is_best(found, :closest, x)

  claim limits.allowed().is_best(found, :closest, same)

  prove every other: Exact {
    if limits.allowed().has(other) { found.is_as_good_as(other, same) }
  } by {
    same_value_has_same_closer(found, other, x, same)
  }
}

proof fn same_value_has_same_closer(a: Exact, b: Exact, x: Exact, same: Exact) {
  require x.denominator > 0, same.denominator > 0, same.has_value(x.numerator, x.denominator)

  claim a.is_closer(b, x) == a.is_closer(b, same)

  errors_scale(a, x, same)
  errors_scale(b, x, same)  // Both errors grow by the same factor.
  prove (error(a, x) * b.denominator - error(b, x) * a.denominator) * same.denominator
    == (error(a, same) * b.denominator - error(b, same) * a.denominator) * x.denominator
}

// How far a is from x, times both denominators.
spec fn error(a: Exact, x: Exact) -> Int {
  magnitude(a.numerator * x.denominator - x.numerator * a.denominator)
}

proof fn errors_scale(a: Exact, x: Exact, same: Exact) {
  require x.denominator > 0, same.denominator > 0, same.has_value(x.numerator, x.denominator)

  claim error(a, x) * same.denominator == error(a, same) * x.denominator

  prove (a.numerator * x.denominator - x.numerator * a.denominator) * same.denominator
    == (a.numerator * same.denominator - same.numerator * a.denominator) * x.denominator
}

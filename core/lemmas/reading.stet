// Why reading finds the lowest terms, and only gives up on those that don't fit.

part of reading

spec fn Written.exact(self) -> Exact {
  Exact { numerator: @top.value(), denominator: @bottom.value() }
}

spec fn terms(pair: (Wide, Wide)) -> Exact { Exact { numerator: pair.0, denominator: pair.1 } }

// What `reduce` keeps true. x is made of the last two fractions, weighted by what's left to divide.
spec fn rebuilds(x: Exact, latest: Exact, earlier: Exact, dividend: Int, divisor: Int) -> Bool {
  latest.numerator * dividend + earlier.numerator * divisor == x.numerator
    and latest.denominator * dividend + earlier.denominator * divisor == x.denominator
    and magnitude(latest.numerator * earlier.denominator - earlier.numerator * latest.denominator)
      == 1
    and gcd(dividend, divisor) == gcd(x.numerator, x.denominator)
    and latest.numerator >= 0
    and latest.denominator >= 0
    and earlier.numerator >= 0
    and earlier.denominator >= 0
    and dividend >= 0
    and divisor >= 0
}

proof fn terms_only_grow(x: Exact, latest: Exact, earlier: Exact, dividend: Int, divisor: Int) {
  spec quotient = dividend / divisor
  spec next = Exact {
    numerator: latest.numerator * quotient + earlier.numerator,
    denominator: latest.denominator * quotient + earlier.denominator,
  }

  spec lowest = lowest_terms(x.numerator, x.denominator)

  require divisor > 0, x.denominator > 0, rebuilds(x, latest, earlier, dividend, divisor)

  claim rebuilds(x, next, latest, divisor, dividend % divisor)
  claim next.numerator <= lowest.numerator and next.denominator <= lowest.denominator
  claim quotient <= max(next.numerator, next.denominator)

  unfold gcd(dividend, divisor)
  unfold lowest_terms(x.numerator, x.denominator)
  common = gcd(dividend, divisor)
  factors.gcd_divides(dividend, divisor)
  factors.gcd_divides(x.numerator, x.denominator)
  prove rebuilds(x, next, latest, divisor, dividend % divisor)
  prove common <= divisor
  product_grows(next.numerator, common, next.numerator, divisor)
  product_grows(next.denominator, common, next.denominator, divisor)
  prove next.numerator * common <= lowest.numerator * common
  prove next.denominator * common <= lowest.denominator * common
  prove latest.numerator > 0 or latest.denominator > 0
}

proof fn last_terms_are_lowest(x: Exact, latest: Exact, earlier: Exact, dividend: Int) {
  require x.denominator > 0, rebuilds(x, latest, earlier, dividend, 0)

  claim latest.denominator > 0
  claim lowest_terms(latest.numerator, latest.denominator)
    == lowest_terms(x.numerator, x.denominator)

  prove latest.denominator > 0

  exact.lowest_terms_are_right(latest.numerator, latest.denominator)
  exact.found_lowest_terms(
    lowest_terms(latest.numerator, latest.denominator),
    x.numerator,
    x.denominator,
  )
}

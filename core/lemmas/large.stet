// Why reducing finds the lowest terms, and only gives up on those that don't fit.

part of large

spec fn terms(pair: (Wide, Wide)) -> Exact { Exact { numerator: pair.0, denominator: pair.1 } }

// What `reduce` keeps true. x is made of the last two fractions, weighted by what's left to divide.
spec fn rebuilds(x: Exact, latest: Exact, earlier: Exact, dividend: Int, divisor: Int) -> Bool {
  latest.numerator * dividend + earlier.numerator * divisor == x.numerator
    and latest.denominator * dividend + earlier.denominator * divisor == x.denominator
    and magnitude(latest.numerator * earlier.denominator - earlier.numerator * latest.denominator)
      == 1
    and gcd(dividend, divisor) == gcd(x.numerator, x.denominator)
    and latest.numerator >= 0
    and latest.denominator >= 0
    and earlier.numerator >= 0
    and earlier.denominator >= 0
    and dividend >= 0
    and divisor >= 0
}

proof fn terms_only_grow(x: Exact, latest: Exact, earlier: Exact, dividend: Int, divisor: Int) {
  spec quotient = dividend / divisor
  spec next = Exact {
    numerator: latest.numerator * quotient + earlier.numerator,
    denominator: latest.denominator * quotient + earlier.denominator,
  }

  spec lowest = x.reduced()

  require divisor > 0, x.denominator > 0, rebuilds(x, latest, earlier, dividend, divisor)

  claim rebuilds(x, next, latest, divisor, dividend % divisor)
  claim next.numerator <= lowest.numerator and next.denominator <= lowest.denominator
  claim quotient <= max(next.numerator, next.denominator)

  common = gcd(dividend, divisor)
  factors.gcd_divides(dividend, divisor)
  prove rebuilds(x, next, latest, divisor, dividend % divisor)
  product_grows(next.numerator, common, next.numerator, divisor)
  product_grows(next.denominator, common, next.denominator, divisor)
  prove next.numerator * common <= lowest.numerator * common
  prove next.denominator * common <= lowest.denominator * common
  prove latest.numerator > 0 or latest.denominator > 0
}

proof fn last_terms_are_lowest(x: Exact, latest: Exact, earlier: Exact, dividend: Int) {
  require x.denominator > 0, rebuilds(x, latest, earlier, dividend, 0)

  claim latest.denominator > 0
  claim latest.reduced() == x.reduced()

  exact.lowest_terms_are_right(latest.numerator, latest.denominator)
  exact.found_lowest_terms(latest.reduced(), x.numerator, x.denominator)
}

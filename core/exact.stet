// The fractions that claims are about, whose terms have no limit. None of this is compiled.

import ../fractions { Ends }
import ./factors { are_coprime, gcd, magnitude }

pub spec data Exact { numerator: Int, denominator: Int }

pub spec fn Exact.is_in_lowest_terms(self) -> Bool {
  @denominator > 0 and are_coprime(@numerator, @denominator)
}

pub spec fn Exact.has_value(self, numerator: Int, denominator: Int) -> Bool {
  @numerator * denominator == numerator * @denominator
}

pub spec fn Exact.is_below(self, other: Exact) -> Bool {
  @numerator * other.denominator < other.numerator * @denominator
}

// Whether |self - target| < |other - target|, with the denominators multiplied out.
pub spec fn Exact.is_closer(self, other: Exact, target: Exact) -> Bool {
  mine = magnitude(@numerator * target.denominator - target.numerator * @denominator)
  theirs = magnitude(other.numerator * target.denominator - target.numerator * other.denominator)
  mine * other.denominator < theirs * @denominator
}

// The denominator is smaller, or else it's the same and the numerator is no further from 0.
pub spec fn Exact.wins_tie(self, other: Exact) -> Bool {
  @denominator < other.denominator
    or (@denominator == other.denominator and magnitude(@numerator) <= magnitude(other.numerator))
}

pub spec fn Exact.is_as_good_as(self, other: Exact, target: Exact) -> Bool {
  not other.is_closer(self, target) and (@is_closer(other, target) or @wins_tie(other))
}

pub spec fn Exact.is_closest(self, target: Exact, limit: Int) -> Bool {
  0 < @denominator <= limit and every other: Exact {
    if 0 < other.denominator <= limit { @is_as_good_as(other, target) }
  }
}

pub spec fn Exact.is_between(self, a: Exact, b: Exact, ends: Ends) -> Bool {
  @denominator > 0
    and if ends == :included {
      not (@is_below(a) and @is_below(b)) and not (a.is_below(self) and b.is_below(self))
    } else {
      (a.is_below(self) and @is_below(b)) or (b.is_below(self) and @is_below(a))
    }
}

// The denominator is no larger, and the numerator is between 0 and the other's.
pub spec fn Exact.is_as_simple_as(self, other: Exact) -> Bool {
  @denominator <= other.denominator
    and min(other.numerator, 0) <= @numerator <= max(other.numerator, 0)
}

// The one way to write numerator / denominator in lowest terms. `lowest_terms_are_right` says so.
pub spec fn lowest_terms(numerator: Int, denominator: Int) -> Exact {
  opaque

  if denominator == 0 { return Exact { numerator: 0, denominator: 0 } }
  common = gcd(numerator, denominator)
  sign = if denominator < 0 { -1 } else { 1 }
  Exact { numerator: numerator / common * sign, denominator: denominator / common * sign }
}

pub spec fn Exact.reduced(self) -> Exact { lowest_terms(@numerator, @denominator) }

pub spec fn Exact.plus(self, other: Exact) -> Exact {
  lowest_terms(
    @numerator * other.denominator + other.numerator * @denominator,
    @denominator * other.denominator,
  )
}

pub spec fn Exact.negated(self) -> Exact {
  Exact { numerator: -@numerator, denominator: @denominator }
}

pub spec fn Exact.times(self, other: Exact) -> Exact {
  lowest_terms(@numerator * other.numerator, @denominator * other.denominator)
}

pub spec fn Exact.reciprocal(self) -> Exact { lowest_terms(@denominator, @numerator) }

pub spec fn are_fractions(list: [Exact]) -> Bool {
  every x in list { x.denominator > 0 }
}

// What adding them one at a time would give, if no step could overflow.
pub spec fn total_of(list: [Exact]) -> Exact {
  last = list.last() else return Exact { numerator: 0, denominator: 1 }
  total_of(list[..list.size - 1]).plus(last)
}

pub spec fn product_of(list: [Exact]) -> Exact {
  last = list.last() else return Exact { numerator: 1, denominator: 1 }
  product_of(list[..list.size - 1]).times(last)
}

pub proof fn lowest_terms_are_right(numerator: Int, denominator: Int) {
  require denominator != 0
  claim lowest_terms(numerator, denominator).is_in_lowest_terms()
  claim lowest_terms(numerator, denominator).has_value(numerator, denominator)

  factors.canceling_leaves_coprime(numerator, denominator)
  common = gcd(numerator, denominator)
  sign = if denominator < 0 { -1 } else { 1 }
  (top, bottom) = (numerator / common, denominator / common)
  factors.factors_are_coprime(top, bottom, top * sign, sign, bottom * sign, sign)
}

pub proof fn whole_is_in_lowest_terms(number: Int) {
  claim Exact { numerator: number, denominator: 1 }.is_in_lowest_terms()
}

pub proof fn one_form_for_each_value(a: Exact, b: Exact) {
  require a.is_in_lowest_terms(), b.is_in_lowest_terms(), a.has_value(b.numerator, b.denominator)
  claim a == b

  factors.equal_terms_are_multiples(a.numerator, a.denominator, b.numerator, b.denominator)
  factors.equal_terms_are_multiples(b.numerator, b.denominator, a.numerator, a.denominator)
}

// This is how code shows that it has found the lowest terms, by whatever route.
pub proof fn found_lowest_terms(found: Exact, numerator: Int, denominator: Int) {
  require denominator != 0, found.is_in_lowest_terms(), found.has_value(numerator, denominator)
  claim lowest_terms(numerator, denominator) == found

  lowest_terms_are_right(numerator, denominator)
  lowest = lowest_terms(numerator, denominator)
  one_form_for_each_value(found, lowest)
}

pub proof fn negating_keeps_terms(x: Exact) {
  require x.denominator != 0
  claim x.negated().reduced() == x.reduced().negated()

  lowest_terms_are_right(x.numerator, x.denominator)
  lowest = x.reduced()
  factors.factors_are_coprime(
    lowest.numerator,
    lowest.denominator,
    -lowest.numerator,
    -1,
    lowest.denominator,
    1,
  )
  found_lowest_terms(lowest.negated(), -x.numerator, x.denominator)
}

// Two fractions that are each a count of one unit add up to the sum of those counts.
pub proof fn counts_add_up(a: Exact, in_a: Int, b: Exact, in_b: Int, unit: Int) {
  require unit > 0,
    a.denominator > 0,
    b.denominator > 0,
    a.has_value(in_a, unit),
    b.has_value(in_b, unit)
  claim a.plus(b) == lowest_terms(in_a + in_b, unit)

  lowest_terms_are_right(in_a + in_b, unit)
  found_lowest_terms(
    lowest_terms(in_a + in_b, unit),
    a.numerator * b.denominator + b.numerator * a.denominator,
    a.denominator * b.denominator,
  )
}

pub proof fn order_carries_over(a: Exact, b: Exact, c: Exact) {
  require a.denominator > 0, b.denominator > 0, c.denominator > 0

  claim if not b.is_below(a) and not c.is_below(b) {
    not c.is_below(a) and a.is_below(c) == (a.is_below(b) or b.is_below(c))
  }
}

pub proof fn only_one_is_closest(found: Exact, target: Exact, limit: Int) {
  require target.denominator > 0, found.is_closest(target, limit)

  claim every other: Exact {
    if other.is_closest(target, limit) { other == found }
  } by {
    if other.is_closest(target, limit) {
      prove found.is_as_good_as(other, target) and other.is_as_good_as(found, target)
      prove found.is_as_good_as(Exact { numerator: 0, denominator: 1 }, target)
    }
  }
}

// What it means for a fraction to be allowed, and to be the one to choose. None of this is
// compiled.

import ../fractions { Side }
import ./exact { Exact }
import ./factors { magnitude }

// The ways to say which fractions are allowed.
pub spec type Allowed =
  | denominator(Int)  // The largest denominator.
  | terms(Int, Int)   // The largest numerator and the largest denominator.
  | measures([Int])
  | wheels([Int])

// A fraction is a multiple of 1/measure when its lowest denominator divides the measure.
pub spec fn Allowed.has(self, x: Exact) -> Bool {
  x.is_in_lowest_terms() and match self {
    :denominator(bottom) => x.denominator <= bottom
    :terms(top, bottom) => magnitude(x.numerator) <= top and x.denominator <= bottom
    :measures(measures) => any measure in measures { measure % x.denominator == 0 }
    :wheels(teeth) => any i in 0..teeth.size {
      any j in 0..teeth.size { i != j and x.has_value(teeth[i], teeth[j]) }
    }
  }
}

// These are the counts of two different wheels, and no two with the same ratio are smaller.
pub spec fn is_smallest_pair(teeth: [Int], top: Int, bottom: Int) -> Bool {
  is_pair(teeth, top, bottom) and every i in 0..teeth.size {
    every j in 0..teeth.size {
      if i != j and top * teeth[j] == teeth[i] * bottom { top <= teeth[i] and bottom <= teeth[j] }
    }
  }
}

pub spec fn is_pair(teeth: [Int], top: Int, bottom: Int) -> Bool {
  any i in 0..teeth.size {
    any j in 0..teeth.size { i != j and teeth[i] == top and teeth[j] == bottom }
  }
}

pub spec fn is_on(x: Exact, side: Side, target: Exact) -> Bool {
  match side {
    :closest => true
    :at_most => not target.is_below(x)
    :at_least => not x.is_below(target)
  }
}

pub spec fn Allowed.has_on(self, x: Exact, side: Side, target: Exact) -> Bool {
  @has(x) and is_on(x, side, target)
}

pub spec fn Allowed.has_none_on(self, side: Side, target: Exact) -> Bool {
  every x: Exact { not @has_on(x, side, target) }
}

// It's allowed and on that side, and no other that is would be closer, or win a tie.
pub spec fn Allowed.is_best(self, x: Exact, side: Side, target: Exact) -> Bool {
  @has_on(x, side, target) and every other: Exact {
    if @has_on(other, side, target) { x.is_as_good_as(other, target) }
  }
}

pub proof fn target_is_best(allowed: Allowed, x: Exact, side: Side, target: Exact) {
  require target.denominator > 0, allowed.has(x), x.has_value(target.numerator, target.denominator)

  claim allowed.is_best(x, side, target)

  prove every other: Exact {
    if allowed.has(other) { x.is_as_good_as(other, target) }
  } by {
    nearer_is_as_good(x, other, if other.is_below(x) { :at_most } else { :at_least }, target)
  }
}

pub proof fn side_carries_over(a: Exact, b: Exact, c: Exact, side: Side) {
  require a.denominator > 0, b.denominator > 0, c.denominator > 0
  require is_on(a, side, b), is_on(b, side, c)

  claim is_on(a, side, c)
}

// On one side of the target, the nearer of two fractions is just the higher or the lower.
pub proof fn nearer_is_as_good(x: Exact, other: Exact, side: Side, target: Exact) {
  require x.is_in_lowest_terms(), other.is_in_lowest_terms(), target.denominator > 0
  require side != :closest, is_on(x, side, target), is_on(other, side, x)

  claim x.is_as_good_as(other, target)

  if x.has_value(other.numerator, other.denominator) { exact.one_form_for_each_value(x, other) }
}

// So a search of one side only has to show that nothing allowed is between its answer and the
// target.
pub proof fn nearest_is_best(allowed: Allowed, x: Exact, side: Side, target: Exact) {
  require target.denominator > 0, side != :closest, allowed.has_on(x, side, target)
  require every other: Exact {
    if allowed.has_on(other, side, target) { is_on(other, side, x) }
  }

  claim allowed.is_best(x, side, target)

  prove every other: Exact {
    if allowed.has_on(other, side, target) { x.is_as_good_as(other, target) }
  } by {
    nearer_is_as_good(x, other, side, target)
  }
}

// The better of the best on each side is the best of all.
pub proof fn better_is_best(allowed: Allowed, low: Exact, high: Exact, best: Exact, target: Exact) {
  require allowed.is_best(low, :at_most, target), allowed.is_best(high, :at_least, target)
  require best == low or best == high
  require best.is_as_good_as(low, target), best.is_as_good_as(high, target)

  claim allowed.is_best(best, :closest, target)
}

// `is_best` only has rivals in lowest terms, and `is_closest` has them in any. But reducing a rival
// keeps its distance, and can only help it in a tie.
pub proof fn best_is_closest(best: Exact, target: Exact, limit: Int) {
  require target.denominator > 0, Allowed.denominator(limit).is_best(best, :closest, target)

  claim best.is_closest(target, limit)

  prove every other: Exact {
    if 0 < other.denominator <= limit { best.is_as_good_as(other, target) }
  } by {
    lowest = other.reduced()
    exact.lowest_terms_are_right(other.numerator, other.denominator)
    factors.equal_terms_are_multiples(
      lowest.numerator, lowest.denominator, other.numerator, other.denominator,
    )
    larger_terms_do_no_better(best, lowest, other.denominator / lowest.denominator, target)
  }
}

proof fn larger_terms_do_no_better(best: Exact, rival: Exact, factor: Int, target: Exact) {
  spec larger = Exact {
    numerator: factor * rival.numerator,
    denominator: factor * rival.denominator,
  }

  require rival.denominator > 0, factor > 0, best.is_as_good_as(rival, target)

  claim best.is_as_good_as(larger, target)
}

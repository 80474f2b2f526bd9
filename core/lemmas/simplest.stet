// Why the search finds the simplest fraction, and why its numbers stay small.

part of simplest

// What `between_positive` keeps true. The two sides are just outside the range, and their terms
// are no larger than those of its ends.
spec fn enclose(left: Exact, right: Exact, low: Exact, high: Exact, ends: Ends) -> Bool {
  gap(left, right) == 1
    and are_in_order(low, high, ends)
    and gap(left, low) >= clearance(ends)
    and gap(low, right) > 0
    and gap(left, high) > 0
    and gap(high, right) >= clearance(ends)
    and 0 <= left.numerator <= low.numerator
    and 0 < left.denominator <= low.denominator
    and 0 < right.numerator <= high.numerator
    and 0 <= right.denominator <= high.denominator
}

proof fn left_nears_low(
  left: Exact,
  right: Exact,
  low: Exact,
  high: Exact,
  ends: Ends,
  steps: Int,
) {
  spec next = moved(left, right, steps)

  require enclose(left, right, low, high, ends), gap(low, right) <= gap(left, low) - clearance(ends)
  require steps == (gap(left, low) - clearance(ends)) / gap(low, right)

  claim enclose(next, right, low, high, ends)
  claim gap(next, low) == gap(left, low) - steps * gap(low, right)
    and gap(next, low) < gap(left, low)
  claim gap(next, high) == gap(left, high) - steps * gap(high, right)
    and gap(next, high) <= gap(left, high)

  prove gap(next, high) == gap(left, high) - steps * gap(high, right)
  product_is_positive(gap(next, high), gap(low, right), gap(next, low), gap(high, right), ends)
  made_of_neighbors(next, right, low)
}

proof fn right_nears_high(
  left: Exact,
  right: Exact,
  low: Exact,
  high: Exact,
  ends: Ends,
  steps: Int,
) {
  spec next = moved(right, left, steps)

  require enclose(left, right, low, high, ends),
    gap(left, high) <= gap(high, right) - clearance(ends)
  require steps == (gap(high, right) - clearance(ends)) / gap(left, high)

  claim enclose(left, next, low, high, ends)
  claim gap(high, next) == gap(high, right) - steps * gap(left, high)
    and gap(high, next) < gap(high, right)
  claim gap(low, next) == gap(low, right) - steps * gap(left, low)
    and gap(low, next) <= gap(low, right)

  prove gap(low, next) == gap(low, right) - steps * gap(left, low)
  product_is_positive(gap(low, next), gap(left, high), gap(left, low), gap(high, next), ends)
  made_of_neighbors(left, next, high)
}

proof fn product_is_positive(a: Int, b: Int, c: Int, d: Int, ends: Ends) {
  require b > 0, c >= clearance(ends), d >= clearance(ends)
  require if ends == :included { a * b >= c * d } else { a * b > c * d }

  claim a > 0
}

// Whatever is in the range is strictly between the two sides, so it's made of at least one of each.
proof fn mediant_is_simpler(
  left: Exact,
  right: Exact,
  low: Exact,
  high: Exact,
  ends: Ends,
  other: Exact,
) {
  require enclose(left, right, low, high, ends),
    high.denominator > 0,
    is_inside(other, low, high, ends)

  claim moved(left, right, 1).is_as_simple_as(other)

  prove gap(left, other) * low.denominator
    == gap(left, low) * other.denominator + gap(low, other) * left.denominator
  prove gap(left, other) > 0
  prove gap(other, right) * high.denominator
    == gap(high, right) * other.denominator + gap(other, high) * right.denominator
  prove gap(other, right) > 0

  made_of_neighbors(left, right, other)
}

proof fn mediant_is_simplest(left: Exact, right: Exact, low: Exact, high: Exact, ends: Ends) {
  spec mediant = moved(left, right, 1)

  require enclose(left, right, low, high, ends), high.denominator > 0
  require gap(low, right) > gap(left, low) - clearance(ends),
    gap(left, high) > gap(high, right) - clearance(ends)

  claim is_inside(mediant, low, high, ends) and are_coprime(mediant.numerator, mediant.denominator)
  claim every other: Exact {
    if is_inside(other, low, high, ends) { mediant.is_as_simple_as(other) }
  } by {
    if is_inside(other, low, high, ends) { mediant_is_simpler(left, right, low, high, ends, other) }
  }

  neighbors_are_reduced(left, mediant)
}

// With the ends in order, being between them is the same as being inside them.
pub proof fn between_is_inside(low: Exact, high: Exact, ends: Ends) {
  require low.denominator > 0, high.denominator > 0, gap(low, high) >= 0

  claim every x: Exact {
    x.is_between(low, high, ends) == is_inside(x, low, high, ends)
  }
}

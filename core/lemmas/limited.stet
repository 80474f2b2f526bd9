// Why the search finds the closest fraction, and why its numbers stay small.

part of limited

spec fn is_within(n: Int, end: Int) -> Bool { min(end, 0) <= n <= max(end, 0) }

spec fn Limits.admit(self, x: Exact) -> Bool {
  0 < x.denominator <= @bottom and if @top is some(top) { magnitude(x.numerator) <= top }
}

// What `neighbors` keeps true. The numerators have the sign of x's, and are no larger.
spec fn surround(left: Exact, right: Exact, x: Exact) -> Bool {
  gap(left, right) == 1
    and gap(left, x) >= 0
    and gap(x, right) > 0
    and left.denominator > 0
    and right.denominator > 0
    and is_within(left.numerator, x.numerator)
    and is_within(right.numerator, x.numerator)
    and (gap(left, x) == 0 or is_within(left.numerator + right.numerator, x.numerator))
}

proof fn left_moves_in(left: Exact, right: Exact, x: Exact, steps: Int) {
  spec next = moved(left, right, steps)

  require surround(left, right, x), 1 <= steps <= gap(left, x) / gap(x, right)

  claim surround(next, right, x) and left.denominator < next.denominator <= x.denominator
  claim gap(next, x) == gap(left, x) - steps * gap(x, right) and gap(next, x) <= gap(left, x)

  prove steps * gap(x, right) <= gap(left, x)
  made_of_neighbors(next, right, x)
}

proof fn right_moves_in(left: Exact, right: Exact, x: Exact, steps: Int) {
  spec next = moved(right, left, steps)

  require surround(left, right, x), gap(left, x) > 0
  require 1 <= steps <= (gap(x, right) - 1) / gap(left, x)

  claim surround(left, next, x) and right.denominator < next.denominator <= x.denominator
  claim gap(x, next) == gap(x, right) - steps * gap(left, x) and gap(x, next) <= gap(x, right)

  prove steps * gap(left, x) <= gap(x, right) - 1  // It stops short of x.
  made_of_neighbors(left, next, x)
}

// Whatever is strictly between two neighbors is made of at least one of each, so neither of its
// terms is smaller than their mediant's.
proof fn nothing_is_between(limits: Limits, left: Exact, right: Exact, other: Exact) {
  require gap(left, right) == 1, left.denominator > 0, right.denominator > 0
  require left.numerator >= 0 or right.numerator <= 0
  require not limits.admit(moved(left, right, 1)), limits.admit(other)

  claim gap(left, other) <= 0 or gap(other, right) <= 0

  made_of_neighbors(left, right, other)
}

proof fn neighbors_are_best(limits: Limits, left: Exact, right: Exact, x: Exact) {
  spec way = limits.allowed()

  require surround(left, right, x), gap(left, x) > 0, x.denominator > 0
  require way.has(left), way.has(right), not limits.admit(moved(left, right, 1))

  claim way.is_best(left, :at_most, x) and way.is_best(right, :at_least, x)

  prove every other: Exact {
    if way.has(other) {
      (gap(left, other) <= 0 and other.is_below(x))
        or (gap(other, right) <= 0 and x.is_below(other))
    }
  } by {
    nothing_is_between(limits, left, right, other)
    exact.order_carries_over(other, left, x)
    exact.order_carries_over(x, right, other)
  }

  allowed.nearest_is_best(way, left, :at_most, x)
  allowed.nearest_is_best(way, right, :at_least, x)  // The same, on the other side.
}

// Beyond the largest numerator, the nearest is that numerator over 1, and nothing is further out.
pub proof fn limit_is_best(limits: Limits, end: Exact, x: Exact) {
  spec way = limits.allowed()
  spec inward = if end.numerator > 0 { Side.at_most } else { :at_least }
  spec outward = if end.numerator > 0 { Side.at_least } else { :at_most }

  require end.is_in_lowest_terms(), end.denominator == 1
  require limits.top is some(top) and magnitude(end.numerator) == top
  require x.denominator > 0, not allowed.is_on(end, outward, x)

  claim way.is_best(end, inward, x) and way.has_none_on(outward, x)
  claim way.is_best(end, :closest, x)

  prove every other: Exact {
    if way.has(other) {
      allowed.is_on(other, inward, end) and not allowed.is_on(other, outward, x)
    }
  }
}

// Why the searches find the best fraction, and why their numbers stay small.

part of search

spec fn Terms.exact(self) -> Exact { Exact { numerator: @top, denominator: @bottom } }

// How far b is above a, times both denominators.
spec fn gap(a: Exact, b: Exact) -> Int { b.numerator * a.denominator - a.numerator * b.denominator }

spec fn moved(from: Exact, to: Exact, steps: Int) -> Exact {
  Exact {
    numerator: from.numerator + steps * to.numerator,
    denominator: from.denominator + steps * to.denominator,
  }
}

spec fn is_small(x: Exact) -> Bool {
  factors.magnitude(x.numerator) <= 1 << 65 and 0 <= x.denominator <= 1 << 65
}

// Two fractions whose gap is 1 are neighbors in the tree. Any fraction is made of those two,
// weighted by its gaps from them.
proof fn made_of_neighbors(left: Exact, right: Exact, x: Exact) {
  require gap(left, right) == 1

  claim x.numerator == gap(left, x) * right.numerator + gap(x, right) * left.numerator
  claim x.denominator == gap(left, x) * right.denominator + gap(x, right) * left.denominator

  prove x.numerator * gap(left, right)
    == gap(left, x) * right.numerator + gap(x, right) * left.numerator
  prove x.denominator * gap(left, right)
    == gap(left, x) * right.denominator + gap(x, right) * left.denominator
}

proof fn neighbors_are_reduced(left: Exact, right: Exact) {
  require gap(left, right) == 1

  claim are_coprime(left.numerator, left.denominator)
    and are_coprime(right.numerator, right.denominator)

  factors.coprime_by_sum(left.numerator, left.denominator, -right.denominator, right.numerator)
  factors.coprime_by_sum(right.numerator, right.denominator, left.denominator, -left.numerator)
}

spec fn is_within(n: Int, end: Int) -> Bool { min(end, 0) <= n <= max(end, 0) }

// What `closest` keeps true. The numerators have the sign of x's, and are no larger.
spec fn surround(left: Exact, right: Exact, x: Exact, limit: Int) -> Bool {
  gap(left, right) == 1
    and gap(left, x) >= 0
    and gap(x, right) > 0
    and 0 < left.denominator <= limit
    and 0 < right.denominator <= limit
    and is_within(left.numerator, x.numerator)
    and is_within(right.numerator, x.numerator)
}

proof fn whole_numbers_surround(whole: Int, x: Exact, limit: Int) {
  spec left = Exact { numerator: whole, denominator: 1 }
  spec right = Exact { numerator: whole + 1, denominator: 1 }

  require limit > 0, 0 < x.numerator - whole * x.denominator < x.denominator

  claim surround(left, right, x, limit)
}

proof fn left_moves_in(left: Exact, right: Exact, x: Exact, limit: Int, steps: Int) {
  spec next = moved(left, right, steps)

  require surround(left, right, x, limit),
    gap(left, x) >= gap(x, right),
    left.denominator + right.denominator <= limit
  require steps == min(gap(left, x) / gap(x, right), (limit - left.denominator) / right.denominator)

  claim surround(next, right, x, limit) and next.denominator > left.denominator
  claim gap(next, x) == gap(left, x) - steps * gap(x, right) and gap(next, x) <= gap(left, x)

  prove steps >= 1
  prove steps * gap(x, right) <= gap(left, x)
  prove steps * right.denominator <= limit - left.denominator
  prove gap(next, x) == gap(left, x) - steps * gap(x, right)
  prove gap(next, right) == 1
  made_of_neighbors(next, right, x)
  parts_are_within(x.numerator, gap(x, right), next.numerator, gap(next, x), right.numerator)
}

proof fn right_moves_in(left: Exact, right: Exact, x: Exact, limit: Int, steps: Int) {
  spec next = moved(right, left, steps)

  require surround(left, right, x, limit),
    0 < gap(left, x) < gap(x, right),
    left.denominator + right.denominator <= limit
  require steps
    == min((gap(x, right) - 1) / gap(left, x), (limit - right.denominator) / left.denominator)

  claim surround(left, next, x, limit) and next.denominator > right.denominator
  claim gap(x, next) == gap(x, right) - steps * gap(left, x) and gap(x, next) <= gap(x, right)

  prove steps >= 1
  prove steps * gap(left, x) <= gap(x, right) - 1
  prove steps * left.denominator <= limit - right.denominator
  prove gap(x, next) == gap(x, right) - steps * gap(left, x)
  prove gap(left, next) == 1
  made_of_neighbors(left, next, x)
  parts_are_within(x.numerator, gap(x, next), left.numerator, gap(left, x), next.numerator)
  parts_are_within(x.numerator, gap(left, x), next.numerator, gap(x, next), left.numerator)
}

proof fn parts_are_within(total: Int, weight: Int, part: Int, other_weight: Int, other: Int) {
  require total == weight * part + other_weight * other, weight >= 1, other_weight >= 0
  require (part >= 0 and other >= 0) or (part <= 0 and other <= 0)

  claim is_within(part, total)
}

// Anything between the two neighbors is over the limit, and anything else is further away than one
// of them.
proof fn nothing_is_closer(
  left: Exact,
  right: Exact,
  x: Exact,
  limit: Int,
  best: Exact,
  other: Exact,
) {
  spec to_left = gap(left, x) * right.denominator
  spec to_right = gap(x, right) * left.denominator

  require surround(left, right, x, limit), 0 < other.denominator <= limit, x.denominator > 0
  require gap(left, x) == 0 or left.denominator + right.denominator > limit
  require (best == left and to_left <= to_right) or (best == right and to_right <= to_left)

  claim not other.is_closer(best, x)

  if gap(left, x) == 0 { return }
  made_of_neighbors(left, right, other)
  prove gap(left, other) <= 0 or gap(other, right) <= 0
  if gap(left, other) <= 0 {
    prove gap(other, x) * left.denominator
      == gap(left, x) * other.denominator - gap(left, other) * x.denominator
    prove gap(other, x) * left.denominator >= gap(left, x) * other.denominator
    if best == right {
      ratios_chain(
        gap(x, right),
        right.denominator,
        gap(left, x),
        left.denominator,
        gap(other, x),
        other.denominator,
      )
    }
  } else {
    prove gap(x, other) * right.denominator
      == gap(x, right) * other.denominator - gap(other, right) * x.denominator
    prove gap(x, other) * right.denominator >= gap(x, right) * other.denominator
    if best == left {
      ratios_chain(
        gap(left, x),
        left.denominator,
        gap(x, right),
        right.denominator,
        gap(x, other),
        other.denominator,
      )
    }
  }
}

// If a/b <= c/d <= e/f, then a/b <= e/f.
proof fn ratios_chain(a: Int, b: Int, c: Int, d: Int, e: Int, f: Int) {
  require b > 0, d > 0, f > 0, a * d <= c * b, c * f <= e * d

  claim a * f <= e * b

  mul_monotonic(a * d, c * b, f)
  mul_monotonic(c * f, e * d, b)
  scaling_keeps_order(a * f, e * b, d)
}

// Why rounding to each measure is enough, and why the target's whole number can be set aside.

part of measures

spec fn count_of(x: Exact, measure: Int, side: Side) -> Int {
  rounded(x.numerator * measure, x.denominator, if side == :at_most { :floor } else { :ceiling })
}

// The measure's nearest multiple on that side of x.
spec fn multiple(x: Exact, measure: Int, side: Side) -> Exact {
  lowest_terms(count_of(x, measure, side), measure)
}

proof fn multiple_is_allowed(x: Exact, measure: Int, side: Side) {
  spec found = multiple(x, measure, side)

  require magnitude(x.numerator) < x.denominator, measure > 0, side != :closest

  claim found.is_in_lowest_terms() and measure % found.denominator == 0 and is_on(found, side, x)
  claim magnitude(found.numerator) <= found.denominator <= measure

  count = count_of(x, measure, side)
  exact.lowest_terms_are_right(count, measure)
  factors.equal_terms_are_multiples(found.numerator, found.denominator, count, measure)
  prove magnitude(count) <= measure
}

proof fn no_multiple_is_nearer(x: Exact, measure: Int, side: Side, other: Exact) {
  require x.denominator > 0, measure > 0, side != :closest
  require other.denominator > 0, measure % other.denominator == 0, is_on(other, side, x)

  claim is_on(other, side, multiple(x, measure, side))

  nearest = Exact { numerator: count_of(x, measure, side), denominator: measure }
  same = Exact { numerator: other.numerator * (measure / other.denominator), denominator: measure }
  exact.lowest_terms_are_right(nearest.numerator, measure)
  allowed.side_carries_over(same, other, x, side)

  allowed.side_carries_over(other, same, nearest, side)
}

proof fn nearest_multiple_is_best(measures: [Positive], best: Exact, side: Side, x: Exact) {
  spec way = Allowed.measures(measures)

  require magnitude(x.numerator) < x.denominator, side != :closest, way.has_on(best, side, x)
  require every k in 0..measures.size { is_on(multiple(x, measures[k], side), side, best) }

  claim way.is_best(best, side, x)

  prove every other: Exact {
    if way.has_on(other, side, x) { is_on(other, side, best) }
  } by {
    if measures.find_where(measure => measure % other.denominator == 0) is some(k) {
      multiple_is_allowed(x, measures[k], side)
      no_multiple_is_nearer(x, measures[k], side, other)
    }
  }

  allowed.nearest_is_best(way, best, side, x)
}

spec fn plus_whole(x: Exact, whole: Int) -> Exact {
  Exact { numerator: x.numerator + whole * x.denominator, denominator: x.denominator }
}

proof fn part_is_left(x: Exact, whole: Int, part: Exact) {
  require x.is_in_lowest_terms(), whole == x.numerator / x.denominator
  require part == lowest_terms(x.numerator % x.denominator, x.denominator)

  claim x == plus_whole(part, whole) and magnitude(part.numerator) < part.denominator
  claim (whole >= 0 and part.numerator >= 0) or (whole <= 0 and part.numerator <= 0)
}

proof fn shift_keeps_side(measures: [Positive], a: Exact, side: Side, x: Exact, whole: Int) {
  spec way = Allowed.measures(measures)

  require way.has_on(a, side, x)

  claim way.has_on(plus_whole(a, whole), side, plus_whole(x, whole))

  factors.adding_a_multiple_keeps_coprime(a.numerator, a.denominator, whole)
}

proof fn tie_is_at_midpoint(a: Int, b: Int, bottom: Int, x: Exact) {
  spec error_of_a = magnitude(a * x.denominator - x.numerator * bottom)
  spec error_of_b = magnitude(b * x.denominator - x.numerator * bottom)

  require bottom > 0, x.denominator > 0, a != b, error_of_a * bottom == error_of_b * bottom

  claim (a + b) * x.denominator == 2 * x.numerator * bottom

  prove error_of_a == error_of_b  // Without this, the search is very long.
}

// A shift keeps every distance and denominator. Of two that tie with the same denominator, x is
// their midpoint, so the one toward 0 stays so as long as x keeps its sign.
proof fn shift_keeps_better(a: Exact, b: Exact, x: Exact, whole: Int) {
  require a.denominator > 0, b.denominator > 0, x.denominator > 0, a.is_as_good_as(b, x)
  require (whole >= 0 and x.numerator >= 0) or (whole <= 0 and x.numerator <= 0)
  require x.numerator != 0 or a.numerator == 0

  claim plus_whole(a, whole).is_as_good_as(plus_whole(b, whole), plus_whole(x, whole))

  // Whichever of the two was closer still is.
  prove plus_whole(a, whole).is_closer(plus_whole(b, whole), plus_whole(x, whole))
    == a.is_closer(b, x)
  prove plus_whole(b, whole).is_closer(plus_whole(a, whole), plus_whole(x, whole))
    == b.is_closer(a, x)

  if not a.is_closer(b, x) and a.denominator == b.denominator and a != b {
    tie_is_at_midpoint(a.numerator, b.numerator, a.denominator, x)
  }
}

proof fn whole_goes_back(measures: [Positive], best: Exact, side: Side, part: Exact, whole: Int) {
  spec way = Allowed.measures(measures)
  spec sum = Exact { numerator: whole, denominator: 1 }.plus(best)

  require part.denominator > 0, way.is_best(best, side, part)
  require (whole >= 0 and part.numerator >= 0) or (whole <= 0 and part.numerator <= 0)

  claim way.is_best(sum, side, plus_whole(part, whole))

  shift_keeps_side(measures, best, side, part, whole)

  // Adding a whole number leaves nothing to cancel, so that is the sum.
  exact.found_lowest_terms(
    plus_whole(best, whole),
    whole * best.denominator + best.numerator,
    best.denominator,
  )

  // A part of 0 is allowed, so it's its own best.
  if part.numerator == 0 { exact.whole_is_in_lowest_terms(0) }

  prove every other: Exact {
    if way.has_on(other, side, plus_whole(part, whole)) {
      sum.is_as_good_as(other, plus_whole(part, whole))
    }
  } by {
    // Any rival shifts back to one for the part, where it already lost.
    shift_keeps_side(measures, other, side, plus_whole(part, whole), -whole)
    shift_keeps_better(best, plus_whole(other, -whole), part, whole)
  }
}

// Searches the Stern-Brocot tree for the simplest fraction between two others.

part lemmas/simplest

import ../fractions { Ends }
import ./exact { Exact }
import ./factors { are_coprime }
import ./ratio { Ratio, Wide }
import ./tree { Terms, gap, made_of_neighbors, moved, neighbors_are_reduced }

// Returns the simplest fraction from low to high, or none if a Ratio can't hold it.
pub fn between(low: Ratio, high: Ratio, ends: Ends) -> Ratio? {
  proved require are_in_order(low.exact(), high.exact(), ends)
  claim if result is some(found) { is_inside(found.exact(), low.exact(), high.exact(), ends) }
  claim every other: Exact {
    if is_inside(other, low.exact(), high.exact(), ends) { beats(result, other) }
  }

  if low.numerator >= clearance(ends) { return between_positive(low, high, ends) }
  if high.numerator > -clearance(ends) { return Ratio(0, 1) }
  mirrored = between_positive(high.negated(), low.negated(), ends)
  prove every other: Exact {
    if is_inside(other, low.exact(), high.exact(), ends) { beats(mirrored, other.negated()) }
  }

  (try mirrored).negated()
}

// The least gap that puts a fraction outside the range. An end that's excluded is outside already,
// so a side of the search may land on it, but has to stop short of one that's included.
fn clearance(ends: Ends) -> Int {
  if ends == :included { 1 } else { 0 }
}

fn between_positive(low: Ratio, high: Ratio, ends: Ends) -> Ratio? {
  proved require are_in_order(low.exact(), high.exact(), ends)
  proved require low.numerator > 0 or (low.numerator == 0 and ends == :excluded)
  claim if result is some(found) { is_inside(found.exact(), low.exact(), high.exact(), ends) }
  claim every other: Exact {
    if is_inside(other, low.exact(), high.exact(), ends) { beats(result, other) }
  }

  claim terminates

  // The search starts from 0 and infinity, and keeps the gap from each side to each end.
  var left = Terms { top: 0, bottom: 1 }, right = Terms { top: 1, bottom: 0 }
  var left_to_low: i128 = low.numerator, low_to_right: i128 = low.denominator
  var left_to_high: i128 = high.numerator, high_to_right: i128 = high.denominator
  loop {
    // The two are neighbors in the tree, with the whole range between them.
    invariant enclose(left.exact(), right.exact(), low.exact(), high.exact(), ends)
    invariant left_to_low == gap(left.exact(), low.exact())
      and low_to_right == gap(low.exact(), right.exact())
    invariant left_to_high == gap(left.exact(), high.exact())
      and high_to_right == gap(high.exact(), right.exact())
    decreases left_to_low + high_to_right

    if low_to_right <= left_to_low - clearance(ends) {
      // The mediant is too low.
      steps = (left_to_low - clearance(ends)) / low_to_right
      proof left_nears_low(left.exact(), right.exact(), low.exact(), high.exact(), ends, steps)
      left = left.toward(right, steps)
      left_to_low -= steps * low_to_right
      left_to_high -= steps * high_to_right
    } else if left_to_high <= high_to_right - clearance(ends) {
      // The mediant is too high.
      steps = (high_to_right - clearance(ends)) / left_to_high
      proof right_nears_high(left.exact(), right.exact(), low.exact(), high.exact(), ends, steps)
      right = right.toward(left, steps)
      high_to_right -= steps * left_to_high
      low_to_right -= steps * left_to_low
    } else {
      proof mediant_is_simplest(left.exact(), right.exact(), low.exact(), high.exact(), ends)
      mediant = left.toward(right, 1)
      return Ratio(try Wide.of(mediant.top), try Wide.of(mediant.bottom))
    }
  }
}

pub spec fn are_in_order(a: Exact, b: Exact, ends: Ends) -> Bool {
  if ends == :included { gap(a, b) >= 0 } else { gap(a, b) > 0 }
}

pub spec fn is_inside(x: Exact, low: Exact, high: Exact, ends: Ends) -> Bool {
  x.denominator > 0 and are_in_order(low, x, ends) and are_in_order(x, high, ends)
}

// What was found is as simple as the other fraction. If nothing was, the other is too large as
// well.
pub spec fn beats(found: Ratio?, other: Exact) -> Bool {
  if found is some(simplest) {
    simplest.exact().is_as_simple_as(other)
  } else {
    not ratio.is_wide(other)
  }
}

// Searches of the Stern-Brocot tree.
//
// A search keeps two fractions, one on each side of what it's looking for. Adding their numerators
// and their denominators gives their mediant, which is the simplest fraction between them, and that
// replaces one of the two. A whole run of steps on one side is made at once, so a search takes as
// many turns as Euclid's algorithm would.

part lemmas/search

import ./exact { Exact }
import ./factors { are_coprime }
import ./ratio { Ratio, Wide }

type Terms { top: i128, bottom: i128 }

fn Terms.toward(self, other: Terms, steps: i128) -> Terms {
  spec next = moved(@exact(), other.exact(), steps)

  proved require is_small(@exact()) and is_small(next)
  claim result.exact() == next

  Terms { top: @top + steps * other.top, bottom: @bottom + steps * other.bottom }
}

// The denominator of a number to approximate, which for a float is more than a Ratio holds.
pub type Divisor = i128 where 0 < it <= 1 << 120

// Returns the closest fraction to n/d whose denominator is within the limit.
pub fn closest(n: Wide, d: Divisor, limit: Wide) -> Ratio {
  spec x = Exact { numerator: n, denominator: d }

  require limit > 0

  claim result.exact().is_closest(x, limit)
  claim min(n, 0) <= result.numerator <= max(n, 0)

  whole = n.floor_div(d)
  proof factors.coprime_by_sum(whole, 1, 0, 1)
  if whole * d == n { return Ratio(whole, 1) }

  proof whole_numbers_surround(whole, x, limit)
  var left = Terms { top: whole, bottom: 1 }, right = Terms { top: whole + 1, bottom: 1 }

  // How far each of the two is from n/d, times d and its own denominator.
  var left_gap = n - whole * d, right_gap = d - left_gap
  while left_gap > 0 and left.bottom + right.bottom <= limit {
    invariant surround(left.exact(), right.exact(), x, limit)
    invariant left_gap == gap(left.exact(), x) and right_gap == gap(x, right.exact())
    decreases 2 * limit - left.bottom - right.bottom

    if left_gap >= right_gap {
      steps = min(left_gap / right_gap, (limit - left.bottom) / right.bottom)
      proof left_moves_in(left.exact(), right.exact(), x, limit, steps)
      left = left.toward(right, steps)
      left_gap -= steps * right_gap
    } else {
      steps = min((right_gap - 1) / left_gap, (limit - right.bottom) / left.bottom)
      proof right_moves_in(left.exact(), right.exact(), x, limit, steps)
      right = right.toward(left, steps)
      right_gap -= steps * left_gap
    }
  }

  // These two add up to d, so neither overflows.
  proof made_of_neighbors(left.exact(), right.exact(), x)
  to_left = left_gap * right.bottom
  to_right = right_gap * left.bottom
  is_left_simpler = if left.bottom == right.bottom { n > 0 } else { left.bottom < right.bottom }
  is_left = to_left < to_right or (to_left == to_right and is_left_simpler)
  best = if is_left { left } else { right }
  proof {
    neighbors_are_reduced(left.exact(), right.exact())
    prove every other: Exact {
      if 0 < other.denominator <= limit { not other.is_closer(best.exact(), x) }
    } by {
      if 0 < other.denominator <= limit {
        nothing_is_closer(left.exact(), right.exact(), x, limit, best.exact(), other)
      }
    }
  }

  Ratio(best.top, best.bottom)
}

// Returns the simplest fraction from low to high, or none if a Ratio can't hold it. The margin is
// 1 to include the two ends, and 0 to leave them out.
pub fn simplest(low: Ratio, high: Ratio, margin: Margin) -> Ratio? {
  if low.numerator >= margin { return simplest_positive(low, high, margin) }
  if high.numerator > -margin { return Ratio(0, 1) }
  (try simplest_positive(high.negated(), low.negated(), margin)).negated()
}

pub type Margin = Int where 0 <= it <= 1

fn simplest_positive(low: Ratio, high: Ratio, margin: Margin) -> Ratio? {
  // The search starts from 0 and infinity, and keeps the gap from each side to each end.
  var left = Terms { top: 0, bottom: 1 }, right = Terms { top: 1, bottom: 0 }
  var left_to_low: i128 = low.numerator, low_to_right: i128 = low.denominator
  var left_to_high: i128 = high.numerator, high_to_right: i128 = high.denominator
  loop {
    if low_to_right <= left_to_low - margin {
      // The mediant is too low.
      steps = (left_to_low - margin) / low_to_right
      left = left.toward(right, steps)
      left_to_low -= steps * low_to_right
      left_to_high -= steps * high_to_right
    } else if left_to_high <= high_to_right - margin {
      // The mediant is too high.
      steps = (high_to_right - margin) / left_to_high
      right = right.toward(left, steps)
      high_to_right -= steps * left_to_high
      low_to_right -= steps * left_to_low
    } else {
      mediant = left.toward(right, 1)
      return Ratio(try Wide.of(mediant.top), try Wide.of(mediant.bottom))
    }
  }
}

// Searches the Stern-Brocot tree for the closest fraction whose terms are within limits.

part lemmas/limited

import ../fractions { Side }
import ./allowed { Allowed }
import ./choice { is_right }
import ./exact { Exact }
import ./factors { magnitude }
import ./ratio { Positive, Ratio, Wide }
import ./tree { Terms, gap, made_of_neighbors, moved, neighbors_are_reduced }

// The denominator of a number to approximate, which for a float is more than a Ratio holds.
pub type Divisor = i128 where 0 < it <= 1 << 120

// The largest numerator, ignoring its sign, and the largest denominator.
pub data Limits { top: Positive, bottom: Positive }

pub spec fn Limits.allowed(self) -> Allowed { :terms(@top, @bottom) }

// Whether the numerator is within its limit after these steps. None on the way to a Wide is over
// the widest limit, and saying so here lets the test be compiled out of `closest`.
inline fn Limits.has_room_for(self, from: Terms, to: Terms, steps: i128) -> Bool {
  spec size = magnitude(from.top + steps * to.top)

  proved require magnitude(from.top) <= ratio.widest and size <= ratio.widest
  claim result == (size <= @top)

  @top == ratio.widest or (from.top + steps * to.top).abs() <= @top
}

// Takes as many of the steps toward the other as the limits leave room for.
inline fn Limits.cut(self, steps: i128, from: Terms, to: Terms) -> i128 {
  proved require @admit(from.exact()) and @admit(to.exact()) and steps >= 1
  proved require @admit(moved(from.exact(), to.exact(), 1)) and from.top * to.top >= 0
  proved require magnitude(from.top + steps * to.top) <= ratio.widest
  proved require from.bottom + steps * to.bottom <= 1 << 120
  claim 1 <= result <= steps and @admit(moved(from.exact(), to.exact(), result))

  // Only the last run is cut short, so this multiplies to test, and seldom has to divide.
  var most = steps
  if from.bottom + most * to.bottom > @bottom { most = (@bottom - from.bottom) / to.bottom }
  if not @has_room_for(from, to, most) { most = (@top - from.top.abs()) / to.top.abs() }
  most
}

// The fractions on each side of n/d, and how far each is from it, times d and its own denominator.
type Neighbors { left: Terms, right: Terms, left_gap: i128, right_gap: i128 }

// Closes in on n/d from the whole numbers on each side, until the left is n/d itself or nothing
// between the two is within the limits.
inline fn neighbors(n: Wide, d: Divisor, whole: Wide, limits: Limits) -> Neighbors {
  spec x = Exact { numerator: n, denominator: d }

  proved require 0 < n - whole * d < d and -limits.top <= whole < limits.top
  claim surround(result.left.exact(), result.right.exact(), x)
  claim limits.admit(result.left.exact()) and limits.admit(result.right.exact())
  claim result.left_gap == gap(result.left.exact(), x)
    and result.right_gap == gap(x, result.right.exact())
  claim result.left_gap == 0
    or not limits.admit(moved(result.left.exact(), result.right.exact(), 1))
  claim terminates

  var left = Terms { top: whole, bottom: 1 }, right = Terms { top: whole + 1, bottom: 1 }
  var left_gap = n - whole * d, right_gap = d - left_gap
  while left_gap > 0
      and left.bottom + right.bottom <= limits.bottom
      and limits.has_room_for(left, right, 1) {
    // The two are neighbors in the tree, with n/d between them, and both are within the limits.
    invariant surround(left.exact(), right.exact(), x)
    invariant limits.admit(left.exact()) and limits.admit(right.exact())
    invariant left_gap == gap(left.exact(), x) and right_gap == gap(x, right.exact())
    decreases 2 * limits.bottom - left.bottom - right.bottom

    if left_gap >= right_gap {
      proof left_moves_in(left.exact(), right.exact(), x, left_gap / right_gap)
      steps = limits.cut(left_gap / right_gap, left, right)
      proof left_moves_in(left.exact(), right.exact(), x, steps)
      left = left.toward(right, steps)
      left_gap -= steps * right_gap
    } else {
      proof right_moves_in(left.exact(), right.exact(), x, (right_gap - 1) / left_gap)
      steps = limits.cut((right_gap - 1) / left_gap, right, left)
      proof right_moves_in(left.exact(), right.exact(), x, steps)
      right = right.toward(left, steps)
      right_gap -= steps * left_gap
    }
  }

  Neighbors { left, right, left_gap, right_gap }
}

// Returns the closest fraction to n/d on that side whose terms are both within the limits, if there
// is one.
pub fn closest_within(n: Wide, d: Divisor, limits: Limits, side: Side) -> Ratio? {
  spec x = Exact { numerator: n, denominator: d }

  claim is_right(result, limits.allowed(), side, x)
  claim if result is some(found) { n < 0 or found.numerator >= 0 }

  whole = n.floor_div(d)
  if whole * d == n and whole.abs() <= limits.top {
    proof allowed.target_is_best(limits.allowed(), ratio.whole(whole).exact(), side, x)
    return ratio.whole(whole)
  }

  (below, above): (Ratio?, Ratio?) = if whole >= limits.top {
    proof limit_is_best(limits, ratio.whole(limits.top).exact(), x)
    (ratio.whole(limits.top), none)
  } else if whole < -limits.top {
    proof limit_is_best(limits, ratio.whole(-limits.top).exact(), x)
    (none, ratio.whole(-limits.top))
  } else {
    Neighbors { left, right, left_gap, .. } = neighbors(n, d, whole, limits)
    proof neighbors_are_reduced(left.exact(), right.exact())
    if left_gap == 0 { return Ratio(left.top, left.bottom) }

    proof neighbors_are_best(limits, left.exact(), right.exact(), x)
    (Ratio(left.top, left.bottom), Ratio(right.top, right.bottom))
  }

  choice.pick(below, above, n, d, side)
}

// Returns the closest fraction to n/d whose denominator is within the limit.
pub fn closest(n: Wide, d: Divisor, limit: Wide) -> Ratio {
  spec x = Exact { numerator: n, denominator: d }

  require limit > 0

  claim result.exact().is_closest(x, limit)
  claim min(n, 0) <= result.numerator <= max(n, 0)
  claim terminates

  whole = n.floor_div(d)
  if whole * d == n { return Ratio(whole, 1) }

  // No numerator on the way is larger than n, so only the denominator's limit can end the search.
  limits = Limits { top: ratio.widest, bottom: limit }
  Neighbors { left, right, left_gap, right_gap } = neighbors(n, d, whole, limits)

  // These two add up to d, so neither overflows.
  proof made_of_neighbors(left.exact(), right.exact(), x)
  to_left = left_gap * right.bottom
  to_right = right_gap * left.bottom
  is_left_simpler = if left.bottom == right.bottom { n > 0 } else { left.bottom < right.bottom }
  is_left = to_left < to_right or (to_left == to_right and is_left_simpler)
  best = if is_left { left } else { right }
  proof {
    neighbors_are_reduced(left.exact(), right.exact())
    nothing_is_better(left.exact(), right.exact(), x, limit, best.exact())
  }

  Ratio(best.top, best.bottom)
}

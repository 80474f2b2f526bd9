// Searches the Stern-Brocot tree for the closest fraction whose terms are within limits.

part lemmas/limited

import ../fractions { Side }
import ./allowed { Allowed }
import ./choice { is_best_ratio }
import ./exact { Exact }
import ./factors { magnitude }
import ./ratio { Positive, Ratio, Wide }
import ./tree { Terms, gap, made_of_neighbors, moved, neighbors_are_reduced }

// The denominator of a number to approximate, which for a float is more than a Ratio holds.
pub type Divisor = i128 where 0 < it <= 1 << 120

// The largest numerator, ignoring its sign, if there's a limit on that, and the largest
// denominator.
pub data Limits { top: Positive?, bottom: Positive }

pub spec fn Limits.allowed(self) -> Allowed {
  if @top is some(top) { :terms(top, @bottom) } else { :denominator(@bottom) }
}

inline fn Limits.has_room_for(self, terms: Terms) -> Bool {
  if @top is some(top) and not (-top <= terms.top <= top) { return false }
  terms.bottom <= @bottom
}

// Takes as many of the steps toward the other as the limits leave room for, and returns where that
// leads and how many it took.
inline fn Limits.advance(self, from: Terms, to: Terms, steps: i128) -> (Terms, i128) {
  proved require @admit(from.exact()) and @admit(to.exact()) and steps >= 1
  proved require @admit(moved(from.exact(), to.exact(), 1)) and from.top * to.top >= 0
  proved require tree.is_small(moved(from.exact(), to.exact(), steps))
  claim 1 <= result.1 <= steps and result.0.exact() == moved(from.exact(), to.exact(), result.1)
  claim @admit(result.0.exact())

  // Only the last run is cut short, so this tries the whole run, and seldom has to divide.
  end = from.toward(to, steps)
  if @has_room_for(end) { return (end, steps) }

  // Denominators within the limit fit in u64s, which are quicker to divide.
  var most = steps
  if end.bottom > @bottom { most = i128(u64(@bottom - from.bottom) / u64(to.bottom)) }
  if @top is some(top) and end.top.abs() > top {
    most = min(most, (top - from.top.abs()) / to.top.abs())
  }

  (from.toward(to, most), most)
}

// The fractions on each side of n/d, and how far the left is from it, times d and its own
// denominator.
type Neighbors { left: Terms, right: Terms, left_gap: i128 }

// Closes in on n/d from the whole numbers on each side, until the left is n/d itself or nothing
// between the two is within the limits.
inline fn neighbors(n: Wide, d: Divisor, whole: Wide, limits: Limits) -> Neighbors {
  spec x = Exact { numerator: n, denominator: d }

  proved require 0 < n - whole * d < d
  proved require if limits.top is some(top) { -top <= whole < top }
  claim surround(result.left.exact(), result.right.exact(), x)
  claim limits.admit(result.left.exact()) and limits.admit(result.right.exact())
  claim result.left_gap == gap(result.left.exact(), x)
  claim result.left_gap == 0
    or not limits.admit(moved(result.left.exact(), result.right.exact(), 1))
  claim terminates

  var left = Terms { top: whole, bottom: 1 }, right = Terms { top: whole + 1, bottom: 1 }
  var left_gap = n - whole * d, right_gap = d - left_gap
  while left_gap > 0 and limits.has_room_for(left.toward(right, 1)) {
    // The two are neighbors in the tree, with n/d between them, and both are within the limits.
    invariant surround(left.exact(), right.exact(), x)
    invariant limits.admit(left.exact()) and limits.admit(right.exact())
    invariant left_gap == gap(left.exact(), x) and right_gap == gap(x, right.exact())
    decreases 2 * limits.bottom - left.bottom - right.bottom

    if left_gap >= right_gap {
      proof left_moves_in(left.exact(), right.exact(), x, left_gap / right_gap)
      (next, steps) = limits.advance(left, right, left_gap / right_gap)
      proof left_moves_in(left.exact(), right.exact(), x, steps)
      left = next
      left_gap -= steps * right_gap
    } else {
      proof right_moves_in(left.exact(), right.exact(), x, (right_gap - 1) / left_gap)
      (next, steps) = limits.advance(right, left, (right_gap - 1) / left_gap)
      proof right_moves_in(left.exact(), right.exact(), x, steps)
      right = next
      right_gap -= steps * left_gap
    }
  }

  Neighbors { left, right, left_gap }
}

// Returns the closest fraction to n/d on that side that's within the limits, if there is one.
//
// There's one search, which is compiled twice. A denominator limit alone is the common case, and
// its copy is a tenth or more faster for having no tests of the numerator or the side. The copies
// have functions of their own, since one in each generic caller takes minutes longer to prove.
pub inline fn closest(n: Wide, d: Divisor, limits: Limits, side: Side) -> Ratio? {
  if limits.top is none and side == :closest { return search_by_denominator(n, d, limits.bottom) }
  search_in_general(n, d, limits, side)
}

fn search_by_denominator(n: Wide, d: Divisor, bottom: Positive) -> Ratio {
  search(n, d, Limits { top: none, bottom }, :closest) else never
}

fn search_in_general(n: Wide, d: Divisor, limits: Limits, side: Side) -> Ratio? {
  search(n, d, limits, side)
}

inline fn search(n: Wide, d: Divisor, limits: Limits, side: Side) -> Ratio? {
  spec x = Exact { numerator: n, denominator: d }

  claim is_best_ratio(result, limits.allowed(), side, x)
  claim if result is some(found) { min(n, 0) <= found.numerator <= max(n, 0) }
  claim terminates

  whole = n.floor_div(d)
  if whole * d == n and limits.has_room_for(Terms { top: whole, bottom: 1 }) {
    proof allowed.target_is_best(limits.allowed(), ratio.whole(whole).exact(), side, x)
    return ratio.whole(whole)
  }

  if limits.top is some(top) and (whole >= top or whole < -top) {
    (end, outward) = if n > 0 { (top, Side.at_least) } else { (-top, Side.at_most) }
    proof limit_is_best(limits, ratio.whole(end).exact(), x)
    return if side == outward { none } else { ratio.whole(end) }
  }

  Neighbors { left, right, left_gap } = neighbors(n, d, whole, limits)
  proof neighbors_are_reduced(left.exact(), right.exact())
  low = Ratio(left.top, left.bottom)
  if left_gap == 0 { return low }

  high = Ratio(right.top, right.bottom)
  proof neighbors_are_best(limits, left.exact(), right.exact(), x)
  match side {
    :at_most => low
    :at_least => high
    :closest => {
      // `choice.pick` would find the distances with big integers, which doubles the time of a call.
      // Here the gap gives them. Times all three denominators, they're to_low and d - to_low.
      proof made_of_neighbors(left.exact(), right.exact(), x)
      to_low = left_gap * high.denominator
      best = choice.better(low, high, 2 * to_low - d)
      proof allowed.better_is_best(limits.allowed(), low.exact(), high.exact(), best.exact(), x)
      best
    }
  }
}

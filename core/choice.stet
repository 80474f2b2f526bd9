// The last step of choosing an allowed fraction. Each way of allowing fractions finds its nearest
// below the target and its nearest above, and the answer is always one of those two.
//
// Measures and wheels call `pick`, which works out the two distances with big integers. The search
// in limited.stet already has them, so it goes straight to `better`.

import big { Integer }
import ../fractions { Side }
import ./allowed { Allowed, is_on }
import ./exact { Exact }
import ./ratio { Ratio }

// Picks between the nearest fraction that's at most the target, and the nearest that's at least it.
pub fn pick(below: Ratio?, above: Ratio?, target: Ratio, side: Side) -> Ratio? {
  spec x = target.exact()

  claim every way: Allowed {
    if is_best_ratio(below, way, :at_most, x) and is_best_ratio(above, way, :at_least, x) {
      is_best_ratio(result, way, side, x)
    }
  } by {
    if below is some(low) and above is some(high) and result is some(best) and side == :closest {
      allowed.better_is_best(way, low.exact(), high.exact(), best.exact(), x)
    }
  }

  match side {
    :at_most => below
    :at_least => above
    :closest => {
      low = below else return above
      high = above else return below
      better(low, high, compare_distances(low, high, target))
    }
  }
}

// Returns the closer of two fractions. The order is negative if that's the low one, positive if
// it's the high one, and 0 for a tie, which goes to the smaller denominator and then toward 0.
pub inline fn better(low: Ratio, high: Ratio, order: i128) -> Ratio {
  is_low_better = if order != 0 {
    order < 0
  } else if low.denominator != high.denominator {
    low.denominator < high.denominator
  } else {
    low.numerator.abs() <= high.numerator.abs()
  }

  if is_low_better { low } else { high }
}

// Compares how far low is below the target with how far high is above it.
fn compare_distances(low: Ratio, high: Ratio, target: Ratio) -> Int {
  spec x = target.exact()

  claim if is_on(low.exact(), :at_most, x) and is_on(high.exact(), :at_least, x) {
    low.exact().is_closer(high.exact(), x) == (result < 0)
      and high.exact().is_closer(low.exact(), x) == (result > 0)
  }

  // This compares twice n/d with low + high, all over the product of the three denominators.
  (n, d) = (target.numerator, target.denominator)
  sum = big_product(low.numerator, high.denominator, d)
    .add(big_product(high.numerator, low.denominator, d))
  twice = big_product(2 * n, low.denominator, high.denominator)

  // The lower is the closer just when n/d is below their midpoint.
  proof midpoint_decides(low.exact(), high.exact(), x, sum.value(), twice.value())
  twice.compare(sum)
}

fn big_product(a: i128, b: i128, c: i128) -> Integer {
  claim result.value() == a * b * c

  Integer.from_i128(a).mul(Integer.from_i128(b)).mul(Integer.from_i128(c))
}

// What was found is the best on that side. If nothing was, nothing there is allowed.
pub spec fn is_best_ratio(found: Ratio?, way: Allowed, side: Side, target: Exact) -> Bool {
  if found is some(x) {
    way.is_best(x.exact(), side, target)
  } else {
    way.has_none_on(side, target)
  }
}

proof fn midpoint_decides(low: Exact, high: Exact, x: Exact, sum: Int, twice: Int) {
  require sum
    == low.numerator * high.denominator * x.denominator
      + high.numerator * low.denominator * x.denominator
  require twice == 2 * x.numerator * low.denominator * high.denominator

  claim if is_on(low, :at_most, x) and is_on(high, :at_least, x) {
    low.is_closer(high, x) == (sum > twice) and high.is_closer(low, x) == (sum < twice)
  }
}

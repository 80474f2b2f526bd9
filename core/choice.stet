// The last step of choosing an allowed fraction. Each way of allowing fractions finds its nearest
// below the target and its nearest above, and the answer is always one of those two.

import big { Integer }
import ../fractions { Side }
import ./ratio { Ratio, Wide }
import ./search { Divisor }

// Picks between the nearest fraction that's at most n/d, and the nearest that's at least n/d.
pub fn pick(below: Ratio?, above: Ratio?, n: Wide, d: Divisor, side: Side) -> Ratio? {
  match side {
    :at_most => below
    :at_least => above
    :closest => {
      low = below else return above
      high = above else return below
      if is_low_better(low, high, n, d) { low } else { high }
    }
  }
}

fn is_low_better(low: Ratio, high: Ratio, n: Wide, d: Divisor) -> Bool {
  // This compares low + high with twice n/d, all over the product of the three denominators.
  ends =
    product(low.numerator, high.denominator, d).add(product(high.numerator, low.denominator, d))
  order = ends.compare(product(2 * n, low.denominator, high.denominator))
  if order != 0 { return order > 0 }
  if low.denominator != high.denominator { return low.denominator < high.denominator }
  low.numerator.abs() <= high.numerator.abs()
}

fn product(a: i128, b: i128, c: i128) -> Integer {
  Integer.from_i128(a).mul(Integer.from_i128(b)).mul(Integer.from_i128(c))
}

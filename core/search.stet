// Searches of the Stern-Brocot tree.
//
// A search keeps two fractions, one on each side of what it's looking for. Adding their numerators
// and their denominators gives their mediant, which is the simplest fraction between them, and that
// replaces one of the two. A whole run of steps on one side is made at once, so a search takes as
// many turns as Euclid's algorithm would.

import ./ratio { Ratio, Wide }

type Terms { top: i128, bottom: i128 }

fn Terms.toward(self, other: Terms, steps: i128) -> Terms {
  Terms { top: @top + steps * other.top, bottom: @bottom + steps * other.bottom }
}

// The denominator of a number to approximate, which for a float is more than a Ratio holds.
pub type Divisor = i128 where 0 < it <= 1 << 120

// Returns the closest fraction to n/d whose denominator is within the limit.
pub fn closest(n: Wide, d: Divisor, limit: Wide) -> Ratio {
  require limit > 0

  whole = n.floor_div(d)
  var left = Terms { top: whole, bottom: 1 }, right = Terms { top: whole + 1, bottom: 1 }

  // How far each of the two is from n/d, times d and its own denominator.
  var left_gap = n - whole * d, right_gap = d - left_gap
  while left_gap > 0 and left.bottom + right.bottom <= limit {
    if left_gap >= right_gap {
      steps = min(left_gap / right_gap, (limit - left.bottom) / right.bottom)
      left = left.toward(right, steps)
      left_gap -= steps * right_gap
    } else {
      steps = min((right_gap - 1) / left_gap, (limit - right.bottom) / left.bottom)
      right = right.toward(left, steps)
      right_gap -= steps * left_gap
    }
  }

  // These two add up to d, so neither overflows.
  to_left = left_gap * right.bottom
  to_right = right_gap * left.bottom
  is_left = if to_left != to_right { to_left < to_right } else { is_simpler(left, right) }
  best = if is_left { left } else { right }
  Ratio(best.top, best.bottom)
}

fn is_simpler(a: Terms, b: Terms) -> Bool { (a.bottom, a.top.abs()) < (b.bottom, b.top.abs()) }

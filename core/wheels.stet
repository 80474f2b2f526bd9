// Chooses two of the wheels at hand, by trying every pair.

import ../fractions { Side }
import ./choice
import ./ratio { Positive, Ratio }

// Two counts of teeth. They aren't reduced, since 60 over 20 isn't the same pair as 30 over 10.
pub data Pair { top: Positive, bottom: Positive }

// Returns the smallest pair whose ratio is the closest on that side, if there is one.
pub fn closest(target: Ratio, teeth: [Positive], side: Side) -> Pair? {
  below = nearest(target, teeth, :at_most)
  above = nearest(target, teeth, :at_least)
  chosen = choice.pick(reduced(below), reduced(above), target.numerator, target.denominator, side)
  if chosen == reduced(below) { below } else { above }
}

// On one side, the nearer of two ratios is just the higher or the lower, so no distance is needed.
fn nearest(target: Ratio, teeth: [Positive], side: Side) -> Pair? {
  outward = if side == :at_most { -1 } else { 1 }
  var best: Pair? = none
  for top_at, top in teeth {
    for bottom_at, bottom in teeth {
      if top_at == bottom_at { continue }
      if ratio.compare(top, bottom, target.numerator, target.denominator) == -outward { continue }
      if best is some(so_far) {
        order = ratio.compare(top, bottom, so_far.top, so_far.bottom)
        if order == outward or (order == 0 and bottom >= so_far.bottom) { continue }
      }

      best = Pair { top, bottom }
    }
  }

  best
}

fn reduced(pair: Pair?) -> Ratio? { pair.map(found => ratio.reduce(found.top, found.bottom)) }

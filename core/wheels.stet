// Chooses two of the wheels at hand, by trying every pair.

part lemmas/wheels

import ../fractions { Side }
import ./allowed { Allowed, is_on, is_pair, is_smallest_pair }
import ./choice
import ./exact { Exact, lowest_terms }
import ./ratio { Positive, Ratio }

// Two counts of teeth. They aren't reduced, since 60 over 20 isn't the same pair as 30 over 10.
pub data Pair { top: Positive, bottom: Positive }

// Returns the smallest pair whose ratio is the closest on that side, if there is one.
pub fn closest(target: Ratio, teeth: [Positive], side: Side) -> Pair? {
  claim is_best_pair(result, teeth, side, target.exact())

  below = nearest(target, teeth, :at_most)
  above = nearest(target, teeth, :at_least)
  chosen = choice.pick(reduced(below), reduced(above), target, side)
  prove choice.is_best_ratio(chosen, Allowed.wheels(teeth), side, target.exact())

  // A tie goes by lowest terms, so `pick` is given ratios, and its answer is matched back to a
  // pair. If both pairs have that ratio, each is the smallest that does, so they're the same pair.
  if chosen == reduced(below) { below } else { above }
}

// On one side, the nearer of two ratios is just the higher or the lower, so no distance is needed.
fn nearest(target: Ratio, teeth: [Positive], side: Side) -> Pair? {
  spec x = target.exact()

  proved require side != :closest
  claim is_best_pair(result, teeth, side, x)

  outward = if side == :at_most { -1 } else { 1 }
  var best: Pair? = none
  for top_at, top in teeth {
    // The best so far is a listed pair on that side.
    invariant is_candidate(best, teeth, side, x)

    // No pair that's been tried is better.
    invariant every i in 0..top_at {
      every j in 0..teeth.size { i == j or covers(best, teeth[i], teeth[j], side, x) }
    }

    for bottom_at, bottom in teeth {
      invariant every i in 0..top_at {
        every j in 0..teeth.size { i == j or covers(best, teeth[i], teeth[j], side, x) }
      }

      invariant every j in 0..bottom_at { top_at == j or covers(best, top, teeth[j], side, x) }

      if top_at == bottom_at { continue }
      if ratio.compare(top, bottom, target.numerator, target.denominator) == -outward { continue }
      if best is some(so_far) {
        order = ratio.compare(top, bottom, so_far.top, so_far.bottom)
        if order == outward or (order == 0 and bottom >= so_far.bottom) { continue }
      }

      proof better_covers_more(best, Pair { top, bottom }, side, x)
      best = Pair { top, bottom }
    }
  }

  proof covering_all_is_best(best, teeth, side, x)
  best
}

fn reduced(pair: Pair?) -> Ratio? { pair.map(found => ratio.reduce(found.top, found.bottom)) }

// What was found is the smallest pair with the best ratio. If nothing was, nothing is allowed.
pub spec fn is_best_pair(found: Pair?, teeth: [Positive], side: Side, target: Exact) -> Bool {
  if found is some(pair) {
    Allowed.wheels(teeth).is_best(lowest_terms(pair.top, pair.bottom), side, target)
      and is_smallest_pair(teeth, pair.top, pair.bottom)
  } else {
    Allowed.wheels(teeth).has_none_on(side, target)
  }
}

// Chooses among the whole multiples of the measures at hand, such as halves, thirds and quarters.

part lemmas/measures

import ../fractions { Side }
import ./allowed { Allowed, is_on }
import ./choice
import ./exact { Exact, lowest_terms }
import ./factors { magnitude }
import ./ratio { Positive, Ratio }
import ./rounding { rounded }

// Returns the closest multiple on that side, or none if a Ratio can't hold it.
//
// Every measure can make any whole number, so this sets the target's aside, and chooses for the
// part that's left. Those candidates always fit, so one that would overflow is still compared
// fairly.
pub fn closest(target: Ratio, measures: [Positive], side: Side) -> Ratio? {
  spec way = Allowed.measures(measures)

  require not measures.is_empty()

  claim any best: Exact {
    way.is_best(best, side, target.exact()) and ratio.is_answer(result, best)
  }

  // The part keeps the target's sign, so that a tie goes the same way for both.
  whole = target.numerator / target.denominator
  part = ratio.reduce(target.numerator % target.denominator, target.denominator)
  proof part_is_left(target.exact(), whole, part.exact())
  below = nearest(part, measures, :at_most)
  above = nearest(part, measures, :at_least)
  chosen = choice.pick(below, above, part, side) else never
  proof whole_goes_back(measures, chosen.exact(), side, part.exact(), whole)
  ratio.whole(whole).add(chosen)
}

fn nearest(part: Ratio, measures: [Positive], side: Side) -> Ratio {
  spec way = Allowed.measures(measures)

  proved require magnitude(part.numerator) < part.denominator
  proved require not measures.is_empty() and side != :closest
  claim way.is_best(result.exact(), side, part.exact())

  (rule, outward) = if side == :at_most { (Round.floor, -1) } else { (Round.ceiling, 1) }

  // The part is between -1 and 1, and every measure can make those. So the one on this side is
  // allowed and is as far out as a candidate can be, which makes it a safe best to start from.
  var best = ratio.whole(outward)
  for at, measure in measures {
    // The best so far is allowed on that side, and no measure that's been tried gets nearer.
    invariant way.has_on(best.exact(), side, part.exact())
    invariant every k in 0..at {
      is_on(multiple(part.exact(), measures[k], side), side, best.exact())
    }

    proof multiple_is_allowed(part.exact(), measure, side)
    candidate = rounding.round_to(part, measure, rule) else never

    // Rounding toward this side gives the measure's nearest multiple there.
    prove candidate.exact() == multiple(part.exact(), measure, side)
    if best.compare(candidate) == outward {
      prove every k in 0..at {
        is_on(multiple(part.exact(), measures[k], side), side, candidate.exact())
      } by {
        multiple_is_allowed(part.exact(), measures[k], side)
      }

      best = candidate
    }
  }

  proof nearest_multiple_is_best(measures, best.exact(), side, part.exact())
  best
}

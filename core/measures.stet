// Chooses among the whole multiples of the measures at hand, such as halves, thirds and quarters.

import ../fractions { Side }
import ./choice
import ./ratio { Positive, Ratio }
import ./rounding

// Returns the closest multiple on that side, or none if a Ratio can't hold it.
//
// Every measure can make any whole number, so this sets the target's aside, and chooses for the
// part that's left. Those candidates always fit, so one that would overflow is still compared
// fairly.
pub fn closest(target: Ratio, measures: [Positive], side: Side) -> Ratio? {
  require not measures.is_empty()

  // The part keeps the target's sign, so that a tie goes the same way for both.
  whole = target.numerator / target.denominator
  part = ratio.reduce(target.numerator % target.denominator, target.denominator)
  ratio.whole(whole).add(closest_to_part(part, measures, side))
}

fn closest_to_part(part: Ratio, measures: [Positive], side: Side) -> Ratio {
  var below = ratio.whole(-1), above = ratio.whole(1)
  for measure in measures {
    lower = rounding.round_to(part, measure, :floor) else never
    if lower.compare(below) > 0 { below = lower }
    higher = rounding.round_to(part, measure, :ceiling) else never
    if higher.compare(above) < 0 { above = higher }
  }

  choice.pick(below, above, part.numerator, part.denominator, side) else never
}

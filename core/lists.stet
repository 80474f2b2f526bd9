// The total of a list. Only the answer has to fit, and a later fraction can cancel any of the
// earlier ones, so a step that's too large for a Ratio is done in big integers.

import ./large { Large }
import ./ratio { Ratio }

pub fn total(ratios: [Ratio]) -> Ratio? {
  // Most lists are a single run, and need no big integers.
  var parts = List<Large>(), run = ratio.whole(0)
  for next in ratios {
    if run.add(next) is some(longer) {
      run = longer
    } else {
      parts.push(Large(run))
      run = next
    }
  }

  if parts.is_empty() { return run }
  parts.push(Large(run))

  // Taking the parts one at a time would go over the largest number once for each of them.
  while parts.size > 1 {
    decreases parts.size

    parts = in_pairs(parts)
  }

  parts[0].reduced()
}

fn in_pairs(parts: [Large]) -> List<Large> {
  claim result.size == (parts.size + 1) / 2

  var pairs = List<Large>()
  for at in 0..parts.size / 2 { pairs.push(parts[2 * at].add(parts[2 * at + 1])) }
  if parts.size % 2 == 1 { pairs.push(parts[parts.size - 1]) }
  pairs
}

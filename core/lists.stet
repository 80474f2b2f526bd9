// The total or the product of a list. Only the answer has to fit, and a later fraction can cancel
// any of the earlier ones, so a step that's too large for a Ratio is done in big integers.

import ./large { Large }
import ./ratio { Ratio }

pub table Operation | identity: Int {
  add               | 0
  mul               | 1
}

pub fn combine(ratios: [Ratio], operation: Operation) -> Ratio? {
  // Most lists are a single run, and need no big integers.
  var parts = List<Large>(), run = ratio.whole(operation.identity)
  for next in ratios {
    if operation.on_ratios(run, next) is some(longer) {
      run = longer
    } else {
      parts.push(Large(run))
      run = next
    }
  }

  if parts.is_empty() { return run }
  parts.push(Large(run))

  // Taking the parts one at a time would go over the largest number once for each of them.
  while parts.size > 1 {
    decreases parts.size

    parts = in_pairs(parts, operation)
  }

  parts[0].reduced()
}

fn in_pairs(parts: [Large], operation: Operation) -> List<Large> {
  claim result.size == (parts.size + 1) / 2

  var pairs = List<Large>()
  for at in 0..parts.size / 2 {
    pairs.push(operation.on_large(parts[2 * at], parts[2 * at + 1]))
  }

  if parts.size % 2 == 1 { pairs.push(parts[parts.size - 1]) }
  pairs
}

fn Operation.on_ratios(self, a: Ratio, b: Ratio) -> Ratio? {
  match self {
    :add => a.add(b)
    :mul => a.mul(b)
  }
}

fn Operation.on_large(self, a: Large, b: Large) -> Large {
  match self {
    :add => a.add(b)
    :mul => a.mul(b)
  }
}

// The total or the product of a list. Only the answer has to fit, and a later fraction can cancel
// any of the earlier ones, so a step that's too large for a Ratio is done in big integers.

part lemmas/lists

import ./exact { Exact, are_fractions, product_of, total_of }
import ./large { Large }
import ./ratio { Ratio }

pub table Operation | identity: Int {
  add               | 0
  mul               | 1
}

pub spec fn Operation.over(self, list: [Exact]) -> Exact {
  match self {
    :add => total_of(list)
    :mul => product_of(list)
  }
}

pub fn combine(ratios: [Ratio], operation: Operation) -> Ratio? {
  spec list = ratios.map(x => x.exact())

  claim ratio.is_answer(result, operation.over(list))

  // Most lists are a single run, and need no big integers.
  var parts = List<Large>(), run = ratio.whole(operation.identity)
  for at, next in ratios {
    invariant operation.over(exact_each(parts) + [run.exact()]) == operation.over(list[..at])

    proof {
      both_take_the_next(operation, exact_each(parts) + [run.exact()], list, at)
      last_two_join(operation, exact_each(parts), run.exact(), next.exact())
    }

    if operation.on_ratios(run, next) is some(longer) {
      run = longer
    } else {
      parts.push(Large(run))
      run = next
    }
  }

  if parts.is_empty() { return run }
  parts.push(Large(run))

  // Taking the parts one at a time would go over the largest number once for each of them.
  while parts.size > 1 {
    invariant parts.size > 0 and operation.over(exact_each(parts)) == operation.over(list)
    decreases parts.size

    parts = in_pairs(parts, operation)
  }

  proof list_of_one(operation, parts[0].exact())
  parts[0].reduced()
}

fn in_pairs(parts: [Large], operation: Operation) -> List<Large> {
  spec list = exact_each(parts)

  claim result.size == (parts.size + 1) / 2
  claim operation.over(exact_each(result)) == operation.over(list)

  var pairs = List<Large>()
  for at in 0..parts.size / 2 {
    invariant operation.over(exact_each(pairs)) == operation.over(list[..2 * at])

    proof {
      both_take_the_next(operation, exact_each(pairs) + [list[2 * at]], list, 2 * at + 1)
      last_two_join(operation, exact_each(pairs), list[2 * at], list[2 * at + 1])
    }

    pairs.push(operation.on_large(parts[2 * at], parts[2 * at + 1]))
  }

  proof if parts.size % 2 == 1 {
    both_take_the_next(operation, exact_each(pairs), list, parts.size - 1)
  }

  if parts.size % 2 == 1 { pairs.push(parts[parts.size - 1]) }
  pairs
}

fn Operation.on_ratios(self, a: Ratio, b: Ratio) -> Ratio? {
  claim ratio.is_answer(result, @on_exact(a.exact(), b.exact()))

  match self {
    :add => a.add(b)
    :mul => a.mul(b)
  }
}

fn Operation.on_large(self, a: Large, b: Large) -> Large {
  claim result.exact() == @unreduced(a.exact(), b.exact())

  match self {
    :add => a.add(b)
    :mul => a.mul(b)
  }
}

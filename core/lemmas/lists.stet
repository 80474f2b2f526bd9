// Why a list can be taken in runs and in pairs, and reduced only at the end.

part of lists

spec fn exact_each(parts: [Large]) -> [Exact] { parts.map(x => x.exact()) }

// One step, in lowest terms.
spec fn Operation.on_exact(self, a: Exact, b: Exact) -> Exact { @unreduced(a, b).reduced() }

spec fn Operation.unreduced(self, a: Exact, b: Exact) -> Exact {
  match self {
    :add => Exact {
      numerator: a.numerator * b.denominator + b.numerator * a.denominator,
      denominator: a.denominator * b.denominator,
    }
    :mul => Exact {
      numerator: a.numerator * b.numerator,
      denominator: a.denominator * b.denominator,
    }
  }
}

proof fn same_value_reduces_alike(a: Exact, b: Exact) {
  require a.denominator > 0, b.denominator > 0, a.has_value(b.numerator, b.denominator)
  claim a.reduced() == b.reduced()

  exact.lowest_terms_are_right(a.numerator, a.denominator)
  exact.found_lowest_terms(a.reduced(), b.numerator, b.denominator)
}

proof fn reducing_early_changes_nothing(operation: Operation, a: Exact, b: Exact) {
  require a.denominator > 0, b.denominator > 0

  claim a.reduced().denominator > 0
  claim operation.on_exact(a.reduced(), b) == operation.on_exact(a, b)
  claim operation.on_exact(b, a.reduced()) == operation.on_exact(b, a)

  exact.lowest_terms_are_right(a.numerator, a.denominator)
  same_value_reduces_alike(operation.unreduced(a.reduced(), b), operation.unreduced(a, b))
}

proof fn grouping_changes_nothing(operation: Operation, a: Exact, b: Exact, c: Exact) {
  spec in_turn = operation.on_exact(operation.on_exact(a, b), c)

  require a.denominator > 0, b.denominator > 0, c.denominator > 0

  claim in_turn == operation.on_exact(a, operation.unreduced(b, c))
  claim in_turn == operation.on_exact(a, operation.on_exact(b, c))

  reducing_early_changes_nothing(operation, operation.unreduced(a, b), c)
  reducing_early_changes_nothing(operation, operation.unreduced(b, c), a)
  prove operation.unreduced(operation.unreduced(a, b), c)
    == operation.unreduced(a, operation.unreduced(b, c))
}

// The last two of a list can be taken together first.
proof fn last_two_join(operation: Operation, before: [Exact], a: Exact, b: Exact) {
  spec in_turn = operation.over(before + [a] + [b])

  require are_fractions(before), a.denominator > 0, b.denominator > 0

  claim in_turn == operation.over(before + [operation.unreduced(a, b)])
  claim in_turn == operation.over(before + [operation.on_exact(a, b)])

  one_more(operation, before, a)
  answer_is_a_fraction(operation, before)
  grouping_changes_nothing(operation, operation.over(before), a, b)
}

proof fn one_more(operation: Operation, before: [Exact], last: Exact) {
  claim operation.over(before + [last]) == operation.on_exact(operation.over(before), last)
}

proof fn list_of_one(operation: Operation, only: Exact) {
  claim operation.over([only]) == only.reduced()
}

// What stands for the start of a list still does once both have its next item.
proof fn both_take_the_next(operation: Operation, done: [Exact], list: [Exact], at: Int) {
  require 0 <= at < list.size, operation.over(done) == operation.over(list[..at])
  claim operation.over(done + [list[at]]) == operation.over(list[..at + 1])
}

proof fn answer_is_a_fraction(operation: Operation, list: [Exact]) {
  require are_fractions(list)
  decreases list.size
  claim operation.over(list).denominator > 0

  last = list.last() else return
  before = list[..list.size - 1]
  answer_is_a_fraction(operation, before)
  step = operation.unreduced(operation.over(before), last)
  exact.lowest_terms_are_right(step.numerator, step.denominator)
}

pub proof fn order_changes_nothing(operation: Operation, a: [Exact], b: [Exact]) {
  require is_permutation(a, b), are_fractions(b)
  decreases a.size
  claim operation.over(a) == operation.over(b)

  last = a.last() else return
  at = b.find(last) else return
  rest = b[..at] + b[at + 1..]
  any_item_can_go_last(operation, b, at)
  order_changes_nothing(operation, a[..a.size - 1], rest)
}

proof fn any_item_can_go_last(operation: Operation, list: [Exact], at: Int) {
  spec rest = list[..at] + list[at + 1..]

  require are_fractions(list), 0 <= at < list.size
  decreases list.size

  claim operation.over(list) == operation.on_exact(operation.over(rest), list[at])

  end = list.size - 1
  if at == end { return }
  any_item_can_go_last(operation, list[..end], at)
  before = list[..at] + list[at + 1..end]
  prove list[..end][..at] + list[..end][at + 1..] == before
  prove rest == before + [list[end]]
  one_more(operation, before, list[end])
  answer_is_a_fraction(operation, before)
  grouping_changes_nothing(operation, operation.over(before), list[at], list[end])
  grouping_changes_nothing(operation, operation.over(before), list[end], list[at])
}

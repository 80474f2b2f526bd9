// Totals a cut list of 100,000 lengths, which has to take well under a second. Then it tries lists
// of that size whose steps need millions of bits, to show that the time stays in proportion.

import fractions { Fraction, Problem }

const count = 100_000

fn check_answer_and_time(
  name: Str,
  expected: Fraction<Int>,
  limit: Duration,
  call: fn() -> Fraction<Int> fails Problem,
) {
  start = Clock.monotonic()
  answer = call()
  taken = Clock.monotonic() - start

  if answer != expected { panic("{name} came to {answer}") }
  if taken >= limit { panic("{name} took {taken}") }
}

fn main() {
  lengths = List.filled_by(count, at => Fraction(at + 1, 16))
  check_answer_and_time(
    "the cut list",
    Fraction(count * (count + 1) / 2, 16),
    500ms,
    () => Fraction.total(lengths),
  )

  // Nothing cancels until the second half.
  kept = Fraction(-3, 7)
  slivers = List.filled_by(count / 2, at => Fraction(1, Int.max_value() - at))
  terms = slivers + [kept] + slivers.map(x => x.neg())
  check_answer_and_time("the hard total", kept, 10s, () => Fraction.total(terms))

  stages = slivers + [kept] + slivers.map(x => x.reciprocal())
  check_answer_and_time("the hard product", kept, 10s, () => Fraction.product(stages))
}

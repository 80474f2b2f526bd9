// Checks on the definitions that the claims in fractions.stet are written in, such as
// `lowest_terms`, `total_of` and `Allowed`. Each says something that a user expects, and that a
// slip in the definition would make false. The rules are numbered as in NOTES.md.

part of proved

// Every rule: what the caller's numbers are worth.

// Each integer type is taken at its own value, and over its whole range.
pub proof fn integers_keep_their_values(
  a: i8,
  b: i16,
  c: i32,
  d: Int,
  e: u8,
  f: u16,
  g: u32,
  h: u64,
) {
  claim a.wide() == a and i8.lowest == -0x80 and i8.highest == 0x7f
  claim b.wide() == b and i16.lowest == -0x8000 and i16.highest == 0x7fff
  claim c.wide() == c and i32.lowest == -0x8000_0000 and i32.highest == 0x7fff_ffff
  claim d.wide() == d and Int.lowest == -(1 << 63) and Int.highest == (1 << 63) - 1
  claim e.wide() == e and u8.lowest == 0 and u8.highest == 0xff
  claim f.wide() == f and u16.lowest == 0 and u16.highest == 0xffff
  claim g.wide() == g and u32.lowest == 0 and u32.highest == 0xffff_ffff
  claim h.wide() == h and u64.lowest == 0 and u64.highest == 0xffff_ffff_ffff_ffff
}

// A float's bits are read as the language reads them, whatever its sign and size.
pub proof fn floats_keep_their_values() {
  claim exact_value(0.0).has_value(0, 1) and exact_value(-0.0).has_value(0, 1)
  claim exact_value(1.0).has_value(1, 1) and exact_value(-2.75).has_value(-11, 4)
  claim exact_value(1e20).has_value(100_000_000_000_000_000_000, 1)
  claim exact_value(0.1).has_value(3_602_879_701_896_397, 1 << 55)
}

// Rule 1: lowest terms.

pub proof fn equal_fractions_have_the_same_terms<T: Whole>(a: Fraction<T>, b: Fraction<T>) {
  require a.numerator.wide() * b.denominator.wide() == b.numerator.wide() * a.denominator.wide()

  claim a.numerator.wide() == b.numerator.wide() and a.denominator.wide() == b.denominator.wide()
  claim a.denominator.wide() > 0

  exact.one_form_for_each_value(a.exact(), b.exact())
}

pub proof fn nothing_more_cancels<T: Whole>(a: Fraction<T>, factor: Int, top: Int, bottom: Int) {
  require factor > 0, a.numerator.wide() == factor * top, a.denominator.wide() == factor * bottom

  claim factor == 1

  factors.equal_terms_are_multiples(a.numerator.wide(), a.denominator.wide(), top, bottom)
}

// Rule 3: arithmetic, on two fractions or on a list.

// A call overflows when the lowest terms of its answer n/d don't fit. It never does if any terms
// for that value would have.
pub proof fn no_needless_overflow<T: Whole>(n: Int, d: Int, top: T, bottom: T) {
  require d != 0, bottom.wide() > 0, top.wide() * d == n * bottom.wide()

  claim fits<T>(lowest_terms(n, d))

  exact.lowest_terms_are_right(n, d)
  answer = lowest_terms(n, d)
  factors.equal_terms_are_multiples(answer.numerator, answer.denominator, top.wide(), bottom.wide())
}

// Dividing multiplies by the reciprocal, which is the same as multiplying crosswise.
pub proof fn division_multiplies_crosswise<T: Whole>(a: Fraction<T>, b: Fraction<T>) {
  spec x = a.exact()
  spec y = b.exact()

  require y.numerator != 0

  claim x.times(y.reciprocal())
    == lowest_terms(x.numerator * y.denominator, x.denominator * y.numerator)

  sign = if y.numerator < 0 { -1 } else { 1 }
  flipped = Exact { numerator: y.denominator * sign, denominator: y.numerator * sign }
  factors.factors_are_coprime(
    y.numerator, y.denominator, flipped.denominator, sign, flipped.numerator, sign,
  )
  exact.found_lowest_terms(flipped, y.denominator, y.numerator)
  exact.lowest_terms_are_right(x.numerator * flipped.numerator, x.denominator * flipped.denominator)
  exact.found_lowest_terms(
    x.times(flipped),
    x.numerator * y.denominator,
    x.denominator * y.numerator,
  )
}

// The calls' claims give a failure as well as an answer from these, so the two agree on both.
pub proof fn list_of_two_is_one_step<T: Whole>(a: Fraction<T>, b: Fraction<T>) {
  claim total_of(exact_each([a, b])) == a.exact().plus(b.exact())
  claim product_of(exact_each([a, b])) == a.exact().times(b.exact())

  prove exact_each([a, b]) == [a.exact()] + [b.exact()]

  exact.found_lowest_terms(a.exact(), a.exact().numerator, a.exact().denominator)
}

pub proof fn order_never_matters<T: Whole>(a: [Fraction<T>], b: [Fraction<T>]) {
  require is_permutation(a, b)

  claim total_of(exact_each(a)) == total_of(exact_each(b))
  claim product_of(exact_each(a)) == product_of(exact_each(b))

  lists.order_changes_nothing(:add, exact_each(a), exact_each(b))
  lists.order_changes_nothing(:mul, exact_each(a), exact_each(b))
}

// No length is lost from a cut list: its total is all of its sixteenths, or any other unit,
// counted.
pub proof fn total_counts_every_unit(lengths: [Exact], counts: [Int], unit: Int) {
  require unit > 0, counts.size == lengths.size
  require every at, x in lengths { x.denominator > 0 and x.has_value(counts[at], unit) }
  decreases lengths.size

  claim total_of(lengths) == lowest_terms(counts.sum(), unit)

  if lengths.is_empty() { return }

  last = lengths.size - 1
  total_counts_every_unit(lengths[..last], counts[..last], unit)
  exact.counts_add_up(
    total_of(lengths[..last]),
    counts[..last].sum(),
    lengths[last],
    counts[last],
    unit,
  )
}

// However large or small the rest are, a product is 0 just when there's a 0 in it.
pub proof fn only_zero_makes_zero(list: [Exact]) {
  require exact.are_fractions(list)
  decreases list.size

  claim product_of(list).is_in_lowest_terms()
  claim (product_of(list) == Exact { numerator: 0, denominator: 1 })
    == list.any(x => x.numerator == 0)

  last = list.last() else return
  before = list[..list.size - 1]
  only_zero_makes_zero(before)
  so_far = product_of(before)
  exact.lowest_terms_are_right(
    so_far.numerator * last.numerator,
    so_far.denominator * last.denominator,
  )
}

// Rule 4: choosing an allowed fraction.

// The claims on allowed fractions only speak of lowest terms. But whatever can be made, in any
// terms, counts as allowed, so none of it is overlooked.
pub proof fn whatever_can_be_made_is_allowed(top: Int, bottom: Int, limit: Int, listed: [Int]) {
  spec made = lowest_terms(top, bottom)

  require bottom > 0

  claim if -limit <= top <= limit { Allowed.terms(limit, bottom).has(made) }
  claim if listed.has(bottom) { Allowed.measures(listed).has(made) }
  claim if allowed.is_pair(listed, top, bottom) { Allowed.wheels(listed).has(made) }

  exact.lowest_terms_are_right(top, bottom)
}

// And measures allow nothing else: it's a whole count of just one of them.
pub proof fn what_is_allowed_can_be_measured(x: Exact, measures: [Int]) {
  require Allowed.measures(measures).has(x)

  claim any measure in measures {
    x.has_value(x.numerator * (measure / x.denominator), measure)
  }
}

// Only one fraction is the best. So when one that's the best doesn't fit, no answer would have.
pub proof fn only_one_is_best(way: Allowed, a: Exact, b: Exact, side: Side, target: Exact) {
  require target.denominator > 0, way.is_best(a, side, target), way.is_best(b, side, target)
  require if way is :wheels(teeth) {
    every count in teeth { count > 0 }
  }

  claim a == b

  if a != b {
    // They could only be x and -x, with a target of 0, which is then allowed too.
    prove a.denominator == b.denominator and a.numerator == -b.numerator and target.numerator == 0
    exact.whole_is_in_lowest_terms(0)
  }
}

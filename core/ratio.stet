// The one kind of fraction that all the work is done in, whichever integer type the caller chose.

part lemmas/ratio

import u128
import ./exact { Exact, lowest_terms }
import ./factors { are_coprime }

pub const widest = 0xffff_ffff_ffff_ffff

// Holds any integer of up to 64 bits, and its negative.
pub type Wide = i128 where -widest <= it <= widest

// A denominator, a limit, a measure or a count of teeth.
pub type Positive = i128 where 0 < it <= widest

pub type Ratio { pub readonly numerator: Wide, pub readonly denominator: Wide }
  where denominator > 0
  claim are_coprime(@numerator, @denominator)

pub spec fn Ratio.exact(self) -> Exact {
  Exact { numerator: @numerator, denominator: @denominator }
}

// For terms that are known to have no common factor. Taking the denominator as a Positive would add
// a few instructions to most calls.
pub fn Ratio.new(numerator: Wide, denominator: Wide) -> Ratio {
  require denominator > 0
  proved require are_coprime(numerator, denominator)
  claim result.numerator == numerator and result.denominator == denominator

  Ratio { numerator, denominator }
}

pub fn whole(number: Wide) -> Ratio {
  claim result.numerator == number and result.denominator == 1

  Ratio(number, 1)
}

pub fn reduce(numerator: Wide, denominator: Wide) -> Ratio {
  require denominator != 0
  claim result.exact() == lowest_terms(numerator, denominator)

  proof exact.lowest_terms_are_right(numerator, denominator)
  common = gcd(numerator, denominator)
  top = numerator / common
  bottom = denominator / common
  if denominator < 0 { Ratio(-top, -bottom) } else { Ratio(top, bottom) }
}

// Euclid's algorithm. It works in u64s, which the processor divides in one instruction.
pub fn gcd(a: Wide, b: Wide) -> Wide {
  claim result == factors.gcd(a, b)

  proof factors.gcd_ignores_signs(a, b)
  var larger = u64(a.abs()), smaller = u64(b.abs())
  while smaller > 0 {
    // Taking a remainder doesn't change what divides both.
    invariant factors.gcd(larger, smaller) == factors.gcd(a, b)
    decreases smaller

    remainder = larger % smaller
    larger = smaller
    smaller = remainder
  }

  larger
}

pub fn Ratio.compare(self, other: Ratio) -> Int {
  claim result == order(@exact(), other.exact())

  compare(@numerator, @denominator, other.numerator, other.denominator)
}

// Compares a/b with c/d, in any terms. The cross products are taken without their signs, since two
// u64s can overflow even an i128.
pub fn compare(a: Wide, b: Positive, c: Wide, d: Positive) -> Int {
  claim result
    == order(Exact { numerator: a, denominator: b }, Exact { numerator: c, denominator: d })

  sign = Int(a.sign())
  other_sign = Int(c.sign())
  if sign != other_sign { return (sign - other_sign).sign() }

  mine = u128.mul_wide(u64(a.abs()), u64(d))
  theirs = u128.mul_wide(u64(c.abs()), u64(b))
  if mine.less(theirs) { -sign } else if theirs.less(mine) { sign } else { 0 }
}

pub spec fn order(x: Exact, y: Exact) -> Int {
  if x.is_below(y) { -1 } else if y.is_below(x) { 1 } else { 0 }
}

pub fn Ratio.negated(self) -> Ratio {
  claim result.numerator == -@numerator and result.denominator == @denominator

  proof factors.factors_are_coprime(@numerator, @denominator, -@numerator, -1, @denominator, 1)
  Ratio(-@numerator, @denominator)
}

pub fn Ratio.reciprocal(self) -> Ratio {
  require @numerator != 0

  claim result.numerator == @denominator * @numerator.sign()
    and result.denominator == @numerator.abs()
  claim result.exact() == lowest_terms(@denominator, @numerator)

  sign = @numerator.sign()
  proof {
    factors.factors_are_coprime(
      @numerator,
      @denominator,
      @numerator * sign,
      sign,
      @denominator * sign,
      sign,
    )
    exact.found_lowest_terms(
      Exact { numerator: @denominator * sign, denominator: @numerator * sign },
      @denominator,
      @numerator,
    )
  }

  Ratio(@denominator * sign, @numerator * sign)
}

// Each numerator is canceled against the other's denominator first, which leaves the products in
// lowest terms. So if they don't fit, nothing would.
pub fn Ratio.mul(self, other: Ratio) -> Ratio? {
  claim is_answer(result, @exact().times(other.exact()))

  proof product_is_reduced(@numerator, @denominator, other.numerator, other.denominator)
  first = gcd(@numerator, other.denominator)
  second = gcd(other.numerator, @denominator)
  numerator = try wide_product(@numerator / first, other.numerator / second)
  denominator = try wide_product(@denominator / second, other.denominator / first)
  Ratio(numerator, denominator)
}

// Adds over the least common denominator (Knuth, 4.5.1). After that, only the factor that the two
// denominators share can still cancel.
pub fn Ratio.add(self, other: Ratio) -> Ratio? {
  claim is_answer(result, @exact().plus(other.exact()))

  proof {
    sum_is_reduced(@numerator, @denominator, other.numerator, other.denominator)
    if is_wide(@exact().plus(other.exact())) {
      steps_of_sum_fit(@numerator, @denominator, other.numerator, other.denominator)
    }
  }

  shared = gcd(@denominator, other.denominator)
  mine = @denominator / shared
  theirs = other.denominator / shared

  // Only u64s can overflow here, and only if the answer is far too large.
  left = try @numerator.checked_mul(theirs)
  right = try other.numerator.checked_mul(mine)
  total = try left.checked_add(right)

  common = gcd(shared, total % shared)
  numerator = try Wide.of(total / common)
  denominator = try wide_product(mine, other.denominator / common)
  Ratio(numerator, denominator)
}

fn wide_product(a: i128, b: i128) -> Wide? {
  claim if -widest <= a * b <= widest { result is some(n) and n == a * b } else { result is none }

  Wide.of(try a.checked_mul(b))
}

pub spec fn is_wide(terms: Exact) -> Bool {
  -widest <= terms.numerator <= widest and terms.denominator <= widest
}

// A Ratio is given exactly when one can hold the answer.
pub spec fn is_answer(given: Ratio?, answer: Exact) -> Bool {
  if given is some(ratio) { ratio.exact() == answer } else { not is_wide(answer) }
}

// Fractions whose terms can be of any size, on the way to an answer whose lowest terms may fit.

part lemmas/large

import big { Integer, Nat }
import ./exact { Exact }
import ./factors { gcd, magnitude }
import ./ratio { Ratio, Wide }

// Nothing is canceled until the end, since a gcd of big integers takes far longer than a product.
pub type Large { numerator: Integer, denominator: Integer }
  claim @denominator.value() > 0

pub spec fn Large.exact(self) -> Exact {
  Exact { numerator: @numerator.value(), denominator: @denominator.value() }
}

pub fn Large.new(small: Ratio) -> Large {
  claim result.exact() == small.exact()

  Large {
    numerator: Integer.from_i128(small.numerator),
    denominator: Integer.from_i128(small.denominator),
  }
}

pub fn of(take numerator: Nat, take denominator: Nat) -> Large {
  proved require denominator.value() > 0
  claim result.exact() == Exact { numerator: numerator.value(), denominator: denominator.value() }

  Large { numerator: numerator.to_integer(), denominator: denominator.to_integer() }
}

pub fn Large.is_zero(self) -> Bool { @numerator.is_zero() }

pub fn Large.add(self, other: Large) -> Large {
  Large {
    numerator: @numerator.mul(other.denominator).add(other.numerator.mul(@denominator)),
    denominator: @denominator.mul(other.denominator),
  }
}

pub fn Large.mul(self, other: Large) -> Large {
  Large {
    numerator: @numerator.mul(other.numerator),
    denominator: @denominator.mul(other.denominator),
  }
}

// These three work in place, so that they don't copy a term.

pub fn Large.negate(edit self) {
  claim @exact() == (old self).exact().negated()

  if not @numerator.is_zero() { @numerator.negative = not @numerator.negative }
}

pub fn Large.multiply_by(edit self, factor: Integer) { @numerator = @numerator.mul(factor) }

pub fn Large.divide_by(edit self, divisor: Integer) {
  proved require divisor.value() > 0

  @denominator = @denominator.mul(divisor)
}

pub fn Large.reduced(self) -> Ratio? {
  claim ratio.is_answer(result, @exact().reduced())

  proof exact.negating_keeps_terms(@exact().negated())
  size = try reduce(@numerator.magnitude, @denominator.magnitude)
  if @numerator.negative { size.negated() } else { size }
}

// Euclid's algorithm, which rebuilds the fraction in lowest terms from its quotients. The terms
// only grow, so it can stop when one doesn't fit, which is within a hundred divisions at any size.
fn reduce(numerator: Nat, denominator: Nat) -> Ratio? {
  spec x = Exact { numerator: numerator.value(), denominator: denominator.value() }

  proved require x.denominator > 0

  claim ratio.is_answer(result, x.reduced())
  claim terminates

  var dividend = numerator, divisor = denominator
  var latest: (Wide, Wide) = (1, 0), earlier: (Wide, Wide) = (0, 1)
  while dividend.div_rem(divisor) is some(division) {
    invariant rebuilds(x, terms(latest), terms(earlier), dividend.value(), divisor.value())
    decreases divisor.value()

    proof terms_only_grow(x, terms(latest), terms(earlier), dividend.value(), divisor.value())
    quotient = try division.quotient.to_u64()
    top = try next_term(latest.0, quotient, earlier.0)
    bottom = try next_term(latest.1, quotient, earlier.1)
    earlier = replace(edit latest, (top, bottom))
    dividend = replace(edit divisor, division.remainder)
  }

  proof last_terms_are_lowest(x, terms(latest), terms(earlier), dividend.value())
  ratio.reduce(latest.0, latest.1)
}

fn next_term(latest: Wide, quotient: u64, earlier: Wide) -> Wide? {
  spec next = latest * quotient + earlier

  proved require latest >= 0 and earlier >= 0
  claim if result is some(term) { term == next } else { next > ratio.widest }

  Wide.of(try (try latest.checked_mul(quotient)).checked_add(earlier))
}

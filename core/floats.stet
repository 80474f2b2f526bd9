// Conversions between fractions and floats.

part lemmas/floats

import ./exact { Exact, lowest_terms }
import ./factors { are_coprime, magnitude }
import ./ratio { Ratio, Wide }
import ./limited { Divisor, Limits }

// What a finite float stands for, by IEEE 754. Its bits are a sign, 11 of exponent and 52 of
// mantissa.
pub spec fn exact_value(x: F64) -> Exact {
  opaque

  claim result.denominator > 0

  biased = x.bits() / (1 << 52) % (1 << 11)
  mantissa = x.bits() % (1 << 52) + if biased == 0 { 0 } else { 1 << 52 }
  exponent = max(biased, 1) - 1075
  signed = if x.bits() >= 1 << 63 { -mantissa } else { mantissa }
  times_two_to(signed, exponent)
}

spec fn times_two_to(n: Int, exponent: Int) -> Exact {
  claim result.denominator > 0

  if exponent < 0 {
    Exact { numerator: n, denominator: 1 << -exponent }
  } else {
    Exact { numerator: n * (1 << exponent), denominator: 1 }
  }
}

// A finite float's exact value.
type Value =
  | terms(Wide, Divisor)  // In lowest terms.
  | huge                  // At least 2^64 from 0.
  | tiny                  // Less than 2^-68 from 0, and not 0.

spec fn Value.describes(self, x: Exact) -> Bool {
  match self {
    :terms(numerator, denominator) =>
      x.has_value(numerator, denominator) and are_coprime(numerator, denominator)
    :huge => magnitude(x.numerator) >= x.denominator * (1 << 64)
    :tiny => 0 < magnitude(x.numerator) and magnitude(x.numerator) * (1 << 68) < x.denominator
  }
}

fn value_of(x: F64) -> Value {
  require x.is_finite()
  claim result.describes(exact_value(x))

  if x == 0.0 { return :terms(0, 1) }

  // This takes the leading bit to be 1, which is only wrong for floats that are tiny either way.
  mantissa = (x.bits() & 0xf_ffff_ffff_ffff) | (1 << 52)
  zeros = min(mantissa.trailing_zeros(), 52)
  odd = if x < 0.0 { -i128(mantissa >> zeros) } else { i128(mantissa >> zeros) }
  exponent = Int((x.bits() >> 52) & 0x7ff) - 1075 + zeros
  proof {
    if (x.bits() >> 52) & 0x7ff == 0 {
      subnormal_is_tiny(x)
    } else {
      prove mantissa == x.bits() % (1 << 52) + (1 << 52)
      zeros_move_to_exponent(odd, zeros, exponent)
      sort_by_exponent(exact_value(x), odd, exponent)
    }
  }

  if exponent < -120 { return :tiny }
  if exponent < 0 { return :terms(odd, i128(1) << -exponent) }
  if exponent >= 64 { return :huge }
  :terms(Wide.of(odd << exponent) else return :huge, 1)
}

// Returns a finite float's exact value, if a Ratio can hold it.
pub fn exactly(x: F64) -> Ratio? {
  spec value = exact_value(x)

  require x.is_finite()
  claim ratio.is_answer(result, lowest_terms(value.numerator, value.denominator))

  proof lowest_terms_of_value(value_of(x), value)
  :terms(numerator, denominator) = value_of(x) else return none
  ratio.reduce(numerator, try Wide.of(denominator))
}

// Returns the closest fraction to a finite float's exact value that's within the limits. It's none
// if a Ratio can't hold that, which a limit on the numerator rules out. It's inline so that
// each caller goes straight to its own copy of the search.
pub inline fn closest(x: F64, limits: Limits) -> Ratio? {
  spec value = exact_value(x)

  require x.is_finite()
  claim if result is some(found) {
    limits.allowed().is_best(found.exact(), :closest, value)
  } else {
    limits.top is none and every best: Exact {
      if best.is_closest(value, limits.bottom) { not ratio.is_wide(best) }
    }
  }

  match value_of(x) {
    :terms(numerator, denominator) => {
      found = limited.closest(numerator, denominator, limits, :closest) else never
      proof same_value_has_same_best(limits, found.exact(), Exact { numerator, denominator }, value)
      found
    }
    :huge => {
      // With no limit, 2^64 is closer than any fraction whose numerator is smaller.
      top = try limits.top
      end = ratio.whole(if x < 0.0 { -top } else { top })
      proof limited.limit_is_best(limits, end.exact(), value)
      end
    }
    :tiny => {
      // The next closest, 1 over the largest denominator, is more than 2^-64 from 0.
      proof zero_is_best(limits, value)
      ratio.whole(0)
    }
  }
}

// Converting the two terms and dividing them would round three times. So this divides as integers,
// to at least 62 bits, and sets the last one if anything is left over, which settles a false tie.
pub fn nearest_float(x: Ratio) -> F64 {
  size = u64(x.numerator.abs())
  if size == 0 { return 0.0 }
  zeros = size.leading_zeros()
  scaled = i128(size << zeros) << 62
  quotient = (scaled / x.denominator) | i128(scaled % x.denominator != 0)
  F64(quotient * x.numerator.sign()).ldexp(-zeros - 62)
}

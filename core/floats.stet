// Conversions between fractions and floats.

import ./ratio { Ratio, Wide }
import ./search { Divisor }

// A finite float's exact value.
type Value =
  | terms(Wide, Divisor)  // In lowest terms.
  | huge                  // At least 2^64 from 0.
  | tiny                  // Less than 2^-68 from 0, and not 0.

fn value_of(x: F64) -> Value {
  if x == 0.0 { return :terms(0, 1) }

  // This takes the leading bit to be 1, which is only wrong for floats that are tiny either way.
  mantissa = (x.bits() & 0xf_ffff_ffff_ffff) | (1 << 52)
  zeros = min(mantissa.trailing_zeros(), 52)
  odd = if x < 0.0 { -i128(mantissa >> zeros) } else { i128(mantissa >> zeros) }
  exponent = Int((x.bits() >> 52) & 0x7ff) - 1075 + zeros

  if exponent < -120 { return :tiny }
  if exponent < 0 { return :terms(odd, i128(1) << -exponent) }
  if exponent >= 64 { return :huge }
  :terms(Wide.of(odd << exponent) else return :huge, 1)
}

// Returns a finite float's exact value, if a Ratio can hold it.
pub fn exactly(x: F64) -> Ratio? {
  :terms(numerator, denominator) = value_of(x) else return none
  ratio.reduce(numerator, try Wide.of(denominator))
}

// Returns the closest fraction to a finite float's exact value, if a Ratio can hold it.
pub fn closest(x: F64, limit: Wide) -> Ratio? {
  require limit > 0

  match value_of(x) {
    :terms(numerator, denominator) => search.closest(numerator, denominator, limit)
    :huge => none
    :tiny => ratio.reduce(0, 1)  // The next closest, 1/limit, is more than 2^-64 from 0.
  }
}

// Converting the two terms and dividing them would round three times. So this divides as integers,
// to at least 62 bits, and sets the last one if anything is left over, which settles a false tie.
pub fn nearest_float(x: Ratio) -> F64 {
  size = u64(x.numerator.abs())
  if size == 0 { return 0.0 }
  zeros = size.leading_zeros()
  scaled = i128(size << zeros) << 62
  quotient = (scaled / x.denominator) | i128(scaled % x.denominator != 0)
  F64(quotient * x.numerator.sign()).ldexp(-zeros - 62)
}

// Prints a decimal whose cycle has a million digits, reads it back, and rounds it.

import fractions { Fraction }

fn main() {
  // 10 is a primitive root of this prime, so its cycle is as long as one can be.
  prime = 1_000_171
  fraction = Fraction(-355, prime)
  decimal = fraction.to_decimal(prime)
  if decimal.size != "-0.()".size + prime - 1 { panic("the decimal has {decimal.size} bytes") }
  if Fraction<Int>.parse(decimal) != fraction { panic("the decimal doesn't read back") }

  // One whole cycle, with nothing rounded up, is the same digits.
  digits = decimal.replace("(", "").replace(")", "")
  if fraction.to_fixed(prime - 1, :down) != digits { panic("the rounded decimal has other digits") }
}

// The one kind of fraction that all the work is done in, whichever integer type the caller chose.

pub const widest = 0xffff_ffff_ffff_ffff

// Holds any integer of up to 64 bits, and its negative.
pub type Wide = i128 where -widest <= it <= widest

pub data Ratio { numerator: Wide, denominator: Wide } where denominator > 0

pub fn reduce(numerator: Wide, denominator: Wide) -> Ratio {
  require denominator != 0

  common = gcd(numerator, denominator) * denominator.sign()
  Ratio { numerator: numerator / common, denominator: denominator / common }
}

// Euclid's algorithm. It works in u64s, which the processor divides in one instruction.
pub fn gcd(a: Wide, b: Wide) -> Wide {
  var larger = u64(a.abs()), smaller = u64(b.abs())
  while smaller > 0 {
    remainder = larger % smaller
    larger = smaller
    smaller = remainder
  }

  larger
}

// A slow, plain fraction of big integers, which shares no code with the package. It's never reduced
// and never overflows.

import big { Integer }
import fractions { Fraction, Whole }

pub data Model { top: Integer, bottom: Integer }

pub fn integer<T: Whole>(number: T) -> Integer {
  Integer.parse_decimal("{number}") else panic("an integer prints as its digits")
}

pub fn of<T: Whole>(fraction: Fraction<T>) -> Model {
  Model { top: integer(fraction.numerator), bottom: integer(fraction.denominator) }
}

pub fn Model.sub(self, other: Model) -> Model {
  Model {
    top: @top.mul(other.bottom).sub(other.top.mul(@bottom)),
    bottom: @bottom.mul(other.bottom),
  }
}

pub fn Model.sign(self) -> Int { @top.sign() * @bottom.sign() }
pub fn Model.compare(self, other: Model) -> Int { @sub(other).sign() }

// Every fraction that can be made from two of these numbers.
pub fn fractions_of<T: Whole>(numbers: [T]) -> List<Fraction<T>> {
  var found = Set<Fraction<T>>()
  for numerator in numbers {
    for denominator in numbers {
      found.add(Fraction(numerator, denominator) catch _ { continue })
    }
  }

  found.keys()
}

// The ends of each range, and numbers near them that share large factors.
pub const edges_of_i8: [i8] = [-128, -127, -6, -1, 0, 2, 3, 64, 126, 127]

pub const edges_of_int: [Int] = [
  -0x8000_0000_0000_0000, -3, 0, 1, 2, 0xffff_ffff, 0x4000_0000_0000_0000, 0x7fff_ffff_ffff_fffe,
  0x7fff_ffff_ffff_ffff,
]

pub const edges_of_u64: [u64] = [
  0, 1, 2, 4, 0x1_0000_0001, 0x8000_0000_0000_0000, 0x8000_0000_0000_0001, 0xffff_ffff_ffff_fffe,
  0xffff_ffff_ffff_ffff,
]

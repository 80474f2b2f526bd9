// The integer types that a fraction can be made of.

part of fractions

// Holds any integer of up to 64 bits, and its negative.
pub type Wide = ratio.Wide

// One of i8, i16, i32, Int, u8, u16, u32 and u64. Name it to write code for any fraction, as in
// `fn twice<T: Whole>(x: Fraction<T>)`.
pub trait Whole: Plain + Key + Shown {
  internal const lowest: Wide
  internal const highest: Wide

  internal wide(self) -> Wide uses nothing
    claim Self.lowest <= result <= Self.highest
      and Self.lowest <= 0 < Self.highest
      and (Self.lowest == 0 or Self.lowest < -Self.highest)

  internal narrow(number: i128) -> Self uses nothing
    require Self.lowest <= number <= Self.highest
    claim result.wide() == number
}

fn holds<T: Whole>(number: i128) -> Bool { T.lowest <= number <= T.highest }

pub i8 is Whole {
  lowest = i8.min_value()
  highest = i8.max_value()
  fn wide(self) -> Wide { self }
  fn narrow(number: i128) -> i8 { i8(number) }
}

pub i16 is Whole {
  lowest = i16.min_value()
  highest = i16.max_value()
  fn wide(self) -> Wide { self }
  fn narrow(number: i128) -> i16 { i16(number) }
}

pub i32 is Whole {
  lowest = i32.min_value()
  highest = i32.max_value()
  fn wide(self) -> Wide { self }
  fn narrow(number: i128) -> i32 { i32(number) }
}

pub Int is Whole {
  lowest = Int.min_value()
  highest = Int.max_value()
  fn wide(self) -> Wide { self }
  fn narrow(number: i128) -> Int { Int(number) }
}

pub u8 is Whole {
  lowest = u8.min_value()
  highest = u8.max_value()
  fn wide(self) -> Wide { self }
  fn narrow(number: i128) -> u8 { u8(number) }
}

pub u16 is Whole {
  lowest = u16.min_value()
  highest = u16.max_value()
  fn wide(self) -> Wide { self }
  fn narrow(number: i128) -> u16 { u16(number) }
}

pub u32 is Whole {
  lowest = u32.min_value()
  highest = u32.max_value()
  fn wide(self) -> Wide { self }
  fn narrow(number: i128) -> u32 { u32(number) }
}

pub u64 is Whole {
  lowest = u64.min_value()
  highest = u64.max_value()
  fn wide(self) -> Wide { self }
  fn narrow(number: i128) -> u64 { u64(number) }
}

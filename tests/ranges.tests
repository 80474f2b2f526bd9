// The range of each integer type, for deciding when the package should overflow. They're written
// out here, and not taken from `Whole`, so that a wrong range in the package fails a test.

import fractions { Whole }

pub trait Ranged: Whole {
  const low: i128
  const high: i128
}

pub i8 is Ranged {
  low = -128
  high = 127
}

pub i16 is Ranged {
  low = -32_768
  high = 32_767
}

pub i32 is Ranged {
  low = -2_147_483_648
  high = 2_147_483_647
}

pub Int is Ranged {
  low = -9_223_372_036_854_775_808
  high = 9_223_372_036_854_775_807
}

pub u8 is Ranged {
  low = 0
  high = 255
}

pub u16 is Ranged {
  low = 0
  high = 65_535
}

pub u32 is Ranged {
  low = 0
  high = 4_294_967_295
}

pub u64 is Ranged {
  low = 0
  high = 18_446_744_073_709_551_615
}

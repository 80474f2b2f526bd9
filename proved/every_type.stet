// Makes every call with every integer type, so that each is proved for the real types, and not only
// for a stand-in that meets the trait. It's never run. Add each new call to `use_everything`.

part of proved

pub fn use_every_type(a: i8, b: i16, c: i32, d: Int, e: u8, f: u16, g: u32, h: u64) fails Problem {
  use_everything(a)
  use_everything(b)
  use_everything(c)
  use_everything(d)
  use_everything(e)
  use_everything(f)
  use_everything(g)
  use_everything(h)
}

fn use_everything<T: Whole>(number: T) fails Problem {
  claim terminates

  x = Fraction(number, number)
  y = Fraction.whole(number)
  _ = (x.compare(y), x.is_less_than(y))
  _ = (x.add(y), x.sub(y), x.mul(y), x.div(y), x.neg(), x.abs(), x.reciprocal())
  _ = (Fraction.total([x, y]), Fraction.product([x, y]))
  _ = (x.round(:up), x.round_to(number, :up), x.scale(number, :up))
  _ = (x.closest(number), x.simplest_between(y))
  _ = (x.closest_within(number, number), Fraction.closest_to_float_within(0.5, number, number))
  _ = (x.closest_measure([number]), x.closest_wheels([number, number]))
  _ = (x.convert<i8>(), x.convert<i16>(), x.convert<i32>(), x.convert<Int>())
  _ = (x.convert<u8>(), x.convert<u16>(), x.convert<u32>(), x.convert<u64>())
  _ = (Fraction<T>.from_float(x.to_float()), Fraction.closest_to_float(0.5, number))
  _ = (Fraction<T>.parse("{x}"), x.to_decimal(1), x.to_fixed(1, :up), x.to_mixed())
  _ = (picture_stays_in_its_frame(x, number), salt_is_never_left_out(x, [number]))
  _ = (text_reads_back(x), mixed_number_reads_back(x), decimal_reads_back(x, 1))
}

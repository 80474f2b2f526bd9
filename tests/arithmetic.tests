import fractions { Fraction }
import ./model { outcome }
import ./ranges { Ranged }

test "a third times three is one" {
  expect Fraction(1, 3).mul(Fraction.whole(3)) == Fraction.whole(1)
  expect Fraction(1, 6).add(Fraction(1, 10)) == Fraction(4, 15)
  expect Fraction(1, 6).sub(Fraction(1, 2)) == Fraction(-1, 3)
  expect Fraction(3, 4).div(Fraction(-9, 2)) == Fraction(-1, 6)
  expect Fraction(3, 4).div(Fraction.whole(0)) fails :division_by_zero
}

test "an answer that fits is given, even if a step on the way doesn't" {
  expect Fraction<i8>(127, 126).mul(Fraction<i8>(126, 127)) == Fraction<i8>.whole(1)
  expect Fraction<i8>(127, 2).add(Fraction<i8>(127, 2)) == Fraction<i8>.whole(127)
  expect Fraction<i8>.whole(-1).sub(Fraction<i8>.whole(-128)) == Fraction<i8>.whole(127)
  expect Fraction<i8>.whole(2).div(Fraction<i8>.whole(-128)) == Fraction<i8>(-1, 64)

  half = Fraction<u64>(u64.max_value(), 2)
  expect half.add(half) == Fraction.whole(u64.max_value())
}

test "an answer that doesn't fit says so" {
  expect Fraction<i8>(1, 127).add(Fraction<i8>(1, 126)) fails :overflow
  expect Fraction<u8>(1, 3).sub(Fraction<u8>(1, 2)) fails :overflow
  expect Fraction.whole(Int.min_value()).neg() fails :overflow
  expect Fraction.whole(Int.min_value()).abs() fails :overflow
  expect Fraction.whole(Int.min_value()).reciprocal() fails :overflow
}

fn check_each_operation<T: Ranged>(a: Fraction<T>, b: Fraction<T>) {
  x = model.of(a)
  y = model.of(b)
  expect outcome(() => a.add(b)) == x.add(y).outcome<T>()
  expect outcome(() => a.sub(b)) == x.sub(y).outcome<T>()
  expect outcome(() => a.mul(b)) == x.mul(y).outcome<T>()
  expect outcome(() => a.div(b)) == x.mul(y.flipped()).outcome<T>()
  expect outcome(() => a.neg()) == x.neg().outcome<T>()
  expect outcome(() => a.abs()) == x.abs().outcome<T>()
  expect outcome(() => a.reciprocal()) == x.flipped().outcome<T>()
}

fn check_arithmetic<T: Ranged>(numbers: [T]) {
  all = model.fractions_of(numbers)
  for a in all {
    for b in all { check_each_operation(a, b) }
  }
}

test "arithmetic agrees with big integers at the ends of the ranges" {
  check_arithmetic(model.edges_of_i8)
  check_arithmetic(model.edges_of_int)
  check_arithmetic(model.edges_of_u64)
}

test "arithmetic agrees with big integers for any numbers" (
  a: [i16; 3],
  b: [i32; 3],
  c: [u8; 3],
  d: [u16; 3],
  e: [u32; 3],
  f: [u64; 3],
) {
  check_arithmetic(a)
  check_arithmetic(b)
  check_arithmetic(c)
  check_arithmetic(d)
  check_arithmetic(e)
  check_arithmetic(f)
}

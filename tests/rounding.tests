import fractions { Fraction }
import ./model { Model, integer, outcome }
import ./ranges { Ranged }

// Rounds -5/2, -4/3, 5/3, 2, 5/2 and 7/2.
fn samples_rounded(rule: Round) -> List<Int> {
  [-15, -8, 10, 12, 15, 21].map(sixths => Fraction(sixths, 6).round(rule))
}

test samples_rounded {
  :floor     => [-3, -2, 1, 2, 2, 3]
  :ceiling   => [-2, -1, 2, 2, 3, 4]
  :down      => [-2, -1, 1, 2, 2, 3]
  :up        => [-3, -2, 2, 2, 3, 4]
  :half_up   => [-3, -1, 2, 2, 3, 4]
  :half_down => [-2, -1, 2, 2, 2, 3]
  :half_even => [-2, -1, 2, 2, 2, 4]
}

test "only the rounded amount has to fit" {
  expect Fraction(9, 16).scale(1366, :half_up) == 768
  expect Fraction<u8>(254, 255).scale(254, :floor) == 253
  expect Fraction<u8>(3, 2).scale(171, :floor) fails :overflow
}

test "rounding to eighths" {
  expect Fraction(1, 3).round_to(8, :half_up) == Fraction(3, 8)
  expect Fraction(1, 3).round_to(8, :floor) == Fraction(1, 4)
  expect Fraction(1, 3).round_to(each(0, -8), :floor) fails :not_positive
}

fn check_rounding<T: Ranged>(numbers: [T], rule: Round) {
  one = integer(1)
  for fraction in model.fractions_of(numbers) {
    x = model.of(fraction)
    expect x.top.div_rounded(x.bottom, rule) == integer(fraction.round(rule))

    for number in numbers {
      count = x.top.mul(integer(number)).div_rounded(x.bottom, rule) else never
      scaled = Model { top: count, bottom: one }
      expect outcome(() => Fraction.whole(fraction.scale(number, rule))) == scaled.outcome<T>()

      if integer(number).sign() <= 0 { continue }
      in_parts = Model { top: count, bottom: integer(number) }
      expect outcome(() => fraction.round_to(number, rule)) == in_parts.outcome<T>()
    }
  }
}

test "rounding agrees with big integers at the ends of the ranges" {
  rule = each(Round.all)
  check_rounding(model.edges_of_i8, rule)
  check_rounding(model.edges_of_int, rule)
  check_rounding(model.edges_of_u64, rule)
}

test "rounding agrees with big integers for any numbers" (a: [i8; 3], b: [u64; 3], rule: Round) {
  check_rounding(a, rule)
  check_rounding(b, rule)
}

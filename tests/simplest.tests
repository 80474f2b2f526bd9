import fractions { Ends, Fraction }
import ./model { outcome }

test "the simplest fraction between two others" {
  expect Fraction(314, 100).simplest_between(Fraction(315, 100)) == Fraction(22, 7)
  expect Fraction(1, 2).simplest_between(Fraction(1, 3)) == Fraction(2, 5)
  expect Fraction(1, 2).simplest_between(Fraction(1, 3), :included) == Fraction(1, 2)
  expect Fraction(-9, 2).simplest_between(Fraction(-3, 2)) == Fraction.whole(-2)
  expect Fraction(-9, 2).simplest_between(Fraction(1, 1000)) == Fraction.whole(0)
}

test "equal ends have nothing between them, unless they count" {
  expect Fraction(2, 3).simplest_between(Fraction(4, 6)) fails :nothing_between
  expect Fraction(2, 3).simplest_between(Fraction(4, 6), :included) == Fraction(2, 3)
}

test "a gap that's too narrow for the type says so" {
  top = u64.max_value()
  expect Fraction<u64>(1, top).simplest_between(Fraction<u64>(1, top - 1)) fails :overflow
  expect Fraction<u64>(1, top).simplest_between(Fraction<u64>(1, top - 2))
    == Fraction<u64>(1, top - 1)
  expect Fraction<u64>(1, top).simplest_between(Fraction<u64>(0, 1)) fails :overflow
  expect Fraction.whole(top).simplest_between(Fraction.whole(top - 1)) fails :overflow

  bottom = Int.min_value()
  expect Fraction.whole(bottom).simplest_between(Fraction.whole(bottom + 2))
    == Fraction.whole(bottom + 1)
}

// Tries the i8 fractions from the simplest on.
fn by_trying_all(a: Fraction<i8>, b: Fraction<i8>, ends: Ends) -> Text {
  if a == b and ends == :excluded { return "nothing_between" }
  for q in 1..=127 {
    for size in 0..=128 {
      for p in [-size, size] {
        side_of_a = (p * a.denominator - q * a.numerator).sign()
        side_of_b = (p * b.denominator - q * b.numerator).sign()
        sides = side_of_a * side_of_b
        if p <= 127 and (sides < 0 or (sides == 0 and ends == :included)) { return "{p}/{q}" }
      }
    }
  }

  "overflow"
}

fn check_all_pairs(numbers: [i8], ends: Ends) {
  all = model.fractions_of(numbers)
  for a in all {
    for b in all {
      expect outcome(() => a.simplest_between(b, ends)) == by_trying_all(a, b, ends)
    }
  }
}

test "it finds what trying every fraction does" {
  ends = each(Ends.all)
  check_all_pairs(model.edges_of_i8, ends)
  check_all_pairs([-5, -2, 0, 1, 3, 4, 7, 8], ends)
}

test "it finds what trying every fraction does, for any numbers" (numbers: [i8; 3], ends: Ends) {
  check_all_pairs(numbers, ends)
}

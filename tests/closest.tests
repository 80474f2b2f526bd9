import fractions { Fraction }
import ./model { integer, outcome }
import ./ranges { Ranged }

test "the well-known approximations of pi" {
  pi = Fraction(3_141_592_653_589_793, 1_000_000_000_000_000)
  expect [1, 7, 100, 112, 113, 16_603].map(limit => "{pi.closest(limit)}")
    == ["3", "22/7", "311/99", "333/106", "355/113", "355/113"]
  expect pi.neg().closest(100) == Fraction(-311, 99)
  expect pi.closest(Int.max_value()) == pi
  expect pi.closest(each(0, -1)) fails :not_positive
}

test "a tie goes to the smaller denominator, and then toward 0" {
  expect Fraction(3, 4).closest(2) == Fraction.whole(1)
  expect Fraction(5, 12).closest(3) == Fraction(1, 2)
  expect Fraction(3, 2).closest(1) == Fraction.whole(1)
  expect Fraction(-3, 2).closest(1) == Fraction.whole(-1)
}

// Tries both numerators beside n/d for each denominator, from the simplest fraction on.
fn by_trying_all(n: Int, d: Int, limit: Int) -> (Int, Int) {
  var best = (n / d, 1)
  for q in 1..=limit {
    for p in [n * q / d, n * q / d + n.sign()] {
      if (p * d - n * q).abs() * best.1 < (best.0 * d - n * best.1).abs() * q { best = (p, q) }
    }
  }

  best
}

test "every i8 fraction gets what trying all the denominators finds" {
  limit = each(1, 2, 3, 7, 30, 126)
  for n in -128..=127 {
    for d in 1..=127 {
      found = Fraction(i8(n), i8(d)).closest(i8(limit))
      expect (Int(found.numerator), Int(found.denominator)) == by_trying_all(n, d, limit)
    }
  }
}

fn check_closest<T: Ranged>(numbers: [T]) {
  for fraction in model.fractions_of(numbers) {
    for limit in model.positives(numbers) {
      expect outcome(() => fraction.closest(limit))
        == model.of(fraction).closest(integer(limit)).outcome<T>()
    }
  }
}

test "it agrees with continued fractions at the ends of the ranges" {
  check_closest(model.edges_of_i8)
  check_closest(model.edges_of_int)
  check_closest(model.edges_of_u64)
}

test "the longest runs and the deepest searches finish at once" {
  top = u64.max_value()
  expect Fraction<u64>(1, top).closest(top - 1) == Fraction<u64>(1, top - 1)
  expect Fraction<u64>(top - 1, top).closest(top - 1) == Fraction<u64>(top - 2, top - 1)
  expect Fraction<u64>(top, 2).closest(1) == Fraction.whole(top / 2)
  expect Fraction(Int.min_value(), Int.max_value()).closest(1000) == Fraction.whole(-1)

  // These are Fibonacci numbers, whose runs are all one step long.
  golden = Fraction<u64>(12_200_160_415_121_876_738, 7_540_113_804_746_346_429)
  expect golden.closest(golden.denominator - 1)
    == Fraction<u64>(7_540_113_804_746_346_429, 4_660_046_610_375_530_309)
}

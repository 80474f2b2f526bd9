import fractions { Fraction, Side, Whole }
import ./model { Model, integer, outcome }
import ./ranges { Ranged }

// The answers for closest, at most and at least.
fn on_each_side<T: Whole>(target: Fraction<T>, measures: [T]) -> List<Text> {
  Side.all.map(side => outcome(() => target.closest_measure(measures, side)))
}

test "halves, thirds and quarters, listed in any order" {
  cups = each([2, 3, 4], [4, 3, 2], [3, 2, 4])
  expect Fraction(17, 10).closest_measure(cups) == Fraction(5, 3)
  expect on_each_side(Fraction(1, 3), cups) == ["1/3", "1/3", "1/3"]
  expect on_each_side(Fraction(17, 10), cups) == ["5/3", "5/3", "7/4"]
  expect on_each_side(Fraction(1, 10), cups) == ["0/1", "0/1", "1/4"]
  expect on_each_side(Fraction(5, 12), cups) == ["1/2", "1/3", "1/2"]
  expect on_each_side(Fraction(-5, 12), cups) == ["-1/2", "-1/2", "-1/3"]

  // Measures aren't combined, though this is 1/3 + 1/4.
  expect on_each_side(Fraction(7, 12), cups) == ["1/2", "1/2", "2/3"]
}

test "a tie goes to the smaller denominator in lowest terms, and then toward 0" {
  expect Fraction(5, 12).closest_measure([3, 4]) == Fraction(1, 2)
  expect Fraction(7, 2).closest_measure([3]) == Fraction(10, 3)
  expect Fraction(-7, 2).closest_measure([3]) == Fraction(-10, 3)
}

test "it overflows only if the closest doesn't fit, and doesn't settle for the next best" {
  expect on_each_side(Fraction<u8>(255, 2), [3, 2]) == ["255/2", "255/2", "255/2"]
  expect Fraction<u8>(255, 2).closest_measure([3]) fails :overflow
  expect Fraction<u8>(255, 2).closest_measure([1, 3]) fails :overflow

  expect on_each_side(Fraction<u8>(254, 3), [4]) == ["overflow", "169/2", "overflow"]

  top = u64.max_value()
  expect Fraction(top, 2).closest_measure([top, top - 1]) == Fraction(top, 2)
  expect Fraction(top, 2).closest_measure([top]) fails :overflow
}

test "no measures allow nothing, and one of 0 or less isn't positive" {
  side = each(Side.all)
  expect Fraction<u8>(255, 2).closest_measure([], side) fails :nothing_allowed
  expect Fraction<u8>(255, 2).closest_measure([2, 0], side) fails :not_positive
  expect Fraction<i8>(127, 2).closest_measure([3, -2], side) fails :not_positive
}

// Tries the multiples of each measure that are beside the target.
fn check_closest_measure<T: Ranged>(target: Fraction<T>, measures: [T]) {
  x = model.of(target)
  var candidates = List<Model>()
  for measure in measures {
    count = x.top.mul(integer(measure)).div_rounded(x.bottom, :down) else never
    for step in -1..=1 {
      candidates.push(Model { top: count.add_int(step), bottom: integer(measure) })
    }
  }

  expected = Side.all.map(side => x.choice<T>(candidates, side))
  expect on_each_side(target, measures) == expected
  expect on_each_side(target, measures.reversed()) == expected
}

fn check_measures_made_of<T: Ranged>(numbers: [T]) {
  measures = model.positives(numbers)
  for target in model.fractions_of(numbers) {
    check_closest_measure(target, measures)
    for at in 0..measures.size {
      check_closest_measure(target, measures[at..at + 1])
      check_closest_measure(target, measures[at..].first_items(2))
    }
  }
}

test "it agrees with big integers on small fractions, where ties are common" {
  for n in -128..=127 {
    for d in [24, 40, 70] { check_closest_measure(Fraction(i8(n), i8(d)), [4, 5, 6, 7]) }
  }
}

test "it agrees with big integers at the ends of the ranges" {
  check_measures_made_of(model.edges_of_i8)
  check_measures_made_of(model.edges_of_int)
  check_measures_made_of(model.edges_of_u64)
}

test "it agrees with big integers for any numbers" (a: [i8; 3], b: [u64; 3]) {
  check_measures_made_of(a)
  check_measures_made_of(b)
}

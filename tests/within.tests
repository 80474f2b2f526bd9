import fractions { Fraction, Side, Whole }
import ./model { integer, outcome }
import ./ranges { Ranged }

// The answers for closest, at most and at least.
fn on_each_side<T: Whole>(target: Fraction<T>, max_top: T, max_bottom: T) -> List<Text> {
  Side.all.map(side => outcome(() => target.closest_within(max_top, max_bottom, side)))
}

test "pi with both terms limited" {
  pi = Fraction<Int>.parse("3.14159265")
  expect pi.closest_within(127, 127) == Fraction(22, 7)
  expect on_each_side(pi, 127, 127) == ["22/7", "113/36", "22/7"]
  expect on_each_side(pi.neg(), 127, 127) == ["-22/7", "-22/7", "-113/36"]
}

test "targets beyond the largest and the smallest that are allowed" {
  expect on_each_side(Fraction.whole(200), 127, 127) == ["127/1", "127/1", "nothing_allowed"]
  expect on_each_side(Fraction.whole(-200), 127, 127) == ["-127/1", "nothing_allowed", "-127/1"]
  expect on_each_side(Fraction(1, 1000), 127, 127) == ["0/1", "0/1", "1/127"]
  expect Fraction<i8>.whole(-128).closest_within(127, 127) == Fraction<i8>.whole(-127)
}

test "a denominator limit allows the lowest numerator, which no limit on both terms can" {
  target = Fraction<i8>(-128, 127)
  expect target.closest(127) == target
  expect on_each_side(target, 127, 127) == ["-127/126", "-127/126", "-1/1"]
}

test "a tie goes to the smaller denominator, and then toward 0" {
  expect Fraction(5, 2).closest_within(3, 9) == Fraction.whole(2)
  expect Fraction(-5, 2).closest_within(3, 9) == Fraction.whole(-2)
  expect Fraction(7, 4).closest_within(3, 9) == Fraction.whole(2)
}

test "a limit of 0 or less isn't positive, even if nothing would be allowed" {
  (limit, side) = (each(0, -1), each(Side.all))
  expect Fraction.whole(200).closest_within(limit, 127, side) fails :not_positive
  expect Fraction.whole(200).closest_within(127, limit, side) fails :not_positive
}

test "the largest limits answer at once" {
  top = u64.max_value()
  below = "{top - 2}/{top - 1}"
  expect on_each_side(Fraction(top - 1, top), top - 1, top - 1) == [below, below, "1/1"]
  expect on_each_side(Fraction(top, top - 1), top - 1, top)[1..] == ["1/1", "{top - 1}/{top - 2}"]
}

test "small fractions get what trying every allowed one finds" {
  (max_top, max_bottom) = (each(1, 2, 5, 7), each(1, 3, 7))
  var terms = List<Fraction<Int>>()
  for p in -max_top..=max_top {
    for q in 1..=max_bottom { terms.push_unique(Fraction(p, q)) }
  }

  allowed = terms.map(x => model.of(x))
  for target in model.fractions_of([-15, -8, -1, 0, 1, 2, 3, 4, 5, 7, 11, 12, 24]) {
    expect on_each_side(target, max_top, max_bottom)
      == Side.all.map(side => model.of(target).choice<Int>(allowed, side))
  }
}

fn check_closest_within<T: Ranged>(numbers: [T]) {
  limits = model.positives(numbers)
  for target in model.fractions_of(numbers) {
    x = model.of(target)
    for max_top in limits {
      for max_bottom in limits {
        candidates = x.candidates_within(integer(max_top), integer(max_bottom))
        expect on_each_side(target, max_top, max_bottom)
          == Side.all.map(side => x.choice<T>(candidates, side))
      }
    }
  }
}

test "it agrees with continued fractions at the ends of the ranges" {
  check_closest_within(model.edges_of_i8)
  check_closest_within(model.edges_of_int)
  check_closest_within(model.edges_of_u64)
}

test "it agrees with continued fractions for any numbers" (a: [i16; 3], b: [u64; 3]) {
  check_closest_within(a)
  check_closest_within(b)
}

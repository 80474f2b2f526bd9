import fractions { Fraction, Side, Wheels, Whole }
import ./model { Model, integer }

const at_hand: [Int] = [20, 30, 40, 45, 60, 127]

// The answers for closest, at most and at least.
fn on_each_side<T: Whole>(target: Fraction<T>, teeth: [T]) -> List<Text> {
  Side.all.map(side => {
    wheels = target.closest_wheels(teeth, side) catch problem { return problem.name }
    "{wheels.top}:{wheels.bottom}"
  })
}

test "the answer is the smallest pair with the closest ratio, as it was listed" {
  expect Fraction.whole(3).closest_wheels(at_hand) == Wheels { top: 60, bottom: 20 }
  expect on_each_side(Fraction.whole(2), at_hand) == ["40:20", "40:20", "40:20"]
  expect on_each_side(Fraction(127, 50), at_hand) == ["127:45", "45:20", "127:45"]
}

test "a tie goes to the smaller denominator in lowest terms, and then toward 0" {
  expect on_each_side(Fraction(7, 4), at_hand) == ["40:20", "30:20", "40:20"]
  expect on_each_side(Fraction(5, 2), at_hand.filter(n => n % 20 == 0))
    == ["40:20", "40:20", "60:20"]
}

test "targets beyond every ratio" {
  expect on_each_side(Fraction.whole(7), at_hand) == ["127:20", "127:20", "nothing_allowed"]
  expect on_each_side(Fraction.whole(each(0, -7)), at_hand)
    == ["20:127", "nothing_allowed", "20:127"]
}

test "a count serves on both sides only if it's listed twice" {
  expect on_each_side(Fraction.whole(1), at_hand) == ["40:45", "40:45", "45:40"]
  expect on_each_side(Fraction.whole(1), at_hand + [40]) == ["40:40", "40:40", "40:40"]
}

test "two equal wheels are the only pair, however far off they are" {
  expect on_each_side(Fraction.whole(3), [40, 40]) == ["40:40", "40:40", "nothing_allowed"]
}

test "pi from one wheel of each count" {
  teeth = List.filled_by(108, at => 20 + at)
  expect Fraction<Int>.parse("3.14159265").closest_wheels(teeth) == Wheels { top: 66, bottom: 21 }
}

test "fewer than two wheels allow nothing, and a count of 0 or less isn't positive" {
  (one, side) = (Fraction.whole(1), each(Side.all))
  expect one.closest_wheels([], side) fails :nothing_allowed
  expect one.closest_wheels([40], side) fails :nothing_allowed
  expect one.closest_wheels([0], side) fails :not_positive
  expect one.closest_wheels([40, 40, -20], side) fails :not_positive
}

// Lists every pair, with the smallest wheels first.
fn all_pairs<T: Whole>(teeth: [T]) -> List<Model> {
  var counts = teeth.map(count => integer(count)), pairs = List<Model>()
  counts.sort_with((a, b) => a.compare(b) < 0)
  for i, top in counts {
    for j, bottom in counts {
      if i != j { pairs.push(Model { top, bottom }) }
    }
  }

  pairs
}

fn check_closest_wheels<T: Whole>(targets: [T], numbers: [T]) {
  teeth = model.positives(numbers)
  pairs = all_pairs(teeth)
  for target in model.fractions_of(targets) {
    expected = Side.all.map(side => {
      best = pairs[model.of(target).best_of(pairs, side) else return "nothing_allowed"]
      "{best.top}:{best.bottom}"
    })

    expect on_each_side(target, teeth) == expected
    expect on_each_side(target, teeth.reversed()) == expected
  }
}

test "it agrees with big integers on small wheels, where ties are common" (numbers: [u8; 5]) {
  check_closest_wheels<u8>([1, 2, 3, 5, 7, 12], numbers.map(number => number % 9))
}

test "it agrees with big integers at the ends of the ranges" {
  check_closest_wheels(model.edges_of_i8, model.edges_of_i8[..7])
  check_closest_wheels(model.edges_of_int, model.edges_of_int[4..])
  check_closest_wheels(model.edges_of_u64, model.edges_of_u64[5..])
  check_closest_wheels(model.edges_of_u64, model.edges_of_u64[..5] + [u64.max_value()])
}

test "it agrees with big integers for any numbers" (targets: [u64; 3], teeth: [u64; 4]) {
  check_closest_wheels(targets, teeth)
}

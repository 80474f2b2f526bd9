import fractions { Fraction, Whole }
import ./model

test "fractions sort by value" {
  var list: List<Fraction<Int>> = [Fraction(1, 2), Fraction(2, 5), Fraction(-1, 3), Fraction(0, 1)]
  list.sort_with((a, b) => a.is_less_than(b))
  expect "{list}" == "[-1/3, 0, 2/5, 1/2]"
  expect list.map(fraction => fraction.sign()) == [-1, 0, 1, 1]
}

test "fractions that no float can tell apart" {
  top = u64.max_value()
  expect Fraction(top, top - 1).compare(Fraction(top - 1, top - 2)) == -1
  expect Fraction(top - 1, top).compare(Fraction(top - 2, top - 1)) == 1
  expect not Fraction(top, top - 1).is_less_than(Fraction(top, top - 1))
}

fn check_all_pairs<T: Whole>(numbers: [T]) {
  all = model.fractions_of(numbers)
  for a in all {
    for b in all { expect a.compare(b) == model.of(a).compare(model.of(b)) }
  }
}

test "comparison agrees with big integers at the ends of the ranges" {
  check_all_pairs(model.edges_of_i8)
  check_all_pairs(model.edges_of_int)
  check_all_pairs(model.edges_of_u64)
}

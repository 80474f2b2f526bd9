import fractions { Fraction, Whole }
import ./model { Model, integer, outcome }
import ./ranges { Ranged }

fn parsed<T: Whole>(texts: [Str]) -> List<Fraction<T>> {
  texts.map(text => Fraction<T>.parse(text))
}

fn total_outcome<T: Whole>(texts: [Str]) -> Text {
  list = parsed<T>(texts)
  outcome(() => Fraction.total(list))
}

fn product_outcome<T: Whole>(texts: [Str]) -> Text {
  list = parsed<T>(texts)
  outcome(() => Fraction.product(list))
}

test "a recipe is totaled, before and after it's scaled" {
  amounts = parsed<Int>(["2 1/4", "2/3", "0.75", "1/2"])
  expect Fraction.total(amounts) == Fraction(25, 6)

  scaled = Fraction.total(amounts.map(amount => amount.mul(Fraction(2, 3))))
  expect scaled == Fraction(25, 9)
  expect scaled.to_mixed() == "2 7/9"
}

test "a total counts each repeat, and each negative fraction" {
  expect total_outcome<Int>(["1/3", "1/3", "1/3"]) == "1/1"
  expect total_outcome<Int>(["1/2", "-1/3", "-1/6"]) == "0/1"
  expect Fraction.total(List.filled(100_000, Fraction(3, 16))) == Fraction.whole(18_750)
}

test "an empty list totals 0, and a list of one gives that fraction" {
  expect Fraction<Int>.total([]) == Fraction.whole(0)
  expect total_outcome<i8>(["-128/127"]) == "-128/127"
}

test "a total overflows just when it doesn't fit" {
  expect total_outcome<u8>(["100", "100", "55"]) == "255/1"
  expect total_outcome<u8>(["100", "100", "56"]) == "overflow"
  expect total_outcome<i8>(["100", "100", "-100"]) == "100/1"
  expect total_outcome<u8>(["1/251", "1/241", "250/251", "240/241"]) == "2/1"
}

test "a total that fits is given, even if the sums on the way need thousands of bits" {
  count = each(1, 2, 3, 4, 5, 100)
  denominators = List.filled_by(count, at => u64.max_value() - u64(at))
  slivers = denominators.map(d => Fraction(1, d))
  rests = denominators.map(d => Fraction(d - 1, d))
  expect Fraction.total(slivers + rests) == Fraction.whole(u64(count))
  expect Fraction.total(slivers + rests + slivers.first_items(1)) fails :overflow

  debts = List.filled_by(count, at => Fraction(-1, Int.max_value() - at))
  expect Fraction.total(debts + [Fraction(-3, 7)] + debts.map(x => x.neg())) == Fraction(-3, 7)
}

test "a gear train's stages multiply to its whole ratio" {
  stages = [Fraction(60, 20), Fraction(45, 30), Fraction(127, 40)]
  expect Fraction.product(stages) == Fraction(1143, 80)
}

test "a product counts each repeat, each sign and each zero" {
  expect product_outcome<Int>(["2/3", "2/3", "2/3"]) == "8/27"
  expect product_outcome<Int>(["-2/3", "3/4", "-1/2"]) == "1/4"
  expect product_outcome<Int>(["1/2", "0", "3"]) == "0/1"
}

test "an empty list's product is 1, and a list of one gives that fraction" {
  expect Fraction<Int>.product([]) == Fraction.whole(1)
  expect product_outcome<i8>(["-128/127"]) == "-128/127"
}

test "a product overflows just when it doesn't fit" {
  expect product_outcome<u8>(["3", "5", "17"]) == "255/1"
  expect product_outcome<u8>(["1/4", "1/8", "1/8"]) == "overflow"
  expect product_outcome<u8>(["1/4", "1/8", "1/8", "2"]) == "1/128"
  expect product_outcome<i8>(["-128", "-1"]) == "overflow"
  expect product_outcome<i8>(["-128", "-1", "-1"]) == "-128/1"
}

test "a product that fits is given, even if those on the way need thousands of bits" {
  count = each(2, 3, 4, 5, 100)
  huge = List.filled_by(count, at => Fraction.whole(at - Int.max_value()))
  tiny = huge.map(x => x.reciprocal())
  expect Fraction.product(huge + [Fraction(-3, 7)] + tiny) == Fraction(-3, 7)
  expect Fraction.product(huge + [Fraction.whole(0)] + huge) == Fraction.whole(0)
  expect Fraction.product(huge) fails :overflow
  expect Fraction.product(tiny) fails :overflow
}

fn check_total_and_product<T: Ranged>(list: [Fraction<T>]) {
  var sum = Model { top: integer(0), bottom: integer(1) }
  var product = Model { top: integer(1), bottom: integer(1) }
  for x in list {
    sum = sum.add(model.of(x))
    product = product.mul(model.of(x))
  }

  expect outcome(() => Fraction.total(list)) == sum.outcome<T>()
  expect outcome(() => Fraction.total(list.reversed())) == sum.outcome<T>()
  expect outcome(() => Fraction.product(list)) == product.outcome<T>()
  expect outcome(() => Fraction.product(list.reversed())) == product.outcome<T>()
}

fn check_lists_made_of<T: Ranged>(numbers: [T]) {
  all = model.fractions_of(numbers)
  for at, a in all {
    check_total_and_product(all[at..])
    for b in all {
      expect outcome(() => Fraction.total([a, b])) == outcome(() => a.add(b))
      expect outcome(() => Fraction.product([a, b])) == outcome(() => a.mul(b))

      // The third may cancel the first, after a step that's far too large.
      check_total_and_product([a, b, a.neg() catch _ { a }])
      check_total_and_product([a, b, a.reciprocal() catch _ { a }])
    }
  }
}

test "lists agree with big integers at the ends of the ranges" {
  check_lists_made_of(model.edges_of_i8)
  check_lists_made_of(model.edges_of_int)
  check_lists_made_of(model.edges_of_u64)
}

test "lists agree with big integers for any signed numbers" (
  a: [i8; 3],
  b: [i16; 3],
  c: [i32; 3],
  d: [Int; 3],
) {
  check_lists_made_of(a)
  check_lists_made_of(b)
  check_lists_made_of(c)
  check_lists_made_of(d)
}

test "lists agree with big integers for any unsigned numbers" (
  a: [u8; 3],
  b: [u16; 3],
  c: [u32; 3],
  d: [u64; 3],
) {
  check_lists_made_of(a)
  check_lists_made_of(b)
  check_lists_made_of(c)
  check_lists_made_of(d)
}

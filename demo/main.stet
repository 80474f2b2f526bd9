// A program that uses the package to scale a recipe, choose gears and resize a picture.

import fractions { Fraction, Side }

const recipe: [(Str, Str)] = [
  ("flour", "2 1/4"),
  ("sugar", "2/3"),
  ("milk", "0.75"),
  ("oil", "1/2"),
]

const cups_at_hand: [Int] = [2, 3, 4]
const wheels_at_hand: [Int] = [8, 9, 12, 17, 60, 127, 236, 266, 354, 502]

fn scale_recipe(factor: Fraction<Int>) {
  Console.print("{factor} of the recipe, in cups:")
  var amounts = List<Fraction<Int>>()
  for (ingredient, written) in recipe {
    cups = Fraction<Int>.parse(written).mul(factor)
    to_measure = cups.closest_measure(cups_at_hand)
    Console.print("  {ingredient}: {cups.to_mixed()}, so measure {to_measure.to_mixed()}")
    amounts.push(cups)
  }

  Console.print("  total: {Fraction.total(amounts).to_mixed()}")
}

// A clock's moon dial should turn once in a lunar month. It's driven by a pinion that turns daily.
fn choose_gears() {
  days = Fraction<Int>.parse("29.530588")
  Console.print("Gears for a month of {days.to_decimal(6)} days:")
  for side in Side.all {
    wheels = days.closest_wheels(wheels_at_hand, side)
    error = Fraction(wheels.top, wheels.bottom).sub(days)
    minutes_off = error.abs().mul(Fraction.whole(24 * 60)).to_fixed(1, :half_even)
    Console.print(
      "  {side.name}: {wheels.top} and {wheels.bottom} teeth, {minutes_off} minutes off"
    )
  }
}

fn resize_picture() {
  shape = Fraction<Int>.parse("1.77").simplest_between(Fraction<Int>.parse("1.78"))
  height = shape.reciprocal().scale(1366, :half_up)
  Console.print("A {shape} picture, or {shape.to_decimal(20)} to 1, is 1366 by {height}.")
}

fn main() {
  scale_recipe(Fraction(2, 3))
  choose_gears()
  resize_picture()
}

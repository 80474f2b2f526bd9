// A program that uses the package to scale a recipe, choose gears and resize a picture.

import fractions { Fraction }

const recipe: [(Str, Str)] = [("flour", "2 1/4"), ("sugar", "2/3"), ("milk", "0.75")]

fn scale_recipe(factor: Fraction<Int>) {
  Console.print("{factor} of the recipe, in cups:")
  for (ingredient, written) in recipe {
    cups = Fraction<Int>.parse(written).mul(factor)
    to_measure = cups.round_to(8, :half_up)
    Console.print("  {ingredient}: {cups.to_mixed()}, so measure {to_measure.to_mixed()}")
  }
}

// A clock's moon dial should turn once in a lunar month. It's driven by a pinion that turns daily.
fn choose_gears() {
  days = Fraction<Int>.parse("29.530588")
  for most_pinion_teeth in [10, 20, 100] {
    gears = days.closest(most_pinion_teeth)
    minutes_off = gears.sub(days).abs().mul(Fraction.whole(24 * 60)).to_fixed(1, :half_even)
    Console.print("Gears of {gears} are {minutes_off} minutes off each month.")
  }
}

fn resize_picture() {
  shape = Fraction<Int>.parse("1.77").simplest_between(Fraction<Int>.parse("1.78"))
  height = shape.reciprocal().scale(1366, :half_up)
  Console.print("A {shape} picture, or {shape.to_decimal(20)} to 1, is 1366 by {height}.")
}

fn main() {
  scale_recipe(Fraction(2, 3))
  choose_gears()
  resize_picture()
}

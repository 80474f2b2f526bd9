# fractions
This Stet package is for programs that scale recipes, gears or pictures, and need a third times three to equal one. You bring whole numbers, decimal text or floats, and get exact fractions that you can calculate with, round, print, or match to the cups or gear wheels that you have.

Each fraction is in lowest terms, over an integer type that you choose: i8, i16, i32, Int, u8, u16, u32 or u64. An answer that doesn't fit that type is a failure, and never a wrong number.

## Getting started
You need `stet` and a copy of this package. In an empty folder, create a program and add the package to it. If your copy isn't at ../fractions, give its path instead.

```sh
stet new . tool empty
stet add ../fractions local/fractions
```

Replace what's in src/main.stet with this:

```stet
import local/fractions { Fraction }

fn main() {
  third = Fraction(1, 3)  // A Fraction<Int>.
  Console.print("{third.mul(Fraction.whole(3))}")  // 1

  cups = Fraction<Int>.parse("1 3/4").mul(third)
  Console.print("{cups} is {cups.to_decimal(max_places: 50)}")  // 7/12 is 0.58(3)
  Console.print("{cups.round_to(8, :half_up)}")  // 5/8

  Console.print("{Fraction.closest_to_float(3.14159265, 1000)}")  // 355/113
  Console.print("{third.simplest_between(Fraction(1, 2))}")  // 2/5

  small = Fraction<i8>(1, 100)
  _ = small.mul(small) catch problem {
    Console.print("{problem}")  // the answer doesn't fit the integer type
  }
}
```

Then `stet run` prints:

```text
1
7/12 is 0.58(3)
5/8
355/113
2/5
the answer doesn't fit the integer type
```

For a longer program, which scales a recipe, chooses gears and resizes a picture, run `stet run demo/main.stet` in this package's folder.

## The calls
| To | Call |
|-|-|
| Make one | `Fraction(3, 4)`, `Fraction.whole(2)`, or `x.convert<u8>()` from another integer type |
| Read text exactly | `Fraction<T>.parse(text)`, which takes `-3/4`, `1 1/2`, `0.75`, `2.5e-3` and `0.1(6)` |
| Start from a float | `Fraction.closest_to_float(x, max_denominator)`, `Fraction.closest_to_float_within(x, max_numerator, max_denominator)`, or `Fraction<T>.from_float(x)` for its exact binary value |
| Look at one | `numerator`, `denominator`, `sign()`, `is_whole()` |
| Compare | `==`, `is_less_than(other)`, and `compare(other)`, which gives -1, 0 or 1 |
| Calculate | `add`, `sub`, `mul`, `div`, `neg`, `abs`, `reciprocal` |
| Total a list, or multiply it through | `Fraction.total(list)`, `Fraction.product(list)`, as below |
| Round | `round(rule)` to a whole number, `round_to(denominator, rule)`, and `scale(amount, rule)` for a fraction of a whole number |
| Approximate | `closest(max_denominator)` |
| Choose one that can be made | `closest_within(max_numerator, max_denominator)`, `closest_measure(denominators)`, `closest_wheels(teeth)`, as below |
| Find the simplest between two | `a.simplest_between(b)`, or `a.simplest_between(b, :included)` to count the ends |
| Print | `"{x}"`, `to_mixed()`, `to_decimal(max_places)` with its cycle in parentheses, `to_fixed(places, rule)` |
| Get the nearest float | `to_float()` |

A rule is `:floor`, `:ceiling`, `:down` (toward 0), `:up` (away from 0), `:half_up`, `:half_down` or `:half_even`. A call that has no answer fails with a `fractions.Problem`, such as `:overflow` or `:division_by_zero`. A fraction can be the key of a Map, and JSON holds it as text, such as `"3/4"`.

A decimal's cycle can be nearly as long as the denominator is large, which is why `to_decimal` asks for a limit. `parse` has none, and reads a million digits in a tenth or two of a second.

A space between digits marks a mixed number, so take out any that group thousands before you call `parse`. It refuses "1 500/3" and "1 024/768", but "1 500/769" is one and a part.

## Totals and products
Each takes a list of fractions of one type, and gives a fraction of that type. An empty list has a total of 0 and a product of 1.

```stet
import local/fractions { Fraction }

fn main() {
  // A gear train of three stages.
  stages = [Fraction(60, 20), Fraction(45, 30), Fraction(127, 40)]
  Console.print("{Fraction.product(stages)}")  // 1143/80

  flour = [Fraction(9, 4), Fraction(2, 3), Fraction(3, 4), Fraction(1, 2)]
  Console.print("{Fraction.total(flour).to_mixed()}")  // 4 1/6
}
```

Only the answer has to fit, and not the steps on the way, so the order doesn't matter. Over i8, the total of 100, 100 and -100 is 100, where a loop of `add` would overflow.

100,000 lengths in sixteenths take under a hundredth of a second. The hardest lists of that size, whose steps need millions of bits, take about half a second, and about twelve times as long for ten times as many.

## Choosing a fraction that can be made
There are three ways to say which fractions are allowed. Each gives the allowed one that's closest to a target.

```stet
import local/fractions { Fraction }

fn main() {
  // Both terms limited, ignoring the sign.
  pi = Fraction<Int>.parse("3.14159265")
  Console.print("{pi.closest_within(127, 127)}")  // 22/7
  Console.print("{pi.closest_within(127, 127, :at_most)}")  // 113/36
  Console.print("{Fraction<u8>.closest_to_float_within(3.14159, 255, 255)}")  // 245/78

  // Measures at hand: any number of halves, of thirds or of quarters, but not a mix.
  Console.print("{Fraction(17, 10).closest_measure([2, 3, 4])}")  // 5/3
  Console.print("{Fraction(1, 10).closest_measure([2, 3, 4], :at_least)}")  // 1/4

  // Wheels at hand: any one over any other. List a count twice if you have two.
  wheels = Fraction.whole(3).closest_wheels([20, 30, 40, 45, 60, 127])
  Console.print("{wheels.top} and {wheels.bottom}")  // 60 and 20
}
```

The last argument is a side: `:closest`, which is the default, `:at_most` or `:at_least`. Sides go by the number line, so -1/2 is at most -1/3. A float takes no side, since the float 0.1 isn't quite 1/10. A tie goes to the smaller denominator in lowest terms, and then toward 0. Of wheels with the same ratio, you get the smallest.

A limit or a listed number of 0 or less fails with `:not_positive`. If nothing is allowed on that side, as with no measures or fewer than two wheels, the call fails with `:nothing_allowed`.

`closest_wheels` tries every pair. That takes about a hundredth of a second for 1,000 wheels, and a hundred times as long for ten times as many.

## What's proved
The proofs hold for all eight integer types, and for every input, so long as the call doesn't run out of memory.

You'll rely on these the most:
- Every fraction is in lowest terms, so equal fractions have the same numerator and the same positive denominator.
- Comparison and `sign` give the right answer, and never overflow.
- Making a fraction from integers, converting it to another integer type and arithmetic all give the exact answer. They fail only for a division by zero, or when the answer's lowest terms don't fit the type.
- `closest` keeps to the denominator limit, and no fraction within the limit is closer. A tie goes to the smaller denominator, and then toward 0. It never overflows.
- Whatever `"{x}"`, `to_mixed` or `to_decimal` prints, `parse` reads back as the same fraction.
- Every call ends, and none panics.

The other calls are proved too:
- `total` and `product` give the exact answer for any list, in any order. They overflow only if that answer's lowest terms don't fit, however large the steps are. For a list of two, they give what `add` and `mul` do, or fail as those do.
- `round`, `round_to` and `scale` follow the rule that you name, and overflow only if the rounded answer doesn't fit.
- `to_fixed` follows the rule too. It prints exactly the places that you ask for, and a minus sign only if the rounded number is below 0.
- `closest_to_float` chooses as `closest` does, for any finite float, however large or small. It overflows only if that closest fraction doesn't fit.
- `from_float` gives a finite float's exact value, and overflows only if that doesn't fit.
- `closest_within`, `closest_measure` and `closest_wheels` give a fraction that you allowed, on the side that you asked for. No allowed fraction on that side is closer, and ties go as for `closest`. They fail with `:not_positive` exactly when a limit or a listed number is 0 or less, and with `:nothing_allowed` only when that's true.
- Of those three, only `closest_measure` can overflow, and only if the closest doesn't fit. `closest_wheels` gives the counts of two different wheels in your list, and no two there with that ratio are smaller.
- `closest_to_float_within` gives the closest fraction within both limits to any finite float. It overflows only if that's negative and the type is unsigned.
- `simplest_between` gives a fraction that's between the two, and no other there has a smaller denominator or a numerator nearer to 0. It fails only if no fraction of the type is between them.
- `parse` gives the exact value of a fraction, a mixed number or a decimal. It fails only if the text isn't in a form that it takes, divides by zero or has lowest terms that don't fit, and it says which. Those forms are in the table above, and don't include "1½", "1,000", "3/-4" or "1 3/2".
- `to_decimal` prints the exact decimal, and no other decimal for that fraction has fewer places. It fails exactly when every one has more than `max_places`.

## Where the proofs stop
- **Memory and time.** No proof says how long a call takes, or rules out running out of memory, which stops the program. `to_fixed` needs about two bytes for each place, so a billion places take 2 GB. `to_decimal` needs about one for each place that it works out, up to `max_places`, even if it then fails. `parse` needs more for a longer text, and `total` and `product` for a longer list. If a count of places, a text or a list comes from outside, limit it first.
- **What a text or a float means.** The proofs rely on two definitions, which are tested. `meaning`, in core/notation.stet, says which texts are numbers and what each is worth. It's compared with a separate reader, on every short text from a small alphabet. `exact_value`, in core/floats.stet, says what a float is worth by IEEE 754. It's compared with big integers at every exponent.
- **Stet's libraries.** The proofs rely on the claims of `std` and `big`, which are proved separately.

## What's only tested
Tests check each of these, and no proof covers them.
- A value is printed in the usual way, such as "1 1/2" and not "3/2" from `to_mixed`, or "0.5" and not ".5" from `to_decimal`.
- A numerator with a space in its thousands is refused, unless the text is also how a mixed number is written.
- `<` and `sorted` on fractions don't compile, since they would compare the numerators first.
- The order of a list of measures or wheels doesn't matter, and 1,000 wheels take under a second.
- 100,000 lengths in sixteenths are totaled in under half a second.
- `to_float` gives the nearest float, and 0.0 for 0.
- A fraction comes back the same through JSON.
- Each `Problem` prints its own message.

The tests compare with big integers, with continued fractions, with long division by hand, and with trying every fraction.

## Changing the package
fractions.stet has the public calls, each with its claims. They do their work through the modules in core/, whose longer proofs are in core/lemmas/. The top of proved.stet says what backs each rule in NOTES.md. The tests are in tests/, and the scripts that try large inputs and callers' programs are in test/.

Run `stet test` as you work. A change is done when `stet prove --thorough` and `stet test --thorough --scripts` both pass.

// Exact fractions in lowest terms, over an integer type that you choose.

pub module

must not panic
must terminate

part whole

import ./core/allowed { Allowed, is_smallest_pair }
import ./core/exact { Exact, lowest_terms, product_of, total_of }
import ./core/factors { are_coprime }
import ./core/floats
import ./core/lists
import ./core/measures
import ./core/notation { is_decimal_of, is_fixed, meaning, needs_places, place_count, spells }
import ./core/printing
import ./core/ratio { Positive, Ratio }
import ./core/reading
import ./core/rounding { rounded }
import ./core/limited { Limits }
import ./core/simplest
import ./core/wheels

// Why a call has no answer.
pub type Problem =
  | division_by_zero
  | overflow         // The exact answer, in lowest terms, doesn't fit the integer type.
  | not_positive     // A limit, a denominator or a count of teeth is 0 or less.
  | nothing_between  // The two ends are equal, and were left out.
  | not_finite       // A float is an infinity or a NaN.
  | too_many_places  // A decimal is longer than the caller allowed.
  | malformed        // A text isn't a fraction, a mixed number or a decimal.
  | nothing_allowed  // No fraction that the caller allowed is on the side that they asked for.

Problem is Shown {
  fn text(self) -> Text {
    match self {
      :division_by_zero => "division by zero"
      :overflow => "the answer doesn't fit the integer type"
      :not_positive => "each limit, denominator or count of teeth has to be at least 1"
      :nothing_between => "there is no fraction between two equal ones"
      :not_finite => "the float is an infinity or not a number"
      :too_many_places => "the decimal has more places than max_places allows"
      :malformed => "the text isn't a number such as 3/4, 1 1/2, 0.75 or 0.1(6)"
      :nothing_allowed => "no fraction is allowed on the side that was asked for"
    }
  }
}

// A fraction in lowest terms, with its sign in the numerator. Zero is 0/1. Each value has just one
// form, so `==` compares values, and a fraction can be the key of a Map.
//
// Arithmetic is exact. It fails with :overflow only if the answer itself doesn't fit in T, however
// large the steps on the way to it are.
pub type Fraction<T: Whole> { pub readonly numerator: T, pub readonly denominator: T }
  claim @denominator.wide() > 0 and are_coprime(@numerator.wide(), @denominator.wide())

Fraction is Equal

// Prints as "-3/4", or as "2" if it's a whole number.
Fraction<T> is Shown {
  fn text(self) -> Text {
    if @is_whole() { "{@numerator}" } else { "{@numerator}/{@denominator}" }
  }
}

// JSON and the other formats write a fraction as that text.
pub Fraction<T> is FromText {
  fn read(text: Str) -> Fraction<T>? {
    claim if meaning(text) is some(written)
        and written.denominator != 0
        and fits<T>(written.reduced()) {
      result is some(x) and x.exact() == written.reduced()
    } else {
      result is none
    }

    Fraction<T>.parse(text) catch _ { none }
  }
}

// Returns numerator / denominator in lowest terms. It can only overflow when a negative denominator
// gives up its sign, as in 1 / -128 for an i8.
pub fn Fraction.new(numerator: T, denominator: T) -> Fraction<T> fails Problem {
  spec answer = lowest_terms(numerator.wide(), denominator.wide())

  claim if denominator.wide() == 0 {
    fails :division_by_zero
  } else if fits<T>(answer) {
    succeeds and result.exact() == answer
  } else {
    fails :overflow
  }

  if denominator.wide() == 0 { fail :division_by_zero }
  narrow<T>(ratio.reduce(numerator.wide(), denominator.wide()))
}

pub fn Fraction.whole(number: T) -> Fraction<T> {
  claim result.numerator == number and result.is_whole()

  proof exact.whole_is_in_lowest_terms(number.wide())
  Fraction { numerator: number, denominator: T.narrow(1) }
}

pub fn Fraction.is_whole(self) -> Bool { @denominator.wide() == 1 }

// Returns the same fraction over another integer type.
pub fn Fraction.convert<T, U: Whole>(self) -> Fraction<U> fails Problem {
  claim if fits<U>(@exact()) { succeeds and result.exact() == @exact() } else { fails :overflow }

  narrow<U>(@ratio())
}

// Returns -1, 0 or 1, as the fraction is negative, zero or positive.
pub fn Fraction.sign(self) -> Int {
  spec zero = Exact { numerator: 0, denominator: 1 }

  claim result == if @exact().is_below(zero) { -1 } else if zero.is_below(@exact()) { 1 } else { 0 }

  Int(@numerator.wide().sign())
}

// Returns -1, 0 or 1, as this fraction is less than, equal to or greater than the other.
pub fn Fraction.compare(self, other: Fraction<T>) -> Int {
  claim -1 <= result <= 1
  claim (result < 0) == @exact().is_below(other.exact())
  claim (result > 0) == other.exact().is_below(@exact())

  @ratio().compare(other.ratio())
}

// A fraction has no `<`, since that would compare the numerators first. To sort a list, write
// `list.sort_with((a, b) => a.is_less_than(b))`.
pub fn Fraction.is_less_than(self, other: Fraction<T>) -> Bool {
  claim result == @exact().is_below(other.exact())

  @compare(other) < 0
}

pub fn Fraction.add(self, other: Fraction<T>) -> Fraction<T> fails Problem {
  spec answer = @exact().plus(other.exact())

  claim if fits<T>(answer) { succeeds and result.exact() == answer } else { fails :overflow }

  narrow<T>(@ratio().add(other.ratio()) else fail :overflow)
}

pub fn Fraction.sub(self, other: Fraction<T>) -> Fraction<T> fails Problem {
  spec answer = @exact().plus(other.exact().negated())

  claim if fits<T>(answer) { succeeds and result.exact() == answer } else { fails :overflow }

  narrow<T>(@ratio().add(other.ratio().negated()) else fail :overflow)
}

pub fn Fraction.mul(self, other: Fraction<T>) -> Fraction<T> fails Problem {
  spec answer = @exact().times(other.exact())

  claim if fits<T>(answer) { succeeds and result.exact() == answer } else { fails :overflow }

  narrow<T>(@ratio().mul(other.ratio()) else fail :overflow)
}

pub fn Fraction.div(self, other: Fraction<T>) -> Fraction<T> fails Problem {
  spec answer = @exact().times(other.exact().reciprocal())

  claim if other.exact().numerator == 0 {
    fails :division_by_zero
  } else if fits<T>(answer) {
    succeeds and result.exact() == answer
  } else {
    fails :overflow
  }

  divisor = other.ratio()
  if divisor.numerator == 0 { fail :division_by_zero }
  narrow<T>(@ratio().mul(divisor.reciprocal()) else fail :overflow)
}

pub fn Fraction.neg(self) -> Fraction<T> fails Problem {
  spec answer = @exact().negated()

  claim if fits<T>(answer) { succeeds and result.exact() == answer } else { fails :overflow }

  narrow<T>(@ratio().negated())
}

pub fn Fraction.abs(self) -> Fraction<T> fails Problem {
  spec answer = if @exact().numerator < 0 { @exact().negated() } else { @exact() }

  claim if fits<T>(answer) { succeeds and result.exact() == answer } else { fails :overflow }

  if @sign() < 0 { @neg() } else { self }
}

pub fn Fraction.reciprocal(self) -> Fraction<T> fails Problem {
  spec answer = @exact().reciprocal()

  claim if @exact().numerator == 0 {
    fails :division_by_zero
  } else if fits<T>(answer) {
    succeeds and result.exact() == answer
  } else {
    fails :overflow
  }

  divisor = @ratio()
  if divisor.numerator == 0 { fail :division_by_zero }
  narrow<T>(divisor.reciprocal())
}

// Returns the sum of the list, which is 0 if it's empty. Only that has to fit, and not the sums on
// the way to it, so the order doesn't matter.
pub fn Fraction.total(list: [Fraction<T>]) -> Fraction<T> fails Problem {
  spec answer = total_of(exact_each(list))

  claim if fits<T>(answer) { succeeds and result.exact() == answer } else { fails :overflow }

  narrow<T>(lists.combine(ratios(list), :add) else fail :overflow)
}

// Returns all of the list multiplied together, which is 1 if it's empty. As with `total`, only the
// answer has to fit.
pub fn Fraction.product(list: [Fraction<T>]) -> Fraction<T> fails Problem {
  spec answer = product_of(exact_each(list))

  claim if fits<T>(answer) { succeeds and result.exact() == answer } else { fails :overflow }

  narrow<T>(lists.combine(ratios(list), :mul) else fail :overflow)
}

// Rounds to a whole number. The rules are :floor, :ceiling, :down (toward 0), :up (away from 0),
// and for the nearest, :half_up, :half_down and :half_even.
pub fn Fraction.round(self, rule: Round) -> T {
  claim result.wide() == rounded(@exact().numerator, @exact().denominator, rule)

  T.narrow(rounding.round(@ratio(), rule))
}

// Returns this fraction of an amount, such as 9/16 of a picture's width, rounded to a whole number.
// Only that number has to fit.
pub fn Fraction.scale(self, amount: T, rule: Round) -> T fails Problem {
  spec answer = rounded(@exact().numerator * amount.wide(), @exact().denominator, rule)

  claim if T.lowest <= answer <= T.highest {
    succeeds and result.wide() == answer
  } else {
    fails :overflow
  }

  scaled = rounding.scale(@ratio(), amount.wide(), rule) else fail :overflow
  if not holds<T>(scaled) { fail :overflow }
  T.narrow(scaled)
}

// Rounds to a multiple of 1/denominator, such as to eighths of a cup.
pub fn Fraction.round_to(self, denominator: T, rule: Round) -> Fraction<T> fails Problem {
  spec count = rounded(@exact().numerator * denominator.wide(), @exact().denominator, rule)
  spec answer = lowest_terms(count, denominator.wide())

  claim if denominator.wide() <= 0 {
    fails :not_positive
  } else if fits<T>(answer) {
    succeeds and result.exact() == answer
  } else {
    fails :overflow
  }

  narrow<T>(rounding.round_to(@ratio(), positive(denominator), rule) else fail :overflow)
}

// Returns the closest fraction whose denominator is at most max_denominator. Of two that are
// equally close, it's the one with the smaller denominator, or else the one nearer to 0. It never
// overflows.
pub fn Fraction.closest(self, max_denominator: T) -> Fraction<T> fails Problem {
  spec limit = max_denominator.wide()

  claim if limit > 0 {
    succeeds and result.exact().is_closest(@exact(), limit)
  } else {
    fails :not_positive
  }

  limits = Limits { top: none, bottom: positive(max_denominator) }
  target = @ratio()
  found = limited.closest(target.numerator, target.denominator, limits, :closest) else never
  proof allowed.best_is_closest(found.exact(), @exact(), limits.bottom)
  narrow<T>(found)
}

// Where an answer may be, on the number line: on either side of the target, no higher or no lower.
// So -1/2 is at most -1/3.
pub type Side = closest | at_most | at_least

// Returns the closest fraction on that side whose lowest terms keep to both limits, ignoring its
// sign. A tie goes as it does for `closest`. It never overflows.
pub fn Fraction.closest_within(
  self,
  max_numerator: T,
  max_denominator: T,
  side: Side = :closest,
) -> Fraction<T> fails Problem {
  spec way = Allowed.terms(max_numerator.wide(), max_denominator.wide())

  claim if max_numerator.wide() <= 0 or max_denominator.wide() <= 0 {
    fails :not_positive
  } else if succeeds {
    way.is_best(result.exact(), side, @exact())
  } else {
    fails :nothing_allowed and way.has_none_on(side, @exact())
  }

  limits = Limits { top: positive(max_numerator), bottom: positive(max_denominator) }
  target = @ratio()
  found = limited.closest(target.numerator, target.denominator, limits, side)
  narrow<T>(found else fail :nothing_allowed)
}

// Returns the closest fraction on that side that's a whole multiple of one measure. Each is given
// by its denominator, so [2, 3, 4] allows halves, thirds and quarters, but not 7/12. If its lowest
// terms don't fit, this fails with :overflow, and doesn't settle for a fraction that's further
// away.
pub fn Fraction.closest_measure(self, denominators: [T], side: Side = :closest) -> Fraction<T>
    fails Problem {
  spec way = Allowed.measures(widened(denominators))

  claim if denominators.any(denominator => denominator.wide() <= 0) {
    fails :not_positive
  } else if denominators.is_empty() {
    fails :nothing_allowed
  } else if succeeds {
    way.is_best(result.exact(), side, @exact())
  } else {
    fails :overflow and any best: Exact { way.is_best(best, side, @exact()) and not fits<T>(best) }
  }

  at_hand = all_positive(denominators)
  if at_hand.is_empty() { fail :nothing_allowed }
  narrow<T>(measures.closest(@ratio(), at_hand, side) else fail :overflow)
}

// Two counts of teeth, as they were listed. Their ratio is `Fraction(top, bottom)`.
pub data Wheels<T: Whole> { top: T, bottom: T }

// Returns the two wheels whose ratio is the closest on that side, and of pairs with that ratio, the
// smallest. A count serves as both only if it's listed twice. It never overflows. It tries every
// pair, so the time grows with the square of the list's size.
pub fn Fraction.closest_wheels(self, teeth: [T], side: Side = :closest) -> Wheels<T> fails Problem {
  spec way = Allowed.wheels(widened(teeth))

  claim if teeth.any(count => count.wide() <= 0) {
    fails :not_positive
  } else if succeeds {
    way.is_best(lowest_terms(result.top.wide(), result.bottom.wide()), side, @exact())
      and is_smallest_pair(widened(teeth), result.top.wide(), result.bottom.wide())
  } else {
    fails :nothing_allowed and way.has_none_on(side, @exact())
  }

  pair = wheels.closest(@ratio(), all_positive(teeth), side) else fail :nothing_allowed
  Wheels { top: T.narrow(pair.top), bottom: T.narrow(pair.bottom) }
}

// Whether two fractions count as being between themselves.
pub type Ends = excluded | included

// Returns the simplest fraction between this one and the other, in either order. No other there has
// a smaller denominator, or a numerator that's nearer to 0. If the ends are included it can't fail.
pub fn Fraction.simplest_between(self, other: Fraction<T>, ends: Ends = :excluded) -> Fraction<T>
    fails Problem {
  spec a = @exact()
  spec b = other.exact()

  claim if succeeds { result.exact().is_between(a, b, ends) }
  claim every x: Exact {
    if x.is_between(a, b, ends) {
      if succeeds { result.exact().is_as_simple_as(x) } else { fails :overflow and not fits<T>(x) }
    }
  }

  claim if ends == :included {
    succeeds
  } else if a.has_value(b.numerator, b.denominator) {
    fails :nothing_between
  } else {
    succeeds or fails :overflow
  }

  order = @compare(other)
  if order == 0 and ends == :excluded { fail :nothing_between }
  (low, high) = if order <= 0 { (self, other) } else { (other, self) }

  // The search's claims put the ends in order, and those above don't.
  proof simplest.between_is_inside(low.exact(), high.exact(), ends)
  narrow<T>(simplest.between(low.ratio(), high.ratio(), ends) else fail :overflow)
}

// Returns the float's exact value, so 0.1 gives 3602879701896397/36028797018963968. For 1/10, use
// `closest_to_float`.
pub fn Fraction.from_float(x: F64) -> Fraction<T> fails Problem {
  spec value = floats.exact_value(x)
  spec answer = lowest_terms(value.numerator, value.denominator)

  claim if not x.is_finite() {
    fails :not_finite
  } else if fits<T>(answer) {
    succeeds and result.exact() == answer
  } else {
    fails :overflow
  }

  if not x.is_finite() { fail :not_finite }
  narrow<T>(floats.exactly(x) else fail :overflow)
}

// Returns the closest fraction to the float's exact value, as `closest` does. If its numerator
// doesn't fit, this fails with :overflow, and doesn't settle for a fraction that's further away.
pub fn Fraction.closest_to_float(x: F64, max_denominator: T) -> Fraction<T> fails Problem {
  spec value = floats.exact_value(x)
  spec largest = max_denominator.wide()

  claim if largest <= 0 {
    fails :not_positive
  } else if not x.is_finite() {
    fails :not_finite
  } else if succeeds {
    result.exact().is_closest(value, largest)
  } else {
    fails :overflow and every best: Exact {
      if best.is_closest(value, largest) { not fits<T>(best) }
    }
  }

  limits = Limits { top: none, bottom: positive(max_denominator) }
  if not x.is_finite() { fail :not_finite }
  found = floats.closest(x, limits) else fail :overflow

  // Since only one fraction is the closest, no answer fits unless the one that's found does.
  proof {
    allowed.best_is_closest(found.exact(), value, largest)
    exact.only_one_is_closest(found.exact(), value, largest)
  }

  narrow<T>(found)
}

// Returns the closest fraction to the float's exact value, as `closest_within` does. It takes no
// side, since the float 0.1 isn't quite 1/10. It overflows only if that fraction is negative and T
// is unsigned.
pub fn Fraction.closest_to_float_within(x: F64, max_numerator: T, max_denominator: T) -> Fraction<T>
    fails Problem {
  spec way = Allowed.terms(max_numerator.wide(), max_denominator.wide())
  spec value = floats.exact_value(x)

  claim if max_numerator.wide() <= 0 or max_denominator.wide() <= 0 {
    fails :not_positive
  } else if not x.is_finite() {
    fails :not_finite
  } else if succeeds {
    way.is_best(result.exact(), :closest, value)
  } else {
    fails :overflow
      and T.lowest == 0
      and any best: Exact { way.is_best(best, :closest, value) and best.numerator < 0 }
  }

  limits = Limits { top: positive(max_numerator), bottom: positive(max_denominator) }
  if not x.is_finite() { fail :not_finite }
  narrow<T>(floats.closest(x, limits) else never)
}

// Returns the nearest float, with a tie going to the even one.
pub fn Fraction.to_float(self) -> F64 { floats.nearest_float(@ratio()) }

// Reads a fraction ("-3/4"), a mixed number ("1 1/2") or a decimal ("0.75", "2.5e-3" or "0.1(6)")
// exactly. The text can be of any length, so long as its lowest terms fit.
pub fn Fraction.parse(text: Str) -> Fraction<T> fails Problem {
  claim if meaning(text) is some(written) {
    if written.denominator == 0 {
      fails :division_by_zero
    } else if fits<T>(written.reduced()) {
      succeeds and result.exact() == written.reduced()
    } else {
      fails :overflow
    }
  } else {
    fails :malformed
  }

  narrow<T>(reading.read(text))
}

// Returns the exact decimal, with the digits that repeat in parentheses, so 1/6 is "0.1(6)". There
// can be nearly as many of those as the denominator, so it fails if there would be more than
// max_places digits after the point.
pub fn Fraction.to_decimal(self, max_places: Size) -> Text fails Problem {
  claim if succeeds {
    is_decimal_of(result, @exact())
      and place_count(result) <= max_places
      and needs_places(@exact(), place_count(result))
  } else {
    fails :too_many_places and needs_places(@exact(), max_places + 1)
  }

  printing.repeating(@ratio(), max_places) else fail :too_many_places
}

// Returns a decimal that's rounded to this many places. One that rounds to 0 has no minus sign.
// Each place takes memory, so limit a number of places that comes from outside.
pub fn Fraction.to_fixed(self, places: Size, rule: Round) -> Text {
  spec units = rounded(@exact().numerator * pow10(places), @exact().denominator, rule)

  claim is_fixed(result, units, places)

  printing.fixed(@ratio(), places, rule)
}

// Returns the whole part and then the rest, as in "1 1/2" or "-2 3/4".
pub fn Fraction.to_mixed(self) -> Text {
  claim spells(result, @exact())

  printing.mixed(@ratio())
}

fn positive<T: Whole>(number: T) -> Positive fails Problem {
  claim if number.wide() > 0 { succeeds and result == number.wide() } else { fails :not_positive }

  if number.wide() <= 0 { fail :not_positive }
  number.wide()
}

fn all_positive<T: Whole>(numbers: [T]) -> List<Positive> fails Problem {
  claim if numbers.any(number => number.wide() <= 0) {
    fails :not_positive
  } else {
    succeeds and result == widened(numbers)
  }

  numbers.map(number => positive(number))
}

fn Fraction.ratio(self) -> Ratio {
  claim result.exact() == @exact()

  Ratio(@numerator.wide(), @denominator.wide())
}

fn ratios<T: Whole>(list: [Fraction<T>]) -> List<Ratio> {
  claim result.map(x => x.exact()) == exact_each(list)

  list.map(x => x.ratio())
}

fn narrow<T: Whole>(answer: Ratio) -> Fraction<T> fails Problem {
  spec terms = answer.exact()

  claim if fits<T>(terms) { succeeds and result.exact() == terms } else { fails :overflow }

  if not holds<T>(answer.numerator) or not holds<T>(answer.denominator) { fail :overflow }
  Fraction { numerator: T.narrow(answer.numerator), denominator: T.narrow(answer.denominator) }
}

// The claims above are written in terms of these four.

internal spec fn Fraction.exact(self) -> Exact {
  Exact { numerator: @numerator.wide(), denominator: @denominator.wide() }
}

internal spec fn exact_each<T: Whole>(list: [Fraction<T>]) -> [Exact] { list.map(x => x.exact()) }

internal spec fn fits<T: Whole>(terms: Exact) -> Bool {
  T.lowest <= terms.numerator <= T.highest and T.lowest <= terms.denominator <= T.highest
}

internal spec fn widened<T: Whole>(numbers: [T]) -> [Int] {
  numbers.map(number => Int(number.wide()))
}

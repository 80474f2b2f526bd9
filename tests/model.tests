// A slow, plain fraction of big integers, which shares no code with the package. It's never reduced
// and never overflows.

import big { Integer }
import fractions { Fraction, Problem, Side, Whole }
import ./ranges { Ranged }

pub data Model { top: Integer, bottom: Integer }

pub fn integer<T: Whole>(number: T) -> Integer {
  Integer.parse_decimal("{number}") else panic("an integer prints as its digits")
}

pub fn of<T: Whole>(fraction: Fraction<T>) -> Model {
  Model { top: integer(fraction.numerator), bottom: integer(fraction.denominator) }
}

pub fn Model.sub(self, other: Model) -> Model {
  Model {
    top: @top.mul(other.bottom).sub(other.top.mul(@bottom)),
    bottom: @bottom.mul(other.bottom),
  }
}

pub fn Model.neg(self) -> Model { Model { top: @top.neg(), bottom: @bottom } }
pub fn Model.abs(self) -> Model { Model { top: @top.abs(), bottom: @bottom.abs() } }
pub fn Model.add(self, other: Model) -> Model { @sub(other.neg()) }
pub fn Model.flipped(self) -> Model { Model { top: @bottom, bottom: @top } }

pub fn Model.mul(self, other: Model) -> Model {
  Model { top: @top.mul(other.top), bottom: @bottom.mul(other.bottom) }
}

pub fn Model.sign(self) -> Int { @top.sign() * @bottom.sign() }
pub fn Model.compare(self, other: Model) -> Int { @sub(other).sign() }

// The closest fraction within the limit is the last convergent of the continued fraction that's
// within it, or else the furthest step that fits toward the next. A tie goes to the convergent,
// which is the simpler of the two.
pub fn Model.closest(self, limit: Integer) -> Model {
  if @sign() < 0 { return @abs().closest_positive(limit).neg() }
  @closest_positive(limit)
}

fn Model.closest_positive(self, limit: Integer) -> Model {
  var earlier = Model { top: integer(0), bottom: integer(1) }
  var latest = earlier.flipped(), rest = copy self
  while rest.top.div_rem_floor(rest.bottom) is some(division) {
    next = earlier.toward(latest, division.quotient)
    if next.bottom.compare(limit) > 0 {
      steps = limit.sub(earlier.bottom).div_rounded(latest.bottom, :floor) else never
      partway = earlier.toward(latest, steps)
      return if @sub(partway).abs().compare(@sub(latest).abs()) < 0 { partway } else { latest }
    }

    earlier = replace(edit latest, next)
    rest = Model { top: rest.bottom, bottom: division.remainder }
  }

  latest
}

fn Model.toward(self, other: Model, steps: Integer) -> Model {
  Model { top: @top.add(other.top.mul(steps)), bottom: @bottom.add(other.bottom.mul(steps)) }
}

// The closest of the candidates on that side. A tie goes to the smaller denominator in lowest
// terms, then toward 0, and then to the first.
pub fn Model.best_of(self, candidates: [Model], side: Side) -> Size? {
  var best: Size? = none
  for at, candidate in candidates {
    order = candidate.compare(self)
    if (side == :at_most and order > 0) or (side == :at_least and order < 0) { continue }
    if best is some(earlier) and not @prefers(candidate, candidates[earlier]) { continue }
    best = at
  }

  best
}

fn Model.prefers(self, a: Model, b: Model) -> Bool {
  by_distance = @sub(a).abs().compare(@sub(b).abs())
  if by_distance != 0 { return by_distance < 0 }
  by_denominator = a.lowest_denominator().compare(b.lowest_denominator())
  if by_denominator != 0 { return by_denominator < 0 }
  a.abs().compare(b.abs()) < 0
}

fn Model.lowest_denominator(self) -> Integer {
  @bottom.abs().div_rounded(@top.magnitude.gcd(@bottom.magnitude).to_integer(), :down) else never
}

// What the package should answer, if these are the only fractions that could be the closest.
pub fn Model.choice<T: Ranged>(self, candidates: [Model], side: Side) -> Text {
  candidates[@best_of(candidates, side) else return "nothing_allowed"].outcome<T>()
}

// The convergents of the continued fraction that are within both limits, and the furthest step that
// fits toward the next. The closest on each side is among them.
pub fn Model.candidates_within(self, max_top: Integer, max_bottom: Integer) -> List<Model> {
  if @sign() < 0 {
    return @abs().candidates_within(max_top, max_bottom).map(x => x.neg())
  }

  var earlier = Model { top: integer(0), bottom: integer(1) }
  var latest = earlier.flipped(), rest = copy self
  while rest.top.div_rem_floor(rest.bottom) is some(division) {
    var steps = copy division.quotient
    for room in [
      max_top.sub(earlier.top).div_rounded(latest.top, :floor),
      max_bottom.sub(earlier.bottom).div_rounded(latest.bottom, :floor),
    ] {
      if room is some(most) and most.compare(steps) < 0 { steps = most }
    }

    next = earlier.toward(latest, steps)
    earlier = replace(edit latest, next)
    if steps != division.quotient { break }
    rest = Model { top: rest.bottom, bottom: division.remainder }
  }

  [earlier, latest].filter(x => not x.bottom.is_zero())
}

// What the package should answer over T: the lowest terms, or the name of a problem.
pub fn Model.outcome<T: Ranged>(self) -> Text {
  common = @top.magnitude.gcd(@bottom.magnitude).to_integer().mul_int(@bottom.sign())
  top = @top.div_rounded(common, :down) else return "division_by_zero"
  bottom = @bottom.div_rounded(common, :down) else return "division_by_zero"
  fit = [top, bottom].all(term => term.to_i128() is some(n) and T.low <= n <= T.high)
  if fit { "{top}/{bottom}" } else { "overflow" }
}

// What the package did answer, in the same form.
pub fn outcome<T: Whole>(call: fn() -> Fraction<T> fails Problem) -> Text {
  answer = call() catch problem { return problem.name }
  "{answer.numerator}/{answer.denominator}"
}

// Every fraction that can be made from two of these numbers.
pub fn fractions_of<T: Whole>(numbers: [T]) -> List<Fraction<T>> {
  var found = Set<Fraction<T>>()
  for numerator in numbers {
    for denominator in numbers {
      found.add(Fraction(numerator, denominator) catch _ { continue })
    }
  }

  found.keys()
}

// Those of the numbers that can be a limit, a measure or a count of teeth.
pub fn positives<T: Whole>(numbers: [T]) -> List<T> {
  numbers.filter(number => integer(number).sign() > 0)
}

// The ends of each range, and numbers near them that share large factors.
pub const edges_of_i8: [i8] = [-128, -127, -6, -1, 0, 2, 3, 64, 126, 127]

pub const edges_of_int: [Int] = [
  -0x8000_0000_0000_0000, -3, 0, 1, 2, 0xffff_ffff, 0x4000_0000_0000_0000, 0x7fff_ffff_ffff_fffe,
  0x7fff_ffff_ffff_ffff,
]

pub const edges_of_u64: [u64] = [
  0, 1, 2, 4, 0x1_0000_0001, 0x8000_0000_0000_0000, 0x8000_0000_0000_0001, 0xffff_ffff_ffff_fffe,
  0xffff_ffff_ffff_ffff,
]

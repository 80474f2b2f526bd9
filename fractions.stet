// Exact fractions in lowest terms, over an integer type that you choose.

pub module

part whole

import ./core/ratio { Ratio }

// Why a call has no answer.
pub type Problem =
  | division_by_zero
  | overflow  // The exact answer, in lowest terms, doesn't fit the integer type.

Problem is Shown {
  fn text(self) -> Text {
    match self {
      :division_by_zero => "division by zero"
      :overflow => "the answer doesn't fit the integer type"
    }
  }
}

// A fraction in lowest terms, with its sign in the numerator. Zero is 0/1. Each value has just one
// form, so `==` compares values, and a fraction can be the key of a Map.
pub type Fraction<T: Whole> { pub readonly numerator: T, pub readonly denominator: T }

Fraction is Equal

// Prints as "-3/4", or as "2" if it's a whole number.
Fraction<T> is Shown {
  fn text(self) -> Text {
    if @is_whole() { "{@numerator}" } else { "{@numerator}/{@denominator}" }
  }
}

// Returns numerator / denominator in lowest terms. It can only overflow when a negative denominator
// gives up its sign, as in 1 / -128 for an i8.
pub fn Fraction.new(numerator: T, denominator: T) -> Fraction<T> fails Problem {
  if denominator.wide() == 0 { fail :division_by_zero }
  narrow<T>(ratio.reduce(numerator.wide(), denominator.wide()))
}

pub fn Fraction.whole(number: T) -> Fraction<T> {
  Fraction { numerator: number, denominator: T.narrow(1) }
}

pub fn Fraction.is_whole(self) -> Bool { @denominator.wide() == 1 }

// Returns the same fraction over another integer type.
pub fn Fraction.convert<T, U: Whole>(self) -> Fraction<U> fails Problem { narrow<U>(@ratio()) }

fn Fraction.ratio(self) -> Ratio {
  Ratio { numerator: @numerator.wide(), denominator: @denominator.wide() }
}

fn narrow<T: Whole>(answer: Ratio) -> Fraction<T> fails Problem {
  if not holds<T>(answer.numerator) or not holds<T>(answer.denominator) { fail :overflow }
  Fraction { numerator: T.narrow(answer.numerator), denominator: T.narrow(answer.denominator) }
}

// Proofs that make the real calls, one after another, as a user's program would. They're private,
// so that they're proved for the eight types that `use_every_type` gives them, since the trait
// doesn't say how an integer prints.

part of proved

// Rule 4: an answer is on the side that was asked for, as the real comparison judges it.

fn picture_stays_in_its_frame<T: Whole>(frame: Fraction<T>, limit: T) -> Bool fails Problem {
  claim if succeeds { result }
  claim if frame.sign() >= 0 and limit.wide() > 0 { succeeds }

  not frame.is_less_than(frame.closest_within(limit, limit, :at_most))
}

fn salt_is_never_left_out<T: Whole>(salt: Fraction<T>, spoons: [T]) -> Fraction<T> fails Problem {
  claim if succeeds and salt.sign() > 0 { result.sign() > 0 }

  salt.closest_measure(spoons, :at_least)
}

// Rule 7: what's printed reads back.

fn text_reads_back<T: Whole>(x: Fraction<T>) -> Fraction<T> fails Problem {
  claim succeeds and result.exact() == x.exact()

  proof notation.terms_spell_it(x.exact())
  read_back("{x}", x)
}

fn mixed_number_reads_back<T: Whole>(x: Fraction<T>) -> Fraction<T> fails Problem {
  claim succeeds and result.exact() == x.exact()

  read_back(x.to_mixed(), x)
}

fn decimal_reads_back<T: Whole>(x: Fraction<T>, max_places: Size) -> Fraction<T> fails Problem {
  claim if succeeds { result.exact() == x.exact() } else { fails :too_many_places }

  read_back(x.to_decimal(max_places), x)
}

fn read_back<T: Whole>(text: Str, x: Fraction<T>) -> Fraction<T> fails Problem {
  proved require spells(text, x.exact())
  claim succeeds and result.exact() == x.exact()

  proof if meaning(text) is some(written) {
    exact.found_lowest_terms(x.exact(), written.numerator, written.denominator)
  }

  Fraction<T>.parse(text)
}

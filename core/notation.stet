// What a text means as a number, for the claims about reading and printing. None of it is compiled.

part lemmas/notation

import ./exact { Exact }

// The terms are as they were written, so they aren't reduced, and the denominator may be 0. It's
// none if the text isn't a number.
pub spec fn meaning(text: [u8]) -> Exact? {
  opaque

  (is_negative, unsigned) = split_sign(text.trim())
  (before, after) = unsigned.cut('/')
  size = try (if after is some(bottom) { slashed(before, bottom) } else { scientific(before) })
  signed(is_negative, size)
}

pub spec fn split_sign(text: [u8]) -> (Bool, [u8]) {
  has_sign = text.size > 0 and text[0] is '-' | '+'
  if has_sign { (text[0] == '-', text[1..]) } else { (false, text) }
}

pub spec fn are_digits(text: [u8]) -> Bool {
  every c in text { '0' <= c <= '9' }
}

pub spec fn number(text: [u8]) -> Int? {
  if text.size > 0 and are_digits(text) { value_of_digits(text, 10) } else { none }
}

// The two sides of "3/4" or "1 3/4".
pub spec fn slashed(before: [u8], after: [u8]) -> Exact? {
  opaque

  bottom = try number(after.trim())
  (first, second) = before.trim_end_chars(whitespace).cut(' ')
  whole = try number(first)
  part_text = second else return Exact { numerator: whole, denominator: bottom }
  part = try number(part_text.trim())
  if bottom > 0 and (part >= bottom or is_padded_to_thousands(part_text.trim())) { return none }
  Exact { numerator: whole * bottom + part, denominator: bottom }
}

// As the last digits of "1 024" are.
spec fn is_padded_to_thousands(digits: [u8]) -> Bool { digits.size == 3 and digits[0] == '0' }

const whitespace = ascii_set(" \t\n\r\u{c}")

// A decimal that may have an exponent, as in "2.5e-3".
pub spec fn scientific(text: [u8]) -> Exact? {
  opaque

  (mantissa, exponent) = if text.has('E') { text.cut('E') } else { text.cut('e') }
  x = try pointed(mantissa)
  if exponent is some(power) { with_exponent(x, power) } else { x }
}

pub spec fn with_exponent(x: Exact, exponent: [u8]) -> Exact? {
  (is_negative, digits) = split_sign(exponent)
  scale = pow10(try number(digits))
  if is_negative {
    Exact { numerator: x.numerator, denominator: x.denominator * scale }
  } else {
    Exact { numerator: x.numerator * scale, denominator: x.denominator }
  }
}

// "12", "1.25", ".5" or "0.1(6)".
pub spec fn pointed(text: [u8]) -> Exact? {
  opaque

  (whole, after_point) = text.cut('.')
  (places, in_parentheses) = (after_point else []).cut('(')
  if not are_digits(whole) or not are_digits(places) { return none }

  x = ending(whole, places)
  rest = in_parentheses else return if whole.size + places.size > 0 { x } else { none }
  if not rest.ends_with(")") or number(rest[..rest.size - 1]) is none { return none }
  with_cycle(x, rest[..rest.size - 1])
}

// A decimal that ends after these places.
pub spec fn ending(whole: [u8], places: [u8]) -> Exact {
  Exact { numerator: value_of_digits(whole + places, 10), denominator: pow10(places.size) }
}

// Follows a decimal's last place with a cycle, which stands for itself over as many nines.
pub spec fn with_cycle(x: Exact, cycle: [u8]) -> Exact {
  nines = pow10(cycle.size) - 1
  Exact {
    numerator: x.numerator * nines + value_of_digits(cycle, 10),
    denominator: x.denominator * nines,
  }
}

// Whether the text stands for exactly this fraction.
pub spec fn spells(text: [u8], x: Exact) -> Bool {
  meaning(text) is some(written)
    and written.denominator > 0
    and x.has_value(written.numerator, written.denominator)
}

// Whether the text is this fraction as a decimal, with no slash, exponent or whitespace.
pub spec fn is_decimal_of(text: [u8], x: Exact) -> Bool {
  spells(text, x) and every c in text { c is '0'..='9' | '-' | '.' | '(' | ')' }
}

// How many digits a decimal has after its point, counting those in its cycle.
pub spec fn place_count(text: [u8]) -> Int {
  after_point = text.cut('.').1 else []
  if after_point.has('(') { after_point.size - "()".size } else { after_point.size }
}

// Whether every way to write the fraction as a decimal has at least this many places.
pub spec fn needs_places(x: Exact, count: Int) -> Bool {
  every text: Text {
    if is_decimal_of(text, x) { place_count(text) >= count }
  }
}

pub spec fn sign_text(is_negative: Bool) -> [u8] {
  if is_negative { "-" } else { "" }
}

pub spec fn signed(is_negative: Bool, size: Exact) -> Exact {
  if is_negative { size.negated() } else { size }
}

// Whether the text is so many units of its last place, with just this many digits after the point.
pub spec fn is_fixed(text: [u8], units: Int, places: Int) -> Bool {
  after_point = text.cut('.').1 else []
  meaning(text) == some(Exact { numerator: units, denominator: pow10(places) })
    and are_digits(after_point)
    and after_point.size == places
    and text.starts_with("-") == (units < 0)
}

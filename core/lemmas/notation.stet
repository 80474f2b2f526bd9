// What digits add up to, and what each form that's printed means.

part of notation

pub proof fn digits_join(a: [u8], b: [u8]) {
  decreases b.size

  claim value_of_digits(a + b, 10)
    == value_of_digits(a, 10) * pow10(b.size) + value_of_digits(b, 10)

  if b.size > 0 { digits_join(a, b[..b.size - 1]) }
}

pub proof fn digits_are_below_a_power(digits: [u8]) {
  require are_digits(digits)
  decreases digits.size

  claim value_of_digits(digits, 10) < pow10(digits.size)

  if digits.size > 0 { digits_are_below_a_power(digits[..digits.size - 1]) }
}

pub proof fn prints_as_digits(n: Int) {
  require n >= 0

  claim number(decimal(n)) == some(n)
}

pub proof fn cut_at_first(before: [u8], c: u8, after: [u8]) {
  spec text = before + [c] + after

  require not before.has(c)

  claim text.cut(c).0 == before and text.cut(c).1 == some(after)
}

// It starts with a digit, and doesn't end with whitespace.
spec fn is_bare(text: [u8]) -> Bool {
  text.size > 0 and '0' <= text[0] <= '9' and text[text.size - 1] > ' '
}

proof fn nothing_to_trim(text: [u8]) {
  require text.size > 0, text[0] > ' ', text[text.size - 1] > ' '

  claim text.trim() == text and text.trim_end_chars(whitespace) == text
}

proof fn sign_comes_off(is_negative: Bool, rest: [u8]) {
  spec text = sign_text(is_negative) + rest

  require is_bare(rest)

  claim split_sign(text.trim()).0 == is_negative and split_sign(text.trim()).1 == rest
}

// "-12"
pub proof fn meaning_of_whole(is_negative: Bool, whole: [u8]) {
  require number(whole) is not none

  claim meaning(sign_text(is_negative) + whole) == some(signed(is_negative, ending(whole, [])))

  meaning_of_pointed(is_negative, whole)
}

// "-1.25"
pub proof fn meaning_of_decimal(is_negative: Bool, whole: [u8], places: [u8]) {
  require number(whole) is not none, are_digits(places)

  claim meaning(sign_text(is_negative) + whole + "." + places)
    == some(signed(is_negative, ending(whole, places)))

  cut_at_first(whole, '.', places)
  meaning_of_pointed(is_negative, whole + "." + places)
}

pub proof fn parts_make_fixed(units: Int, whole: Int, places: [u8]) {
  spec start = sign_text(units < 0) + decimal(whole)

  require whole >= 0, are_digits(places)
  require max(units, -units) == whole * pow10(places.size) + value_of_digits(places, 10)

  claim is_fixed(if places.size > 0 { start + "." + places } else { start }, units, places.size)

  digits_join(decimal(whole), places)
  if places.size > 0 {
    meaning_of_decimal(units < 0, decimal(whole), places)
  } else {
    meaning_of_whole(units < 0, decimal(whole))
  }
}

// "-0.1(6)"
pub proof fn meaning_of_cycle(is_negative: Bool, whole: [u8], places: [u8], cycle: [u8]) {
  require number(whole) is not none, are_digits(places), number(cycle) is not none

  claim meaning(sign_text(is_negative) + whole + "." + places + "(" + cycle + ")")
    == some(signed(is_negative, with_cycle(ending(whole, places), cycle)))

  after_point = places + "(" + cycle + ")"
  cut_at_first(places, '(', cycle + ")")
  meaning_of_pointed(is_negative, whole + "." + after_point)
}

proof fn meaning_of_pointed(is_negative: Bool, rest: [u8]) {
  require is_bare(rest), every c in rest { c is '0'..='9' | '.' | '(' | ')' }

  claim if pointed(rest) is some(x) {
    meaning(sign_text(is_negative) + rest) == some(signed(is_negative, x))
  }
}

// "-3/4"
proof fn meaning_of_fraction(is_negative: Bool, top: Int, bottom: Int) {
  require top >= 0, bottom >= 0

  claim meaning(sign_text(is_negative) + decimal(top) + "/" + decimal(bottom))
    == some(signed(is_negative, Exact { numerator: top, denominator: bottom }))

  nothing_to_trim(decimal(top))
  nothing_to_trim(decimal(bottom))
  meaning_of_slashed(is_negative, decimal(top), decimal(bottom))
}

pub proof fn terms_spell_it(x: Exact) {
  require x.denominator > 0

  claim spells(signed_decimal(x.numerator) + "/" + decimal(x.denominator), x)
  claim if x.denominator == 1 { spells(signed_decimal(x.numerator), x) }

  size = max(x.numerator, -x.numerator)
  meaning_of_whole(x.numerator < 0, decimal(size))
  meaning_of_fraction(x.numerator < 0, size, x.denominator)
}

// "-1 3/4"
pub proof fn meaning_of_mixed(is_negative: Bool, whole: Int, part: Int, bottom: Int) {
  require whole >= 0, 0 <= part < bottom

  claim meaning(
    sign_text(is_negative) + decimal(whole) + " " + decimal(part) + "/" + decimal(bottom)
  ) == some(signed(is_negative, Exact { numerator: whole * bottom + part, denominator: bottom }))

  before = decimal(whole) + " " + decimal(part)
  prints_as_digits(whole)
  nothing_to_trim(before)
  nothing_to_trim(decimal(part))
  nothing_to_trim(decimal(bottom))
  cut_at_first(decimal(whole), ' ', decimal(part))
  meaning_of_slashed(is_negative, before, decimal(bottom))
}

proof fn meaning_of_slashed(is_negative: Bool, before: [u8], after: [u8]) {
  spec text = sign_text(is_negative) + before + "/" + after

  require is_bare(before), is_bare(after), not before.has('/')

  claim if slashed(before, after) is some(x) { meaning(text) == some(signed(is_negative, x)) }

  sign_comes_off(is_negative, before + "/" + after)
}

// How many places a decimal has before its cycle, and in it.
pub spec data Shape { places: Int, cycle: Int }

pub spec fn shape_of(text: [u8]) -> Shape {
  (places, rest) = (text.cut('.').1 else []).cut('(')
  Shape { places: places.size, cycle: if rest is some(cycle) { cycle.size - 1 } else { 0 } }
}

pub spec fn Shape.nines(self) -> Int {
  if @cycle > 0 { pow10(@cycle) - 1 } else { 1 }
}

pub proof fn shape_gives_denominator(text: [u8], x: Exact) {
  spec shape = shape_of(text)

  require is_decimal_of(text, x)

  claim shape.places >= 0 and shape.cycle >= 0 and shape.places + shape.cycle == place_count(text)
  claim meaning(text) is some(written)
    and written.denominator == pow10(shape.places) * shape.nines()

  prove text.size > 0
  nothing_to_trim(text)
  unsigned = split_sign(text).1
  prove not unsigned.has('/') and not unsigned.has('e') and not unsigned.has('E')
  prove text.cut('.').1 == unsigned.cut('.').1
  prove pointed(unsigned) is some(size) and meaning(text) == some(signed(split_sign(text).0, size))
}

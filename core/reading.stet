// Reads fractions, mixed numbers and decimals. A small fraction can have a long text, as 1/97 does
// when it's a decimal, so the digits are read as big numbers and only the lowest terms have to fit.

part lemmas/reading

import big { Nat }
import ../fractions { Problem }
import ./exact { Exact, lowest_terms }
import ./large { Large }
import ./notation
import ./ratio { Ratio }

pub fn read(text: Str) -> Ratio fails Problem {
  claim if notation.meaning(text) is some(x) {
    if x.denominator == 0 {
      fails :division_by_zero
    } else if succeeds {
      result.exact() == x.reduced()
    } else {
      fails :overflow and not ratio.is_wide(x.reduced())
    }
  } else {
    fails :malformed
  }

  (is_negative, unsigned) = split_sign(text.trim())
  (before, after) = unsigned.cut('/')

  // A decimal that's refused as too large, before it has its sign, would be so with either.
  proof if notation.scientific(before) is some(size) and size.denominator != 0 {
    exact.negating_keeps_terms(size)
  }

  var written = if after is some(bottom) {
    read_slashed(before, bottom)
  } else {
    read_decimal(before)
  }

  if is_negative { written.negate() }
  written.reduced() else fail :overflow
}

fn split_sign(text: Str) -> (Bool, Str) {
  claim result.0 == notation.split_sign(text).0 and result.1 == notation.split_sign(text).1

  if text.strip_prefix("-") is some(rest) { (true, rest) } else { (false, text.trim_prefix("+")) }
}

fn read_digits(text: Str) -> Nat fails Problem {
  claim if notation.number(text) is some(n) {
    succeeds and result.value() == n
  } else {
    fails :malformed
  }

  Nat.parse_decimal(text, max_digits: text.size) else fail :malformed
}

// Reads the two sides of "3/4" or "1 3/4".
fn read_slashed(before: Str, after: Str) -> Large fails Problem {
  claim if notation.slashed(before, after) is some(x) {
    if x.denominator == 0 { fails :division_by_zero } else { succeeds and result.exact() == x }
  } else {
    fails :malformed
  }

  bottom = read_digits(after.trim())
  (first, second) = before.trim_end().cut(' ')
  var top = read_digits(first)
  if second is some(part_text) {
    // "1 500/3" and "1 024/768" are more likely to have a space in their thousands than to be mixed
    // numbers. So the part has to be less than 1, and can't be padded to three digits.
    digits = part_text.trim()
    part = read_digits(digits)
    is_padded = digits.size == 3 and digits.starts_with("0")
    if (part.compare(bottom) >= 0 or is_padded) and not bottom.is_zero() { fail :malformed }
    top = top.mul(bottom).add(part)
  }

  if bottom.is_zero() { fail :division_by_zero }
  large.of(top, bottom)
}

// Reads a decimal that may have an exponent, as in "2.5e-3".
fn read_decimal(text: Str) -> Large fails Problem {
  claim if notation.scientific(text) is some(x) {
    x.denominator > 0
      and if succeeds { stands_for(result.exact(), x) } else { fails :overflow and is_too_large(x) }
  } else {
    fails :malformed
  }

  (mantissa, exponent) = if text.has('E') { text.cut('E') } else { text.cut('e') }
  var written = read_mantissa(mantissa)
  if exponent is some(power) { shift_point(edit written, power, mantissa.size) }
  written
}

// Reads "12", "1.25", ".5" or "0.1(6)".
fn read_mantissa(text: Str) -> Large fails Problem {
  claim if notation.pointed(text) is some(x) {
    succeeds and result.exact() == x
  } else {
    fails :malformed
  }

  claim if succeeds { has_few_digits(result.exact(), text.size) }

  (whole, after_point) = text.cut('.')
  (places, in_parentheses) = (after_point else "").cut('(')
  if whole.is_empty() and places.is_empty() and in_parentheses is none { fail :malformed }

  proof leading_zero_is_ignored(whole, places)
  var top = read_digits("0{whole}{places}"), bottom = power_of_ten(places.size)
  proof ending_has_few_digits(whole, places, text.size)
  if in_parentheses is some(rest) {
    // A cycle stands for itself over as many nines, so 0.(27) is 27/99.
    cycle = rest.strip_suffix(")") else fail :malformed
    proof nines_are_one_short("9".repeat(cycle.size))
    nines = read_digits("9".repeat(cycle.size))
    top = top.mul(nines).add(read_digits(cycle))
    bottom = bottom.mul(nines)
    proof cycle_has_few_digits(whole, places, cycle, text.size)
  }

  large.of(top, bottom)
}

fn shift_point(edit written: Large, exponent: Str, digit_count: Size) fails Problem {
  spec start = (old written).exact()

  // No text has more than 2^48 bytes. So a distance that's too large for a Size is also far past
  // all the digits, and it's right to call that an overflow.
  proved require has_few_digits(start, digit_count) and digit_count <= 1 << 48
  claim if notation.with_exponent(start, exponent) is some(x) {
    x.denominator > 0
      and if succeeds {
        stands_for(written.exact(), x)
      } else {
        fails :overflow and is_too_large(x)
      }
  } else {
    fails :malformed
  }

  (is_negative, digits) = split_sign(exponent)
  distance = read_digits(digits)
  proof if start.numerator == 0 { zero_is_zero(start.denominator, pow10(distance.value())) }
  if written.is_zero() { return }

  // Once the point is 20 places past all the digits, one term is over 2^64. Stopping here keeps a
  // short text such as "1e999999999" from using up the memory.
  proof far_point_overflows(start, digit_count, distance.value())
  places = Size.of(distance.to_u64() else fail :overflow) else fail :overflow
  if places > digit_count + 20 { fail :overflow }

  scale = power_of_ten(places).to_integer()
  if is_negative { written.divide_by(scale) } else { written.multiply_by(scale) }
}

fn power_of_ten(exponent: Size) -> Nat {
  claim result.value() == pow10(exponent)

  proof powers_of_ten_agree(exponent)
  Nat.from_u64(10).pow(exponent)
}

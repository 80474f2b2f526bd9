// Rounding by a named rule.

import u128 { U128 }
import ./exact { lowest_terms }
import ./factors { magnitude }
import ./ratio { Positive, Ratio, Wide }

// What each rule means: the whole number that it makes of n/d, where d is positive.
pub spec fn rounded(n: Int, d: Int, rule: Round) -> Int {
  if d <= 0 { return 0 }
  left_over = magnitude(n) % d
  toward_zero = magnitude(n) / d
  is_away = match rule {
    :down => false
    :up => left_over > 0
    :floor => left_over > 0 and n < 0
    :ceiling => left_over > 0 and n > 0
    :half_up => 2 * left_over >= d
    :half_down => 2 * left_over > d
    :half_even => 2 * left_over > d or (2 * left_over == d and toward_zero % 2 == 1)
  }

  size = if is_away { toward_zero + 1 } else { toward_zero }
  if n < 0 { -size } else { size }
}

// The same rules, as limits on how far the result is from n/d.
spec fn obeys(result: Int, n: Int, d: Int, rule: Round) -> Bool {
  error = result * d - n
  outward = if n < 0 { -error } else { error }
  match rule {
    :down => -d < outward <= 0
    :up => 0 <= outward < d
    :floor => -d < error <= 0
    :ceiling => 0 <= error < d
    :half_up => -d < 2 * outward <= d
    :half_down => -d <= 2 * outward < d
    :half_even => -d < 2 * error < d or (2 * magnitude(error) == d and result % 2 == 0)
  }
}

// A check on `rounded`, which every claim about rounding relies on.
pub proof fn only_one_obeys(result: Int, n: Int, d: Int, rule: Round) {
  require d > 0
  claim obeys(result, n, d, rule) == (result == rounded(n, d, rule))
}

pub fn round(x: Ratio, rule: Round) -> i128 {
  claim result == rounded(x.numerator, x.denominator, rule)
  claim min(x.numerator, 0) <= result <= max(x.numerator, 0)

  x.numerator.div_round(x.denominator, rule) else never
}

// Rounds x times the amount. It's none if even an i128 can't hold that.
pub fn scale(x: Ratio, amount: Wide, rule: Round) -> i128? {
  spec answer = rounded(x.numerator * amount, x.denominator, rule)

  claim if result is some(n) { n == answer } else { magnitude(answer) >= 1 << 127 }

  product = u128.mul_wide(u64(x.numerator.abs()), u64(amount.abs()))
  (quotient, remainder) = product.divmod(U128 { low: u64(x.denominator) }) else never
  proof {
    division_is_unique(product.value(), x.denominator, quotient.value(), remainder.value())
  }

  if quotient.high >= 1 << 63 { return none }
  toward_zero = i128(quotient.high) * (ratio.widest + 1) + quotient.low
  is_negative = (x.numerator < 0 and amount > 0) or (x.numerator > 0 and amount < 0)
  is_away = goes_away(rule, is_negative, toward_zero % 2 == 1, remainder.low, x.denominator)
  size = try toward_zero.checked_add(i128(is_away))
  if is_negative { -size } else { size }
}

// Whether to round away from 0, when a division of magnitudes has left something over.
pub fn goes_away(
  rule: Round,
  is_negative: Bool,
  is_odd: Bool,
  left_over: Wide,
  divisor: Positive,
) -> Bool {
  if left_over == 0 { return false }
  match rule {
    :down => false
    :up => true
    :floor => is_negative
    :ceiling => not is_negative
    :half_up => 2 * left_over >= divisor
    :half_down => 2 * left_over > divisor
    :half_even => if is_odd { 2 * left_over >= divisor } else { 2 * left_over > divisor }
  }
}

// Rounds x to a multiple of 1/parts.
pub fn round_to(x: Ratio, parts: Positive, rule: Round) -> Ratio? {
  claim ratio.is_answer(
    result,
    lowest_terms(rounded(x.numerator * parts, x.denominator, rule), parts),
  )

  // Only a whole number can have more parts than an i128 can count, and it needs no rounding.
  if x.denominator == 1 {
    proof exact.found_lowest_terms(x.exact(), x.numerator * parts, parts)
    return x
  }

  proof product_grows(magnitude(x.numerator), parts, ratio.widest, ratio.widest)
  proof quotient_bound(magnitude(x.numerator * parts), x.denominator, (1 << 127) - 1)
  count = scale(x, parts, rule) else never
  proof {
    exact.lowest_terms_are_right(count, parts)
    unfold lowest_terms(count, parts)
    unfold factors.gcd(count, parts)
  }

  common = ratio.gcd(parts, count % parts)
  Ratio(try Wide.of(count / common), parts / common)
}

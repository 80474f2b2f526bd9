// Why canceling early is enough to reach lowest terms.

part of ratio

proof fn product_is_reduced(a: Int, b: Int, c: Int, d: Int) {
  spec first = factors.gcd(a, d)
  spec second = factors.gcd(c, b)

  require b > 0, d > 0, are_coprime(a, b), are_coprime(c, d)

  claim lowest_terms(a * c, b * d)
    == Exact { numerator: a / first * (c / second), denominator: b / second * (d / first) }
  claim lowest_terms(a * c, b * d).is_in_lowest_terms()

  factors.canceling_leaves_coprime(a, d)
  factors.canceling_leaves_coprime(c, b)
  (p, q, r, s) = (a / first, b / second, c / second, d / first)
  factors.factors_are_coprime(a, b, p, first, q, second)
  factors.factors_are_coprime(c, d, r, second, s, first)

  // Neither factor on top shares anything with either factor below.
  factors.product_is_coprime(p, r, q)
  factors.product_is_coprime(p, r, s)
  factors.product_is_coprime(q, s, p * r)  // So the two products share nothing.

  exact.found_lowest_terms(Exact { numerator: p * r, denominator: q * s }, a * c, b * d)
}

proof fn sum_is_reduced(a: Int, b: Int, c: Int, d: Int) {
  spec shared = factors.gcd(b, d)
  spec total = a * (d / shared) + c * (b / shared)
  spec common = factors.gcd(shared, total % shared)
  spec answer = lowest_terms(a * d + c * b, b * d)

  require b > 0, d > 0, are_coprime(a, b), are_coprime(c, d)

  claim answer == Exact { numerator: total / common, denominator: b / shared * (d / common) }
  claim answer.is_in_lowest_terms()
  claim total == total / common * common and 0 < common <= shared and d / shared <= d / common <= d

  factors.canceling_leaves_coprime(b, d)
  (mine, theirs) = (b / shared, d / shared)
  total_is_coprime(a, c, mine, theirs, shared)
  total_is_coprime(c, a, theirs, mine, shared)

  unfold factors.gcd(total, shared)
  factors.canceling_leaves_coprime(total, shared)
  (top, rest) = (total / common, shared / common)
  factors.divides_exactly(d, common, theirs * rest)
  factors.factors_are_coprime(total, mine, top, common, mine, 1)
  factors.factors_are_coprime(total, theirs, top, common, theirs, 1)
  factors.factors_are_coprime(top, rest, top, 1, rest, 1)
  factors.product_is_coprime(mine, theirs * rest, top)

  prove mine > 0 and theirs > 0 and rest > 0
  found = Exact { numerator: top, denominator: mine * (theirs * rest) }
  exact.found_lowest_terms(found, a * d + c * b, b * d)
}

proof fn total_is_coprime(a: Int, c: Int, mine: Int, theirs: Int, shared: Int) {
  require are_coprime(a, mine * shared), are_coprime(theirs, mine)

  claim are_coprime(a * theirs + c * mine, mine)

  factors.factors_are_coprime(a, mine * shared, a, 1, mine, shared)
  factors.product_is_coprime(a, theirs, mine)
  factors.adding_a_multiple_keeps_coprime(a * theirs, mine, c)
}

// If a sum fits, then so does each step on the way to it. A factor can only be over 2^63 if the
// other two are 1.
proof fn steps_of_sum_fit(a: Int, b: Int, c: Int, d: Int) {
  spec shared = factors.gcd(b, d)
  spec left = a * (d / shared)
  spec right = c * (b / shared)

  require 0 < b <= widest, 0 < d <= widest, -widest <= a <= widest, -widest <= c <= widest
  require are_coprime(a, b), are_coprime(c, d), is_wide(lowest_terms(a * d + c * b, b * d))

  claim -(1 << 127) < left < 1 << 127 and -(1 << 127) < right < 1 << 127
  claim -(1 << 127) < left + right < 1 << 127

  sum_is_reduced(a, b, c, d)
  factors.gcd_divides(b, d)
  (mine, theirs) = (b / shared, d / shared)
  prove mine > 0 and theirs > 0
  common = factors.gcd(shared, (left + right) % shared)
  product_grows(factors.magnitude((left + right) / common), common, widest, shared)
  prove -widest * shared <= left + right <= widest * shared
  prove if theirs > 1 << 63 { mine == 1 and shared == 1 }
  prove if mine > 1 << 63 { theirs == 1 and shared == 1 }
}

// What the proofs know about common factors. None of it is compiled.

pub spec fn magnitude(n: Int) -> Int { max(n, -n) }

// The greatest common divisor, by Euclid's rule.
pub spec fn gcd(a: Int, b: Int) -> Int {
  opaque

  decreases magnitude(b)
  claim result >= 0 and (result == 0) == (a == 0 and b == 0)

  if b == 0 { magnitude(a) } else { gcd(b, a % b) }
}

pub spec fn are_coprime(a: Int, b: Int) -> Bool { gcd(a, b) == 1 }

// Bézout's identity: the gcd is a sum of multiples of the two numbers. Each fact below comes from
// multiplying out such sums.
spec fn bezout(a: Int, b: Int) -> (Int, Int) {
  opaque

  decreases magnitude(b)

  if b == 0 {
    return (if a < 0 { -1 } else { 1 }, 0)
  }

  (x, y) = bezout(b, a % b)
  (y, x - a / b * y)
}

proof fn bezout_gives_gcd(a: Int, b: Int) {
  decreases magnitude(b)
  claim a * bezout(a, b).0 + b * bezout(a, b).1 == gcd(a, b)

  if b != 0 { bezout_gives_gcd(b, a % b) }
}

pub proof fn divides_exactly(n: Int, divisor: Int, quotient: Int) {
  require divisor != 0, n == quotient * divisor
  claim n / divisor == quotient and n % divisor == 0
}

pub proof fn gcd_divides(a: Int, b: Int) {
  require a != 0 or b != 0
  decreases magnitude(b)
  claim a == a / gcd(a, b) * gcd(a, b) and b == b / gcd(a, b) * gcd(a, b)

  unfold gcd(a, b)
  common = gcd(a, b)
  if b != 0 {
    gcd_divides(b, a % b)
    divides_exactly(a, common, a / b * (b / common) + a % b / common)
  } else {
    divides_exactly(a, common, if a < 0 { -1 } else { 1 })
  }
}

pub proof fn gcd_ignores_signs(a: Int, b: Int) {
  decreases magnitude(b)
  claim gcd(a, b) == gcd(magnitude(a), magnitude(b))

  if b != 0 {
    gcd_ignores_signs(b, a % b)
    prove magnitude(a % b) == magnitude(a) % magnitude(b)
  }
}

pub proof fn coprime_by_sum(a: Int, b: Int, x: Int, y: Int) {
  require a * x + b * y == 1
  claim are_coprime(a, b)

  gcd_divides(a, b)
  common = gcd(a, b)
  prove (a / common * x + b / common * y) * common == 1
}

// Numbers with no common factor have none once they're swapped, negated or divided.
pub proof fn factors_are_coprime(
  a: Int,
  b: Int,
  of_a: Int,
  rest_of_a: Int,
  of_b: Int,
  rest_of_b: Int,
) {
  require are_coprime(a, b), a == of_a * rest_of_a, b == of_b * rest_of_b
  claim are_coprime(of_a, of_b) and are_coprime(of_b, of_a)

  bezout_gives_gcd(a, b)
  (x, y) = bezout(a, b)
  coprime_by_sum(of_a, of_b, rest_of_a * x, rest_of_b * y)
  coprime_by_sum(of_b, of_a, rest_of_b * y, rest_of_a * x)
}

pub proof fn canceling_leaves_coprime(a: Int, b: Int) {
  require a != 0 or b != 0
  claim a == a / gcd(a, b) * gcd(a, b) and b == b / gcd(a, b) * gcd(a, b)
  claim are_coprime(a / gcd(a, b), b / gcd(a, b))

  gcd_divides(a, b)
  bezout_gives_gcd(a, b)
  common = gcd(a, b)
  (x, y) = bezout(a, b)
  coprime_by_sum(a / common, b / common, x, y)
}

// If p/q has no common factor, then any n/d that equals it is just p and q times a whole number.
pub proof fn equal_terms_are_multiples(p: Int, q: Int, n: Int, d: Int) {
  require q > 0, are_coprime(p, q), p * d == n * q
  claim d == d / q * q and n == d / q * p

  bezout_gives_gcd(p, q)
  (x, y) = bezout(p, q)
  divides_exactly(d, q, n * x + d * y)
}

pub proof fn product_is_coprime(a: Int, b: Int, other: Int) {
  require are_coprime(a, other), are_coprime(b, other)

  claim are_coprime(a * b, other) and are_coprime(other, a * b)

  bezout_gives_gcd(a, other)
  (x, y) = bezout(a, other)
  (u, v) = bezout(b, other)
  coprime_by_sum(a * b, other, x * u, a * x * v + y * (b * u + other * v))
  coprime_by_sum(other, a * b, a * x * v + y * (b * u + other * v), x * u)
}

pub proof fn adding_a_multiple_keeps_coprime(a: Int, b: Int, times: Int) {
  require are_coprime(a, b)

  claim are_coprime(a + times * b, b)

  bezout_gives_gcd(a, b)
  (x, y) = bezout(a, b)
  coprime_by_sum(a + times * b, b, x, y - times * x)
}

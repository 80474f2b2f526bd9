#!/bin/sh
# `<` and `sorted` would compare the numerators first, and put 1/2 below 2/5. Building a fraction
# from its fields would skip reducing it. So a user's program that does either mustn't compile.
set -eu

mkdir -p tmp
trap 'rm -f tmp/misuse.stet' EXIT

check() {
  cat > tmp/misuse.stet <<END
import fractions { Fraction }

fn main() {
  (a, b) = (Fraction(1, 2), Fraction(2, 5))
  answer = $1
  Console.print("{a} {b} {answer}")
}
END
  stet check tmp/misuse.stet 2>&1
}

refused_as() {
  if output=$(check "$2") || ! echo "$output" | grep -q "misuse.stet:5:.* error: $1:"; then
    printf '%s\n%s\n' "$2 should be refused as $1, but stet said:" "$output"
    exit 1
  fi
}

check 'a.is_less_than(b)'
refused_as not-comparable 'a < b'
refused_as unmet-trait '[a, b].sorted()'
refused_as private-field 'Fraction<Int> { numerator: 2, denominator: 4 }'

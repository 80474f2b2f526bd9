#!/bin/sh
# A program with `must not panic` proves the package's guards again for itself, which can fail even
# though they're proved here. It has when a `proved require` called an ordinary function, and not a
# spec one. So this sets up such a program, by the README's steps, and proves it.
set -eu

package=$(pwd)
scratch=$(mktemp -d)
trap 'rm -rf "$scratch"' EXIT
mkdir "$scratch/caller"
cd "$scratch/caller"

stet new . tool empty
stet add "$package" local/fractions
cat > src/main.stet <<'END'
must not panic

import local/fractions { Fraction }

fn main() {
  n = Env.args().size
  x = Fraction<Int>.parse("{n}/7")
  Console.print("{x.closest(n)} {x.closest_within(n, n)} {x.simplest_between(Fraction(n, 5))}")
  Console.print("{Fraction<Int>.closest_to_float(x.to_float(), n)}")
  Console.print("{Fraction<Int>.closest_to_float_within(x.to_float(), n, n)}")
}
END
stet prove

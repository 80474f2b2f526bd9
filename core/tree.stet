// The Stern-Brocot tree, which limited.stet and simplest.stet both search.
//
// A search keeps two fractions, one on each side of what it's looking for. Adding their numerators
// and their denominators gives their mediant, which is the simplest fraction between them, and that
// replaces one of the two. A whole run of steps on one side is made at once, so a search takes as
// many turns as Euclid's algorithm would.

import ./exact { Exact }
import ./factors { are_coprime, magnitude }

pub data Terms { top: i128, bottom: i128 }

pub fn Terms.toward(self, other: Terms, steps: i128) -> Terms {
  spec next = moved(@exact(), other.exact(), steps)

  proved require is_small(@exact()) and is_small(next)
  claim result.exact() == next

  Terms { top: @top + steps * other.top, bottom: @bottom + steps * other.bottom }
}

pub spec fn Terms.exact(self) -> Exact { Exact { numerator: @top, denominator: @bottom } }

// How far b is above a, times both denominators.
pub spec fn gap(a: Exact, b: Exact) -> Int {
  b.numerator * a.denominator - a.numerator * b.denominator
}

pub spec fn moved(from: Exact, to: Exact, steps: Int) -> Exact {
  Exact {
    numerator: from.numerator + steps * to.numerator,
    denominator: from.denominator + steps * to.denominator,
  }
}

pub spec fn is_small(x: Exact) -> Bool {
  magnitude(x.numerator) <= 1 << 65 and 0 <= x.denominator <= 1 << 120
}

// Two fractions whose gap is 1 are neighbors in the tree. Any fraction is made of those two,
// weighted by its gaps from them.
pub proof fn made_of_neighbors(left: Exact, right: Exact, x: Exact) {
  require gap(left, right) == 1

  claim x.numerator == gap(left, x) * right.numerator + gap(x, right) * left.numerator
  claim x.denominator == gap(left, x) * right.denominator + gap(x, right) * left.denominator
}

pub proof fn neighbors_are_reduced(left: Exact, right: Exact) {
  require gap(left, right) == 1

  claim are_coprime(left.numerator, left.denominator)
    and are_coprime(right.numerator, right.denominator)

  factors.coprime_by_sum(left.numerator, left.denominator, -right.denominator, right.numerator)
  factors.coprime_by_sum(right.numerator, right.denominator, left.denominator, -left.numerator)
}

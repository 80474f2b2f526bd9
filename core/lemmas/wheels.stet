// Why the pair that's left after trying them all is the best.

part of wheels

spec fn Pair.exact(self) -> Exact { Exact { numerator: @top, denominator: @bottom } }

spec fn is_candidate(found: Pair?, teeth: [Positive], side: Side, x: Exact) -> Bool {
  if found is some(pair) {
    is_pair(teeth, pair.top, pair.bottom) and is_on(pair.exact(), side, x)
  }
}

// These two wheels are on the wrong side of x, or else no better than the best so far.
spec fn covers(best: Pair?, top: Int, bottom: Int, side: Side, x: Exact) -> Bool {
  other = Exact { numerator: top, denominator: bottom }
  if bottom > 0 and is_on(other, side, x) {
    best is some(pair)
      and is_on(other, side, pair.exact())
      and (not pair.exact().has_value(top, bottom) or pair.bottom <= bottom)
  }
}

proof fn better_covers_more(best: Pair?, next: Pair, side: Side, x: Exact) {
  require side != :closest, not covers(best, next.top, next.bottom, side, x)

  claim every top: Positive {
    every bottom: Positive {
      if covers(best, top, bottom, side, x) { covers(next, top, bottom, side, x) }
    }
  }
}

proof fn covering_all_is_best(best: Pair?, teeth: [Positive], side: Side, x: Exact) {
  spec way = Allowed.wheels(teeth)

  require side != :closest, x.denominator > 0, is_candidate(best, teeth, side, x)
  require every i in 0..teeth.size {
    every j in 0..teeth.size { i == j or covers(best, teeth[i], teeth[j], side, x) }
  }

  claim is_best_pair(best, teeth, side, x)

  prove every other: Exact {
    if way.has_on(other, side, x) { best is some(pair) and is_on(other, side, pair.exact()) }
  } by {
    prove every i in 0..teeth.size {
      every j in 0..teeth.size {
        if i != j and other.has_value(teeth[i], teeth[j]) {
          best is some(pair) and is_on(other, side, pair.exact())
        }
      }
    } by {
      // The wheels that make this rival are on the same side of x, so the best covers them.
      listed = Exact { numerator: teeth[i], denominator: teeth[j] }
      allowed.side_carries_over(listed, other, x, side)
      if best is some(pair) { allowed.side_carries_over(other, listed, pair.exact(), side) }
    }
  }

  if best is some(pair) {
    lowest = lowest_terms(pair.top, pair.bottom)
    exact.lowest_terms_are_right(pair.top, pair.bottom)

    allowed.nearest_is_best(way, lowest, side, x)
    prove every i in 0..teeth.size {
      every j in 0..teeth.size {
        if i != j and pair.top * teeth[j] == teeth[i] * pair.bottom {
          pair.top <= teeth[i] and pair.bottom <= teeth[j]
        }
      }
    }
  }
}

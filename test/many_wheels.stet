// Chooses from 1,000 wheels whose counts are as large as they can be, which has to take well under
// a second.

import fractions { Fraction, Wheels }

fn main() {
  top = u64.max_value()
  teeth = List.filled_by(1000, at => top - u64(at))

  start = Clock.monotonic()
  wheels = Fraction<u64>.whole(1).closest_wheels(teeth)
  taken = Clock.monotonic() - start

  // This is 1/top below 1, and the nearest above is 1/(top - 1) from it.
  if wheels != (Wheels { top: top - 1, bottom: top }) { panic("it chose {wheels}") }
  if taken >= 1s { panic("it took {taken}") }
}

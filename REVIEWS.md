# Reviews

## 2027-01-06, at 0473815
No bug found.

### What was tried
All of it was done from a separate program, which added the package with `stet add`.
- **Answers.** 1.4 million calls over all eight types agreed with Python's `fractions` and with separately written searches, a printer and a reader. They covered arithmetic, comparison, each rounding rule, each way of choosing a fraction on each side, `simplest_between`, floats, printing, `parse` and JSON. The inputs favored the ends of each range, powers of 2, and small numbers that tie.
- **Lists.** Those calls included shuffled lists that cancel down to a known total or product. Lists of 100,000 and of a million, built the same way from 63-bit terms, also gave their known answers.
- **Odd text.** "1½", "1-1/2", "1,5", "1/-2", "1/2/2024", a Unicode minus, a no-break space and a byte-order mark are all `:malformed`. "1e999999999" overflows at once.
- **Ways around the type.** `max`, `min_by`, `sorted_by`, `<` on a tuple or a list, and changing a field don't compile. Neither CSV nor damaged saved bytes brought in a fraction that wasn't reduced. A JSON Map with both "1/2" and "2/4" as keys is refused.
- **Time.** 100,000 fractions with random 63-bit terms take 0.5 s to total and 0.4 s to multiply, and a million take 8 to 10 s. `parse` takes up to 0.4 s for a million digits, and 6 s for ten million. 1,000 wheels take under 0.05 s, and 10,000 take 2 to 4 s.
- **README.md.** Its three programs print what their comments say. In a scratch copy, `stet prove` caught both a panic and an endless loop that were put into `to_float`, which has no claim of its own.

### Known gaps, for the owner
Neither is a bug. NOTES.md has both as settled rules, so they need no answer unless you want them changed.
- **A space in the thousands can give another number, with no warning.** `parse("1 500/769")` is 1269/769, which hurts someone who meant 1500/769.
- **A count of places from outside can use up the memory.** For a hundred million places, `to_fixed` took 195 MB and 2.4 s. `to_decimal` of 1/9223372036854775783 took 96 MB and 2 s, and then failed with `:too_many_places`. Both grow in proportion, so ten billion places would need 10 to 20 GB.

## 2027-01-06, at 4e7fff7
No bug found. This review looked where the one above didn't, and has no gap to add to its two.

### What was tried
All of it was done from separate programs that import the package.
- **Other builds.** 243,841 calls over all eight types agreed with Python's `fractions`, in each of a release, a JavaScript build and a Wasm build. They covered arithmetic, comparison, `scale`, `closest`, measures, wheels, `simplest_between`, floats, printing, `parse` and lists.
- **Known answers.** Those calls included `to_float` at and beside ties, `simplest_between` on the closest neighbors, and texts whose terms share a factor of up to 19,000 bits, or miss it by 1. They also had exponents that cancel thousands of zeros, and lists that cancel but for one term.
- **Other integer types.** A fraction over `Size`, a ranged Int, a distinct Int or a Decimal doesn't compile, and nor does a caller's own `Whole`. Terms of two different built-in types were widened, and kept their values.
- **More ways around the type.** `+`, `sum()`, a `SortedMap` keyed by fractions, and an `Ordered` record that holds one don't compile. Saved bytes of a `Fraction<Int>` read as a `Fraction<u8>` gave 255/2, and refused 257/2 and -1/2.
- **In a caller's program.** Fractions work as constants, as command-line flags and in generic code. `Wheels`, `Side` and `Ends` come back the same through JSON and bytes. A caller with `must not panic` can be released, and `stet prove deps` passes.
- **Text that resembles a fraction.** "16:9", "50%", "1.5/2", "0.333...", "0x10", "1_000", "NaN" and "12 345/1 000" are `:malformed`. "6.67430(15)e-11" is read with a cycle of 15, as README.md defines parentheses, though a physicist would mean an uncertainty.
- **Time.** Texts of a million characters, including a huge exponent, a long cycle and a run of spaces, took under 0.2 s. Lists of 100,000 took under 0.9 s, including the harmonic series, shuffled telescoping sums and products, and Fibonacci ratios. A million 64-bit measures took 1.7 s, and 1,000 wheels that all tie took 0.02 s. Putting 1.6 million fractions in a Map, and then sorting them, took 2 s.

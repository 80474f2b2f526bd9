# Notes

## Open questions
- **Which integer types?** SPEC.md says "a chosen integer type". The choice here is i8, i16, i32, Int, u8, u16, u32 and u64. i128 is left out, since it's what holds the steps of a calculation.
- **Does "between" include the two ends?** Here it doesn't, unless the caller asks for them.
- **Is "1 500/769" a mixed number, or 1500/769 with a space in its thousands?** Here it's a mixed number, since `to_mixed` prints it. Someone who means 1500/769 gets another number, with no warning. The alternative is to read mixed numbers only by a call of their own, and have `parse` refuse them.
- **What may follow a mixed number's whole?** Here it's a space, and then any more whitespace, even a line break. So "1 <tab>1/2" is read, and "1<tab>1/2" is malformed. The alternatives are any whitespace, which would read two cells of a table as one number, or spaces only.
- **Should `to_fixed` and `to_decimal` have a limit of their own on places?** Here they don't. A hundred million places take up to 200 MB and two seconds, and enough of them use up the memory and stop the program. The alternative is a fixed most, above which both fail with `:too_many_places`. Then `to_fixed` could fail, which it can't today.
- **Should JSON read a number, such as `0.75` or `3`, as a fraction?** Here it has to be a string, such as `"0.75"`. The alternative is to read both, and still write a string.

## Rules that must always hold
1. Equal fractions have the same numerator and the same positive denominator.
2. Comparing two fractions gives the right answer, and never overflows.
3. Arithmetic gives the exact answer or says that it can't fit, and it never says so of an answer that does fit.
4. No fraction within the denominator limit is closer than the approximation chosen.
5. No fraction between two others is simpler than the one that's found.
6. Nothing is rounded unless I ask for it, and then it's by the rule that I name.
7. A fraction that's printed, even as a repeating decimal, reads back as the same fraction.

## Other rules
- A fraction can use its type's whole range, so -128/127 is a `Fraction<i8>`. Negating it overflows.
- A negative answer over an unsigned type is an `:overflow`.
- Of two approximations that are equally close, the one with the smaller denominator wins, and then the one nearer to 0.
- If the closest fraction to a float has a numerator that doesn't fit, the call fails. It doesn't settle for the next best.
- A float that's very near 0 has 0 as its closest fraction, even if it's negative and the type is unsigned.
- Zero becomes the float 0.0, and never -0.0.
- A repeating decimal is printed with its shortest cycle, starting as early as it can, and never with a cycle of 9s or 0s. Those are still read.
- A decimal that rounds to zero has no minus sign.
- Text may have whitespace around it and around its slash, and a sign only at its start or in an exponent. In a mixed number the sign covers both: "-1 1/2" is -3/2.
- A mixed number's part has to be less than 1, and its numerator can't be three digits that start with 0. So "1 500/3" and "1 024/768", which look like thousands, are malformed.

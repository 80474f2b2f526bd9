# Notes

## Open questions
None.

## Rules that must always hold
1. Equal fractions have the same numerator and the same positive denominator.
2. Comparing two fractions gives the right answer, and never overflows.
3. Arithmetic, on two fractions or on a list, gives the exact answer or says that it can't fit, and it never says so of an answer that does fit. So a list of two gives what adding or multiplying them does.
4. When I say which fractions are allowed, by a denominator limit, by limits on both terms, by measures or by wheels, the answer is one that I allowed, on the side that I asked for, and no allowed fraction on that side is closer. It says that nothing is allowed, or that the closest doesn't fit, only when that's true, and it never settles for the next best.
5. No fraction between two others is simpler than the one that's found.
6. Nothing is rounded unless I ask for it, and then it's by the rule that I name.
7. A fraction that's printed, even as a repeating decimal, reads back as the same fraction.

## Other rules
- A fraction can use its type's whole range, so -128/127 is a `Fraction<i8>`. Negating it is an `:overflow`, and so is any negative answer over an unsigned type.
- Each repeat in a list counts toward its total or product. A product with a 0 anywhere in it is 0.
- Limits on both terms apply to a fraction's lowest terms, and always allow 0. The answer comes at once, however large the limits are.
- The multiples that a measure allows include 0 and the negative ones.
- A target that's allowed is the answer on every side.
- `:not_positive` comes before any other problem, even `:not_finite`.
- A float that's very near 0 has 0 as its closest fraction, even if it's negative and the type is unsigned.
- Zero never becomes the float -0.0.
- A repeating decimal is printed with its shortest cycle, starting as early as it can, and never with a cycle of 9s or 0s. Those are still read.
- Text may have whitespace around it and around its slash, and a sign only at its start or in an exponent. In a mixed number the sign covers both: "-1 1/2" is -3/2.
- A mixed number's part has to be less than 1, and its numerator can't be three digits that start with 0.
- A mixed number's whole is followed by a space, and then by any more whitespace, even a line break. So "1 <tab>1/2" is read, and "1<tab>1/2" is malformed.
- JSON reads any text that `parse` does, such as `"0.75"`, and refuses any number, such as `0.75` or `2`.

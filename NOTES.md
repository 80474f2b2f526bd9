# Notes

## Open questions
- **Which integer types?** SPEC.md says "a chosen integer type". The choice here is i8, i16, i32, Int, u8, u16, u32 and u64. i128 is left out, since it's what holds the steps of a calculation.
- **Does "between" include the two ends?** Here it doesn't, unless the caller asks for them.

## Rules that must always hold
1. Equal fractions have the same numerator and the same positive denominator.
2. Comparing two fractions gives the right answer, and never overflows.
3. Arithmetic gives the exact answer or says that it can't fit, and it never says so of an answer that does fit.
4. No fraction within the denominator limit is closer than the approximation chosen.
5. No fraction between two others is simpler than the one that's found.
6. Nothing is rounded unless I ask for it, and then it's by the rule that I name.
7. A fraction that's printed, even as a repeating decimal, reads back as the same fraction.

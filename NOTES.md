# Notes

## Open questions
None.

## Rules that must always hold
1. Equal fractions have the same numerator and the same positive denominator.
2. Comparing two fractions gives the right answer, and never overflows.
3. Arithmetic gives the exact answer or says that it can't fit, and it never says so of an answer that does fit.
4. No fraction within the denominator limit is closer than the approximation chosen, when that limit is all that I give.
5. No fraction between two others is simpler than the one that's found.
6. Nothing is rounded unless I ask for it, and then it's by the rule that I name.
7. A fraction that's printed, even as a repeating decimal, reads back as the same fraction.
8. When I say which fractions are allowed, by limits on both terms, by measures or by wheels, the answer is one that I allowed, and on the side that I asked for.
9. No allowed fraction on that side is closer.
10. It says that nothing is allowed, or that the answer doesn't fit, only when that's true.
11. The total of a list of two is what adding them gives, and the product is what multiplying them gives.

## Other rules
- The integer types are i8, i16, i32, Int, u8, u16, u32 and u64, and not i128.
- A fraction can use its type's whole range, so -128/127 is a `Fraction<i8>`. Negating it overflows.
- A negative answer over an unsigned type is an `:overflow`.
- A total or a product is arithmetic under rule 3, so only its answer has to fit, and the list's order never matters. Over i8, the total of 100, 100 and -100 is 100. A product with a 0 anywhere in it is 0.
- The total of an empty list is 0, and its product is 1. Each repeat in a list counts.
- A list of 100,000 lengths in sixteenths is totaled in well under a second.
- "Between" leaves out the two ends, unless the caller asks for them.
- Of two approximations that are equally close, the one with the smaller denominator in lowest terms wins, and then the one nearer to 0.
- Limits on both terms allow a fraction whose lowest terms keep to both, ignoring its sign, so they always allow 0. The answer never overflows, and comes at once however large the limits are.
- Measures allow any whole multiple of one of them, including 0 and negative ones, and aren't combined. If the closest has lowest terms that don't fit, the call fails. It doesn't settle for the next best.
- Wheels allow any one over any other, so a count serves on both sides only if it's listed twice. The answer is the two counts as they were listed, and the smallest pair with that ratio. It never overflows, and a list of 1,000 takes well under a second.
- A side is the closest, which is the default, at most the target, or at least the target. Sides go by the number line, and a target that's allowed is the answer on every side.
- The order of a list of measures or wheels never matters.
- A limit or a listed number of 0 or less is `:not_positive`, before any other problem. If nothing is allowed on the side, as with no measures or fewer than two wheels, that's `:nothing_allowed`.
- If only the denominator is limited, and the closest fraction to a float has a numerator that doesn't fit, the call fails. It doesn't settle for the next best.
- If both terms are limited, a float of any size is taken at its exact value, and takes no side. It overflows only if the closest is negative and the type is unsigned.
- A float that's very near 0 has 0 as its closest fraction, even if it's negative and the type is unsigned.
- Zero becomes the float 0.0, and never -0.0.
- A repeating decimal is printed with its shortest cycle, starting as early as it can, and never with a cycle of 9s or 0s. Those are still read.
- A decimal that rounds to zero has no minus sign.
- Text may have whitespace around it and around its slash, and a sign only at its start or in an exponent. In a mixed number the sign covers both: "-1 1/2" is -3/2.
- A mixed number's part has to be less than 1, and its numerator can't be three digits that start with 0. So "1 500/3" and "1 024/768", which look like thousands, are malformed.
- "1 500/769" is a mixed number, since `to_mixed` prints it, and not 1500/769.
- A mixed number's whole is followed by a space, and then by any more whitespace, even a line break. So "1 <tab>1/2" is read, and "1<tab>1/2" is malformed.
- `to_fixed` and `to_decimal` have no limit of their own on places, so enough of them use up the memory.
- JSON holds a fraction only as text. It reads `"0.75"`, and refuses the number `0.75`.

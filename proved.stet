// Each call's own claims are in fractions.stet. They're written in a few definitions from core/,
// and would share any mistake in those, so this module backs them up. The package's users can't
// import it.
//
// For each rule in NOTES.md, this is what claims it in fractions.stet, and what backs that up.
// 1. Lowest terms: the type `Fraction`, and proved/definitions.stet.
// 2. Comparison: `compare`, `is_less_than` and `sign`, and only tests/comparing.tests.
// 3. Arithmetic: `add` to `product`, and proved/definitions.stet.
// 4. Choosing: each `closest` call, and both proved/definitions.stet and proved/calls.stet.
// 5. The simplest: `simplest_between`, and only tests/simplest.tests.
// 6. Rounding: `round`, `round_to`, `scale` and `to_fixed`, and `rounding.only_one_obeys` in core/.
// 7. Reading back: `parse`, `to_mixed` and `to_decimal`, and proved/calls.stet.

part proved/calls, proved/definitions, proved/every_type

import ./core/allowed { Allowed }
import ./core/exact { Exact, lowest_terms, product_of, total_of }
import ./core/factors
import ./core/floats { exact_value }
import ./core/lists
import ./core/notation { meaning, spells }
import ./fractions { Fraction, Problem, Side, Whole, exact_each, fits }

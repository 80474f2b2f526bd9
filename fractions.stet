// Exact fractions in lowest terms, over an integer type that you choose.

pub module

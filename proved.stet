// Rules that are about several fractions at once. The package's users can't import this file.

import ./core/exact
import ./fractions { Fraction, Whole }

pub proof fn equal_fractions_have_the_same_terms<T: Whole>(a: Fraction<T>, b: Fraction<T>) {
  require a.exact().has_value(b.exact().numerator, b.exact().denominator)

  claim a.exact() == b.exact() and a.exact().denominator > 0

  exact.one_form_for_each_value(a.exact(), b.exact())
}

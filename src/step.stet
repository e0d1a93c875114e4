// Labels the step from one line to the next, given each line's collected terms.
import ./fraction { Fraction }
import ./term_table { Term, is_collected }

// There is no case for "false". Taking a root is sound, for example, and yet changes the terms.
pub type Label =
  | rearrangement
  | sides_exchanged
  | scaling(Fraction)
  | unexplained
  | factor_too_large

// Whether `after` is `before` with every coefficient multiplied by one nonzero factor.
spec fn is_multiple(after: [Term], before: [Term], factor: Fraction) -> Bool {
  factor.numerator != 0 and after.size == before.size and every at in 0..before.size {
    after[at].monomial == before[at].monomial
      and fraction.is_product(after[at].coefficient, before[at].coefficient, factor)
  }
}

// The same, for a factor of any size.
spec fn is_proportional(after: [Term], before: [Term]) -> Bool {
  after.size == before.size and every at in 0..before.size {
    after[at].monomial == before[at].monomial
      and fraction.have_one_product(
        after[at].coefficient,
        before[0].coefficient,
        before[at].coefficient,
        after[0].coefficient,
      )
  }
}

pub fn label(before: [Term], after: [Term]) -> Label {
  proved require is_collected(before) and is_collected(after)
  claim (result is :rearrangement) == (before == after)
  claim if result is :sides_exchanged { is_multiple(after, before, fraction.minus_one) }
  claim if result is :scaling(factor) {
    is_multiple(after, before, factor) and factor != fraction.one and factor != fraction.minus_one
  }

  // No equivalent step is called unexplained, and no slip hides behind a factor that's too large.
  claim (result is :unexplained) == not is_proportional(after, before)

  claim if result is :factor_too_large {
    every factor: Fraction { not is_multiple(after, before, factor) }
  }

  if before == after { return :rearrangement }
  if not has_same_monomials(before, after) { return :unexplained }

  // If any factor works, it's this one.
  (first_before, first_after) = (before[0].coefficient, after[0].coefficient)
  factor = ratio(first_before, first_after) else {
    has_one_ratio = before.size.all_below(at => {
      fraction.are_products_equal(
        after[at].coefficient,
        first_before,
        before[at].coefficient,
        first_after,
      )
    })

    return if has_one_ratio { :factor_too_large } else { :unexplained }
  }

  prove every at in 0..before.size {
    fraction.is_product(after[at].coefficient, before[at].coefficient, factor)
      == fraction.have_one_product(
        after[at].coefficient,
        first_before,
        before[at].coefficient,
        first_after,
      )
  } by {
    has_same_factor(
      before[at].coefficient,
      after[at].coefficient,
      first_before,
      first_after,
      factor,
    )
  }

  if factor.is_zero() or not scales_to(before, after, factor) { return :unexplained }
  prove every at in 0..before.size {
    if factor == fraction.one { before[at] == after[at] }
  } by {
    fraction.equal_values_are_equal(
      before[at].coefficient,
      after[at].coefficient,
      before[at].coefficient.numerator,
      before[at].coefficient.denominator,
    )
  }

  if factor == fraction.minus_one { :sides_exchanged } else { :scaling(factor) }
}

// Returns what `before` has to be multiplied by to give `after`, or none if no fraction will do.
pub fn ratio(before: Fraction, after: Fraction) -> Fraction? {
  claim if result is some(factor) {
    before.numerator != 0 and fraction.is_product(after, before, factor)
  }

  claim every factor: Fraction {
    if before.numerator != 0 and fraction.is_product(after, before, factor) { result == factor }
  }

  inverse = try before.inverse()

  after.times(inverse)
}

proof fn has_same_factor(
  before: Fraction,
  after: Fraction,
  first_before: Fraction,
  first_after: Fraction,
  factor: Fraction,
) {
  require first_before.numerator != 0, fraction.is_product(first_after, first_before, factor)
  claim fraction.is_product(after, before, factor)
    == fraction.have_one_product(after, first_before, before, first_after)

  fraction.same_value(
    after.numerator * before.denominator,
    before.numerator * after.denominator,
    factor.numerator,
    factor.denominator,
    first_after.numerator * first_before.denominator,
    first_before.numerator * first_after.denominator,
  )
}

fn has_same_monomials(before: [Term], after: [Term]) -> Bool {
  before.size == after.size
    and before.size.all_below(at => before[at].monomial == after[at].monomial)
}

fn scales_to(before: [Term], after: [Term], factor: Fraction) -> Bool {
  require before.size == after.size
  claim result == every at in 0..before.size {
    fraction.is_product(after[at].coefficient, before[at].coefficient, factor)
  }

  before.size.all_below(at => before[at].coefficient.times(factor) == after[at].coefficient)
}

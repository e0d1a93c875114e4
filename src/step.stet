// Labels the step from one line to the next, given each line's collected terms.
//
// Each list of terms is as an expansion leaves it: from the highest monomial down, with no zeros.
import ./fraction { Fraction }
import ./term_table { Term }

// There is no case for "false". Taking a root is sound, for example, and yet changes the terms.
pub type Label =
  | rearrangement
  | sides_exchanged
  | scaling(Fraction)
  | unexplained
  | factor_too_large

// Whether `after` is `before` with every coefficient multiplied by one nonzero factor.
spec fn is_multiple(after: [Term], before: [Term], factor: Fraction) -> Bool {
  factor.numerator != 0 and after.size == before.size and every at in 0..before.size {
    after[at].monomial == before[at].monomial
      and fraction.is_product(after[at].coefficient, before[at].coefficient, factor)
  }
}

pub fn label(before: [Term], after: [Term]) -> Label {
  claim if before == after { result is :rearrangement }
  claim if result is :rearrangement { before == after }
  claim if result is :sides_exchanged { is_multiple(after, before, fraction.minus_one) }
  claim if result is :scaling(factor) { is_multiple(after, before, factor) }

  if before == after { return :rearrangement }
  if not has_same_monomials(before, after) { return :unexplained }

  // If any factor works, it's this one.
  factor = ratio(before[0].coefficient, after[0].coefficient) else {
    // A ratio that fits can't equal one that doesn't.
    any_fits =
      before.size.any_below(at => ratio(before[at].coefficient, after[at].coefficient) is not none)
    return if any_fits { :unexplained } else { :factor_too_large }
  }

  if factor.is_zero() or not scales_to(before, after, factor) { return :unexplained }
  if factor == fraction.minus_one { :sides_exchanged } else { :scaling(factor) }
}

// Returns what `before` has to be multiplied by to give `after`, or none if no fraction will do.
pub fn ratio(before: Fraction, after: Fraction) -> Fraction? { after.times(try before.inverse()) }

fn has_same_monomials(before: [Term], after: [Term]) -> Bool {
  before.size == after.size
    and before.size.all_below(at => before[at].monomial == after[at].monomial)
}

fn scales_to(before: [Term], after: [Term], factor: Fraction) -> Bool {
  require before.size == after.size

  before.size.all_below(at => before[at].coefficient.times(factor) == after[at].coefficient)
}

// The further ways in which --explain accounts for a line.
import ./fraction { Fraction }
import ./monomial
import ./term_table { Term }

// Returns what a line's terms come to if they have no unknown, which makes it a side computation.
pub fn side_value(terms: [Term]) -> Fraction? {
  if terms.any(term => term.monomial != monomial.constant) { return none }
  terms.first()?.coefficient else fraction.zero
}

// Arithmetic on polynomials, each of which is a table of collected terms.
import ./fraction { Fraction }
import ./monomial { Layout }
import ./term_table { Term, TermTable }

pub type Refusal = exponent_too_large | fraction_too_large | division_by_zero | division_by_unknown

// A large product mostly waits for memory, so it asks for each slot this many terms ahead.
const prefetch_distance = 16

const unit = Term { monomial: monomial.constant, coefficient: fraction.one }

pub fn of_term(term: Term) -> TermTable {
  var collected = TermTable()
  collect(edit collected, term)
  collected
}

pub fn of_number(number: Fraction) -> TermTable {
  of_term(Term { monomial: monomial.constant, coefficient: number })
}

// Adds the smaller to the larger, so that a long sum is quick however it's grouped.
pub fn add(edit total: TermTable, take other: TermTable) {
  if other.size > total.size { swap(edit total, edit other) }
  total.reserve(other.size)
  for term in other.terms() { collect(edit total, term) }
}

// Each pair's product is collected as soon as it's made, so only surviving terms take up room.
pub fn product(layout: Layout, a: TermTable, b: TermTable) -> TermTable {
  if a.size > b.size { return product(layout, b, a) }

  row = b.terms()
  var collected = TermTable()
  for multiplier in a.terms() {
    collected.reserve(row.size)
    for at, term in row {
      if row.get(at + prefetch_distance) is some(later) {
        collected.prefetch(multiplier.monomial +% later.monomial)
      }

      collect(edit collected, term_product(layout, multiplier, term))
    }
  }

  collected
}

// The divisor has to come to a plain number.
pub fn quotient(layout: Layout, dividend: TermTable, divisor: TermTable) -> TermTable {
  terms = divisor.terms()
  if terms.any(term => term.monomial != monomial.constant) { fail Refusal.division_by_unknown }

  number = terms.first()?.coefficient else fraction.zero
  product(layout, dividend, of_number(number.inverse() else fail Refusal.division_by_zero))
}

// Anything to the power 0 is 1.
pub fn power(layout: Layout, base: TermTable, exponent: u64) -> TermTable {
  if exponent == 0 { return of_term(unit) }

  terms = base.terms()
  if terms.is_empty() { return TermTable() }
  if terms is [only] { return of_term(term_power(layout, only, exponent)) }

  // An unknown's highest power never cancels, so its overflow can be found before the long work.
  for term in terms {
    _ = term_power(layout, Term { ..unit, monomial: term.monomial }, exponent)
  }

  // Squaring would multiply two large tables, which is slower than many passes with a small one.
  // The coefficients of a sum's powers grow so fast that a huge exponent soon overflows.
  var raised = copy base
  for _ in 1..exponent { raised = product(layout, raised, base) }
  raised
}

fn term_power(layout: Layout, base: Term, exponent: u64) -> Term {
  var raised = unit
  for bit in reverse 0..exponent.bit_width() {
    raised = term_product(layout, raised, raised)
    if ((exponent >> bit) & 1) == 1 { raised = term_product(layout, raised, base) }
  }

  raised
}

inline fn term_product(layout: Layout, a: Term, b: Term) -> Term {
  Term {
    monomial: layout.times(a.monomial, b.monomial) else fail Refusal.exponent_too_large,
    coefficient: a.coefficient.times(b.coefficient) else fail Refusal.fraction_too_large,
  }
}

inline fn collect(edit collected: TermTable, term: Term) {
  if not collected.add(term) { fail Refusal.fraction_too_large }
}

// The further ways in which --explain accounts for a line or a step.
import ./fraction { Fraction }
import ./long_division
import ./monomial { Layout }
import ./term_table { Term, coefficient_in, is_collected }

// Returns what a line's terms come to if they have no unknown, which makes it a side computation.
pub fn side_value(terms: [Term]) -> Fraction? {
  proved require is_collected(terms)
  claim (result is none) == any term in terms { term.monomial != monomial.constant }
  claim if result is some(value) {
    value == coefficient_in(terms, monomial.constant) and value.is_zero() == terms.is_empty()
  }

  if terms.any(term => term.monomial != monomial.constant) { return none }
  terms.first()?.coefficient else fraction.zero
}

pub table Kind   | effect: Str {
  division       | "lose"
  multiplication | "add"
}

// The new line is the one whose number is `source`, divided or multiplied by the polynomial.
pub data Explanation { kind: Kind, source: Int, polynomial: List<Term> }

// Whether the polynomial makes the two lines' terms agree exactly.
pub spec fn Explanation.links(self, layout: Layout, before: [Term], after: [Term]) -> Bool {
  match @kind {
    :division => long_division.is_product(layout, before, @polynomial, after)
    :multiplication => long_division.is_product(layout, after, @polynomial, before)
  }
}

// A line of one term is never part of a division or a multiplication.
pub spec fn neither_has_one_term(before: [Term], after: [Term]) -> Bool {
  before.size != 1 and after.size != 1
}

pub type Outcome = explained(Explanation) | unexplained | too_large

// Follows one problem. A second solution comes from the line that its latest division named.
pub type Explainer { divided: Divided? = none }

type Divided { line_number: Int, terms: List<Term> }

pub fn Explainer.new() -> Explainer { Explainer {} }

// Tries a step that would otherwise be unexplained, from the line whose number is `source`.
pub fn Explainer.explain(
  edit self,
  layout: Layout,
  source: Int,
  before: [Term],
  after: [Term],
) -> Outcome {
  claim if result is :explained(how) {
    (how.source == source
        and how.links(layout, before, after)
        and neither_has_one_term(before, after))
      or ((old self).divided is some(earlier)
        and how.kind is :division
        and how.source == earlier.line_number
        and how.links(layout, earlier.terms, after)
        and neither_has_one_term(earlier.terms, after))
  }

  // The line that's kept for a second solution has its own number and terms.
  claim @divided == (old self).divided
    or (@divided is some(kept) and kept.line_number == source and kept.terms == before)
  claim if result is :explained(how) and how.kind is :division {
    @divided is some(kept) and kept.line_number == how.source
  } else {
    @divided == (old self).divided
  }

  var is_too_large = false
  if try_dividing(layout, before, after, edit is_too_large) is some(polynomial) {
    @divided = Divided { line_number: source, terms: before }
    return :explained(Explanation { kind: :division, source, polynomial })
  }

  if try_dividing(layout, after, before, edit is_too_large) is some(polynomial) {
    return :explained(Explanation { kind: :multiplication, source, polynomial })
  }

  if @divided is some(earlier)
      and try_dividing(layout, earlier.terms, after, edit is_too_large) is some(polynomial) {
    return :explained(Explanation { kind: :division, source: earlier.line_number, polynomial })
  }

  if is_too_large { :too_large } else { :unexplained }
}

// A try that's past a limit explains nothing, and doesn't stop the others.
fn try_dividing(
  layout: Layout,
  dividend: [Term],
  divisor: [Term],
  edit is_too_large: Bool,
) -> List<Term>? {
  claim if result is some(terms) { long_division.is_product(layout, dividend, terms, divisor) }

  // One term says that an unknown is zero. No author means that, but a slip may come to it.
  if dividend.size == 1 or divisor.size == 1 { return none }

  long_division.quotient(layout, dividend, divisor) catch _ {
    is_too_large = true
    none
  }
}

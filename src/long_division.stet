// Divides one line's collected terms by another's, from the highest term down.
import ./budget { Budget }
import ./evaluation { Point, scale }
import ./monomial { Layout, Monomial }
import ./polynomial
import ./refusal { Refusal }
import ./step
import ./term_table { Term, TermTable, value_of }

// Whether `product` is `a` times `b`, as polynomials: it has that value at every point.
pub spec fn is_product(layout: Layout, product: [Term], a: [Term], b: [Term]) -> Bool {
  every point: Point {
    if point.layout == layout {
      value_of(product, point) * scale() == value_of(a, point) * value_of(b, point)
    }
  }
}

// Returns the polynomial that multiplies the divisor into exactly the dividend, if there is one and
// it has an unknown. Fails with a Refusal if it reaches a limit before it can tell.
pub fn quotient(
  layout: Layout,
  dividend: [Term],
  divisor: [Term],
  limits: Budget = Budget {},
) -> List<Term>? {
  claim if succeeds and result is some(terms) { is_product(layout, dividend, terms, divisor) }

  // A product's highest term is the product of its factors' highest, which nothing can cancel.
  highest = try divisor.first()
  first = try layout.divided((try dividend.first()).monomial, highest.monomial)
  if first == monomial.constant { return none }

  var found = List<Term>(), rest = Remainder(dividend), budget = limits
  while rest.next_to_cancel() is some(target) {
    invariant every point: Point {
      if point.layout == layout {
        rest.terms.value(point) * scale()
          == value_of(dividend, point) * scale() - value_of(found, point) * value_of(divisor, point)
      }
    }

    next = Term {
      monomial: try layout.divided(target.monomial, highest.monomial),
      coefficient: step.ratio(highest.coefficient, target.coefficient)
        else fail Refusal.fraction_too_large,
    }

    found.push(next)
    budget.make(divisor.size)
    negated = Term { ..next, coefficient: next.coefficient.negated() }
    proof evaluation.scaled_negation(next.coefficient)
    spec earlier = rest.terms
    for at, term in divisor {
      invariant every point: Point {
        if point.layout == layout {
          rest.terms.value(point) * scale()
            == earlier.value(point) * scale()
              + negated.value(point) * value_of(divisor[..at], point)
        }
      }

      rest.add(polynomial.term_product(layout, negated, term))
      budget.check_room(found.size + rest.terms.size)
    }
  }

  found
}

// What's left of the dividend. The table has no order, so its monomials are in a queue as well,
// along with some that have since canceled.
type Remainder { terms: TermTable, queue: Heap<Monomial> }

fn is_higher(a: Monomial, b: Monomial) -> Bool { a > b }

fn Remainder.new(dividend: [Term]) -> Remainder {
  claim if succeeds {
    every point: Point { result.terms.value(point) == value_of(dividend, point) }
  }

  var rest = Remainder { terms: TermTable(), queue: Heap() }
  rest.terms.reserve(dividend.size)
  for term in dividend { rest.add(term) }

  rest
}

inline fn Remainder.add(edit self, term: Term) {
  size = @terms.size
  polynomial.collect(edit @terms, term)
  if @terms.size > size { @queue.push(term.monomial, is_higher) }
}

// Returns the highest term, which the caller has to cancel, or none if nothing is left.
fn Remainder.next_to_cancel(edit self) -> Term? {
  claim every point: Point { @terms.value(point) == (old self).terms.value(point) }
  claim if result is none {
    every point: Point { @terms.value(point) == 0 }
  }

  if @terms.size == 0 { return none }

  // The same few terms may be made and canceled millions of times, and mustn't fill the queue.
  if @queue.size > 4 * @terms.size {
    @terms.shrink()
    @queue = Heap.of(@terms.terms().map(term => term.monomial), is_higher)
  }

  loop {
    key = @queue.pop(is_higher) else panic("every term that's left is in the queue")
    if @terms.find(key) is some(term) { return term }
  }
}

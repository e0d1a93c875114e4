// Arithmetic on polynomials, each of which is a table of collected terms.
import ./budget { Budget }
import ./evaluation { Point, is_power, scale }
import ./fraction { Fraction }
import ./monomial { Layout }
import ./refusal { Refusal }
import ./term_table { Term, TermTable, value_of }

// A large product mostly waits for memory, so it asks for each slot this many terms ahead.
const prefetch_distance = 16

// If both factors have this many terms, looking ahead for an overflow costs little by comparison.
const long_factor = 256

const one = Term { monomial: monomial.constant, coefficient: fraction.one }

pub fn of_term(term: Term) -> TermTable {
  claim succeeds and every point: Point { result.value(point) == term.value(point) }

  var collected = TermTable()
  collect(edit collected, term)
  collected
}

pub fn of_number(number: Fraction) -> TermTable {
  claim succeeds and every point: Point { result.value(point) == evaluation.scaled(number) }

  of_term(Term { monomial: monomial.constant, coefficient: number })
}

// Adds the smaller to the larger, so that a long sum is quick however it's grouped.
pub fn add(edit total: TermTable, take other: TermTable) {
  claim if succeeds {
    every point: Point {
      total.value(point) == (old total).value(point) + (old other).value(point)
    }
  }

  if other.size > total.size { swap(edit total, edit other) }
  total.reserve(other.size)
  spec larger = total
  terms = other.terms()
  for at, term in terms {
    invariant every point: Point {
      total.value(point) == larger.value(point) + value_of(terms[..at], point)
    }

    collect(edit total, term)
  }

  total.shrink()
}

// Each pair's product is collected as soon as it's made, so only surviving terms take up room.
pub fn product(layout: Layout, a: TermTable, b: TermTable, edit budget: Budget) -> TermTable {
  claim if succeeds {
    every point: Point {
      if point.layout == layout {
        result.value(point) * scale() == a.value(point) * b.value(point)
      }
    }
  }

  claim if succeeds {
    0 <= budget.to_make == (old budget).to_make - a.size * b.size
  }

  if a.size > b.size { return product(layout, b, a, edit budget) }

  (column, row) = (a.terms(), b.terms())
  if column.size >= long_factor { foresee_product(layout, column, row) }
  budget.make(column.size * row.size)

  var collected = TermTable()
  for done, multiplier in column {
    invariant every point: Point {
      if point.layout == layout {
        collected.value(point) * scale() == value_of(column[..done], point) * value_of(row, point)
      }
    }

    // Terms past the budget are refused, so they need no room.
    collected.reserve(min(row.size, budget.to_hold - collected.size))
    for at, term in row {
      invariant every point: Point {
        if point.layout == layout {
          collected.value(point) * scale()
            == value_of(column[..done], point) * value_of(row, point)
              + multiplier.value(point) * value_of(row[..at], point)
        }
      }

      if row.get(at + prefetch_distance) is some(later) {
        collected.prefetch(multiplier.monomial +% later.monomial)
      }

      collect(edit collected, term_product(layout, multiplier, term))
      budget.check_room(collected.size)
    }
  }

  collected.shrink()
  collected
}

// Does the few steps of a product that are the most likely to overflow. So it fails only if the
// whole product would.
fn foresee_product(layout: Layout, column: [Term], row: [Term]) {
  for field in 0..layout.fields {
    _ = product_of_greatest(layout, column, row, term => layout.exponent(term.monomial, field))
  }

  // Like terms are summed in the product's own order, since a partial sum may be what overflows.
  likely = product_of_greatest(layout, column, row, term => term.coefficient.rough_size()).monomial
  partners = Map.of(row, term => (likely -% term.monomial, term))
  var collected = TermTable()
  for multiplier in column {
    if partners.get(multiplier.monomial) is some(term) {
      collect(edit collected, term_product(layout, multiplier, term))
    }
  }
}

fn product_of_greatest<K: Ordered>(
  layout: Layout,
  a: [Term],
  b: [Term],
  key: fn(Term) -> K,
) -> Term {
  term_product(
    layout,
    a.max_by(key) else panic("a long factor has terms"),
    b.max_by(key) else panic("a long factor has terms"),
  )
}

// The divisor has to come to a plain number.
pub fn quotient(
  layout: Layout,
  dividend: TermTable,
  divisor: TermTable,
  edit budget: Budget,
) -> TermTable {
  claim if succeeds {
    every point: Point {
      if point.layout == layout {
        divisor.value(point) != 0
          and result.value(point) * divisor.value(point) == dividend.value(point) * scale()
      }
    }
  }

  terms = divisor.terms()
  if terms.any(term => term.monomial != monomial.constant) { fail Refusal.division_by_unknown }

  number = terms.first()?.coefficient else fraction.zero
  inverse = number.inverse() else fail Refusal.division_by_zero
  prove terms.size == 1 by {
    prove terms.size < 2 or terms[0].monomial != terms[1].monomial
  }

  proof evaluation.scaled_product(fraction.one, number, inverse)
  quotient = product(layout, dividend, of_number(inverse), edit budget)
  prove every point: Point {
    if point.layout == layout {
      quotient.value(point) * divisor.value(point) == dividend.value(point) * scale()
    }
  } by {
    prove divisor.value(point) == evaluation.scaled(number)
    prove (quotient.value(point) * divisor.value(point) - dividend.value(point) * scale()) * scale()
      == 0
  }

  quotient
}

// Anything to the power 0 is 1.
pub fn power(layout: Layout, base: TermTable, exponent: u64, edit budget: Budget) -> TermTable {
  claim if succeeds {
    every point: Point {
      if point.layout == layout { is_power(result.value(point), base.value(point), exponent) }
    }
  }

  if exponent == 0 { return of_term(one) }

  budget.make(base.size)
  terms = base.terms()
  if terms.is_empty() { return TermTable() }
  if terms is [only] { return of_term(term_power(layout, only, exponent)) }

  foresee_power(layout, terms, exponent)

  // Squaring would multiply two large tables, which is slower than many passes with a small one.
  // The coefficients of a sum's powers grow so fast that a huge exponent soon overflows.
  var raised = copy base
  for done in 1..exponent {
    invariant every point: Point {
      if point.layout == layout { is_power(raised.value(point), base.value(point), done) }
    }

    raised = product(layout, raised, base, edit budget)
  }

  raised
}

// A power may have millions of terms before one overflows. So this first works out a few that are
// likely to, and fails only if multiplying out would.
fn foresee_power(layout: Layout, terms: [Term], exponent: u64) {
  // An unknown's highest power never cancels.
  for term in terms {
    _ = term_power(layout, Term { ..one, monomial: term.monomial }, exponent)
  }

  // With no unknown in common, the multinomial theorem gives each of the power's coefficients.
  if not layout.share_no_unknown(terms.map(term => term.monomial)) { return }
  for term in terms { _ = term_power(layout, term, exponent) }

  // This is the largest coefficient of each power in turn, since a term gains less with each use.
  var largest = fraction.one, uses = List.filled(terms.size, 0)
  for taken in 0..exponent {
    gains = List.filled_by(terms.size, at => terms[at].coefficient.rough_size() / F64(uses[at] + 1))
    best = gains.find_max_by(gain => gain) else panic("a sum has terms")
    uses[best] += 1
    ways = Fraction(Int(taken) + 1, uses[best])
    largest =
      largest.times(terms[best].coefficient)?.times(ways) else fail Refusal.fraction_too_large
  }
}

fn term_power(layout: Layout, base: Term, exponent: u64) -> Term {
  claim if succeeds {
    every point: Point {
      if point.layout == layout { is_power(result.value(point), base.value(point), exponent) }
    }
  }

  var raised = one
  for bit in reverse 0..exponent.bit_width() {
    invariant every point: Point {
      if point.layout == layout {
        is_power(raised.value(point), base.value(point), Int(exponent) >> bit)
      }
    }

    spec half = Int(exponent) >> (bit + 1)
    prove Int(exponent) >> bit == 2 * half + ((exponent >> bit) & 1)
    spec root = raised
    raised = term_product(layout, raised, raised)
    prove every point: Point {
      if point.layout == layout { is_power(raised.value(point), base.value(point), 2 * half) }
    } by {
      evaluation.powers_multiply(
        raised.value(point),
        root.value(point),
        root.value(point),
        base.value(point),
        half,
        half,
      )
    }

    if ((exponent >> bit) & 1) == 1 { raised = term_product(layout, raised, base) }
  }

  raised
}

pub inline fn term_product(layout: Layout, a: Term, b: Term) -> Term {
  claim if succeeds {
    every point: Point {
      if point.layout == layout {
        result.value(point) * scale() == a.value(point) * b.value(point)
      }
    }
  }

  product = Term {
    monomial: layout.times(a.monomial, b.monomial) else fail Refusal.exponent_too_large,
    coefficient: a.coefficient.times(b.coefficient) else fail Refusal.fraction_too_large,
  }

  proof evaluation.scaled_product(product.coefficient, a.coefficient, b.coefficient)
  proof evaluation.of_product(layout, product.monomial, a.monomial, b.monomial)
  product
}

pub inline fn collect(edit collected: TermTable, term: Term) {
  if not collected.add(term) { fail Refusal.fraction_too_large }
}

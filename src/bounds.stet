// Works out how large a polynomial's exponents and numerators can be, without expanding it.
//
// Nothing is assumed to cancel, so the bounds hold for a sum of any of the like terms, whichever
// order they're collected in. If they fit, then the general code wouldn't refuse the line either.
part proofs/bounds

import ./monomial { Layout, Monomial }
import ./shortcut { Declined }
import ./whole_terms {
  WholeTerm, degree, is_collected, numerator_in, numerator_in_product, numerator_in_row,
}

// - `largest` is at least the size of any one numerator.
// - `total` is at least the sum of their sizes, unless it's `unknown_total`.
// - `exponents` has at least the highest exponent of each unknown.
pub type Bounds { largest: Int, total: Int, exponents: Monomial }

// A total may be too large to hold when no numerator is, so totals saturate at this.
const unknown_total = Int.max_value()

// Signs don't matter here, and leaving terms out keeps it true. So whatever is claimed for all the
// lists that are covered also holds partway through a sum, in any order.
pub spec fn Bounds.covers(self, terms: [WholeTerm]) -> Bool {
  @largest >= 0
    and (every term in terms { -@largest <= term.numerator <= @largest })
    and (@total == unknown_total or total_size(terms) <= @total)
}

spec fn total_size(terms: [WholeTerm]) -> Int {
  claim result >= 0

  terms.sum(term => max(term.numerator, -term.numerator))
}

pub spec fn Bounds.highest(self, layout: Layout, field: Int) -> Int {
  require 0 <= field < layout.fields
  claim 0 <= result <= layout.max_exponent()

  layout.exponent(@exponents, field)
}

pub fn Bounds.of(terms: [WholeTerm]) -> Bounds {
  claim result.covers(terms)
  claim every layout: Layout {
    every field in 0..layout.fields {
      degree(terms, layout, field) <= result.highest(layout, field)
    }
  }

  var found = Bounds { largest: 0, total: 0, exponents: monomial.constant }
  for term in terms {
    found.largest = max(found.largest, term.numerator.abs())
    found.total = found.total.saturating_add(term.numerator.abs())
    found.exponents = monomial.covering(found.exponents, term.monomial)
  }

  found
}

pub fn Bounds.plus(self, other: Bounds) -> Bounds {
  claim if succeeds {
    every layout: Layout {
      every field in 0..layout.fields {
        result.highest(layout, field) >= max(@highest(layout, field), other.highest(layout, field))
      }
    }
  }

  Bounds {
    largest: fitting(@largest.saturating_add(other.largest)),
    total: @total.saturating_add(other.total),
    exponents: monomial.covering(@exponents, other.exponents),
  }
}

pub fn Bounds.scaled(self, factor: Int) -> Bounds {
  claim if succeeds {
    every layout: Layout {
      every field in 0..layout.fields { result.highest(layout, field) == @highest(layout, field) }
    }
  }

  Bounds {
    ..self,
    largest: product(@largest, factor.abs()),
    total: @total.saturating_mul(factor.abs()),
  }
}

// Each term of one side meets at most one of the other's to make a given monomial.
pub fn Bounds.times(self, other: Bounds, layout: Layout) -> Bounds {
  claim if succeeds {
    every field in 0..layout.fields {
      result.highest(layout, field) == @highest(layout, field) + other.highest(layout, field)
    }
  }

  Bounds {
    largest: fitting(
      min(@total.saturating_mul(other.largest), other.total.saturating_mul(@largest))
    ),
    total: @total.saturating_mul(other.total),
    exponents: layout.times(@exponents, other.exponents) else fail Declined {},
  }
}

// The exponent is at least 1. If the terms are known, they may give a closer bound.
pub fn Bounds.raised(self, exponent: Int, known_terms: [WholeTerm]?, layout: Layout) -> Bounds {
  claim if succeeds {
    every field in 0..layout.fields {
      result.highest(layout, field) == exponent * @highest(layout, field)
    }
  }

  for field in 0..layout.fields {
    if layout.exponent(@exponents, field) > layout.max_exponent() / u64(exponent) {
      fail Declined {}
    }
  }

  largest = if known_terms is some(terms)
      and terms.size > 1
      and layout.share_no_unknown(terms.map(term => term.monomial)) {
    largest_multinomial(terms, exponent)
  } else {
    product(@largest, power(@total, exponent - 1))
  }

  total = @total.checked_pow(exponent) else unknown_total
  exponents = @exponents * u64(exponent)
  proof monomial.multiplies_without_spilling(layout, @exponents, exponent)
  Bounds { largest, total, exponents }
}

// Taking a term again gains less each time, so always taking the best one gives the largest. The
// answer grows so fast that a huge exponent is soon declined.
fn largest_multinomial(terms: [WholeTerm], exponent: Int) -> Int {
  var uses = List.filled(terms.size, 1), largest = 1
  for taken in 1..=exponent {
    var best = 0
    for at, term in terms {
      gain = i128(term.numerator.abs()) * uses[best]
      if gain > i128(terms[best].numerator.abs()) * uses[at] { best = at }
    }

    grown = (i128(largest) * terms[best].numerator.abs()).mul_div(taken, uses[best], :down)
    largest = fitting(Int.of(grown else fail Declined {}) else fail Declined {})
    uses[best] += 1
  }

  largest
}

// These two are for numbers that aren't negative.
pub fn product(a: Int, b: Int) -> Int { fitting(a.saturating_mul(b)) }
pub fn power(base: Int, exponent: Int) -> Int { base.checked_pow(exponent) else fail Declined {} }

fn fitting(size: Int) -> Int {
  if size == unknown_total { fail Declined {} }
  size
}

// The bounds of a sum, a multiple and a product cover its numerators. A power's are only tested.
part of bounds

pub proof fn sum_is_covered(a: [WholeTerm], b: [WholeTerm], first: Bounds, second: Bounds) {
  require is_collected(a), is_collected(b), first.covers(a), second.covers(b)
  claim if first.plus(second) returns sum {
    sum.covers_total(total_size(a) + total_size(b)) and every key: Monomial {
      sum.covers_numerator(numerator_in(a, key) + numerator_in(b, key))
    }
  }
}

pub proof fn multiple_is_covered(terms: [WholeTerm], factor: Int, bound: Bounds) {
  require bound.covers(terms)
  claim if bound.scaled(factor) returns scaled {
    scaled.covers_total(max(factor, -factor) * total_size(terms))
      and every term in terms { scaled.covers_numerator(factor * term.numerator) }
  }
}

pub proof fn product_is_covered(
  a: [WholeTerm],
  b: [WholeTerm],
  first: Bounds,
  second: Bounds,
  layout: Layout,
) {
  require is_collected(a), is_collected(b), first.covers(a), second.covers(b)
  claim if first.times(second, layout) returns found {
    found.covers_total(total_size(a) * total_size(b))
  }

  claim every key: Monomial {
    if first.times(second, layout) returns found {
      found.covers_numerator(numerator_in_product(a, b, key))
    }
  } by {
    whole_terms.product_commutes(a, b)
    each_term_meets_one(a, b, second.largest, key)
    each_term_meets_one(b, a, first.largest, key)
  }
}

spec fn Bounds.covers_numerator(self, numerator: Int) -> Bool { -@largest <= numerator <= @largest }
spec fn Bounds.covers_total(self, total: Int) -> Bool { @total == unknown_total or total <= @total }

proof fn each_term_meets_one(a: [WholeTerm], b: [WholeTerm], largest: Int, key: Monomial) {
  require is_collected(b), largest >= 0, every term in b { -largest <= term.numerator <= largest }
  decreases a.size
  claim -total_size(a) * largest <= numerator_in_product(a, b, key) <= total_size(a) * largest

  if a.last() is some(last) {
    each_term_meets_one(a[..a.size - 1], b, largest, key)
    prove -largest <= numerator_in_row(last.monomial, b, key) <= largest
  }
}

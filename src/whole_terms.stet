// Terms with whole numerators, and what a list of them means, for the proofs of both shortcuts.
import ./evaluation { Point }
import ./monomial { Layout, Monomial }

pub data WholeTerm { monomial: Monomial, numerator: Int }

pub const one = WholeTerm { monomial: monomial.constant, numerator: 1 }

pub spec fn value_of(terms: [WholeTerm], point: Point) -> Int {
  terms.sum(term => term.numerator * point.value_of(term.monomial))
}

// The total of the terms that have this monomial.
pub spec fn numerator_in(terms: [WholeTerm], key: Monomial) -> Int {
  claim result == 0 or any term in terms { term.monomial == key and term.numerator != 0 }

  terms.sum(term => if term.monomial == key { term.numerator } else { 0 })
}

// The same for the products of one monomial with each term of a row, and of every pair of terms.
// The words are added as whole numbers, so these only mean that if no exponent spills.
pub spec fn numerator_in_row(first: Monomial, row: [WholeTerm], key: Monomial) -> Int {
  row.sum(term => if first + term.monomial == key { term.numerator } else { 0 })
}

pub spec fn numerator_in_product(a: [WholeTerm], b: [WholeTerm], key: Monomial) -> Int {
  a.sum(term => term.numerator * numerator_in_row(term.monomial, b, key))
}

spec fn numerator_in_pair(x: WholeTerm, y: WholeTerm, key: Monomial) -> Int {
  if x.monomial + y.monomial == key { x.numerator * y.numerator } else { 0 }
}

proof fn by_pairs(x: WholeTerm, row: [WholeTerm], key: Monomial) {
  decreases row.size
  claim x.numerator * numerator_in_row(x.monomial, row, key)
    == row.sum(y => numerator_in_pair(x, y, key))
  claim x.numerator * numerator_in_row(x.monomial, row, key)
    == row.sum(y => numerator_in_pair(y, x, key))

  if row.size > 0 { by_pairs(x, row[..row.size - 1], key) }
}

pub proof fn product_commutes(a: [WholeTerm], b: [WholeTerm]) {
  claim every key: Monomial {
    numerator_in_product(a, b, key) == numerator_in_product(b, a, key)
  } by {
    prove every x in a {
      x.numerator * numerator_in_row(x.monomial, b, key) == b.sum(y => numerator_in_pair(x, y, key))
    } by {
      by_pairs(x, b, key)
    }

    prove every y in b {
      y.numerator * numerator_in_row(y.monomial, a, key) == a.sum(x => numerator_in_pair(x, y, key))
    } by {
      by_pairs(y, a, key)
    }

    sum_by_rows_or_columns(
      a,
      b,
      (x, y) => numerator_in_pair(x, y, key),
      x => x.numerator * numerator_in_row(x.monomial, b, key),
      y => y.numerator * numerator_in_row(y.monomial, a, key),
    )
  }
}

pub spec fn is_multiple(multiple: [WholeTerm], terms: [WholeTerm], factor: Int) -> Bool {
  multiple.size == terms.size and every at in 0..terms.size {
    multiple[at].monomial == terms[at].monomial
      and multiple[at].numerator == terms[at].numerator * factor
  }
}

// The highest exponent in one field.
pub spec fn degree(terms: [WholeTerm], layout: Layout, field: Int) -> Int {
  opaque

  require 0 <= field < layout.fields
  claim result >= 0 and every term in terms { layout.exponent(term.monomial, field) <= result }
  claim result == 0 or any term in terms { layout.exponent(term.monomial, field) == result }

  last = terms.last() else return 0
  max(degree(terms[..terms.size - 1], layout, field), Int(layout.exponent(last.monomial, field)))
}

// Whether every term of one list can be multiplied by every term of the other.
pub spec fn have_room(a: [WholeTerm], b: [WholeTerm], layout: Layout) -> Bool {
  every field in 0..layout.fields {
    degree(a, layout, field) + degree(b, layout, field) <= layout.max_exponent()
  }
}

// Whether the sum can be raised to this power.
pub spec fn has_room_for_power(sum: [WholeTerm], exponent: Int, layout: Layout) -> Bool {
  exponent >= 0 and every field in 0..layout.fields {
    exponent * degree(sum, layout, field) <= layout.max_exponent()
  }
}

pub spec fn is_collected(terms: [WholeTerm]) -> Bool { has_no_zeros(terms) and are_distinct(terms) }

pub spec fn has_no_zeros(terms: [WholeTerm]) -> Bool {
  every term in terms { term.numerator != 0 }
}

// No two terms are alike, unless one is zero.
pub spec fn are_distinct(terms: [WholeTerm]) -> Bool {
  every i in 0..terms.size {
    every j in 0..terms.size {
      if i != j and terms[i].numerator != 0 and terms[j].numerator != 0 {
        terms[i].monomial != terms[j].monomial
      }
    }
  }
}

pub proof fn has_own_numerators(terms: [WholeTerm]) {
  require are_distinct(terms)
  claim every at in 0..terms.size {
    if terms[at].numerator != 0 {
      numerator_in(terms, terms[at].monomial) == terms[at].numerator
    }
  }
}

pub spec fn count_of(terms: [WholeTerm]) -> Int { terms.count(term => term.numerator != 0) }

// Whether each monomial of the first list is in the second.
pub spec fn is_among(a: [WholeTerm], b: [WholeTerm]) -> Bool {
  every key: Monomial {
    if numerator_in(a, key) != 0 { numerator_in(b, key) != 0 }
  }
}

// So two lists of as many terms need only be compared in one direction.
pub proof fn counts_decide(a: [WholeTerm], b: [WholeTerm]) {
  require are_distinct(a), are_distinct(b), is_among(a, b)
  decreases a.size
  claim count_of(a) <= count_of(b)
  claim (count_of(a) == count_of(b)) == is_among(b, a)

  has_own_numerators(a)
  has_own_numerators(b)
  if a.last() is some(last) {
    rest = a[..a.size - 1]
    if last.numerator == 0 {
      counts_decide(rest, b)
    } else if b.find_where(term => term.monomial == last.monomial and term.numerator != 0)
        is some(at) {
      counts_decide(rest, b.without(at))
    }
  }
}

pub proof fn of_multiple(multiple: [WholeTerm], terms: [WholeTerm], factor: Int) {
  require is_multiple(multiple, terms, factor)

  decreases terms.size
  claim every point: Point { value_of(multiple, point) == factor * value_of(terms, point) }
  claim every layout: Layout {
    every field in 0..layout.fields {
      degree(multiple, layout, field) == degree(terms, layout, field)
    }
  }

  if terms.size > 0 {
    of_multiple(multiple[..terms.size - 1], terms[..terms.size - 1], factor)
  }
}

// Lists whose numerators are in one ratio have values in that ratio.
pub proof fn of_like_numerators(multiple: [WholeTerm], terms: [WholeTerm], factor: Int) {
  require is_collected(multiple), is_collected(terms), multiple.size == terms.size, factor != 0
  require every term in terms {
    numerator_in(multiple, term.monomial) == factor * term.numerator
  }

  decreases terms.size
  claim every point: Point { value_of(multiple, point) == factor * value_of(terms, point) }

  has_own_numerators(multiple)
  if terms.last() is some(last)
      and multiple.find_where(term => term.monomial == last.monomial) is some(at) {
    of_like_numerators(multiple.without(at), terms[..terms.size - 1], factor)
  }
}

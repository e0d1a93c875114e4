// Collects like terms in an open-addressed hash table, keyed by their packed exponents.
//
// A slot is empty exactly when its coefficient is zero, so a canceled term can't stay in the table.
// Probing is linear, and a removal closes its own gap, so there are no tombstones either.
import ./fraction { Fraction }
import ./monomial { Monomial }

pub data Term { monomial: Monomial, coefficient: Fraction }

// A monomial's coefficient in a list of terms, which is zero if the list lacks it.
pub spec fn coefficient_in(terms: [Term], key: Monomial) -> Fraction {
  opaque

  claim if result.numerator == 0 {
    result == fraction.zero
      and every term in terms { term.monomial != key or term.coefficient.numerator == 0 }
  } else {
    any term in terms { term.monomial == key and term.coefficient == result }
  }

  terms.first_where(term => term.monomial == key and term.coefficient.numerator != 0)?.coefficient
    else fraction.zero
}

// The terms are as an expansion leaves them: from the highest monomial down, with no zeros.
pub spec fn is_collected(terms: [Term]) -> Bool {
  (every term in terms { term.coefficient.numerator != 0 }) and every j in 0..terms.size {
    every i in 0..j { terms[i].monomial > terms[j].monomial }
  }
}

// The number of slots is a power of two, and at most half of them are in use.
pub type TermTable { slots: List<Term>, pub readonly size: Size }

const empty_slot = Term { monomial: monomial.constant, coefficient: fraction.zero }

pub fn TermTable.new() -> TermTable { TermTable { slots: List.filled(2, empty_slot), size: 0 } }

// Adds a term to its like term, if any. Returns false, with the terms as they were, if the sum
// doesn't fit.
pub inline fn TermTable.add(edit self, term: Term) -> Bool {
  if term.coefficient.is_zero() { return true }

  at = @find_slot(term.monomial)
  held = @slots[at].coefficient
  if held.is_zero() {
    @slots[at] = term
    @size += 1
    if 2 * @size > @slots.size { @reserve(0) }
    return true
  }

  sum = held.plus(term.coefficient) else return false
  if sum.is_zero() { @remove_at(at) } else { @slots[at].coefficient = sum }
  true
}

// Starts loading the slot for a monomial that will be added soon. It's only a hint.
pub inline fn TermTable.prefetch(self, key: Monomial) { @slots.prefetch(@home(key)) }

// Makes room for more terms. Call this before adding another table's terms: they come in the order
// of their hashes, and would pile up at one end of a table that's too small for them.
pub fn TermTable.reserve(edit self, more: Size) {
  var capacity = @slots.size
  while capacity < 2 * (@size + more) { capacity *= 2 }
  if capacity == @slots.size { return }

  previous = replace(edit @slots, List.filled(capacity, empty_slot))
  for term in previous {
    if not term.coefficient.is_zero() { @slots[@find_slot(term.monomial)] = term }
  }
}

pub fn TermTable.negate(edit self) {
  for edit term in @slots { term.coefficient = term.coefficient.negated() }
}

// Returns the terms in no particular order.
pub fn TermTable.terms(self) -> List<Term> {
  claim every term in result { term.coefficient.numerator != 0 }

  @slots.filter(term => not term.coefficient.is_zero())
}

// Returns the slot where the search for a monomial starts.
inline fn TermTable.home(self, key: Monomial) -> Int {
  Int(monomial.hash(key).mul_high(u64(@slots.size)))
}

// Returns the slot that holds the monomial, or else the empty one where it belongs.
inline fn TermTable.find_slot(self, key: Monomial) -> Int {
  var at = @home(key)
  while @slots[at].monomial != key and not @slots[at].coefficient.is_zero() {
    at = (at + 1) & (@slots.size - 1)
  }

  at
}

// Moves back each later term of the run whose search would otherwise stop at the gap.
fn TermTable.remove_at(edit self, removed: Int) {
  mask = @slots.size - 1
  var gap = removed, at = (removed + 1) & mask
  while not @slots[at].coefficient.is_zero() {
    distance_from_home = (at - @home(@slots[at].monomial)) & mask
    if distance_from_home >= ((at - gap) & mask) {
      @slots[gap] = @slots[at]
      gap = at
    }

    at = (at + 1) & mask
  }

  @slots[gap] = empty_slot
  @size -= 1
}

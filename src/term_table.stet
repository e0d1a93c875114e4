// Collects like terms in an open-addressed hash table, keyed by their packed exponents.
//
// A slot is empty exactly when its coefficient is zero, so a canceled term can't stay in the table.
// Probing is linear, and a removal closes its own gap, so there are no tombstones either.
import ./evaluation { Point }
import ./fraction { Fraction }
import ./monomial { Monomial }
import ./probing { home, home_of, passes }

pub data Term { monomial: Monomial, coefficient: Fraction }

// A monomial's coefficient in a list of terms, which is zero if the list lacks it.
pub spec fn coefficient_in(terms: [Term], key: Monomial) -> Fraction {
  opaque

  claim if result.numerator == 0 {
    result == fraction.zero
      and every term in terms { term.monomial != key or term.coefficient.numerator == 0 }
  } else {
    any term in terms { term.monomial == key and term.coefficient == result }
  }

  terms.first_where(term => term.monomial == key and term.coefficient.numerator != 0)?.coefficient
    else fraction.zero
}

// The value of a term, and of a sum of terms, in units of 1 / `evaluation.scale()`.
pub spec fn Term.value(self, point: Point) -> Int {
  evaluation.scaled(@coefficient) * point.value_of(@monomial)
}

pub spec fn value_of(terms: [Term], point: Point) -> Int { terms.sum(term => term.value(point)) }

// The terms are as an expansion leaves them: from the highest monomial down, with no zeros.
pub spec fn is_collected(terms: [Term]) -> Bool {
  (every term in terms { term.coefficient.numerator != 0 }) and every j in 0..terms.size {
    every i in 0..j { terms[i].monomial > terms[j].monomial }
  }
}

// At most half of the slots are in use.
pub type TermTable { slots: List<Term>, pub readonly size: Size }
  claim is_power_of_two(@slots.size)
  claim are_distinct(@slots)
  claim are_reachable(@slots, none)
  claim @size == @slots.count(term => term.coefficient.numerator != 0)

const empty_slot = Term { monomial: monomial.constant, coefficient: fraction.zero }

// A table of this size isn't worth shrinking.
const few_slots = 16

pub fn TermTable.new() -> TermTable {
  claim every key: Monomial { result.coefficient(key) == fraction.zero }
  claim every point: Point { result.value(point) == 0 }

  TermTable { slots: List.filled(2, empty_slot), size: 0 }
}

pub spec fn TermTable.coefficient(self, key: Monomial) -> Fraction { coefficient_in(@slots, key) }

pub spec fn TermTable.value(self, point: Point) -> Int { value_of(@slots, point) }

// Adds a term to its like term, if any. Returns false, with the terms as they were, if the sum
// doesn't fit.
pub inline fn TermTable.add(edit self, term: Term) -> Bool {
  spec held_before = (old self).coefficient(term.monomial)
  claim if result {
    fraction.is_sum(@coefficient(term.monomial), held_before, term.coefficient)
  }

  claim if not result {
    every sum: Fraction { not fraction.is_sum(sum, held_before, term.coefficient) }
  }

  claim every key: Monomial {
    if key != term.monomial or not result { @coefficient(key) == (old self).coefficient(key) }
  }

  claim every point: Point {
    if result { @value(point) == (old self).value(point) + term.value(point) }
  }

  if term.coefficient.is_zero() { return true }

  at = find_slot(@slots, term.monomial)
  held = @slots[at].coefficient
  if held.is_zero() {
    put(edit @slots, at, term)
    @size += 1
    if 2 * @size > @slots.size { @grow() }
    return true
  }

  sum = held.plus(term.coefficient) else return false
  proof evaluation.scaled_sum(sum, held, term.coefficient)
  if sum.is_zero() {
    remove_at(edit @slots, at)
    @size -= 1
  } else {
    put(edit @slots, at, Term { ..term, coefficient: sum })
  }

  true
}

// Doubles the slots, once a term has taken them past half full.
fn TermTable.grow(edit self) {
  claim every key: Monomial { @coefficient(key) == (old self).coefficient(key) }
  claim every point: Point { @value(point) == (old self).value(point) }

  @slots = rehashed(@slots, 2 * @slots.size)
}

pub fn TermTable.find(self, key: Monomial) -> Term? {
  held = @slots[find_slot(@slots, key)]
  if held.coefficient.is_zero() { none } else { held }
}

// Starts loading the slot for a monomial that will be added soon. It's only a hint.
pub inline fn TermTable.prefetch(self, key: Monomial) { @slots.prefetch(home(key, @slots.size)) }

// Makes room for more terms. Call this before adding another table's terms: they come in the order
// of their hashes, and would pile up at one end of a table that's too small for them.
pub fn TermTable.reserve(edit self, more: Size) {
  claim every key: Monomial { @coefficient(key) == (old self).coefficient(key) }
  claim every point: Point { @value(point) == (old self).value(point) }

  var capacity = @slots.size
  while capacity < 2 * (@size + more) { capacity *= 2 }

  if capacity > @slots.size { @slots = rehashed(@slots, capacity) }
}

// Gives back the room that canceled terms have left, so that the time and memory which a table
// takes depend on the terms that it still has.
pub inline fn TermTable.shrink(edit self) {
  claim every key: Monomial { @coefficient(key) == (old self).coefficient(key) }
  claim every point: Point { @value(point) == (old self).value(point) }

  var capacity = @slots.size
  while capacity > max(8 * @size, few_slots) { capacity /= 2 }

  if capacity < @slots.size { @slots = rehashed(@slots, capacity) }
}

fn rehashed(previous: [Term], capacity: Int) -> List<Term> {
  proved require is_power_of_two(capacity) and are_distinct(previous)
  claim result.size == capacity and are_distinct(result) and are_reachable(result, none)
  claim count_used(result) == count_used(previous)
  claim every key: Monomial { coefficient_in(result, key) == coefficient_in(previous, key) }
  claim every point: Point { value_of(result, point) == value_of(previous, point) }

  var slots = List.filled(capacity, empty_slot)
  for at, term in previous {
    invariant count_used(slots) == count_used(previous[..at])

    invariant every key: Monomial {
      if coefficient_in(slots, key).numerator != 0 {
        any i in 0..at { is_used(previous, i) and previous[i].monomial == key }
      }
    }

    if term.coefficient.is_zero() { continue }
    free = find_slot(slots, term.monomial)
    put(edit slots, free, term)
  }

  slots
}

pub fn TermTable.negate(edit self) {
  claim every key: Monomial { @coefficient(key) == (old self).coefficient(key).negated() }
  claim every point: Point { @value(point) == -(old self).value(point) }

  prove every number: Fraction {
    evaluation.scaled(number.negated()) == -evaluation.scaled(number)
  } by {
    evaluation.scaled_negation(number)
  }

  for edit term in @slots { term.coefficient = term.coefficient.negated() }
}

// Returns the terms in no particular order.
pub fn TermTable.terms(self) -> List<Term> {
  claim every term in result { term.coefficient.numerator != 0 }
  claim result.size == @size and are_distinct(result)
  claim every key: Monomial { coefficient_in(result, key) == @coefficient(key) }
  claim every point: Point { value_of(result, point) == @value(point) }

  @slots.filter(term => not term.coefficient.is_zero())
}

spec fn is_power_of_two(size: Int) -> Bool { size > 0 and (size & (size - 1)) == 0 }

spec fn is_used(slots: [Term], at: Int) -> Bool {
  0 <= at < slots.size and slots[at].coefficient.numerator != 0
}

spec fn count_used(slots: [Term]) -> Int { slots.count(term => term.coefficient.numerator != 0) }

// No two terms are alike.
pub spec fn are_distinct(slots: [Term]) -> Bool {
  every i in 0..slots.size {
    every j in 0..slots.size {
      if i != j and is_used(slots, i) and is_used(slots, j) {
        slots[i].monomial != slots[j].monomial
      }
    }
  }
}

// No search for a term stops at an empty slot before it, other than a gap that's being closed.
spec fn are_reachable(slots: [Term], gap: Int?) -> Bool {
  every at in 0..slots.size {
    every slot in 0..slots.size {
      if is_used(slots, at) and passes(home_of(slots[at].monomial, slots.size), slot, at) {
        is_used(slots, slot) or slot == gap
      }
    }
  }
}

// Whether a search for the monomial stops at this slot.
spec fn is_slot_for(slots: [Term], key: Monomial, at: Int) -> Bool {
  0 <= at < slots.size
    and (slots[at].monomial == key or not is_used(slots, at))
    and every slot in 0..slots.size {
      if passes(home_of(key, slots.size), slot, at) {
        is_used(slots, slot) and slots[slot].monomial != key
      }
    }
}

// Returns how many steps a search takes from one slot to another.
inline fn distance(from: Int, to: Int, size: Size) -> Int {
  proved require is_power_of_two(size) and 0 <= from < size and 0 <= to < size
  claim result == if from <= to { to - from } else { to - from + size } by bits

  (to - from) & (size - 1)
}

inline fn following(at: Int, size: Size) -> Int {
  proved require is_power_of_two(size) and 0 <= at < size
  claim result == if at + 1 < size { at + 1 } else { 0 } by bits

  (at + 1) & (size - 1)
}

// Returns the slot that holds the monomial, or else the empty one where it belongs.
inline fn find_slot(slots: [Term], key: Monomial) -> Int {
  proved require is_power_of_two(slots.size) and are_distinct(slots) and are_reachable(slots, none)
  claim is_slot_for(slots, key, result)
  claim slots[result].coefficient.numerator == 0
    or slots[result].coefficient == coefficient_in(slots, key)
  claim is_used(slots, result) == (coefficient_in(slots, key).numerator != 0)

  var at = home(key, slots.size)
  while slots[at].monomial != key and not slots[at].coefficient.is_zero() {
    invariant every slot in 0..slots.size {
      if passes(home_of(key, slots.size), slot, at) {
        is_used(slots, slot) and slots[slot].monomial != key
      }
    }

    at = following(at, slots.size)
  }

  at
}

inline fn put(edit slots: [Term], at: Int, term: Term) {
  proved require are_distinct(slots) and are_reachable(slots, none)
  proved require is_slot_for(slots, term.monomial, at) and term.coefficient.numerator != 0
  claim are_distinct(slots) and are_reachable(slots, none)
  claim count_used(slots) == count_used(old slots) + Int(not is_used(old slots, at))
  claim coefficient_in(slots, term.monomial) == term.coefficient
  claim every key: Monomial {
    if key != term.monomial { coefficient_in(slots, key) == coefficient_in(old slots, key) }
  }

  claim every point: Point {
    value_of(slots, point)
      == value_of(old slots, point) - (old slots)[at].value(point) + term.value(point)
  }

  slots[at] = term
}

// Moves back each later term of the run whose search would otherwise stop at the gap.
fn remove_at(edit slots: [Term], removed: Int) {
  spec removed_key = (old slots)[removed].monomial
  proved require is_power_of_two(slots.size) and are_distinct(slots) and are_reachable(slots, none)
  proved require is_used(slots, removed)
  claim are_distinct(slots) and are_reachable(slots, none)
  claim count_used(slots) == count_used(old slots) - 1
  claim coefficient_in(slots, removed_key) == fraction.zero
  claim every key: Monomial {
    if key != removed_key { coefficient_in(slots, key) == coefficient_in(old slots, key) }
  }

  claim every point: Point {
    value_of(slots, point) == value_of(old slots, point) - (old slots)[removed].value(point)
  }

  size = slots.size
  slots[removed] = empty_slot
  spec remaining = slots
  var gap = removed, at = following(removed, size)
  while not slots[at].coefficient.is_zero() {
    invariant 0 <= gap < size and 0 <= at < size and not is_used(slots, gap)
    invariant are_distinct(slots) and are_reachable(slots, gap)
    invariant every key: Monomial { coefficient_in(slots, key) == coefficient_in(remaining, key) }

    // No search for a term that has been left where it was crosses the gap.
    invariant every kept in 0..size {
      if is_used(slots, kept) and (at == gap or passes(gap, kept, at)) {
        not passes(home_of(slots[kept].monomial, size), gap, kept)
      }
    }

    if distance(home(slots[at].monomial, size), at, size) >= distance(gap, at, size) {
      slots.swap(gap, at)
      gap = at
    }

    at = following(at, size)
  }
}

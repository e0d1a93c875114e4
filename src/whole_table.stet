// Collects like terms whose fractions share one denominator, so that only their numerators are
// held.
//
// It's an open-addressed table keyed by packed exponents. The terms lie side by side in a list, and
// a slot has only a term's position, so slots are cheap enough to leave most of them empty. As in
// term_table.stet, a canceled term is removed at once, and closes its own gap.
//
// Callers work out beforehand that every exponent and numerator will fit. They have to prove that
// of the exponents, since a spill would trip no guard.
import ./evaluation { Point }
import ./monomial { Layout, Monomial }
import ./probing { passes }
import ./whole_terms {
  WholeTerm, degree, is_collected, numerator_in, numerator_in_product, numerator_in_row, value_of,
}

// A slot holds a position in `terms` plus one, or zero. `most_terms` is the most that it has had
// when it was cleared.
pub type WholeTable { pub readonly terms: List<WholeTerm>, slots: List<u32>, most_terms: Size = 0 }
  claim is_collected(@terms)
  claim are_slots_of(@slots, @terms) and are_reachable(@slots, @terms, none)

const fewest_slots_per_term = 4
const usual_slots_per_term = 6

pub fn WholeTable.new() -> WholeTable {
  claim result.terms.size == 0

  WholeTable { terms: [], slots: List.filled(4, 0) }
}

// Empties the table, and sizes it for a product with this many pairs of terms. They may well
// collect into fewer, so it doesn't take more room than it has had before.
pub fn WholeTable.clear(edit self, pairs: Int) {
  claim @terms.size == 0

  @most_terms = max(@most_terms, @terms.size)
  @terms.clear()
  @slots.clear()
  @slots.grow_by(usual_slots_per_term * min(pairs, max(2 * @most_terms, 2048)) + 1, 0)
}

pub fn WholeTable.into_terms(take self) -> List<WholeTerm> {
  claim result == old @terms and is_collected(result)

  take @terms
}

// Returns zero if there's no such term.
pub inline fn WholeTable.numerator_of(self, key: Monomial) -> Int {
  claim result == numerator_in(@terms, key)

  held = @slots[find_slot(@slots, @terms, key)]
  if held == 0 { 0 } else { @terms[held - 1].numerator }
}

pub fn WholeTable.add_terms(edit self, terms: [WholeTerm]) {
  claim every point: Point {
    value_of(@terms, point) == value_of(old @terms, point) + value_of(terms, point)
  }

  claim every layout: Layout {
    every field in 0..layout.fields {
      degree(@terms, layout, field)
        <= max(degree(old @terms, layout, field), degree(terms, layout, field))
    }
  }

  claim every key: Monomial {
    numerator_in(@terms, key) == numerator_in(old @terms, key) + numerator_in(terms, key)
  }

  @make_room(terms.size)
  for term in terms { @add(term) }
}

pub fn WholeTable.add_product(
  edit self,
  factor: Int,
  a: [WholeTerm],
  b: [WholeTerm],
  layout: Layout,
) {
  proved require whole_terms.have_room(a, b, layout)
  claim every point: Point {
    if point.layout == layout {
      value_of(@terms, point)
        == value_of(old @terms, point) + factor * value_of(a, point) * value_of(b, point)
    }
  }

  claim every field in 0..layout.fields {
    degree(@terms, layout, field)
      <= max(degree(old @terms, layout, field), degree(a, layout, field) + degree(b, layout, field))
  }

  claim every key: Monomial {
    numerator_in(@terms, key)
      == numerator_in(old @terms, key) + factor * numerator_in_product(a, b, key)
  }

  if a.size > b.size {
    proof whole_terms.product_commutes(a, b)
    return @add_product(factor, b, a, layout)
  }

  for at, term in a {
    invariant every key: Monomial {
      numerator_in(@terms, key)
        == numerator_in(old @terms, key) + factor * numerator_in_product(a[..at], b, key)
    }

    @add_row(WholeTerm { ..term, numerator: factor * term.numerator }, b, layout)
  }
}

// Adds each of the row's terms, multiplied by this one.
fn WholeTable.add_row(edit self, multiplier: WholeTerm, row: [WholeTerm], layout: Layout) {
  proved require every term in row { layout.has_room_for(multiplier.monomial, term.monomial) }
  claim every point: Point {
    if point.layout == layout {
      value_of(@terms, point)
        == value_of(old @terms, point)
          + multiplier.numerator * point.value_of(multiplier.monomial) * value_of(row, point)
    }
  }

  claim every field in 0..layout.fields {
    degree(@terms, layout, field) <= max(
      degree(old @terms, layout, field),
      layout.exponent(multiplier.monomial, field) + degree(row, layout, field),
    )
  }

  claim every key: Monomial {
    numerator_in(@terms, key)
      == numerator_in(old @terms, key)
        + multiplier.numerator * numerator_in_row(multiplier.monomial, row, key)
  }

  @make_room(row.size)
  for at, term in row {
    invariant every key: Monomial {
      numerator_in(@terms, key)
        == numerator_in(old @terms, key)
          + multiplier.numerator * numerator_in_row(multiplier.monomial, row[..at], key)
    }

    proof monomial.adds_without_spilling(layout, multiplier.monomial, term.monomial)
    proof evaluation.of_product(
      layout,
      multiplier.monomial +% term.monomial,
      multiplier.monomial,
      term.monomial,
    )
    @add(WholeTerm {
      monomial: multiplier.monomial + term.monomial,
      numerator: multiplier.numerator * term.numerator,
    })
  }
}

inline fn WholeTable.add(edit self, term: WholeTerm) {
  claim every point: Point {
    value_of(@terms, point)
      == value_of(old @terms, point) + term.numerator * point.value_of(term.monomial)
  }

  claim every layout: Layout {
    every field in 0..layout.fields {
      degree(@terms, layout, field)
        <= max(degree(old @terms, layout, field), layout.exponent(term.monomial, field))
    }
  }

  claim every key: Monomial {
    numerator_in(@terms, key)
      == numerator_in(old @terms, key) + if key == term.monomial { term.numerator } else { 0 }
  }

  at = find_slot(@slots, @terms, term.monomial)
  held = @slots[at]
  if held == 0 {
    if term.numerator == 0 { return }
    @terms.push(term)
    @slots[at] = u32(@terms.size)
  } else {
    sum = @terms[held - 1].numerator + term.numerator
    if sum == 0 { @remove_at(at) } else { @terms[held - 1].numerator = sum }
  }
}

pub fn WholeTable.multiply(edit self, factor: Int) {
  require factor != 0
  claim whole_terms.is_multiple(@terms, old @terms, factor)

  for edit term in @terms { term.numerator *= factor }
}

pub fn WholeTable.divide(edit self, divisor: Int) {
  proved require divisor != 0 and every term in @terms { term.numerator % divisor == 0 }
  claim whole_terms.is_multiple(old @terms, @terms, divisor)

  for edit term in @terms { term.numerator /= divisor }
}

inline fn WholeTable.make_room(edit self, more: Size) {
  claim @terms == old @terms

  fewest = fewest_slots_per_term * (@terms.size + more)
  if fewest > @slots.size { @slots = slots_for(@terms, max(2 * @slots.size, fewest)) }
}

fn slots_for(terms: [WholeTerm], count: Int) -> List<u32> {
  proved require is_collected(terms)
  claim are_slots_of(result, terms) and are_reachable(result, terms, none)

  var slots = List<u32>.filled(count, 0)
  for at, term in terms {
    slots[find_slot(slots, terms[..at], term.monomial)] = u32(at + 1)
  }

  slots
}

// Each term has just one slot.
spec fn are_slots_of(slots: [u32], terms: [WholeTerm]) -> Bool {
  (every held in slots { held <= terms.size })
    and (every position in 0..terms.size {
      any at in 0..slots.size { slots[at] == position + 1 }
    })
    and every i in 0..slots.size {
      every j in 0..slots.size { i == j or slots[i] == 0 or slots[i] != slots[j] }
    }
}

// No search for a term stops at an empty slot before it, other than a gap that's being closed.
spec fn are_reachable(slots: [u32], terms: [WholeTerm], gap: Int?) -> Bool {
  every at in 0..slots.size {
    every slot in 0..slots.size {
      slots[slot] != 0 or slot == gap or not is_on_the_way(slots, terms, slot, at)
    }
  }
}

// Whether the search for the term that's `at` one slot passes another.
spec fn is_on_the_way(slots: [u32], terms: [WholeTerm], slot: Int, at: Int) -> Bool {
  0 <= at < slots.size
    and 0 < slots[at] <= terms.size
    and passes(probing.home_of(terms[slots[at] - 1].monomial, slots.size), slot, at)
}

inline fn following(slots: [u32], at: Int) -> Int {
  if at + 1 < slots.size { at + 1 } else { 0 }
}

// Returns the slot that holds the monomial, or else the empty one where it belongs.
inline fn find_slot(slots: [u32], terms: [WholeTerm], key: Monomial) -> Int {
  proved require are_slots_of(slots, terms) and are_reachable(slots, terms, none)
  claim 0 <= result < slots.size and is_searched(slots, terms, key, result)
  claim if slots[result] == 0 {
    every term in terms { term.monomial != key }
  } else {
    terms[slots[result] - 1].monomial == key
  }

  var at = probing.home(key, slots.size)
  while slots[at] != 0 and terms[slots[at] - 1].monomial != key { at = following(slots, at) }

  at
}

// Whether a search for the monomial gets as far as this slot.
spec fn is_searched(slots: [u32], terms: [WholeTerm], key: Monomial, at: Int) -> Bool {
  every slot in 0..slots.size {
    if passes(probing.home_of(key, slots.size), slot, at) {
      0 < slots[slot] <= terms.size and terms[slots[slot] - 1].monomial != key
    }
  }
}

// The last term of the list takes the place of the one that goes.
fn WholeTable.remove_at(edit self, removed: Int) {
  proved require 0 <= removed < @slots.size and @slots[removed] != 0
  claim @terms == (old @terms).swap_removed((old @slots)[removed] - 1)

  position = @slots[removed]
  @slots[find_slot(@slots, @terms, @terms[@terms.size - 1].monomial)] = position
  @slots[removed] = 0
  @terms.swap_remove(position - 1)
  close_gap(edit @slots, @terms, removed)
}

// Moves back each later slot of the run whose search would otherwise stop at the gap.
inline fn close_gap(edit slots: [u32], terms: [WholeTerm], emptied: Int) {
  proved require 0 <= emptied < slots.size and slots[emptied] == 0
  proved require are_slots_of(slots, terms) and are_reachable(slots, terms, emptied)
  claim are_slots_of(slots, terms) and are_reachable(slots, terms, none)

  var gap = emptied, at = following(slots, emptied)
  while slots[at] != 0 {
    invariant 0 <= gap < slots.size and 0 <= at < slots.size and slots[gap] == 0
    invariant are_slots_of(slots, terms) and are_reachable(slots, terms, gap)

    // No search for a term that has been left where it was crosses the gap.
    invariant every kept in 0..slots.size {
      if at == gap or passes(gap, kept, at) { not is_on_the_way(slots, terms, gap, kept) }
    }

    if passes(probing.home(terms[slots[at] - 1].monomial, slots.size), gap, at) {
      slots.swap(gap, at)
      gap = at
    }

    at = following(slots, at)
  }
}

// Collects like terms whose fractions share one denominator, so that only their numerators are
// held.
//
// It's an open-addressed table keyed by packed exponents. The terms lie side by side in a list, and
// a slot has only a term's position, so slots are cheap enough to leave most of them empty. As in
// term_table.stet, a canceled term is removed at once, and closes its own gap.
//
// Callers work out beforehand that every exponent and numerator will fit.
import ./monomial { Monomial }

pub data WholeTerm { monomial: Monomial, numerator: Int }

// A slot holds a position in `terms` plus one, or zero. `most_terms` is the most that it has had
// when it was cleared.
pub type WholeTable { pub readonly terms: List<WholeTerm>, slots: List<u32>, most_terms: Size = 0 }

const fewest_slots_per_term = 4
const usual_slots_per_term = 6

pub const unit = WholeTerm { monomial: monomial.constant, numerator: 1 }

pub fn WholeTable.new() -> WholeTable { WholeTable { terms: [], slots: List.filled(4, 0) } }

// Empties the table, and sizes it for a product with this many pairs of terms. They may well
// collect into fewer, so it doesn't take more room than it has had before.
pub fn WholeTable.clear(edit self, pairs: Int) {
  @most_terms = max(@most_terms, @terms.size)
  @terms.clear()
  @slots.clear()
  @slots.grow_by(usual_slots_per_term * min(pairs, max(2 * @most_terms, 2048)) + 1, 0)
}

pub fn WholeTable.into_terms(take self) -> List<WholeTerm> { take @terms }

// Returns zero if there's no such term.
pub inline fn WholeTable.numerator_of(self, key: Monomial) -> Int {
  held = @slots[find_slot(@slots, @terms, key)]
  if held == 0 { 0 } else { @terms[held - 1].numerator }
}

// Adds each of the row's terms, multiplied by this one. No numerator may be zero.
pub fn WholeTable.add_row(edit self, multiplier: WholeTerm, row: [WholeTerm]) {
  if fewest_slots_per_term * (@terms.size + row.size) > @slots.size { @grow(row.size) }

  for term in row {
    key = multiplier.monomial + term.monomial
    numerator = multiplier.numerator * term.numerator
    at = find_slot(@slots, @terms, key)
    held = @slots[at]
    if held == 0 {
      @terms.push(WholeTerm { monomial: key, numerator })
      @slots[at] = u32(@terms.size)
    } else {
      sum = @terms[held - 1].numerator + numerator
      @terms[held - 1].numerator = sum
      if sum == 0 { @remove_at(at) }
    }
  }
}

pub fn WholeTable.add_product(edit self, factor: Int, a: [WholeTerm], b: [WholeTerm]) {
  if a.size > b.size { return @add_product(factor, b, a) }
  for term in a {
    @add_row(WholeTerm { ..term, numerator: factor * term.numerator }, b)
  }
}

// No new numerator may be zero.
pub inline fn WholeTable.change_numerators(edit self, change: fn(Int) -> Int) {
  for edit term in @terms { term.numerator = change(term.numerator) }
}

fn WholeTable.grow(edit self, more: Size) {
  @slots = List.filled(max(2 * @slots.size, fewest_slots_per_term * (@terms.size + more)), 0)
  for at, term in @terms {
    @slots[find_slot(@slots, @terms, term.monomial)] = u32(at + 1)
  }
}

inline fn home(slots: [u32], key: Monomial) -> Int {
  Int(monomial.hash(key).mul_high(u64(slots.size)))
}

inline fn following(slots: [u32], at: Int) -> Int {
  if at + 1 < slots.size { at + 1 } else { 0 }
}

// Returns the slot that holds the monomial, or else the empty one where it belongs.
inline fn find_slot(slots: [u32], terms: [WholeTerm], key: Monomial) -> Int {
  var at = home(slots, key)
  while slots[at] != 0 and terms[slots[at] - 1].monomial != key { at = following(slots, at) }
  at
}

fn WholeTable.remove_at(edit self, removed: Int) {
  // The last term of the list takes the place of the one that goes.
  position = @slots[removed]
  @slots[find_slot(@slots, @terms, @terms[@terms.size - 1].monomial)] = position
  @terms.swap_remove(position - 1)

  // Move back each later slot of the run whose search would otherwise stop at the gap.
  var gap = removed, at = following(@slots, removed)
  while @slots[at] != 0 {
    distance_from_home = (at - home(@slots, @terms[@slots[at] - 1].monomial)).floor_mod(@slots.size)
    if distance_from_home >= (at - gap).floor_mod(@slots.size) {
      @slots[gap] = @slots[at]
      gap = at
    }

    at = following(@slots, at)
  }

  @slots[gap] = 0
}

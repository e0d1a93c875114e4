// What the small table's slots mean, for its proofs.
part of small_table

proof fn visits(table: SmallTable, at: Slot) {
  claim every slots: Slots {
    every point: Point {
      if has_bit(slots.bits, at) {
        table.value_in(slots, point)
          == table.value_in(slots.without(at), point)
            + table.numerators[at] * point.value_of(table.monomials[at])
      }
    }
  } by {
    prove terms_in(table.monomials, table.numerators, slots.without(at).bits)
      == terms_in(table.monomials, table.numerators, slots.bits).with_item_at(at, no_term)
  }
}

// The table's value is now over `new_below`, and so is the factor that was `above / below`.
proof fn gains(
  now: Int,
  was: Int,
  old_below: Int,
  new_below: Int,
  factor: Int,
  above: Int,
  below: Int,
  row: Int,
) {
  require now * old_below == was * new_below, factor * below == above * new_below
  claim (now + factor * row) * (old_below * below)
    == (was * below + above * row * old_below) * new_below
}

// The table's terms are those in the slots that it says are used.
pub proof fn has_its_slots(table: SmallTable) {
  claim are_distinct(table.terms())
    and whole_terms.count_of(table.terms()) == table.used.count_ones()
  claim every at in 0..slot_count {
    if has_bit(table.used, at) {
      table.numerators[at] != 0 and table.numerator(table.monomials[at]) == table.numerators[at]
    }
  }

  claim every key: Monomial {
    table.numerator(key) == 0
      or any at in 0..slot_count { has_bit(table.used, at) and table.monomials[at] == key }
  }

  whole_terms.has_own_numerators(table.terms())
  counts_bits(table.terms(), table.used, slot_count)
}

proof fn counts_bits(terms: [WholeTerm], used: u64, count: Int) {
  require terms.size == 64,
    0 <= count <= 64,
    every at in 0..64 { (terms[at].numerator != 0) == has_bit(used, at) }
  decreases count
  claim whole_terms.count_of(terms[..count]) == low_bits(used, count).count_ones()

  if count > 0 {
    counts_bits(terms, used, count - 1)
    one_more_bit(used, count)
  }
}

proof fn one_more_bit(word: u64, count: Int) {
  require 0 < count <= 64
  claim low_bits(word, count).count_ones()
      == low_bits(word, count - 1).count_ones() + Int(has_bit(word, count - 1)) by {
    cases count
  }
}

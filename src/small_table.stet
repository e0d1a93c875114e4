// An open-addressed table for the few terms of a short line. It never allocates, and its fractions
// share one denominator, so collecting them seldom takes a gcd.
//
// It declines anything that's nearly too large. What it accepts is so far inside the program's
// limits that no order of the same additions, in lowest terms, could overflow.
part proofs/small_table

import masks
import ./evaluation { Point }
import ./monomial { Layout, Monomial }
import ./probing { passes }
import ./shortcut { Declined }
import ./whole_terms { WholeTerm, are_distinct, numerator_in, value_of }

// Any two numbers up to this can be multiplied.
pub const max_small = 1 << 31

// Each of eight unknowns has a byte of the word. An exponent stays below its byte's top bit, so
// adding two can't spill.
pub const max_unknowns = 8
pub const layout = Layout(max_unknowns)
const top_bits: u64 = 0x8080_8080_8080_8080

pub const slot_count = 64
const most_crowded = 48

pub type Small = Int where -max_small <= it <= max_small
type Count = Int where 0 <= it <= max_small
type Denominator = Int where 1 <= it <= max_small
pub type Slot = Int where 0 <= it < slot_count

// - `used` has a bit for each slot that holds a term. What's in the other slots means nothing.
// - `weight` is the sum of the sizes of all the numerators that were added.
pub type SmallTable {
  pub readonly monomials: [Monomial; slot_count],
  pub readonly numerators: [Int; slot_count],
  pub readonly denominator: Denominator,
  pub readonly used: u64,
  weight: Count,
}
  claim is_valid(@monomials, @numerators, @used, none)

pub fn SmallTable.new() -> SmallTable {
  SmallTable {
    monomials: [0; slot_count],
    numerators: [0; slot_count],
    denominator: 1,
    used: 0,
    weight: 0,
  }
}

pub inline fn small(number: Int) -> Small {
  if not (-max_small <= number <= max_small) { fail Declined {} }
  number
}

inline fn count(number: Int) -> Count {
  if number > max_small { fail Declined {} }
  number
}

pub spec fn is_low(key: Monomial) -> Bool { (key & top_bits) == 0 }

pub inline fn times(a: Monomial, b: Monomial) -> Monomial {
  proved require is_low(a) and is_low(b)
  claim if succeeds { is_low(result) and layout.is_product(result, a, b) }

  product = a + b
  if (product & top_bits) != 0 { fail Declined {} }
  product
}

// A term for each slot, which is zero if the slot is empty.
pub spec fn SmallTable.terms(self) -> [WholeTerm] { terms_in(@monomials, @numerators, @used) }

// These two are over the table's denominator.
pub spec fn SmallTable.numerator(self, key: Monomial) -> Int { numerator_in(@terms(), key) }
pub spec fn SmallTable.value(self, point: Point) -> Int { value_of(@terms(), point) }

// Whether the table has gained `above / below` at this point.
spec fn SmallTable.has_gained(
  self,
  before: SmallTable,
  above: Int,
  below: Int,
  point: Point,
) -> Bool {
  @value(point) * (before.denominator * below)
    == (before.value(point) * below + above * before.denominator) * @denominator
}

pub inline fn SmallTable.clear(edit self) {
  claim every point: Point { @value(point) == 0 }

  (@denominator, @used, @weight) = (1, 0, 0)
}

pub inline fn SmallTable.used_slots(self) -> Slots { Slots { bits: @used } }

pub data Slots { bits: u64 }

pub spec fn Slots.without(self, at: Slot) -> Slots { Slots { bits: @bits & ~(u64(1) << at) } }

pub Slots is Iterator {
  inline fn next(edit self) -> Slot? {
    claim (result is none) == (old @bits == 0)
    claim if result is some(at) { has_bit(old @bits, at) }
    claim every at in 0..64 {
      has_bit(@bits, at) == (has_bit(old @bits, at) and result != at)
    }

    claim if result is some(at) { self == (old self).without(at) }

    if @bits == 0 { return none }
    first = masks.first_set_bit(@bits)
    @bits = masks.clear_first_set_bit(@bits)
    first
  }
}

// Returns zero if there's no such term.
pub inline fn SmallTable.numerator_of(self, key: Monomial) -> Int {
  claim if succeeds { result == @numerator(key) }

  @numerator_at(@find_slot(key))
}

pub inline fn SmallTable.add(edit self, key: Monomial, numerator: Small, denominator: Small) {
  proved require is_low(key)
  claim every point: Point {
    if succeeds {
      @has_gained(old self, numerator * point.value_of(key), denominator, point)
    }
  }

  scaled = @over_own_denominator(numerator, denominator)
  @weight = count(@weight + scaled.abs())
  @collect(key, scaled)
}

// Adds the other table's terms, each multiplied by this term.
pub fn SmallTable.add_multiple(
  edit self,
  other: SmallTable,
  key: Monomial,
  numerator: Int,
  denominator: Int,
) {
  proved require is_low(key)
  claim every point: Point {
    if succeeds and point.layout == layout {
      @has_gained(
        old self,
        numerator * point.value_of(key) * other.value(point),
        denominator * other.denominator,
        point,
      )
    }
  }

  factor = small(@over_own_denominator(numerator, small(denominator * other.denominator)))
  @weight = small(@weight + factor.abs() * other.weight)
  spec rescaled = self
  @add_row(other, key, factor)
  prove every point: Point {
    if point.layout == layout {
      @has_gained(
        old self,
        numerator * point.value_of(key) * other.value(point),
        denominator * other.denominator,
        point,
      )
    }
  } by {
    gains(
      rescaled.value(point),
      (old self).value(point),
      old @denominator,
      @denominator,
      factor,
      numerator,
      denominator * other.denominator,
      point.value_of(key) * other.value(point),
    )
  }
}

pub fn SmallTable.set_product(edit self, a: SmallTable, b: SmallTable) {
  claim if succeeds { @denominator == a.denominator * b.denominator }
  claim every point: Point {
    if succeeds and point.layout == layout { @value(point) == a.value(point) * b.value(point) }
  }

  @clear()
  @denominator = small(a.denominator * b.denominator)
  @weight = small(a.weight * b.weight)
  for at in a.used_slots() {
    invariant @denominator == a.denominator * b.denominator and a.has_slots(_rest)
    invariant every point: Point {
      if point.layout == layout {
        @value(point) == (a.value(point) - a.value_in(_rest, point)) * b.value(point)
      }
    }

    proof visits(a, at)
    @add_row(b, a.monomials[at], a.numerators[at])
  }
}

inline fn SmallTable.add_row(edit self, row: SmallTable, key: Monomial, factor: Int) {
  proved require is_low(key)
  claim @denominator == old @denominator
  claim every point: Point {
    if succeeds and point.layout == layout {
      @value(point) == (old self).value(point) + factor * point.value_of(key) * row.value(point)
    }
  }

  for at in row.used_slots() {
    invariant @denominator == old @denominator and row.has_slots(_rest)
    invariant every point: Point {
      if point.layout == layout {
        @value(point)
          == (old self).value(point)
            + factor * point.value_of(key) * (row.value(point) - row.value_in(_rest, point))
      }
    }

    proof visits(row, at)
    product = times(key, row.monomials[at])
    proof evaluation.of_product(layout, product, key, row.monomials[at])
    @collect(product, factor * row.numerators[at])
  }
}

// This is quicker than an assignment, since it leaves out the empty slots.
pub fn SmallTable.set(edit self, other: SmallTable) {
  claim @terms() == other.terms() and @denominator == other.denominator

  (@denominator, @used, @weight) = (other.denominator, other.used, other.weight)
  for at in other.used_slots() {
    invariant every done in 0..slot_count {
      if has_bit(other.used, done) and not has_bit(_rest.bits, done) {
        @monomials[done] == other.monomials[done] and @numerators[done] == other.numerators[done]
      }
    }

    @monomials[at] = other.monomials[at]
    @numerators[at] = other.numerators[at]
  }
}

// Returns a fraction's numerator over the table's denominator, which grows first if it has to.
inline fn SmallTable.over_own_denominator(edit self, numerator: Small, denominator: Small) -> Int {
  claim if succeeds { result * denominator == numerator * @denominator }
  claim every point: Point {
    if succeeds {
      @value(point) * old @denominator == (old self).value(point) * @denominator
    }
  }

  own = @denominator
  if denominator == 1 { return numerator * own }
  if u32(own) % u32(denominator) == 0 { return numerator * (u32(own) / u32(denominator)) }

  // A gcd is slow, so it's only taken once the denominator is getting large.
  common = if own * denominator > 1 << 12 { own.gcd(denominator) } else { 1 }
  (own_rest, more) = if common == 1 {
    (own, denominator)
  } else {
    (own / common, denominator / common)
  }

  @denominator = small(own * more)
  @weight = small(@weight * more)
  for at in @used_slots() {
    invariant every slot in 0..slot_count {
      if has_bit(_rest.bits, slot) {
        has_bit(@used, slot) and @numerators[slot] == (old @numerators)[slot]
      } else {
        not has_bit(@used, slot) or @numerators[slot] == (old @numerators)[slot] * more
      }
    }

    @numerators[at] *= more
  }

  proof whole_terms.of_multiple(@terms(), (old self).terms(), more)
  numerator * own_rest
}

inline fn SmallTable.collect(edit self, key: Monomial, numerator: Int) {
  proved require is_low(key)
  claim @denominator == old @denominator
  claim every point: Point {
    if succeeds {
      @value(point) == (old self).value(point) + numerator * point.value_of(key)
    }
  }

  at = @find_slot(key)
  sum = @numerator_at(at) + numerator
  @monomials[at] = key
  @numerators[at] = sum
  if sum == 0 {
    @used &= ~(u64(1) << at)
    prove @terms() == (old self).terms().with_item_at(at, no_term)
    close_gap(edit @monomials, edit @numerators, edit @used, at)
  } else {
    @used |= u64(1) << at
    prove @terms()
      == (old self).terms().with_item_at(at, WholeTerm { monomial: key, numerator: sum })
  }
}

inline fn is_set(used: u64, at: Slot) -> Bool { ((used >> at) & 1) == 1 }

// Whether a slot is in use is hard to predict, so this doesn't branch on it.
inline fn SmallTable.numerator_at(self, at: Slot) -> Int {
  claim result == @terms()[at].numerator

  @numerators[at] & -Int((@used >> at) & 1)
}

// With this multiplier, no two terms of a quadratic in five unknowns, or a cubic in three, collide.
inline fn home(key: Monomial) -> Slot { Int((key *% 0x85ef_d5a6_f35d_c3b3) >> 58) }

inline fn following(at: Slot) -> Slot { (at + 1) % slot_count }

// Returns the slot that holds the monomial, or else the empty one where it belongs.
inline fn SmallTable.find_slot(self, key: Monomial) -> Slot {
  claim if succeeds {
    @is_searched(key, result) and (@monomials[result] == key or not has_bit(@used, result))
  }

  claim if succeeds { @terms()[result].numerator == @numerator(key) } by {
    whole_terms.has_own_numerators(@terms())
  }

  var at = home(key)

  // An empty slot usually still has the same monomial from an earlier line, so that's tested first.
  while @monomials[at] != key and is_set(@used, at) {
    // Every slot so far has another term, so the monomial can only be here or further on.
    invariant @is_searched(key, at)

    if @used.count_ones() > most_crowded { fail Declined {} }
    at = following(at)
  }

  at
}

// Moves back each later term of the run whose search would otherwise stop at the gap.
fn close_gap(
  edit monomials: [Monomial; slot_count],
  edit numerators: [Int; slot_count],
  edit used: u64,
  emptied: Slot,
) {
  spec before = terms_in(old monomials, old numerators, old used)
  proved require is_valid(monomials, numerators, used, emptied) and not has_bit(used, emptied)
  claim is_valid(monomials, numerators, used, none)
  claim every point: Point {
    value_of(terms_in(monomials, numerators, used), point) == value_of(before, point)
  }

  var gap = emptied, at = following(emptied)
  while is_set(used, at) {
    invariant is_valid(monomials, numerators, used, gap) and not has_bit(used, gap)

    // No search for a term that has been left where it was crosses the gap.
    invariant every kept in 0..slot_count {
      if has_bit(used, kept) and (at == gap or passes(gap, kept, at)) {
        not passes(home(monomials[kept]), gap, kept)
      }
    }

    if (at - home(monomials[at])).floor_mod(slot_count) >= (at - gap).floor_mod(slot_count) {
      spec terms = terms_in(monomials, numerators, used)
      monomials[gap] = monomials[at]
      numerators[gap] = numerators[at]
      used ^= (u64(1) << gap) | (u64(1) << at)
      prove terms_in(monomials, numerators, used)
        == terms.with_item_at(gap, terms[at]).with_item_at(at, no_term)
      gap = at
    }

    at = following(at)
  }
}

const no_term = WholeTerm { monomial: monomial.constant, numerator: 0 }

pub spec fn terms_in(
  monomials: [Monomial; slot_count],
  numerators: [Int; slot_count],
  used: u64,
) -> [WholeTerm] {
  opaque

  claim result.size == slot_count and every at in 0..slot_count {
    result[at]
      == if has_bit(used, at) {
        WholeTerm { monomial: monomials[at], numerator: numerators[at] }
      } else {
        no_term
      }
  }

  range_list(0, slot_count).map(at => if has_bit(used, at) {
    WholeTerm { monomial: monomials[at], numerator: numerators[at] }
  } else {
    no_term
  })
}

// No term is zero, none is like another, and no search for one stops at an empty slot before it,
// other than a gap that's being closed.
spec fn is_valid(
  monomials: [Monomial; slot_count],
  numerators: [Int; slot_count],
  used: u64,
  gap: Slot?,
) -> Bool {
  (every at in 0..slot_count {
    if has_bit(used, at) { numerators[at] != 0 and is_low(monomials[at]) }
  })
    and every at in 0..slot_count {
      every slot in 0..slot_count {
        if has_bit(used, at) and slot != at {
          if has_bit(used, slot) {
            monomials[slot] != monomials[at]
          } else {
            slot == gap or not passes(home(monomials[at]), slot, at)
          }
        }
      }
    }
}

// Whether a search for the monomial gets as far as this slot.
spec fn SmallTable.is_searched(self, key: Monomial, at: Slot) -> Bool {
  every slot in 0..slot_count {
    if passes(home(key), slot, at) { has_bit(@used, slot) and @monomials[slot] != key }
  }
}

pub spec fn SmallTable.has_slots(self, slots: Slots) -> Bool {
  every at in 0..slot_count {
    if has_bit(slots.bits, at) { has_bit(@used, at) }
  }
}

// Whether a loop that has these slots left has been to the monomial's.
pub spec fn SmallTable.has_passed(self, key: Monomial, rest: Slots) -> Bool {
  any at in 0..slot_count {
    has_bit(@used, at) and not has_bit(rest.bits, at) and @monomials[at] == key
  }
}

spec fn SmallTable.value_in(self, slots: Slots, point: Point) -> Int {
  opaque

  claim if slots.bits == 0 { result == 0 }
  claim if slots.bits == @used { result == @value(point) }

  value_of(terms_in(@monomials, @numerators, slots.bits), point)
}

spec fn low_bits(word: u64, count: Int) -> u64 {
  if count <= 0 { 0 } else if count >= 64 { word } else { word & (u64.max_value() >> (64 - count)) }
}

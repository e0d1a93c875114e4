// An open-addressed table for the few terms of a short line. It never allocates, and its fractions
// share one denominator, so collecting them seldom takes a gcd.
//
// It declines anything that's nearly too large. What it accepts is so far inside the program's
// limits that no order of the same additions, in lowest terms, could overflow.
import masks
import ./monomial { Monomial }
import ./shortcut { Declined }

// Any two numbers up to this can be multiplied.
pub const max_small = 1 << 31

// Each of eight unknowns has a byte of the word. An exponent stays below its byte's top bit, so
// adding two can't spill.
pub const max_unknowns = 8
const top_bits: u64 = 0x8080_8080_8080_8080

const slot_count = 64
const most_crowded = 48

pub type Small = Int where -max_small <= it <= max_small
type Count = Int where 0 <= it <= max_small
type Denominator = Int where 1 <= it <= max_small
pub type Slot = Int where 0 <= it < slot_count

// - `used` has a bit for each slot that holds a term. What's in the other slots means nothing.
// - `weight` is the sum of the sizes of all the numerators that were added.
pub type SmallTable {
  pub readonly monomials: [Monomial; slot_count],
  pub readonly numerators: [Int; slot_count],
  pub readonly denominator: Denominator,
  pub readonly used: u64,
  weight: Count,
}

pub fn SmallTable.new() -> SmallTable {
  SmallTable {
    monomials: [0; slot_count],
    numerators: [0; slot_count],
    denominator: 1,
    used: 0,
    weight: 0,
  }
}

pub inline fn small(number: Int) -> Small {
  if not (-max_small <= number <= max_small) { fail Declined {} }
  number
}

inline fn count(number: Int) -> Count {
  if number > max_small { fail Declined {} }
  number
}

pub inline fn times(a: Monomial, b: Monomial) -> Monomial {
  product = a + b
  if (product & top_bits) != 0 { fail Declined {} }
  product
}

pub inline fn SmallTable.clear(edit self) { (@denominator, @used, @weight) = (1, 0, 0) }

pub inline fn SmallTable.each_slot<E>(self, visit: fn(Slot) fails E) { each_bit(@used, visit) }

inline fn each_bit<E>(bits: u64, visit: fn(Slot) fails E) {
  var rest = bits
  while rest != 0 {
    visit(masks.first_set_bit(rest))
    rest = masks.clear_first_set_bit(rest)
  }
}

// Returns zero if there's no such term.
pub inline fn SmallTable.numerator_of(self, key: Monomial) -> Int { @numerator_at(@find_slot(key)) }

pub inline fn SmallTable.add(edit self, key: Monomial, numerator: Small, denominator: Small) {
  scaled = @over_own_denominator(numerator, denominator)
  @weight = count(@weight + scaled.abs())
  @collect(key, scaled)
}

// Adds the other table's terms, each multiplied by this term.
pub fn SmallTable.add_multiple(
  edit self,
  other: SmallTable,
  key: Monomial,
  numerator: Int,
  denominator: Int,
) {
  factor = small(@over_own_denominator(numerator, small(denominator * other.denominator)))
  @weight = small(@weight + factor.abs() * other.weight)
  other.each_slot(at => @collect(times(key, other.monomials[at]), factor * other.numerators[at]))
}

pub fn SmallTable.set_product(edit self, a: SmallTable, b: SmallTable) {
  @used = 0
  @denominator = small(a.denominator * b.denominator)
  @weight = small(a.weight * b.weight)
  a.each_slot(i => b.each_slot(j => {
    @collect(times(a.monomials[i], b.monomials[j]), a.numerators[i] * b.numerators[j])
  }))
}

// This is quicker than an assignment, since it leaves out the empty slots.
pub fn SmallTable.set(edit self, other: SmallTable) {
  (@denominator, @used, @weight) = (other.denominator, other.used, other.weight)
  other.each_slot(at => {
    @monomials[at] = other.monomials[at]
    @numerators[at] = other.numerators[at]
  })
}

// Returns a fraction's numerator over the table's denominator, which grows first if it has to.
inline fn SmallTable.over_own_denominator(edit self, numerator: Small, denominator: Small) -> Int {
  own = @denominator
  if denominator == 1 { return numerator * own }
  if u32(own) % u32(denominator) == 0 { return numerator * (u32(own) / u32(denominator)) }

  // A gcd is slow, so it's only taken once the denominator is getting large.
  common = if own * denominator > 1 << 12 { own.gcd(denominator) } else { 1 }
  (own_rest, more) = if common == 1 {
    (own, denominator)
  } else {
    (own / common, denominator / common)
  }

  @denominator = small(own * more)
  @weight = small(@weight * more)
  each_bit(@used, at => { @numerators[at] *= more })
  numerator * own_rest
}

inline fn SmallTable.collect(edit self, key: Monomial, numerator: Int) {
  at = @find_slot(key)
  sum = @numerator_at(at) + numerator
  @monomials[at] = key
  @numerators[at] = sum
  @used |= u64(1) << at
  if sum == 0 { @remove_at(at) }
}

inline fn SmallTable.is_used(self, at: Slot) -> Bool { ((@used >> at) & 1) == 1 }

// Whether a slot is in use is hard to predict, so this doesn't branch on it.
inline fn SmallTable.numerator_at(self, at: Slot) -> Int {
  @numerators[at] & -Int((@used >> at) & 1)
}

// With this multiplier, no two terms of a quadratic in five unknowns, or a cubic in three, collide.
inline fn home(key: Monomial) -> Slot { Int((key *% 0x85ef_d5a6_f35d_c3b3) >> 58) }

inline fn following(at: Slot) -> Slot { (at + 1) % slot_count }

// Returns the slot that holds the monomial, or else the empty one where it belongs.
inline fn SmallTable.find_slot(self, key: Monomial) -> Slot {
  var at = home(key)

  // An empty slot usually still has the same monomial from an earlier line, so that's tested first.
  while @monomials[at] != key and @is_used(at) {
    if @used.count_ones() > most_crowded { fail Declined {} }
    at = following(at)
  }

  at
}

// Moves back each later term of the run whose search would otherwise stop at the gap.
fn SmallTable.remove_at(edit self, removed: Slot) {
  var gap = removed, at = following(removed)
  @used ^= u64(1) << gap
  while @is_used(at) {
    if (at - home(@monomials[at])).floor_mod(slot_count) >= (at - gap).floor_mod(slot_count) {
      @monomials[gap] = @monomials[at]
      @numerators[gap] = @numerators[at]
      @used ^= (u64(1) << gap) | (u64(1) << at)
      gap = at
    }

    at = following(at)
  }
}

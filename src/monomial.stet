// Packs all the exponents of a term into one word, so that multiplying two terms is one addition.
part proofs/monomial

pub const word_bits = 64

// A product of powers of unknowns. A Layout says where each exponent is.
pub type Monomial = u64

// The monomial of a plain number, in every layout.
pub const constant: Monomial = 0

// Folding the two halves of the product together lets every field of the word reach every bit of
// the hash. With the low half alone, exponents that step by a Fibonacci number all land together.
pub inline fn hash(key: Monomial) -> u64 {
  golden_ratio: u64 = 0x9e37_79b9_7f4a_7c15
  (key.mul_high(golden_ratio) ^ (key *% golden_ratio)) *% golden_ratio
}

pub type FieldCount = Int where 1 <= it <= word_bits

// Divides the word into equal fields, one for each unknown, with field 0 in the lowest bits.
pub type Layout { pub readonly fields: FieldCount, width: FieldCount, top_bits: u64 }
  claim @width == word_bits / @fields
  claim @fields * @width <= word_bits
  claim every field in 0..@fields { has_bit(@top_bits, field * @width + @width - 1) }
  claim every bit in 0..64 {
    if has_bit(@top_bits, bit) {
      any field in 0..@fields { bit == field * @width + @width - 1 }
    }
  }

pub fn Layout.new(fields: FieldCount) -> Layout {
  claim result.fields == fields

  width = word_bits / fields
  var top_bits: u64 = 0
  for field in 0..fields {
    invariant every bit in 0..64 {
      if has_bit(top_bits, bit) {
        any done in 0..field { bit == done * width + width - 1 }
      }
    }

    top_bits = with_bit(top_bits, field * width + width - 1)
  }

  Layout { fields, width, top_bits }
}

pub fn Layout.max_exponent(self) -> u64 {
  claim result == (1 << (word_bits / @fields)) - 1

  u64.max_value() >> (word_bits - @width)
}

pub fn Layout.exponent(self, monomial: Monomial, field: Int) -> u64 {
  require 0 <= field < @fields
  claim result <= @max_exponent()
  claim if monomial == constant { result == 0 }

  bits_at(monomial, field * @width, @width)
}

// Returns the first power of the unknown in this field.
pub fn Layout.unknown(self, field: Int) -> Monomial {
  require 0 <= field < @fields
  claim every other in 0..@fields { @exponent(result, other) == Int(other == field) } by {
    one_bit_is_in_one_field(field * @width, other * @width, @width)
  }

  u64(1) << (field * @width)
}

// Returns a bit for each field whose exponent isn't zero.
pub fn Layout.unknowns_in(self, monomial: Monomial) -> u64 {
  var set: u64 = 0
  for field in 0..@fields {
    if @exponent(monomial, field) != 0 { set |= u64(1) << field }
  }

  set
}

pub fn Layout.share_no_unknown(self, monomials: [Monomial]) -> Bool {
  var seen: u64 = 0
  for monomial in monomials {
    unknowns = @unknowns_in(monomial)
    if (seen & unknowns) != 0 { return false }
    seen |= unknowns
  }

  true
}

// Each unknown's exponent is the sum of its two, so nothing has spilled.
pub spec fn Layout.is_product(self, product: Monomial, a: Monomial, b: Monomial) -> Bool {
  every field in 0..@fields {
    @exponent(product, field) == @exponent(a, field) + @exponent(b, field)
  }
}

pub spec fn Layout.has_room_for(self, a: Monomial, b: Monomial) -> Bool {
  every field in 0..@fields { @exponent(a, field) + @exponent(b, field) <= @max_exponent() }
}

// Whether the mask has all of each field's bits, or none of them.
pub spec fn Layout.is_whole_fields(self, mask: u64) -> Bool { (edges(mask) & ~@top_bits) == 0 }

// The bits that differ from the next one up.
spec fn edges(mask: u64) -> u64 { (mask ^ (mask >> 1)) & (u64.max_value() >> 1) }

// Returns the mask with all of one more field's bits.
pub fn Layout.with_field(self, mask: u64, field: Int) -> u64 {
  require 0 <= field < @fields
  claim if @is_whole_fields(mask) { @is_whole_fields(result) } by {
    field_has_edges(mask, @top_bits, field * @width, @width)
  }

  mask | (@max_exponent() << (field * @width))
}

// Returns a monomial that has at least each exponent of the two.
pub inline fn covering(a: Monomial, b: Monomial) -> Monomial {
  claim every layout: Layout {
    every field in 0..layout.fields {
      layout.exponent(result, field) >= max(layout.exponent(a, field), layout.exponent(b, field))
    }
  } by {
    field_covers(a, b, field * layout.width, layout.width)
  }

  a | b
}

// Returns none if an exponent would outgrow its field.
pub inline fn Layout.times(self, a: Monomial, b: Monomial) -> Monomial? {
  claim if result is some(product) { @is_product(product, a, b) }
  claim if @has_room_for(a, b) { result is not none } by { no_carries(self, a, b, @fields) }

  if (carries(a, b) & @top_bits) != 0 { return none }
  prove every field in 0..@fields {
    @exponent(a +% b, field) == @exponent(a, field) + @exponent(b, field)
  } by {
    field_adds_alone(a, b, @top_bits, field * @width, @width)
  }

  a +% b
}

// Returns none if an exponent of `b` is higher than that of `a`. Subtracting then borrows from the
// next field, so adding back carries into it.
pub fn Layout.divided(self, a: Monomial, b: Monomial) -> Monomial? {
  if @times(a -% b, b) is none { none } else { a -% b }
}

// Returns the bits that a carry comes out of when the two words are added.
inline fn carries(a: u64, b: u64) -> u64 { (a & b) | ((a | b) & ~(a +% b)) }

inline fn bits_at(word: u64, offset: Int, width: FieldCount) -> u64 {
  require 0 <= offset < word_bits

  (word >> offset) & (u64.max_value() >> (word_bits - width))
}

spec fn has_bit(word: u64, bit: Int) -> Bool { 0 <= bit < word_bits and ((word >> bit) & 1) == 1 }

fn with_bit(word: u64, bit: Int) -> u64 {
  require 0 <= bit < word_bits
  claim has_bit(result, bit)
  claim every other in 0..64 {
    has_bit(result, other) == (has_bit(word, other) or other == bit)
  }

  word | (u64(1) << bit)
}

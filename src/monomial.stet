// Packs all the exponents of a term into one word, so that multiplying two terms is one addition.

pub const word_bits = 64

// A product of powers of unknowns. A Layout says where each exponent is.
pub type Monomial = u64

// The monomial of a plain number, in every layout.
pub const constant: Monomial = 0

// Folding the two halves of the product together lets every field of the word reach every bit of
// the hash. With the low half alone, exponents that step by a Fibonacci number all land together.
pub inline fn hash(key: Monomial) -> u64 {
  golden_ratio: u64 = 0x9e37_79b9_7f4a_7c15
  (key.mul_high(golden_ratio) ^ (key *% golden_ratio)) *% golden_ratio
}

pub type FieldCount = Int where 1 <= it <= word_bits

// Divides the word into equal fields, one for each unknown, with field 0 in the lowest bits.
pub type Layout { pub readonly fields: FieldCount, width: FieldCount, top_bits: u64 }
  claim @width == word_bits / @fields
  claim @fields * @width <= word_bits
  claim every field in 0..@fields { has_bit(@top_bits, field * @width + @width - 1) }

pub fn Layout.new(fields: FieldCount) -> Layout {
  claim result.fields == fields

  width = word_bits / fields
  var top_bits: u64 = 0
  for field in 0..fields { top_bits = with_bit(top_bits, field * width + width - 1) }

  Layout { fields, width, top_bits }
}

pub fn Layout.max_exponent(self) -> u64 { u64.max_value() >> (word_bits - @width) }

pub fn Layout.exponent(self, monomial: Monomial, field: Int) -> u64 {
  require 0 <= field < @fields

  bits_at(monomial, field * @width, @width)
}

// Returns the first power of the unknown in this field.
pub fn Layout.unknown(self, field: Int) -> Monomial {
  require 0 <= field < @fields

  u64(1) << (field * @width)
}

// Returns none if an exponent would outgrow its field.
pub inline fn Layout.times(self, a: Monomial, b: Monomial) -> Monomial? {
  claim if result is some(product) {
    every field in 0..@fields {
      @exponent(product, field) == @exponent(a, field) + @exponent(b, field)
    }
  }

  if (carries(a, b) & @top_bits) != 0 { return none }
  prove every field in 0..@fields {
    @exponent(a +% b, field) == @exponent(a, field) + @exponent(b, field)
  } by {
    field_adds_alone(a, b, @top_bits, field * @width, @width)
  }

  a +% b
}

// Returns the bits that a carry comes out of when the two words are added.
inline fn carries(a: u64, b: u64) -> u64 { (a & b) | ((a | b) & ~(a +% b)) }

inline fn bits_at(word: u64, offset: Int, width: FieldCount) -> u64 {
  require 0 <= offset < word_bits

  (word >> offset) & (u64.max_value() >> (word_bits - width))
}

spec fn has_bit(word: u64, bit: Int) -> Bool { 0 <= bit < word_bits and ((word >> bit) & 1) == 1 }

fn with_bit(word: u64, bit: Int) -> u64 {
  require 0 <= bit < word_bits
  claim has_bit(result, bit)
  claim every other in 0..64 {
    if has_bit(word, other) { has_bit(result, other) }
  }

  word | (u64(1) << bit)
}

// A field that no carry enters or leaves holds the sum of the two fields.
proof fn field_adds_alone(a: u64, b: u64, top_bits: u64, offset: Int, width: FieldCount) {
  require 0 <= offset <= word_bits - width, (carries(a, b) & top_bits) == 0
  require offset == 0 or has_bit(top_bits, offset - 1), has_bit(top_bits, offset + width - 1)
  claim bits_at(a +% b, offset, width)
    == bits_at(a, offset, width) + bits_at(b, offset, width) by bits
}

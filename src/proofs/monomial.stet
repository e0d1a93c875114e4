// Why words can be added, multiplied and masked without one field disturbing another.
part of monomial

// Code that knows there's room can just add the two words.
pub proof fn adds_without_spilling(layout: Layout, a: Monomial, b: Monomial) {
  require layout.has_room_for(a, b)
  claim layout.is_product(a +% b, a, b)

  no_carries(layout, a, b, layout.fields)
  prove every field in 0..layout.fields {
    layout.exponent(a +% b, field) == layout.exponent(a, field) + layout.exponent(b, field)
  } by {
    field_carries(a, b, field * layout.width, layout.width)
  }
}

// Or it can multiply a word, to raise each of its unknowns.
pub proof fn multiplies_without_spilling(layout: Layout, key: Monomial, times: Int) {
  require times >= 0, key * times <= u64.max_value()
  require every field in 0..layout.fields {
    layout.exponent(key, field) * times <= layout.max_exponent()
  }

  decreases times
  claim every field in 0..layout.fields {
    layout.exponent(u64(key * times), field) == layout.exponent(key, field) * times
  }

  if times > 0 {
    multiplies_without_spilling(layout, key, times - 1)
    adds_without_spilling(layout, u64(key * (times - 1)), key)
  }
}

// Any of the fields can be added without the others.
pub proof fn masked_fields_add(layout: Layout, a: Monomial, b: Monomial, mask: u64) {
  require layout.has_room_for(a, b), layout.is_whole_fields(mask), a + b <= u64.max_value()
  claim ((a +% b) & mask) == (a & mask) + (b & mask)

  no_carries(layout, a, b, layout.fields)
  masked_bits_add(a, b, mask, layout.top_bits)
}

proof fn no_carries(layout: Layout, a: Monomial, b: Monomial, count: Int) {
  require layout.has_room_for(a, b), 0 <= count <= layout.fields
  decreases count
  claim every field in 0..count {
    not has_bit(carries(a, b), field * layout.width + layout.width - 1)
  }

  if count > 0 {
    no_carries(layout, a, b, count - 1)
    prove layout.exponent(a, count - 1) + layout.exponent(b, count - 1) <= layout.max_exponent()
    prove count == 1 or not has_bit(carries(a, b), (count - 2) * layout.width + layout.width - 1)
    field_carries(a, b, (count - 1) * layout.width, layout.width)
  }
}

// A field that no carry enters or leaves holds the sum of the two fields.
proof fn field_adds_alone(a: u64, b: u64, top_bits: u64, offset: Int, width: FieldCount) {
  require 0 <= offset <= word_bits - width, (carries(a, b) & top_bits) == 0
  require offset == 0 or has_bit(top_bits, offset - 1), has_bit(top_bits, offset + width - 1)
  claim bits_at(a +% b, offset, width)
    == bits_at(a, offset, width) + bits_at(b, offset, width) by bits
}

// A field that has room, and that no carry enters, holds the sum and has no carry of its own.
proof fn field_carries(a: u64, b: u64, offset: Int, width: FieldCount) {
  require 0 <= offset <= word_bits - width, offset == 0 or not has_bit(carries(a, b), offset - 1)
  require bits_at(a, offset, width) + bits_at(b, offset, width)
    <= u64.max_value() >> (word_bits - width)
  claim not has_bit(carries(a, b), offset + width - 1) by bits
  claim bits_at(a +% b, offset, width)
    == bits_at(a, offset, width) + bits_at(b, offset, width) by bits
}

proof fn one_bit_is_in_one_field(bit: Int, offset: Int, width: FieldCount) {
  require 0 <= bit < word_bits, 0 <= offset <= word_bits - width
  require bit <= offset or bit >= offset + width
  claim bits_at(u64(1) << bit, offset, width) == Int(bit == offset) by bits
}

proof fn field_covers(a: u64, b: u64, offset: Int, width: FieldCount) {
  require 0 <= offset < word_bits
  claim bits_at(a | b, offset, width)
    == (bits_at(a, offset, width) | bits_at(b, offset, width)) by bits
}

proof fn field_has_edges(mask: u64, top_bits: u64, offset: Int, width: FieldCount) {
  require 0 <= offset <= word_bits - width, (edges(mask) & ~top_bits) == 0
  require offset == 0 or has_bit(top_bits, offset - 1), has_bit(top_bits, offset + width - 1)
  claim (edges(mask | ((u64.max_value() >> (word_bits - width)) <<% offset)) & ~top_bits)
    == 0 by bits
}

proof fn masked_bits_add(a: u64, b: u64, mask: u64, top_bits: u64) {
  require (carries(a, b) & top_bits) == 0, (edges(mask) & ~top_bits) == 0, a + b <= u64.max_value()
  claim ((a +% b) & mask) == (a & mask) + (b & mask) by bits
}

fn packed(layout: Layout, exponents: [u64]) -> Monomial {
  var word: u64 = 0
  for field, exponent in exponents { word |= exponent << (field * (64 / layout.fields)) }
  word
}

fn expect_plain_product(layout: Layout, a: [u64], b: [u64]) {
  sums = List.filled_by(a.size, field => i128(a[field]) + b[field])
  product = layout.times(packed(layout, a), packed(layout, b))
  if sums.any(sum => sum > layout.max_exponent()) {
    expect product is none
  } else {
    expect product == packed(layout, sums.map(sum => u64(sum)))
  }
}

test "a product is refused only if an exponent doesn't fit" (fields: FieldCount, a: u64, b: u64) {
  layout = Layout(fields)
  expect_plain_product(
    layout,
    List.filled_by(fields, field => layout.exponent(a, field)),
    List.filled_by(fields, field => layout.exponent(b, field)),
  )
}

test "one monomial divides another just when none of its exponents is higher" (
  fields: FieldCount,
  a: u64,
  b: u64,
) {
  layout = Layout(fields)
  above = List.filled_by(fields, field => layout.exponent(a, field))
  divisor = each(b, a & b, (a & b) | (u64(1) << (b % 64)))
  below = List.filled_by(fields, field => layout.exponent(divisor, field))
  found = layout.divided(packed(layout, above), packed(layout, below))
  if fields.all_below(field => below[field] <= above[field]) {
    expect found == packed(layout, List.filled_by(fields, field => above[field] - below[field]))
  } else {
    expect found is none
  }
}

test "every field of every layout fills to its limit, and no further" {
  for fields in 1..=64 {
    layout = Layout(fields)
    full = List.filled(fields, layout.max_exponent())
    for field in 0..fields {
      var nearly_full = copy full
      nearly_full[field] -= 1
      expect layout.times(packed(layout, nearly_full), layout.unknown(field))
        == packed(layout, full)
      expect layout.times(packed(layout, full), layout.unknown(field)) is none
    }
  }
}

expect [1, 2, 3, 8, 10, 64].map(fields => Layout(fields).max_exponent())
  == [u64.max_value(), 4_294_967_295, 2_097_151, 255, 63, 1]

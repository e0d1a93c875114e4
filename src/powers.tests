import ./building { terms_of }

// Each unknown has eight bits, so in hex a monomial reads as its exponents.
const layout = Layout(8)

fn halves(keys: [u64]) -> (List<u64>, List<u64>)? {
  (first, second) = try split(layout, terms_of(keys, List.filled(keys.size, 1)))
  (first.map(term => term.monomial), second.map(term => term.monomial))
}

test "a sum is split between unknowns that share no term" {
  expect halves([0x01000000, 0x010000, 0x0100, 0x01, 0]) == ([0x01000000, 0x010000], [0x0100, 1, 0])
  expect halves([0x01000000, 0x010100, 0x0101, 0x02]) == ([0x01000000], [0x010100, 0x0101, 0x02])
  expect halves([0x010000, 0x0101, 0x010100, 0]) is none
}

expect Power(terms_of([0, 1], [4, -6]), 3)
  == Power { factor: -8, base: terms_of([1, 0], [3, -2]), exponent: 3 }

type Small = Int where -3 <= it <= 3

test "the products add up to the sum multiplied by itself" (numerators: [Small; 8], times: u8) {
  keys: [u64; 8] = [0, 0x01, 0x02, 0x0100, 0x010000, 0x01010000, 0x02000000, 0x0101]
  sum = terms_of(keys, numerators.map(n => Int(n)))
  if sum.size < 2 { return }

  var expected: List<WholeTerm> = [one], collected = WholeTable()
  for _ in 0..times % 6 { expected = multiplied(expected, sum, layout, edit collected) }

  collected.clear(0)
  for product in Power(sum, times % 6).products(layout) {
    collected.add_product(product.factor, product.left, product.right, layout)
  }

  expect collected.terms.sorted_by(term => term.monomial)
    == expected.sorted_by(term => term.monomial)
}

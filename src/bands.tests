import ./building { terms_of }

type Small = Int where -2 <= it <= 2

// Each side has the numerators of a polynomial in one unknown, from the constant up.
fn product_of(factor: Int, left: [Int], right: [Int]) -> Product {
  keys = List.filled_by(max(left.size, right.size), at => u64(at))
  Product {
    factor,
    left: terms_of(keys[..left.size], left),
    right: terms_of(keys[..right.size], right),
  }
}

fn in_bands(count: Int) -> Banding { Banding { layout: Layout(1), mask: u64.max_value(), count } }

test "a change to any one term of a product is noticed, however many bands there are" (
  left: [Small; 4],
  right: [Small; 6],
  slip: (u8, Small),
  count: u8,
  shares: u8,
) {
  var plain = List.filled(10, 0)
  for i, a in left {
    for j, b in right { plain[i + j] += a * b }
  }

  var copied = plain.map(numerator => -2 * numerator)
  copied[slip.0 % 10] += slip.1

  found = common_ratio_in_bands(
    [product_of(3, left.map(n => Int(n)), right.map(n => Int(n)))],
    [product_of(1, copied, [1])],
    in_bands(1 + count % 12),
    1 + shares % 4,
  )

  is_proportional = 10.all_below(i => {
    (plain[i] == 0) == (copied[i] == 0)
      and 10.all_below(j => plain[i] * copied[j] == plain[j] * copied[i])
  })

  expect (found is not none) == is_proportional
  if found is some(ratio) {
    expect (ratio == no_terms) == plain.all(numerator => numerator == 0)
    expect 10.all_below(at => 3 * plain[at] * ratio.after == copied[at] * ratio.before)
  }
}

test "bands that each have a ratio of their own don't agree" {
  (before, after) = ([product_of(1, [1], [1, 1])], [product_of(1, [1], [2, 3])])
  expect common_ratio_in_bands(before, after, in_bands(2), each(1, 2)) is none
}

test "as many terms, but other ones, don't agree" {
  before = [product_of(1, [1], [1, 1])]
  expect common_ratio_in_bands(before, [product_of(1, [1], [0, 0, 1, 1])], in_bands(each(1, 2)), 1)
    is none
  expect common_ratio_in_bands(before, [product_of(1, [1], [1, 0, 0, 1])], in_bands(each(1, 2)), 1)
    is none
}

test "a power agrees with its terms, when only some unknowns decide the band" {
  layout = Layout(6)
  sum = List.filled_by(6, field => WholeTerm { monomial: layout.unknown(field), numerator: 1 })
  products = powers.Power(sum, 12).products(layout)

  var collected = WholeTable()
  for product in products {
    collected.add_product(5 * product.factor, product.left, product.right, layout)
  }

  var flat = [Product { factor: 1, left: [whole_terms.one], right: collected.terms }]

  banding = choose_banding(products, flat, layout)
  expect banding.count == 5 and banding.mask == 0x0fff_ffff_c000_0000
  expect common_ratio(products, flat, layout) is some(ratio) and ratio.after == 5 * ratio.before

  expect all_terms(products, layout).map(term => (term.monomial, 5 * term.numerator)).sorted()
    == collected.terms.map(term => (term.monomial, term.numerator)).sorted()

  flat[0].right[each(0, 3000, 6187)].numerator += 1
  expect common_ratio(products, flat, layout) is none
}

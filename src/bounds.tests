import ./building { terms_of }
import ./whole_table { WholeTable }
import ./whole_terms { one }
import ./powers

const layout = Layout(8)

type Small = Int where -9 <= it <= 9

fn without_signs(terms: [WholeTerm]) -> List<WholeTerm> {
  terms.map(term => WholeTerm { ..term, numerator: term.numerator.abs() })
}

fn expect_within(terms: [WholeTerm], bound: Bounds) {
  expect Bounds.of(terms).largest <= bound.largest and Bounds.of(terms).total <= bound.total
  for term in terms {
    expect 8.all_below(field => {
      layout.exponent(term.monomial, field) <= layout.exponent(bound.exponents, field)
    })
  }
}

test "a power, a product and a sum stay within bounds, even if nothing cancels" (
  numerators: [Small; 4],
  shares_unknown: Bool,
  times: u8,
) {
  keys: [u64; 4] = [0, 0x02, 0x0100, if shares_unknown { 0x01 } else { 0x03050000 }]
  (sum, exponent) = (terms_of(keys, numerators.map(n => Int(n))), 1 + times % 8)

  var raised: List<WholeTerm> = [one], collected = WholeTable()
  for _ in 0..exponent {
    raised = powers.multiplied(raised, without_signs(sum), layout, edit collected)
  }

  bound = Bounds.of(sum).raised(exponent, sum, layout)
  expect_within(raised, bound)
  if not shares_unknown { expect bound.largest == Bounds.of(raised).largest }

  longer = powers.multiplied(raised, without_signs(sum), layout, edit collected)
  expect_within(longer, bound.times(Bounds.of(sum), layout))
  collected.add_product(3, [one], raised, layout)
  expect_within(collected.terms, Bounds.of(longer).plus(bound.scaled(-3)))
}

test "a power is declined once it doesn't fit" {
  (x, sum) = (terms_of([1], [-1]), terms_of([1, 0], [1, -1]))
  expect Bounds.of(sum).raised(66, sum, layout).largest == 7219428434016265740
  expect Bounds.of(sum).raised(each(67, 1 << 62), sum, Layout(1)) fails Declined {}
  expect Bounds.of(x).raised(1 << 62, x, Layout(1)).exponents == 1 << 62
  expect Bounds.of(x).raised(256, x, layout) fails Declined {}
}

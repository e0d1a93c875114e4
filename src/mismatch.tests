// The coefficients are those of a polynomial in one unknown, from the highest power down.
fn terms_of(coefficients: [Int]) -> List<Term> {
  var terms = List<Term>()
  for at, amount in coefficients {
    if amount == 0 { continue }
    terms.push(Term {
      monomial: u64(coefficients.size - 1 - at),
      coefficient: fraction.whole(amount),
    })
  }

  terms
}

fn summary(before: [Int], after: [Int]) -> Text {
  found = find(terms_of(before), terms_of(after))
  "times {found.factor}, powers {found.differing.map(row => row.monomial)}"
}

test "the factor that fits the most terms isolates a slip" {
  expect summary([1, 10, -39], [1, 10, -38]) == "times 1, powers [0]"
  expect summary([2, 10, -48], [1, 5, -42]) == "times 1/2, powers [0]"
  expect summary([2, 10, -48], [2, 5, -24]) == "times 1/2, powers [2]"
  expect summary([1, -5], [-1, 6]) == "times -1, powers [0]"
}

test "one term alone suggests no scaling, and lost terms suggest no factor of zero" {
  expect summary([2, -10], [1, -6]) == "times 1, powers [1, 0]"
  expect summary([1, 2, 3], [0, 0, 0]) == "times 1, powers [2, 1, 0]"
  expect summary([0, 0, 0], [1, 2, 3]) == "times 1, powers [2, 1, 0]"
}

test "ties" {
  expect summary([1, 1, 1, 1, 1, 1], [2, 2, -1, -1, 1, 1]) == "times 1, powers [5, 4, 3, 2]"
  expect summary([1, 1, 1, 1], [2, 2, -1, -1]) == "times -1, powers [3, 2]"
  expect summary([1, 1, 1, 1], [3, 2, 2, 3]) == "times 3, powers [2, 1]"
}

test "a term that's too large to scale differs" {
  expect summary([1, 1, 1 << 62], [4, 4, 1]) == "times 4, powers [0]"
}

type Small = Int where -3 <= it <= 3

test "every term that differs is listed, and no other" (pairs: List<(Small, Small)>) {
  (before, after) = (terms_of(pairs.map(pair => pair.0)), terms_of(pairs.map(pair => pair.1)))
  found = find(before, after)

  var expected = List<Row>()
  for at, (a, b) in pairs {
    if a * found.factor.numerator == b * found.factor.denominator { continue }
    power = u64(pairs.size - 1 - at)
    expected.push(Row { monomial: power, before: fraction.whole(a), after: fraction.whole(b) })
  }

  expect found.differing == expected
  expect found.agreeing == pairs.count(pair => pair != (0, 0)) - expected.size
  if step.label(before, after) is :unexplained { expect not expected.is_empty() }
}

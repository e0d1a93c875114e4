import random

fn term(key: Monomial, numerator: Int) -> WholeTerm { WholeTerm { monomial: key, numerator } }

test "a table whose terms keep canceling agrees with a Map" (seed: u32) {
  var rng = random.new(seed), collected = WholeTable(), model = Map<Monomial, Int>()
  keys = List.filled_by(2 + rng.below(30), _ => u64(rng.below(1 << 62)))
  for _ in 0..300 {
    key = keys[rng.below(keys.size)]
    amount = if model.has(key) and rng.below(4) > 0 { -1 } else { 1 }
    collected.add_terms([term(key, amount)])
    model.get_or_insert(key, 0) += amount
    model.retain((_, total) => total != 0)

    expect collected.terms.size == model.size and collected.slots.count(at => at != 0) == model.size
    expect keys.all(each_key => collected.numerator_of(each_key) == (model.get(each_key) else 0))
  }
}

test "a product's canceled terms are gone" {
  var collected = WholeTable()
  collected.add_product(
    3,
    List.filled_by(1000, n => term(u64(n), 1)),
    [term(1, 1), term(0, -1)],
    Layout(1),
  )
  expect collected.terms.sorted_by(found => found.monomial) == [term(0, -3), term(1000, 3)]

  collected.clear(0)
  expect collected.terms.is_empty() and collected.numerator_of(0) == 0
}

test "a table stays small when its terms cancel" {
  var collected = WholeTable()
  for key in 0..10_000 {
    collected.add_row(term(u64(key), 1), [whole_terms.one, term(0, -1)], Layout(1))
  }

  expect collected.terms.is_empty() and collected.slots.size == 8
}

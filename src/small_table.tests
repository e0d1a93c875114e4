import random
import ./fraction { Fraction }

fn SmallTable.coefficients(self) -> Map<Monomial, Fraction> {
  var found = Map<Monomial, Fraction>()
  for at in @used_slots() {
    expect @find_slot(@monomials[at]) == at
    found[@monomials[at]] = Fraction(@numerators[at], @denominator)
  }

  found
}

fn add_to_model(edit model: Map<Monomial, Fraction>, key: Monomial, amount: Fraction) {
  model[key] = amount.plus(model.get(key) else fraction.zero) else panic("these are small")
  model.retain((_, total) => not total.is_zero())
}

test "a crowded table whose terms keep canceling agrees with a Map" (seed: u32) {
  var rng = random.new(seed), collected = SmallTable(), model = Map<Monomial, Fraction>()
  keys = List.filled_by(1 + rng.below(most_crowded), _ => u64(rng.below(1 << 62)) & ~top_bits)
  for _ in 0..200 {
    key = keys[rng.below(keys.size)]
    var amount = Fraction(rng.below(5) - 2, [1, 2, 3, 4, 90, 140][rng.below(6)])
    if model.get(key) is some(held) and rng.below(2) == 0 { amount = held.negated() }

    collected.add(key, amount.numerator, amount.denominator)
    add_to_model(edit model, key, amount)
    expect collected.coefficients() == model
    expect collected.numerator_of(key) == 0 or model.has(key)
  }
}

fn of_terms(terms: [(Monomial, Int, Int)]) -> SmallTable {
  var collected = SmallTable()
  for (key, numerator, denominator) in terms { collected.add(key, numerator, denominator) }
  collected
}

test "products and multiples collect like terms" {
  var product = of_terms([(9, 9, 9)]), total = of_terms([(3, -1, 3)]), same = SmallTable()
  product.set_product(of_terms([(1, 1, 1), (0, 1, 2)]), of_terms([(1, 1, 1), (0, -1, 2)]))
  expect product.coefficients() == of_terms([(2, 1, 1), (0, -1, 4)]).coefficients()

  total.add_multiple(product, 1, 1, 3)
  same.set(total)
  expect same.coefficients() == of_terms([(1, -1, 12)]).coefficients()
}

test "what's nearly too large is declined" {
  expect times(0x7e00, 0x017f) == 0x7f7f
  expect times(0x7f, 0x01) fails Declined {}
  expect of_terms([(0, max_small, 1), (0, -1, 1)]) fails Declined {}
  expect of_terms([(0, 1, 65_537), (1, 1, 65_539)]) fails Declined {}
  expect of_terms(List.filled_by(slot_count + 1, n => (u64(n), 1, 1))) fails Declined {}
}

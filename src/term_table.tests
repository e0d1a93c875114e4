import random

fn whole_term(key: Monomial, amount: Int) -> Term {
  Term { monomial: key, coefficient: fraction.whole(amount) }
}

// Adds the term to both, and checks that the table has just the model's terms, where it looks.
fn add_to_both(edit collected: TermTable, edit model: Map<u64, Int>, key: u64, amount: Int) {
  expect collected.add(whole_term(key, amount))
  model.get_or_insert(key, 0) += amount
  model.retain((_, total) => total != 0)

  expect collected.size == model.size and collected.terms().size == model.size
  for each_key, total in model {
    expect collected.slots[find_slot(collected.slots, each_key)] == whole_term(each_key, total)
  }
}

type SmallAmount = Int where -2 <= it <= 2

test "a table agrees with a Map" (steps: List<(u64, SmallAmount)>) {
  var collected = TermTable(), model = Map<u64, Int>()
  for (key, amount) in steps { add_to_both(edit collected, edit model, key, amount) }
}

test "terms that keep canceling in a crowded table don't hide the others" {
  var rng = random.new(1)
  for _ in 0..200 {
    keys = List.filled_by(2 + rng.below(15), _ => u64(rng.below(1 << 62)))
    var collected = TermTable(), model = Map<u64, Int>()
    for _ in 0..100 {
      key = keys[rng.below(keys.size)]
      add_to_both(edit collected, edit model, key, if model.has(key) { -1 } else { 1 })
    }
  }
}

test "a removal closes its gap across the end of the table" {
  var collected = TermTable(), model = Map<u64, Int>()
  collected.reserve(4)
  at_last_slot = List.filled_by(200, n => u64(n)).filter(key => home(key, 8) == 7)[..4]
  for key in at_last_slot { add_to_both(edit collected, edit model, key, 1) }
  for key in at_last_slot { add_to_both(edit collected, edit model, key, -1) }
  expect collected.slots.size == 8
}

test "a table stays small when its terms cancel" {
  var collected = TermTable()
  for key in 0..10_000 {
    expect collected.add(whole_term(u64(key), 1)) and collected.add(whole_term(u64(key), -1))
  }

  expect collected.size == 0 and collected.slots.size == 2
}

test "a sum that doesn't fit is refused" {
  var collected = TermTable()
  expect collected.add(whole_term(5, fraction.max_part))
  expect not collected.add(whole_term(5, 1))
  expect collected.terms() == [whole_term(5, fraction.max_part)]
}

test "a table gives back the room of its canceled terms, and keeps the rest" (kept: u8) {
  var collected = TermTable()
  for key in 0..10_000 { expect collected.add(whole_term(u64(key), 1)) }
  for key in Int(kept)..10_000 { expect collected.add(whole_term(u64(key), -1)) }

  collected.shrink()
  expect 2 * Int(kept) <= collected.slots.size <= max(8 * Int(kept), 16)
  expect collected.terms().sorted_by(term => term.monomial)
    == List.filled_by(kept, key => whole_term(u64(key), 1))
}

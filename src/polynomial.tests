import sim
import ./random_text

// Each unknown has eight bits, so in hex a monomial reads as its exponents.
const layout = Layout(8)

fn of_pairs(pairs: [(u64, Int)]) -> TermTable {
  var total = TermTable()
  for (key, amount) in pairs {
    add(edit total, of_term(Term { monomial: key, coefficient: fraction.whole(amount) }))
  }

  total
}

fn shown(collected: TermTable) -> Text {
  terms = collected.terms().sorted_by(term => term.monomial)
  terms.map(term => "{term.monomial.hex(4)}:{term.coefficient}").join(" ")
}

// Each of these three starts with a whole line's budget.
fn product_of(fields: Layout, a: TermTable, b: TermTable) -> TermTable {
  var budget = Budget {}
  product(fields, a, b, edit budget)
}

fn quotient_of(fields: Layout, dividend: TermTable, divisor: TermTable) -> TermTable {
  var budget = Budget {}
  quotient(fields, dividend, divisor, edit budget)
}

fn power_of(fields: Layout, base: TermTable, exponent: u64) -> TermTable {
  var budget = Budget {}
  power(fields, base, exponent, edit budget)
}

fn x_plus(number: Int) -> TermTable { of_pairs([(0x01, 1), (0, number)]) }

test "products collect like terms, and drop those that cancel" {
  expect shown(product_of(layout, x_plus(3), x_plus(-3))) == "0000:-9 0002:1"
  expect shown(product_of(layout, x_plus(3), TermTable())) == ""
  expect shown(power_of(layout, of_pairs([(0x0100, 1), (0x0001, -2)]), 3))
    == "0003:-8 0102:12 0201:-6 0300:1"
}

test "powers of zero, of one and to zero" {
  expect shown(power_of(layout, TermTable(), 0)) == "0000:1"
  expect shown(power_of(layout, TermTable(), u64.max_value())) == ""
  expect shown(power_of(layout, of_pairs([(0, -1)]), u64.max_value())) == "0000:-1"
  expect shown(power_of(layout, x_plus(5), 1)) == "0000:5 0001:1"
}

test "an exponent that outgrows its field is refused" {
  expect shown(power_of(layout, x_plus(0), 255)) == "00ff:1"
  expect power_of(layout, x_plus(0), 256) fails :exponent_too_large
  expect power_of(layout, x_plus(1), 256) fails :exponent_too_large
  expect product_of(layout, of_pairs([(0xff, 1)]), x_plus(1)) fails :exponent_too_large
}

test "a coefficient that outgrows its word is refused" {
  expect shown(power_of(layout, x_plus(1), 66)).contains("0021:7219428434016265740")
  expect power_of(layout, x_plus(1), 67) fails :fraction_too_large
  expect power_of(Layout(1), x_plus(1), u64.max_value()) fails :fraction_too_large
  expect power_of(layout, of_pairs([(0, 2)]), 63) fails :fraction_too_large
}

test "only a nonzero number can divide" {
  expect shown(quotient_of(layout, x_plus(6), of_pairs([(0, -4)]))) == "0000:-3/2 0001:-1/4"
  expect quotient_of(layout, TermTable(), TermTable()) fails :division_by_zero
  expect quotient_of(layout, x_plus(1), x_plus(1)) fails :division_by_unknown
}

fn drawn_sum(keys: [u64], numerators: [Int], denominators: [Int]) -> TermTable {
  var total = TermTable()
  for key in keys {
    coefficient = Fraction(sim.one_of(numerators), sim.one_of(denominators))
    add(edit total, of_term(Term { monomial: key, coefficient }))
  }

  total
}

// With such small coefficients, there are millions of terms before the first one overflows.
test "a power of many unknowns that's far too large is refused at once" (_: random_text.Round) {
  wide = Layout(10)
  keys = List.filled_by(10, field => wide.unknown(field)) + [monomial.constant]
  base = drawn_sum(keys[Sim.below(2)..10 + Sim.below(2)], [1, 1, -1, 2], [1, 1, 1, 2, 3])
  expect power_of(wide, base, u64(45 + Sim.below(19))) fails :fraction_too_large
}

test "a power is refused just when multiplying it out would be" (_: random_text.Round) {
  keys: [u64; 3] = [0x01, 0x0200, sim.one_of([0, 0x010000, 0x02, 0x0101])]
  base = drawn_sum(keys, [1, 1, -1, 2, -3, 1000], [1, 1, 1, 2, 3, 7])
  var raised = copy base, exponent: u64 = 1
  loop {
    raised = product_of(layout, raised, base) catch _ { break }
    exponent += 1
  }

  expect shown(power_of(layout, base, exponent)) == shown(raised)
  expect power_of(layout, base, exponent + 1) fails :fraction_too_large
}

// Multiplying one of these out as far as its one bad term takes about a billion steps.
test "a long product with a term that's too large is refused at once" (
  is_exponent: Bool,
  _: random_text.Round,
) {
  wide = Layout(2)
  [a, b] = List.filled_by(2, _ => {
    var pairs = List.filled_by(40_000, at => (u64(at), 1 + at % 7))
    at = Sim.below(pairs.size)
    pairs[at] = if is_exponent {
      (u64(at) + (1 << 31), 1)
    } else {
      (u64(at), sim.one_of([-1, 1]) << 32)
    }

    of_pairs(pairs)
  }) else panic("there are two factors")

  if is_exponent {
    expect product_of(wide, a, b) fails :exponent_too_large
  } else {
    expect product_of(wide, a, b) fails :fraction_too_large
  }
}

test "a long product is refused just when a term doesn't fit" {
  // The coefficients rise to 151 and fall again, so the product's largest is the sum of their
  // squares.
  (wide, heights) = (Layout(2), List.filled_by(301, at => 1 + min(at, 300 - at)))
  squares = heights.sum(height => height * height)
  (most, room) = (fraction.max_part / squares, wide.max_exponent() - 600)
  hill = of_pairs(List.filled_by(301, at => (u64(at), heights[at])))
  moved = product_of(wide, hill, of_pairs([(room, most)]))
  expect shown(product_of(wide, hill, moved)).contains("{(room + 300).hex(4)}:{squares * most} ")

  expect product_of(wide, hill, product_of(wide, hill, of_pairs([
    (room, most + 1),
  ]))) fails :fraction_too_large
  expect product_of(wide, hill, product_of(wide, hill, of_pairs([
    (room + 1, most),
  ]))) fails :exponent_too_large
}

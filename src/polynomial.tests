// Each unknown has eight bits, so in hex a monomial reads as its exponents.
const layout = Layout(8)

fn of_pairs(pairs: [(u64, Int)]) -> TermTable {
  var total = TermTable()
  for (key, amount) in pairs {
    add(edit total, of_term(Term { monomial: key, coefficient: fraction.whole(amount) }))
  }

  total
}

fn shown(collected: TermTable) -> Text {
  terms = collected.terms().sorted_by(term => term.monomial)
  terms.map(term => "{term.monomial.hex(4)}:{term.coefficient}").join(" ")
}

fn x_plus(number: Int) -> TermTable { of_pairs([(0x01, 1), (0, number)]) }

test "products collect like terms, and drop those that cancel" {
  expect shown(product(layout, x_plus(3), x_plus(-3))) == "0000:-9 0002:1"
  expect shown(product(layout, x_plus(3), TermTable())) == ""
  expect shown(power(layout, of_pairs([(0x0100, 1), (0x0001, -2)]), 3))
    == "0003:-8 0102:12 0201:-6 0300:1"
}

test "powers of zero, of one and to zero" {
  expect shown(power(layout, TermTable(), 0)) == "0000:1"
  expect shown(power(layout, TermTable(), u64.max_value())) == ""
  expect shown(power(layout, of_pairs([(0, -1)]), u64.max_value())) == "0000:-1"
  expect shown(power(layout, x_plus(5), 1)) == "0000:5 0001:1"
}

test "an exponent that outgrows its field is refused" {
  expect shown(power(layout, x_plus(0), 255)) == "00ff:1"
  expect power(layout, x_plus(0), 256) fails :exponent_too_large
  expect power(layout, x_plus(1), 256) fails :exponent_too_large
  expect product(layout, of_pairs([(0xff, 1)]), x_plus(1)) fails :exponent_too_large
}

test "a coefficient that outgrows its word is refused" {
  expect shown(power(layout, x_plus(1), 66)).contains("0021:7219428434016265740")
  expect power(layout, x_plus(1), 67) fails :fraction_too_large
  expect power(Layout(1), x_plus(1), u64.max_value()) fails :fraction_too_large
  expect power(layout, of_pairs([(0, 2)]), 63) fails :fraction_too_large
}

test "only a nonzero number can divide" {
  expect shown(quotient(layout, x_plus(6), of_pairs([(0, -4)]))) == "0000:-3/2 0001:-1/4"
  expect quotient(layout, TermTable(), TermTable()) fails :division_by_zero
  expect quotient(layout, x_plus(1), x_plus(1)) fails :division_by_unknown
}

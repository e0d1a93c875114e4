import sim
import ./building { alphabet_of }
import ./equation
import ./expansion { Alphabet }
import ./random_text

fn three_unknowns() -> Alphabet { alphabet_of([equation.parse("x + y = z")]) }

fn terms_of(formula: Str) -> List<Term> { three_unknowns().expand(equation.parse("{formula} = 0")) }

fn divide(dividend: Str, divisor: Str, limits: Budget = Budget {}) -> List<Term>? {
  quotient(three_unknowns().layout, terms_of(dividend), terms_of(divisor), limits)
}

test "a quotient is found in any degree and any number of unknowns" {
  expect divide("(x + 5)^2 - 64", "x - 3") == terms_of("x + 13")
  expect divide("x^5 - y^5", "2y - 2x") == terms_of("-(x^4 + x^3 y + x^2 y^2 + x y^3 + y^4)/2")
  expect divide("x^3 + y^3 + z^3 - 3xyz", "x + y + z") == terms_of("x^2 + y^2 + z^2 - xy - yz - zx")
  expect divide("x^2097151 - 2x^2097150", "x - 2") == terms_of("x^2097150")
}

test "a remainder leaves no quotient, and nor does a plain number" {
  expect divide("x^2 - 9", "x - 4") is none
  expect divide("x - 3", "x^2 - 9") is none
  expect divide("2x - 6", "x - 3") is none
  expect divide("2^62 x", "x/4") is none
  expect divide("0", "x") is none and divide("x", "0") is none
}

test "no exponent is borrowed from another unknown" {
  expect divide("x", "y") is none
  expect divide("x y + x", "y") is none
}

test "every product is divided back, and none with a term too many" (_: random_text.Round) {
  [a, b] = List.filled_by(2, _ => random_text.readable_formula(random_text.everyday, 0))
    else panic("there are two")
  (divisor, factor) = ("({a} + x^20)", "({b} + {sim.one_of(["x", "y", "z"])}^20)")
  trace((divisor, factor))
  expect divide("{divisor}{factor}", divisor) == terms_of(factor)
  if terms_of(divisor).size > 1 {
    expect divide("{divisor}{factor} + {sim.one_of(["1", "y", "x z^2/3"])}", divisor) is none
  }
}

test "terms that are made and canceled over and over are all accounted for" {
  (plain, alternating) = (
    List.filled_by(61, power => "x^{power}").join(" + "),
    List.filled_by(61, power => "(-x)^{power}").join(" + "),
  )
  expect divide("({plain})({alternating})", plain) == terms_of(alternating)
}

test "a fraction or an exponent that's too large along the way is refused" {
  expect divide("2^60 x^2 - 2^60", "x/4 - 1/4") == terms_of("2^62 x + 2^62")
  expect divide("2^62 x^2 - 2^62", "x/4 - 1/4") fails Refusal.fraction_too_large
  expect divide("x^100 - 1", "x - 3") fails Refusal.fraction_too_large
  expect divide("x^2 + 2^62 x", "x - 2^62") fails Refusal.fraction_too_large

  // A spill would turn y^2097152 into x, and leave nothing over.
  expect divide("x^2 - x", "x - y^1048576") fails Refusal.exponent_too_large
}

test "a division is refused just when it makes or holds more terms than its budget" {
  (dividend, divisor, to_make, to_hold) = each(
    ("x^10 - 1", "x - 1", 2 * 10, 10 + 1),
    ("x^3 + x^2 y + x z", "x", 1 * 3, 3),
    ("(x + y)^2 - z^2", "x + y + z", 3 * 3, 5),
  )
  expect divide(dividend, divisor, Budget { to_make, to_hold }) is not none
  expect divide(dividend, divisor, Budget { to_make: to_make - 1, to_hold }) fails :too_many_terms
  expect divide(dividend, divisor, Budget { to_make, to_hold: to_hold - 1 }) fails :too_many_terms
}

import sim
import ./building { alphabet_of }
import ./random_text

// Returns false if the line is declined.
fn has_general_terms(line: Str) -> Bool {
  source = equation.parse(line)
  alphabet = alphabet_of([source])
  large = evaluate_in_any_units(source, alphabet) else return false
  expect large.terms() == alphabet.expand(source)
  true
}

test "large lines are accepted, up to the limits" {
  expect has_general_terms(
    each(
      "(1 + x + y + z)^4 ((1 + x + y + z)^4 + 1) = 0",
      "(a + b + c + d)^3 (a + b - c - d)^3/(3 - 1) = 1/3",
      "((a + b)^2 - (c + d)^2)^5 = (x - x)^7 + 0(a + b)^2 + (a + b)^0",
      "(x/2 + y/3 + 1)^2 (x/7 + 1)^18 (y/5 - 1) = 1",
      "(x/8 + y/7)^10 ((x/8 + y/7)^10 + 1) = x/3",
      "(x + 1)^66 = (-x)^4611686018427387904",
      "{List.filled_by(40, n => "(x - {n}/2)^3").join(" + ")} = 0",
    )
  )
}

test "what the general code refuses is declined" {
  expect not has_general_terms(
    each(
      "(x + 1)^67 = 0",
      "(x + 1)^67 - (x + 1)^67 = 0",
      "0(x + 1)^67 = 0",
      "((x + 1)^67)^0 = 0",
      "(x + 1)^66 + (x + 1)^66 = 0",
      "(x/2 + 1)^63 = 0",
      "(x/8 + y/7)^20/8 = 0",
      "(x/8 + y/7)^20 x/8 = 0",
      "(x^2147483648 + y)^2 = 0",
      "(x + 1)^9/(x - x) = 0",
      "(x + 1)^9/(x + 1) = 0",
    )
  )
}

test "an accepted line has the general code's terms" (is_extreme: Bool) {
  style = if is_extreme { random_text.extreme } else { random_text.everyday }
  line = "{random_text.readable_formula(style, 2)} = {random_text.readable_formula(style, 1)}"
  trace(line)
  _ = has_general_terms(line)
}

test "so has an accepted line of high powers" (is_near_limit: Bool) {
  line = "{random_text.powers_of_sums(is_near_limit)} = {sim.one_of(["0", "1/3", "x"])}"
  trace(line)
  _ = has_general_terms(line)
}

// K is the number that's pushed to the edge of what the bounds accept, where a slip in them shows.
const near_edges: List<Text> = [
  "K(A)",
  "(A)/K",
  "K(A) + K(B)",
  "K(A) - K(A)",
  "(A)/K + (B)/3",
  "K(x + 1)(x + y)(A)",
  "(K x + y)^3 (x + y)^3 + A",
  "(K x + K y + 1)^2 (A)",
  "(K x^2 + K x + K)^4",
  "((K x + K)^2 + 1)^2",
  "(x/K + y/3 + 1)^7 (A)",
  "(x^K + y + 1)^5 (A)",
  "(x^K + y)^2 (x^K + y)^3 (x + 1)",
]

fn is_accepted(line: Str) -> Bool {
  source = equation.parse(line)
  alphabet = alphabet_of([source])
  evaluate_in_any_units(source, alphabet) is not none
}

fn with_drawn_parts(shape: Str) -> Text {
  shape
    .replace("A", random_text.powers_of_sums(false))
    .replace("B", random_text.powers_of_sums(false))
}

test "so has a line that's only just accepted" (_: random_text.Round) {
  for shape in near_edges {
    // Very rarely, the parts are past the bounds whatever K is, and there's no edge to find.
    var drawn = with_drawn_parts(shape)
    if not is_accepted("{drawn.replace("K", "1")} = 0") { drawn = with_drawn_parts(shape) }

    line = random_text.at_edge("{drawn} = 0", text => is_accepted(text))
    trace(line)
    expect has_general_terms(line)
  }
}

test "only a line with many terms is worth it" {
  expect has_few_terms(equation.parse("(x + y)^5 = x^18446744073709551615"))
  expect not has_few_terms(equation.parse(each("(x + y)^7 = 0", "(x + y)^99 = 0")))
}

// Multiplying out the factors first would take up to 38 million products of terms.
test "the laws of exponents keep a product of powers small" {
  (sum, signed) = ("(a + b + c + d + e + f)", "(a + b + c - d - e - f)")
  line = each(
    "{sum}^11 (2{sum}^13 + 1) = 0",
    "({sum}^11 + 1/2)^2 = 0",
    "{sum}^23 (2f + 2e + 2d + 2c + 2b + 2a) = 0",
    "{sum}^12 {signed}^12 = 0",
  )
  source = equation.parse(line)
  alphabet = alphabet_of([source])
  found = LargeLine.of(source, alphabet) else panic("these lines fit")
  expect found.products.sum(product => product.left.size * product.right.size) < 200_000
}

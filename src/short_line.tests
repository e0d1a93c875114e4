import sim
import ./building { alphabet_of }
import ./equation
import ./fraction { Fraction }
import ./random_text

// Returns none if the line is declined.
fn short_terms(line: Str) -> List<Text>? {
  var letters = Letters(), terms = SmallTable(), spare = List.filled(spare_tables, SmallTable())
  end = expand("{line}\n", 0, edit letters, edit terms, edit spare) catch _ { return none }
  if end != line.size { return none }

  var found = List<Text>()
  for at in terms.used_slots() {
    var name = List<u8>()
    letters.add_name(terms.monomials[at], edit name)
    found.push("{Fraction(terms.numerators[at], terms.denominator)} {name.utf8_lossy()}")
  }

  found.sorted()
}

fn general_terms(line: Str) -> List<Text> {
  source = equation.parse(line)
  alphabet = alphabet_of([source])
  alphabet.expand(source).map(term => "{term.coefficient} {alphabet.name(term.monomial)}").sorted()
}

test "everyday lines are accepted" {
  line = each(
    "1/2 x^2 + 5x = 28",
    "x^2 + (10 - x)^2 = 58",
    "-2.50(b - A)(b + A)^3/-3 = 2^3*r t/0.5^2 ",
    "((((x + 1)*2^2))) = 0",
    "(x + 1)²/(-3/2)^3 = x³/(x - x + 2)(x - 1)",
    "x/720 + y/840 + z/1260 + 1/1680 = x^2/2520",
    "a + b + c + d = e f g h",
  )
  expect short_terms(line) == general_terms(line)
}

test "mistakes, rarer notation and large values are declined" {
  mistake =
    each("x", "x = y = 1", "x2 = 1", "2 1/2 = x", "x^2^3 = 1", "+x = 1", "(x = 1)", "1. = x")
  expect short_terms(mistake) is none
  expect short_terms(
    each("Sqrt(x) = 1", "root = 1", "1/x = 1", "x/0 = 1", "1/(x + 1) = 1", "x^2.5 = 1")
  ) is none
}

test "what doesn't fit in a small table is declined" {
  expect short_terms(each("abcdefghi = 0", "((x^9)^9)^2 = 0", "(99x)^9 = 0", "99^9 = 0")) is none
  expect short_terms("{"(".repeat(100_000)}x{")".repeat(100_000)} = 1") is none
}

test "an accepted line has the general code's terms" (is_extreme: Bool, has_slip: Bool) {
  style = if is_extreme { random_text.extreme } else { random_text.everyday }
  var line =
    "{random_text.formula(style, 2)} = {random_text.formula(style, 1)}{" ".repeat(Sim.below(40))}"
  if has_slip { line = random_text.miscopied(line) }

  trace(line)
  if short_terms(line) is some(found) { expect found == general_terms(line) }
}

// The spaces at the end leave room for the last term's window.
test "every short run of a usual term's parts is read as the general code reads it" {
  parts = ["", "0", "7", "1234", "x", "^2", "/", "*", " ", "-"]
  first = each(parts)
  for n in 0..1000 {
    term = "{first}{parts[n % 10]}{parts[n / 10 % 10]}{parts[n / 100]}"
    line = "x + {term} = 1{" ".repeat(window_size)}"
    if short_terms(line) is some(found) { expect found == general_terms(line) }
  }
}

test "the longest line that's accepted doesn't have too many terms" {
  part = each("(x + y + 1)^7 - ", "(x^5 + x^4 + x^3 + x^2 + x + 1)^8 - ", "-", "1*")
  var count = longest_line / part.size + 1
  expect short_terms("{part.repeat(count)}x = 0") is none

  count -= 1 + "x = 0".size.ceil_div(part.size)
  line = "{part.repeat(count)}x = 0"
  expect short_terms(line) == general_terms(line)
}

expect longest_line * slot_count <= budget.most_held

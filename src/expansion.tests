import random
import ./building { alphabet_of }
import ./refusal { Refusal }

fn expanded(line: Str) -> Text {
  source = equation.parse(line)
  alphabet = Alphabet.of([source]) else return "too many unknowns"
  alphabet.expand(source)
    .map(term => "{term.coefficient} {alphabet.name(term.monomial)}")
    .join(", ")
}

expect expanded("(x + 5)^2 = 64") == "1 x^2, 10 x, -39 constant"
expect expanded("(y - x/2)^2 = x_10 x_2") == "1/4 x^2, -1 x y, -1 x_2 x_10, 1 y^2"
expect expanded("(a + b)(a - b) = a^2 - b^2") == ""
expect expanded("1/(x - x + 4) = 0.5") == "-1/4 constant"

test "terms are written as a polynomial" {
  text = each("x", "-x + 7", "-1/2 x^2 y + 3 x - 1", "2 x_2 - x_10 + ش^2 + 1", "-x y - 5/3")
  source = equation.parse("{text} = 0")
  alphabet = alphabet_of([source])
  expect alphabet.written(alphabet.expand(source), :fractions) == text
}

fn sum_of_unknowns(count: Int) -> Text { List.filled_by(count, n => "x_{n}").join(" + ") }

test "the unknowns share the word" {
  expect expanded("x^18446744073709551615 = 0") == "1 x^18446744073709551615"
  expect expanded("x^18446744073709551615 x = 0") fails Refusal.exponent_too_large
  expect expanded("x y^4294967295 = 0") == "1 x y^4294967295"

  // A spill would make these two sides the same.
  expect expanded("y^4294967296 = x") fails Refusal.exponent_too_large
  expect expanded("{sum_of_unknowns(64)} = 0").ends_with("1 x_62, 1 x_63")
  expect expanded("{sum_of_unknowns(65)} = 0") == "too many unknowns"
}

// The plain version: a tree, expanded in a Map from exponents to whole coefficients. It shares
// nothing with the parser, the packed words, the table or the fractions.
type Powers = (Int, Int, Int)
type Plain = Map<Powers, Int>

type Tree =
  | number(Int)
  | unknown(Int)
  | sum(Tree, Tree)
  | difference(Tree, Tree)
  | product(Tree, Tree)
  | square(Tree)

fn random_tree(edit rng: random.Rng, depth: Int) -> Tree {
  if depth == 0 {
    return if rng.below(3) == 0 { :number(rng.below(4)) } else { :unknown(rng.below(3)) }
  }

  (a, b) = (random_tree(edit rng, depth - 1), random_tree(edit rng, rng.below(depth)))
  match rng.below(7) {
    0 | 1 => :sum(a, b)
    2 | 3 => :difference(b, a)
    4 | 5 => :product(a, b)
    else => :square(a)
  }
}

fn written(tree: Tree) -> Text {
  match tree {
    :number(n) => "{n}"
    :unknown(n) => copy "xyz"[n..n + 1]
    :sum(a, b) => "({written(a)} + {written(b)})"
    :difference(a, b) => "({written(a)} - {written(b)})"
    :product(a, b) => "{written(a)}({written(b)})"
    :square(a) => "({written(a)})^2"
  }
}

fn plain_sum(a: Plain, b: Plain, sign: Int) -> Plain {
  var total = copy a
  for powers, amount in b { total.get_or_insert(powers, 0) += sign * amount }
  total
}

fn plain_product(a: Plain, b: Plain) -> Plain {
  var total = Map<Powers, Int>()
  for p, m in a {
    for q, n in b {
      total.get_or_insert((p.0 + q.0, p.1 + q.1, p.2 + q.2), 0) += m * n
    }
  }

  total
}

fn plain(tree: Tree) -> Plain {
  match tree {
    :number(n) => Map.of_pairs([((0, 0, 0), n)])
    :unknown(n) => Map.of_pairs([((Int(n == 0), Int(n == 1), Int(n == 2)), 1)])
    :sum(a, b) => plain_sum(plain(a), plain(b), 1)
    :difference(a, b) => plain_sum(plain(a), plain(b), -1)
    :product(a, b) => plain_product(plain(a), plain(b))
    :square(a) => plain_product(plain(a), plain(a))
  }
}

test "an expansion has the plain version's terms, from the highest down" (seed: u32) {
  var rng = random.new(seed)
  (left, right) = (random_tree(edit rng, 4), random_tree(edit rng, 3))
  alphabet = alphabet_of([equation.parse("x + y = z")])
  found = alphabet.expand(equation.parse("{written(left)} = {written(right)}")).map(term => {
    [z, y, x] = List.filled_by(3, field => Int(alphabet.layout.exponent(term.monomial, field)))
      else panic("there are three fields")
    ((x, y, z), "{term.coefficient}")
  })

  expected = plain(:difference(left, right))
    .filter_map((powers, amount) => if amount == 0 { none } else { (powers, "{amount}") })
  expect found == expected.sorted().reversed()
}

test "a power that's too large is refused before it's multiplied out" {
  expect expanded("({sum_of_unknowns(10)})^{each(25, 51)} = 1") fails Refusal.fraction_too_large
}

test "a line is refused just when it makes or holds more terms than its budget" {
  (line, to_make, to_hold) = each(
    ("x = 1", 1 + 1, 2),
    ("-(-(a + b + c)) = 0", 2 + 3 + 3, 3),
    ("(a + b) + (c + d + e) = 0", 1 + 2 + 2, 5),
    ("(a + b)(c + d + e)/2 = 0", 1 + 2 + 6 + 6, 7),
    ("x^100 + (a + b)^0 = 0", 1 + 1 + 1, 3),
    ("(x + 1)^3 = 0", 1 + 2 + 4 + 6, 4),
    ("(x + 1)(x + 1)(x + 1) = 0", 3 + 4 + 6, 5),
    ("(a + b - b)^9 = 0", 3 + 1, 3),
    ("a + b + (c + d)(e + f)*0 = 0", 3 + 4, 6),
  )
  source = equation.parse(line)
  alphabet = alphabet_of([source])
  expect alphabet.expand(source, Budget { to_make, to_hold }) == alphabet.expand(source)
  expect alphabet.expand(source, Budget { to_make: to_make - 1, to_hold }) fails :too_many_terms
  expect alphabet.expand(source, Budget { to_make, to_hold: to_hold - 1 }) fails :too_many_terms
}

// Whichever way a problem is checked, its report is the plain version's.
import ./plain
import ./random_text
import ./running { is_short, output, summary }

test "made-up problems get the plain version's report" (is_extreme: Bool) {
  style = if is_extreme { random_text.extreme } else { random_text.everyday }
  transcript = List.filled_by(4, _ => random_text.problem(style)).join("")
  trace(transcript)
  expect output(transcript) == plain.output(transcript)
}

test "a problem that's only just short gets the plain version's report" {
  shapes = [
    "K x = 0",
    "x/K = 0",
    "K x + K y = K",
    "x/K + y/K = 1/K",
    "K x + y/3 = 1/2",
    "x/K + y/7 = 2",
    "(K x + 1)^2 = y",
    "(x/K + y)^3 = 0",
    "K(x - 1)(K y + 2) = 0",
    "(x + y)/(K/3 + 1) = 1",
    "K^3 x = y/K^2",
  ]
  (first, second) = (each(shapes), each(shapes))
  transcript =
    [first, second].map(shape => random_text.at_edge(shape, line => is_short(line))).join("\n")
  expect is_short(transcript) and output(transcript) == plain.output(transcript)
}

type Small = Int where -4 <= it <= 4

// Factors often tie here. The letters come in another order than the alphabet's.
test "a slip in a short line gets the plain version's table" (
  rows: [(Small, Small); 7],
  halved: (Bool, Bool),
) {
  names = ["z", "b^2", "B", "z b", "", "b", "z^3"]
  before = List.filled_by(7, at => "{rows[at].0}{names[at]}").join(" + ")
  after = List.filled_by(7, at => "{rows[at].1}{names[at]}").join(" + ")
  transcript = "({before})/{1 + Int(halved.0)} = 0\n({after})/{1 + Int(halved.1)} = 0\n"
  expect output(transcript) == plain.output(transcript)
}

test "steps between high powers get the plain version's report" (is_near_limit: Bool) {
  (left, right) = (random_text.powers_of_sums(is_near_limit), random_text.powers_of_sums(false))
  transcript = """
    {left} = {right}
    {right} = {left}
    ({left})/6 = ({right})/6
    {left} - ({right}) = 0
    {left} = {right} + x
    {left} = {left}
    {right} = {right}
    0 = 0

    """
  trace(transcript)
  expect output(transcript) == plain.output(transcript)
}

test "a line that fits is checked, though it's past the bounds for large lines" {
  (power, other) = ("(x^2 + x/5 - 1)^4", "(x/2 + y/3)^4")
  expect summary([
    "(x/1 + y/3 + 1)^7 ((1/2)({power})^3 + {other}{power}) = 0",
    "(x + y/3 + 1)^7 (({power})^3 + 2{other}{power}) = 0",
  ]) == """
    scaling of line 1 by 2
    0 rearrangements, 1 scaling, 0 unexplained, 0 not checked
    """
}

test "with --explain, made-up problems get the plain version's report" (
  is_extreme: Bool,
  _: random_text.Round,
) {
  style = if is_extreme { random_text.extreme } else { random_text.everyday }
  transcript = random_text.factored_problem(style) + random_text.problem(style)
  trace(transcript)
  expect output(transcript, is_explaining: true) == plain.output(transcript, is_explaining: true)
}

test "problems with sexagesimals, among others, get the plain version's report" (
  is_explaining: Bool,
  _: random_text.Round,
) {
  transcript = random_text.problem(random_text.sixtieths)
    + random_text.problem(random_text.everyday)
    + random_text.factored_problem(random_text.sixtieths)
  trace(transcript)
  expect output(transcript, is_explaining) == plain.output(transcript, is_explaining)
}

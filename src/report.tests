import unicode
import ./findings { Tally }
import ./plain
import ./random_text
import ./running { explained, output, summary }

test "made-up problems get the plain version's report" (is_extreme: Bool) {
  style = if is_extreme { random_text.extreme } else { random_text.everyday }
  transcript = List.filled_by(4, _ => random_text.problem(style)).join("")
  trace(transcript)
  expect output(transcript) == plain.output(transcript)
}

fn is_short(transcript: Str) -> Bool {
  var short = ShortChecker(), place = Place { at: 0, line_number: 1 }, found = Findings {}
  short.check(Batch(1, transcript), edit place, edit found)
}

test "a problem that's only just short gets the plain version's report" {
  shapes = [
    "K x = 0",
    "x/K = 0",
    "K x + K y = K",
    "x/K + y/K = 1/K",
    "K x + y/3 = 1/2",
    "x/K + y/7 = 2",
    "(K x + 1)^2 = y",
    "(x/K + y)^3 = 0",
    "K(x - 1)(K y + 2) = 0",
    "(x + y)/(K/3 + 1) = 1",
    "K^3 x = y/K^2",
  ]
  (first, second) = (each(shapes), each(shapes))
  transcript =
    [first, second].map(shape => random_text.at_edge(shape, line => is_short(line))).join("\n")
  expect is_short(transcript) and output(transcript) == plain.output(transcript)
}

type Small = Int where -4 <= it <= 4

// Factors often tie here. The letters come in another order than the alphabet's.
test "a slip in a short line gets the plain version's table" (
  rows: [(Small, Small); 7],
  halved: (Bool, Bool),
) {
  names = ["z", "b^2", "B", "z b", "", "b", "z^3"]
  before = List.filled_by(7, at => "{rows[at].0}{names[at]}").join(" + ")
  after = List.filled_by(7, at => "{rows[at].1}{names[at]}").join(" + ")
  transcript = "({before})/{1 + Int(halved.0)} = 0\n({after})/{1 + Int(halved.1)} = 0\n"
  expect output(transcript) == plain.output(transcript)
}

test "steps between high powers get the plain version's report" (is_near_limit: Bool) {
  (left, right) = (random_text.powers_of_sums(is_near_limit), random_text.powers_of_sums(false))
  transcript = """
    {left} = {right}
    {right} = {left}
    ({left})/6 = ({right})/6
    {left} - ({right}) = 0
    {left} = {right} + x
    {left} = {left}
    {right} = {right}
    0 = 0

    """
  trace(transcript)
  expect output(transcript) == plain.output(transcript)
}

test "a line that fits is checked, though it's past the bounds for large lines" {
  (power, other) = ("(x^2 + x/5 - 1)^4", "(x/2 + y/3)^4")
  expect summary([
    "(x/1 + y/3 + 1)^7 ((1/2)({power})^3 + {other}{power}) = 0",
    "(x + y/3 + 1)^7 (({power})^3 + 2{other}{power}) = 0",
  ]) == """
    scaling of line 1 by 2
    0 rearrangements, 1 scaling, 0 unexplained, 0 not checked
    """
}

test "a square root isn't read as a half" {
  expect summary(["x = 16", "x^1/2 = 8", "x¹ ÷ 2 = 8", "2x^1 / 3 = 8", "(x^1)/2 = 8"]) == """
    not checked: column 2: this exponent may be meant as a fraction
    not checked: column 2: this exponent may be meant as a fraction
    not checked: column 3: this exponent may be meant as a fraction
    scaling of line 1 by 1/2
    0 rearrangements, 1 scaling, 0 unexplained, 3 not checked
    """
}

test "other powers can still be divided, and 1e-5 is still e - 5" {
  expect summary([
    "x^2/2 = 8\nx^2 = 16\n",
    "x^3/2 + x^11/2 = 1\nx^3 + x^11 = 2\n",
    "x = 1e-5\nx + 5 = e\n",
  ]) == """
    scaling of line 1 by 2
    scaling of line 4 by 2
    rearrangement of line 7
    1 rearrangement, 2 scalings, 0 unexplained, 0 not checked
    """
}

// The spaces at the end leave room for the short reader's quickest way with a term.
test "an exponent is doubtful just when it's 1 and a division sign comes next" {
  base = each("x", "3x", "4", "(x + 1)", "1 + y/2", "2^2/3 x", "ش_1", "(x + y)^9 x")
  (exponent, is_one) = each(
    ("^1", true),
    ("¹", true),
    ("^ 1", true),
    ("^01", true),
    ("^0", false),
    ("^2", false),
    ("³", false),
    ("^11", false),
    ("²¹", false),
    ("^10", false),
  )

  for space in ["", " ", "  ", "\t", "\u{a0}"] {
    for sign in ["/", "÷", "*", "+"] {
      start = "y = {base}{space}"
      report = summary(["x = y", "{start}{exponent}{space}{sign}{space}2{" ".repeat(32)}"])
      if is_one and sign is "/" | "÷" {
        expect report.starts_with(
          "not checked: column {start.char_count() + 1}: this exponent may be meant as a fraction\n"
        )
      } else {
        expect report.ends_with(", 0 not checked")
      }
    }
  }
}

test "with --explain, made-up problems get the plain version's report" (is_extreme: Bool, _: u8) {
  style = if is_extreme { random_text.extreme } else { random_text.everyday }
  transcript = random_text.factored_problem(style) + random_text.problem(style)
  trace(transcript)
  expect output(transcript, is_explaining: true) == plain.output(transcript, is_explaining: true)
}

test "problems with sexagesimals, among others, get the plain version's report" (
  is_explaining: Bool,
  _: u8,
) {
  transcript = random_text.problem(random_text.sixtieths)
    + random_text.problem(random_text.everyday)
    + random_text.factored_problem(random_text.sixtieths)
  trace(transcript)
  expect output(transcript, is_explaining) == plain.output(transcript, is_explaining)
}

// The letters are already known from the line before, and the spaces at the end leave room, so the
// short reader tries its quickest way with a term.
test "a function's or a root's name is refused in any case and place, unless it's spaced out" {
  roots: List<Text> = ["sqrt", "cbrt", "root", "جذر"]
  name = each(roots + ["sin", "cos", "tan", "cot", "crd", "chord", "log", "جيب", "وتر"])
  reason = "{if roots.has(name) { "roots" } else { "functions" }} can't be expanded into terms"
  (lower, upper) = (name.char_list(), name.upper_ascii().char_list())
  for capitals in 0..1 << lower.size {
    letters = List.filled_by(lower.size, at => {
      if (capitals >> at) % 2 == 1 { "{upper[at]}" } else { "{lower[at]}" }
    })

    for start in ["", "2", "2*", "1/2 ", "x", "x^2", "1 - ", "(x + 1)", "ش"] {
      for end in ["", "x", " x", "(x)", "^2"] {
        lines = [" ", ""].map(gap => "{start}{letters.join(gap)}{end} = 1{" ".repeat(32)}")
        expect summary(lines) == """
          not checked: column {start.char_count() + 1}: {reason}
          0 rearrangements, 0 scalings, 0 unexplained, 1 not checked
          """
      }
    }
  }
}

test "digits in parentheses are doubtful just at either end, joined by spaces alone" {
  (number, is_digits) = each(
    ("(2)", true),
    ("(0)", true),
    ("(012)", true),
    ("( 2 )", false),
    ("(-2)", false),
    ("(2.0)", false),
    ("(2;0)", false),
    ("(1/2)", false),
    ("((2))", false),
    ("(2)^2", false),
  )

  margin = each("", " ".repeat(32), "\u{a0}")
  for factor in ["x", "x^1", "x²", "x₁", "ش", "(x + 1)", "x/4"] {
    for joint in ["", " ", "   ", "\t", "\u{a0}", " * ", " - ", " × ", "+ ", " -"] {
      for (before, after, is_at_end) in [
        ("", "{joint}{factor} = y", true),
        ("y = {factor}{joint}", "", true),
        ("-", "{joint}{factor} = y", false),
        ("y = ", "{joint}{factor}", false),
        ("{factor}{joint}", " = y", false),
        ("y = ({factor}{joint}", ")", false),
      ] {
        report = summary(["x = y", "{margin}{before}{number}{after}{margin}# note"])
        if is_digits and is_at_end and joint != "" and unicode.trim(joint) == "" {
          column = "{margin}{before}".char_count() + 1
          expect report.starts_with(
            "not checked: column {column}: this may be meant as the equation's number\n"
          )
        } else {
          expect report.ends_with(", 0 not checked")
        }
      }
    }
  }
}

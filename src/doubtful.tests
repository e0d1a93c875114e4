import server/scenarios
import ./running { expect_report, is_short, summary }
import ./short_line { window_size }

// The short reader could read each of these lines, if it didn't decline them.
table examples(doubt: Doubt) -> List<Text> {
  :root              => ["sqrt(x) = 1", "x = 2Root x"]
  :function          => ["sin(x) = 1", "x = xLOG x"]
  :equation_number   => ["x = 8 (1)", "(2) x = 16"]
  :fraction_exponent => ["x^1/2 = 1", "x = 4^1 / 2", "(x + 1)^1/2 = 1"]
}

test "the parser refuses each kind of doubtful notation, and the short reader declines it" {
  doubt = each(Doubt.all)
  for example in examples(doubt) {
    lines: List<Text> = ["x = 1", "{example}{" ".repeat(window_size)}"]
    expect summary(lines).contains(": {doubt.reason}\n")
    expect not is_short(lines.join("\n"))
  }
}

test "a root is refused where its name or its sign starts" {
  expect summary([each("2 sqrt(10)", "2 Sqrt 10", "2 √10", "2 ∛10", "2 roots")])
    .starts_with("not checked: column 3: roots can't be expanded into terms\n")
}

test "a function isn't read as a product" with scenarios {
  expect_report("", exit_code: 2, report: """
    line 1: sin(a+b) = c
      not checked: column 1: functions can't be expanded into terms
    line 2: sin(a) + sin(b) = c
      not checked: column 1: functions can't be expanded into terms

    line 4: 2x = 8
    line 5: x = 4Cos x
      not checked: column 6: functions can't be expanded into terms
    line 6: x = yTAN(x)
      not checked: column 6: functions can't be expanded into terms
    line 7: cot x = 1
      not checked: column 1: functions can't be expanded into terms
    line 8: x + log(x) = 1
      not checked: column 5: functions can't be expanded into terms
    line 9: x = جيب(x)
      not checked: column 5: functions can't be expanded into terms
    line 10: وتر(x) = 1
      not checked: column 1: functions can't be expanded into terms
    line 11: جذر(x+9) = 5
      not checked: column 1: roots can't be expanded into terms
    line 12: x = 4
      scaling of line 4 by 1/2

    0 rearrangements, 1 scaling, 0 unexplained, 9 not checked
    """)
}

test "a function isn't an identity either, but spaced letters and other words are products"
    with scenarios {
  expect_report("--explain", exit_code: 2, report: """
    line 1: crd(2x) = 2crd(x)
      not checked: column 1: functions can't be expanded into terms
    line 2: 2chord(x) = chord(2x)
      not checked: column 2: functions can't be expanded into terms

    line 4: s i n = 2mal
    line 5: n*i*s/2 = lam
      scaling of line 4 by 1/2

    0 rearrangements, 1 scaling, 0 divisions, 0 multiplications, 0 identities, 0 unexplained, 2 not checked
    """)
}

// The letters are already known from the line before, and the spaces at the end leave room, so the
// short reader tries its quickest way with a term.
test "a function's or a root's name is refused in any case and place, unless it's spaced out" {
  roots: List<Text> = ["sqrt", "cbrt", "root", "جذر"]
  name = each(roots + ["sin", "cos", "tan", "cot", "crd", "chord", "log", "جيب", "وتر"])
  reason = "{if roots.has(name) { "roots" } else { "functions" }} can't be expanded into terms"
  (lower, upper) = (name.char_list(), name.upper_ascii().char_list())
  for capitals in 0..1 << lower.size {
    letters = List.filled_by(lower.size, at => {
      if (capitals >> at) % 2 == 1 { "{upper[at]}" } else { "{lower[at]}" }
    })

    for start in ["", "2", "2*", "1/2 ", "x", "x^2", "1 - ", "(x + 1)", "ش"] {
      for end in ["", "x", " x", "(x)", "^2"] {
        lines = [" ", ""].map(gap => "{start}{letters.join(gap)}{end} = 1{" ".repeat(window_size)}")
        expect summary(lines) == """
          not checked: column {start.char_count() + 1}: {reason}
          0 rearrangements, 0 scalings, 0 unexplained, 1 not checked
          """
      }
    }
  }
}

test "an equation's number isn't read as a factor" with scenarios {
  input = """
    2x = 8   (1)
    x = 2   (2)

    x = 8
    (2) x = 16
    8 = x (1) # f. 3v
    (x + 1) = 3^2 (12)
    2x = 16

    """
  expect_report("", exit_code: 2, input: input, report: """
    line 1: 2x = 8   (1)
      not checked: column 10: this may be meant as the equation's number
    line 2: x = 2   (2)
      not checked: column 9: this may be meant as the equation's number

    line 4: x = 8
    line 5: (2) x = 16
      not checked: column 1: this may be meant as the equation's number
    line 6: 8 = x (1)
      not checked: column 7: this may be meant as the equation's number
    line 7: (x + 1) = 3^2 (12)
      not checked: column 15: this may be meant as the equation's number
    line 8: 2x = 16
      scaling of line 4 by 2

    0 rearrangements, 1 scaling, 0 unexplained, 5 not checked
    """)
}

test "other numbers in parentheses are factors" with scenarios {
  expect_report("", exit_code: 0, report: """
    line 1: x = 10(3)
    line 2: x = 10 * (3)
      rearrangement of line 1
    line 3: x = (30)
      rearrangement of line 2
    line 4: (1/2) x = 15
      scaling of line 3 by 1/2
    line 5: (2)x = 60
      scaling of line 4 by 4
    line 6: (30) = x
      scaling of line 5 by -1/2
    line 7: x = 10 (3) + 0
      rearrangement of line 6, with the sides exchanged
    line 8: x = 60 (1/2)
      rearrangement of line 7

    line 10: x = 2(1/2)
    line 11: 10x = 2·5
      scaling of line 10 by 10

    4 rearrangements, 4 scalings, 0 unexplained, 0 not checked
    """)
}

test "digits in parentheses are doubtful just at either end, joined by spaces alone" {
  (number, is_digits) = each(
    ("(2)", true),
    ("(0)", true),
    ("(012)", true),
    ("( 2 )", false),
    ("(-2)", false),
    ("(2.0)", false),
    ("(2;0)", false),
    ("(1/2)", false),
    ("((2))", false),
    ("(2)^2", false),
  )

  margin = each("", " ".repeat(window_size), "\u{a0}")
  for factor in ["x", "x^1", "x²", "x₁", "ش", "(x + 1)", "x/4"] {
    for joint in ["", " ", "   ", "\t", "\u{a0}", " * ", " - ", " × ", "+ ", " -"] {
      for (before, after, is_at_end) in [
        ("", "{joint}{factor} = y", true),
        ("y = {factor}{joint}", "", true),
        ("-", "{joint}{factor} = y", false),
        ("y = ", "{joint}{factor}", false),
        ("{factor}{joint}", " = y", false),
        ("y = ({factor}{joint}", ")", false),
      ] {
        report = summary(["x = y", "{margin}{before}{number}{after}{margin}# note"])
        if is_digits and is_at_end and joint != "" and unicode.trim(joint) == "" {
          column = "{margin}{before}".char_count() + 1
          expect report.starts_with(
            "not checked: column {column}: this may be meant as the equation's number\n"
          )
        } else {
          expect report.ends_with(", 0 not checked")
        }
      }
    }
  }
}

test "a square root isn't read as a half" {
  expect summary(["x = 16", "x^1/2 = 8", "x¹ ÷ 2 = 8", "2x^1 / 3 = 8", "(x^1)/2 = 8"]) == """
    not checked: column 2: this exponent may be meant as a fraction
    not checked: column 2: this exponent may be meant as a fraction
    not checked: column 3: this exponent may be meant as a fraction
    scaling of line 1 by 1/2
    0 rearrangements, 1 scaling, 0 unexplained, 3 not checked
    """
}

test "other powers can still be divided, and 1e-5 is still e - 5" {
  expect summary([
    "x^2/2 = 8\nx^2 = 16\n",
    "x^3/2 + x^11/2 = 1\nx^3 + x^11 = 2\n",
    "x = 1e-5\nx + 5 = e\n",
  ]) == """
    scaling of line 1 by 2
    scaling of line 4 by 2
    rearrangement of line 7
    1 rearrangement, 2 scalings, 0 unexplained, 0 not checked
    """
}

// The spaces at the end leave room for the short reader's quickest way with a term.
test "an exponent is doubtful just when it's 1 and a division sign comes next" {
  base = each("x", "3x", "4", "(x + 1)", "1 + y/2", "2^2/3 x", "ش_1", "(x + y)^9 x")
  (exponent, is_one) = each(
    ("^1", true),
    ("¹", true),
    ("^ 1", true),
    ("^01", true),
    ("^0", false),
    ("^2", false),
    ("³", false),
    ("^11", false),
    ("²¹", false),
    ("^10", false),
  )

  for space in ["", " ", "  ", "\t", "\u{a0}"] {
    for sign in ["/", "÷", "*", "+"] {
      start = "y = {base}{space}"
      report = summary(["x = y", "{start}{exponent}{space}{sign}{space}2{" ".repeat(window_size)}"])
      if is_one and sign is "/" | "÷" {
        expect report.starts_with(
          "not checked: column {start.char_count() + 1}: this exponent may be meant as a fraction\n"
        )
      } else {
        expect report.ends_with(", 0 not checked")
      }
    }
  }
}

test "any space may join an equation's number, but other labels are factors" with scenarios {
  input = "x = 8\nx = 4 ( 2 )\nx = 4\t(2)\n(2)\u{a0}x = 16\n(2.1) x = 16.8\n\nx = 8a\nx = 8 (1a)\n"
  expect_report("", exit_code: 2, input: input, report: """
    line 1: x = 8
    line 2: x = 4 ( 2 )
      rearrangement of line 1
    line 3: x = 4 (2)
      not checked: column 7: this may be meant as the equation's number
    line 4: (2)\u{a0}x = 16
      not checked: column 1: this may be meant as the equation's number
    line 5: (2.1) x = 16.8
      scaling of line 2 by 21/10

    line 7: x = 8a
    line 8: x = 8 (1a)
      rearrangement of line 7

    2 rearrangements, 1 scaling, 0 unexplained, 2 not checked
    """)
}

// Which lines are compared, and which are passed over, side computations or alone.
import sim
import server/scenarios { run_command }
import ./running { expect_report, explained, summary, with_tool }

test "each step is labeled against the line before it" {
  expect summary(["2x^2 + 10x = 48", "x^2 + 5x = 24", "x^2 = 24 - 5x", "24 - 5x = x^2"]) == """
    scaling of line 1 by 1/2
    rearrangement of line 2
    rearrangement of line 3, with the sides exchanged
    2 rearrangements, 1 scaling, 0 unexplained, 0 not checked
    """
}

test "a line that can't be checked is reported, and the next is compared with the one before" {
  expect summary(["x = y", "x^4294967296 = y", "x = 2^63", "x = 1/0", "1/x = y", "x", "2x = 2y"])
    == """
      not checked: an exponent is too large to hold (the most is 4294967295 in a problem with 2 unknowns)
      not checked: a numerator or denominator is too large to hold (the most is 2^63 - 1)
      not checked: it divides by zero
      not checked: it divides by an unknown, which can't be expanded into terms
      not checked: column 2: expected an = sign
      scaling of line 1 by 2
      0 rearrangements, 1 scaling, 0 unexplained, 5 not checked
      """
}

test "a line whose factor is too large still starts the next step" {
  expect summary(["x/2^62 = 0", "4x = 0", "x = 0"]) == """
    not checked: the factor from line 1 is too large to hold
    scaling of line 2 by 1/4
    0 rearrangements, 1 scaling, 0 unexplained, 1 not checked
    """
}

test "the factor between large lines may be too large" {
  expect summary(["(x + 1)^9/2^62 = 0", "4(x + 1)^9 = 0"])
    .starts_with("not checked: the factor from line 1 is too large to hold")
}

test "a stray blank line doesn't hide a step" with scenarios {
  with_tool(() => {
    expect run_command("", input: "2x = 8\nx = 4\n\nx = 5").exit_code == 2
  })

  input = "2x = 8\nx = 4\n\n# f. 3v\nx = 5\n\nx/0 = 1\n"
  expect_report("", exit_code: 2, input: input, report: """
    line 1: 2x = 8
    line 2: x = 4
      scaling of line 1 by 1/2

    line 5: x = 5
      not checked: it's the only equation in its problem

    line 7: x/0 = 1
      not checked: it divides by zero

    0 rearrangements, 1 scaling, 0 unexplained, 2 not checked
    """)
}

test "side computations don't break the chain" with scenarios {
  expect_report("--explain", exit_code: 1, report: """
    line 1: 10/2 = 5
      identity
    line 2: x^2 + 10x = 39
    line 3: 5*5 = 26
      unexplained: left - right comes to -1
    line 4: 39 + 25 = 46
      unexplained: left - right comes to 18
    line 5: (x + 5)^2 = x^2 + 10x + 25
      identity
    line 6: x + 1/2 = x
      unexplained: left - right comes to 1/2
    line 7: x = 4
      unexplained: not a rearrangement or scaling of line 2, though it may be sound
      terms of left - right that differ (0 in agreement):
        term      line 2  line 7
        x^2            1       0
        x             10       1
        constant     -39      -4
    line 8: x^2 = 16
      multiplication of line 7 by (x + 4), which may add a solution

    0 rearrangements, 0 scalings, 0 divisions, 1 multiplication, 2 identities, 4 unexplained, 0 not checked
    """)
}

test "a side computation is passed over, however many terms cancel in it" {
  expect explained([
    "2x = 8",
    "5*5 = 26",
    "39 + 25 = 46",
    "(x + y)^20 = (y + x)^20",
    "(x + y)^20 = (y + x)^20 - 1/2",
    "x = 4",
  ]) == """
    unexplained: left - right comes to -1
    unexplained: left - right comes to 18
    identity
    unexplained: left - right comes to 1/2
    scaling of line 1 by 1/2
    """
}

test "a side computation is no company for a lone equation" with scenarios {
  expect_report("--explain", exit_code: 2, report: """
    line 1: 5*5 = 25
      identity

    line 3: x^2 = 9
      not checked: it's the only equation in its problem
    line 4: 3*3 = 9
      identity

    line 6: 1 + 1 = 2
      identity
    line 7: x/0 = 1
      not checked: it divides by zero

    line 9: 0 = 0
      identity
    line 10: x = x
      identity

    0 rearrangements, 0 scalings, 0 divisions, 0 multiplications, 5 identities, 0 unexplained, 2 not checked
    """)
}

test "a line isn't alone beside one that couldn't be checked" {
  expect explained(["x = 1", "1 = 1", "1/0 = 1"]) == "identity\nnot checked: it divides by zero"
}

// These are equivalent. One takes each shortcut, and one the general code.
const sound_lines: List<Text> = ["2x = 2", "x + (x + 1)^12 = 1 + (1 + x)^12", "x − 1 = 0"]

type ProblemSize = Int where 1 <= it <= 3
type ProblemSizes = List<ProblemSize> where it.size <= 5

test "every equation is in a step, or else its problem has a line that's not checked" (
  sizes: ProblemSizes,
  has_mistakes: Bool,
) with scenarios {
  choices = if has_mistakes { sound_lines + ["x/0 = 1", "x ="] } else { sound_lines }
  input = sizes
    .map(
      size => List
        .filled_by(size, _ => {
          sim.one_of(choices) + sim.one_of(["\n", " # aside\n", "\n# note\n"])
        })
        .join("")
    )
    .join("\n")

  trace(input)
  with_tool(() => {
    ran = run_command("", input: input)
    reports = ran.stdout.split_text("\n\n").map(part => "{part}\n")
    expect reports.size == sizes.size + 1
    for at, size in sizes {
      (steps, unchecked) = (reports[at].count(" of line "), reports[at].count("not checked: "))
      expect if size == 1 { unchecked == 1 } else { steps == max(size - unchecked - 1, 0) }
    }

    is_all_compared = not sizes.is_empty() and not ran.stdout.contains("not checked: ")
    expect ran.exit_code == if is_all_compared { 0 } else { 2 }
    expect ran.stderr.contains("no steps to check") == sizes.all(size => size == 1)
  })
}

test "with --explain, exit code 0 means that each equation is an identity or in a step" (
  sizes: ProblemSizes,
) with scenarios {
  identities: List<Text> = ["5*5 = 25", "(x + 1)^12 = (1 + x)^12"]
  choices = sound_lines + identities + [sim.one_of(["0 = 0", "1 = 2", "x/0 = 1", "x ="])]
  problems = sizes.map(size => List.filled_by(size, _ => sim.one_of(choices)))
  trace(problems)
  with_tool(() => {
    ran = run_command("--explain", input: problems.map(lines => lines.join("\n")).join("\n\n"))
    is_all_accounted_for = problems.all(lines => {
      others = lines.filter(line => not identities.has(line) and line != "0 = 0")
      others.size != 1 and others.all(line => sound_lines.has(line))
    })

    expect (ran.exit_code == 0) == (is_all_accounted_for and sizes.any(size => size > 1))
  })
}

test "a line past a limit is passed over, but one whose factor is too large isn't" with scenarios {
  expect_report("", exit_code: 2, report: """
    line 1: x = y^4294967295
    line 2: x = y^4294967296
      not checked: an exponent is too large to hold (the most is 4294967295 in a problem with 2 unknowns)
    line 3: x = 2^63
      not checked: a numerator or denominator is too large to hold (the most is 2^63 - 1)
    line 4: 2x = 2y^4294967295
      scaling of line 1 by 2

    line 6: x/2^62 = 1/2^62
    line 7: 4x = 4
      not checked: the factor from line 6 is too large to hold
    line 8: x = 1
      scaling of line 7 by 1/4

    0 rearrangements, 2 scalings, 0 unexplained, 3 not checked
    """)
}

test "a step is found across any number of unreadable lines" with scenarios {
  expect_report("", exit_code: 2, report: """
    line 1: 2x = 5
    line 2: x = 2 1/2
      not checked: column 7: expected +, -, *, / or ^ before this number
    line 3: x2 = 5
      not checked: column 2: expected +, -, *, / or ^ before this number
    line 4: x^2^3 = 1
      not checked: column 4: a power of a power needs parentheses
    line 5: +x = 1
      not checked: column 1: expected a number, an unknown or an opening parenthesis
    line 6: x = y = 1
      not checked: column 7: a line can have only one = sign
    line 7: x = √4
      not checked: column 5: roots can't be expanded into terms
    line 8: x = ٣
      not checked: column 5: unexpected character U+0663
    line 9: (x = 1
      not checked: column 4: expected a closing parenthesis
    line 10: x = 5/2
      scaling of line 1 by 1/2

    0 rearrangements, 1 scaling, 0 unexplained, 8 not checked
    """)
}

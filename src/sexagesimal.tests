// Sexagesimals in a transcript and in its report. The reading of one number is tested in
// tokens.tests, and the writing of one in notation.tests.
import server/scenarios
import ./running { expect_report, summary }
import ./short_line { window_size }

test "sexagesimals mix with decimals and fractions" with scenarios {
  expect_report("", exit_code: 0, report: """
    line 1: x^2 + x = 0;45
    line 2: (x + 0;30)^2 = 1
      rearrangement of line 1
    line 3: 0;30x^2 + x/2 = 0.375
      scaling of line 2 by 0;30

    line 5: x = 75;0,36
    line 6: 100x = 7501
      scaling of line 5 by 100

    line 8: x = 2;05
    line 9: 2;5,0 = x
      rearrangement of line 8, with the sides exchanged

    2 rearrangements, 2 scalings, 0 unexplained, 0 not checked
    """)
}

test "one sexagesimal sets its own problem's notation, unless it's in a comment" with scenarios {
  input = """
    3x = 15/2
    x = 2.5
    -7;30x = -18;45

    3x = 15/2
    x = 2.5 # 2;30 in the margin

    """
  expect_report("", exit_code: 0, input: input, report: """
    line 1: 3x = 15/2
    line 2: x = 2.5
      scaling of line 1 by 0;20
    line 3: -7;30x = -18;45
      scaling of line 2 by -7;30

    line 5: 3x = 15/2
    line 6: x = 2.5
      scaling of line 5 by 1/3

    0 rearrangements, 3 scalings, 0 unexplained, 0 not checked
    """)
}

test "a line that can be read sets the notation, even if it can't be expanded" {
  (last, factor) = each(("x = 2;0", "0;30"), ("1/x = 0;30", "0;30"), ("x = 0;30 +", "1/2"))
  expect summary(["2x = 5", "x = 5/2", last]).starts_with("scaling of line 1 by {factor}\n")
}

test "a line with a place of 60 or more isn't checked, and doesn't set the notation"
    with scenarios {
  expect_report("", exit_code: 2, report: """
    line 1: 2x = 5
    line 2: x = 2;60
      not checked: column 5: a sexagesimal place has to be from 0 to 59
    line 3: x = 5/2
      scaling of line 1 by 1/2

    line 5: 2x = 5
    line 6: x + 1 = 3;30,75
      not checked: column 9: a sexagesimal place has to be from 0 to 59
    line 7: x = 2;30,0
      scaling of line 5 by 0;30

    0 rearrangements, 2 scalings, 0 unexplained, 2 not checked
    """)
}

// The spaces at the end leave room for the short reader's quickest way with a term.
test "a malformed sexagesimal is never read as another number" {
  shape = each("x = N", "N = x", "x = 1 + N - x", "x = 3*N", "x = x/N", "x = (N)", "x = Nx")
  for number in ["2;", ";30", "2; 30", "2;30,", "2;30.5", "1,15;30", "x^0;30", "2;3;4", "2;3 4"] {
    line = "{shape.replace("N", number)}{" ".repeat(window_size)}"
    expect summary(["x = 1", line]).starts_with("not checked: column ")
  }
}

test "a table and its heading are in sexagesimals" with scenarios {
  expect_report("", exit_code: 1, report: """
    line 1: x^2 + 10x = 39;22,30
    line 2: x^2 + 10x = 39;22,3
      unexplained: not a rearrangement or scaling of line 1, though it may be sound
      terms of left - right that differ (2 in agreement):
        term         line 1    line 2
        constant  -39;22,30  -39;22,3

    line 4: 2x^2 + 5x = 18;45
    line 5: x^2 + 2;30x = 9;22
      unexplained: not a rearrangement or scaling of line 4, though it may be sound
      terms of left - right that differ (2 in agreement):
        term      line 4  times 0;30  line 5
        constant  -18;45    -9;22,30   -9;22

    0 rearrangements, 0 scalings, 2 unexplained, 0 not checked
    """)
}

test "a polynomial is in sexagesimals" with scenarios {
  expect_report("--explain", exit_code: 0, report: """
    line 1: 0;30x^2 + x = 5;37,30
    line 2: 2;30^2 = 6;15
      identity
    line 3: x = 2;30
      division of line 1 by (0;30 x + 2;15), which may lose a solution
    line 4: x^2 = 6;15
      multiplication of line 3 by (x + 2;30), which may add a solution

    line 6: x = 75;30
    line 7: x^2 = 5700;15
      multiplication of line 6 by (x + 75;30), which may add a solution

    0 rearrangements, 0 scalings, 1 division, 2 multiplications, 1 identity, 0 unexplained, 0 not checked
    """)
}

test "what a side computation comes to is in sexagesimals" with scenarios {
  expect_report("--explain", exit_code: 1, report: """
    line 1: 1;24,51,10^2 = 2
      unexplained: left - right comes to -0;0,0,0,21,58,20
    line 2: 1;24,51,10 * 30 = 42;25,35
      identity
    line 3: 1/2 + 1/3 = 0;45
      unexplained: left - right comes to 0;5

    line 5: 1/2 + 1/3 = 3/4
      unexplained: left - right comes to 1/12

    0 rearrangements, 0 scalings, 0 divisions, 0 multiplications, 1 identity, 3 unexplained, 0 not checked
    """)
}

test "a number whose places would never end is a fraction among the sexagesimals" {
  expect summary(["7x + 7y + 0;30z = 1;45", "x + y + z = 0;20", "7x + 7y + 7z = 2;20"]) == """
    unexplained: not a rearrangement or scaling of line 1, though it may be sound
    terms of left - right that differ (2 in agreement):
      term      line 1  times 1/7  line 2
      z           0;30       1/14       1
      constant   -1;45      -0;15   -0;20
    scaling of line 2 by 7
    0 rearrangements, 1 scaling, 1 unexplained, 0 not checked
    """
}

test "the factor between large lines is in sexagesimals too" {
  expect summary(["(x + y + 1)^20 = 0", "0;45(x + y + 1)^20 = 0"])
    .starts_with("scaling of line 1 by 0;45\n")
}

test "sevenths stay fractions, and malformed numbers are passed over" with scenarios {
  expect_report("", exit_code: 2, report: """
    line 1: 7x = 1;45
    line 2: x = 0;15
      scaling of line 1 by 1/7
    line 3: 2;005x = 1
      not checked: column 1: expected one or two digits in each sexagesimal place
    line 4: x = 1,15;30
      not checked: column 6: unexpected character ','

    line 6: x/7 + y = 0;30
    line 7: x/7 + y = 1/14
      unexplained: not a rearrangement or scaling of line 6, though it may be sound
      terms of left - right that differ (2 in agreement):
        term      line 6  line 7
        constant   -0;30   -1/14

    0 rearrangements, 1 scaling, 1 unexplained, 2 not checked
    """)
}

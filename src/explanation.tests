// Divisions, multiplications and second solutions, with --explain.
import server/scenarios
import ./running { expect_report, explained }

test "--explain follows roots, divisions and squarings" with scenarios {
  expect_report("--explain", exit_code: 0, report: """
    line 1: x^2 + 10x = 39
    line 2: (x + 5)^2 = 64
      rearrangement of line 1
    line 3: x + 5 = 8
      division of line 2 by (x + 13), which may lose a solution
    line 4: x = 3
      rearrangement of line 3
    line 5: x^2 = 9
      multiplication of line 4 by (x + 3), which may add a solution

    line 7: x^2 = 40x - 4x^2
    line 8: 5x^2 = 40x
      rearrangement of line 7
    line 9: x = 8
      division of line 8 by (5 x), which may lose a solution

    line 11: x^3 = 27
    line 12: x = 3
      division of line 11 by (x^2 + 3 x + 9), which may lose a solution
    line 13: 2x = 6
      scaling of line 12 by 2

    3 rearrangements, 1 scaling, 3 divisions, 1 multiplication, 0 identities, 0 unexplained, 0 not checked
    """)
}

test "a polynomial's terms are ordered and named as in the tables" with scenarios {
  expect_report("--explain", exit_code: 2, report: """
    line 1: x = 2y
    line 2: (x - 2y)(3x - 1 - x^2 y/2) = 0
      multiplication of line 1 by (-1/2 x^2 y + 3 x - 1), which may add a solution

    line 4: ش^3 = 8x_1^3
    line 5: ش/x_1 = 2
      not checked: it divides by an unknown, which can't be expanded into terms
    line 6: ش = 2x₁
      division of line 4 by (4 x_1^2 + 2 x_1 ش + ش^2), which may lose a solution

    line 8: x^2 = y^2 + 1
    line 9: x = y + 1
      unexplained: not a rearrangement or scaling of line 8, though it may be sound
      terms of left - right that differ (1 in agreement):
        term  line 8  line 9
        x^2        1       0
        x          0       1
        y^2       -1       0
        y          0      -1

    0 rearrangements, 0 scalings, 1 division, 1 multiplication, 0 identities, 1 unexplained, 1 not checked
    """)
}

test "without --explain, divisions and side computations are steps like any other" with scenarios {
  expect_report("", exit_code: 1, report: """
    line 1: x^2 = 8x
    line 2: x = 8
      unexplained: not a rearrangement or scaling of line 1, though it may be sound
      terms of left - right that differ (0 in agreement):
        term      line 1  line 2
        x^2            1       0
        x             -8       1
        constant       0      -8

    line 4: 5*5 = 26
    line 5: 39 + 25 = 46
      scaling of line 4 by -18

    line 7: 0 = 0
    line 8: x = x
      rearrangement of line 7

    1 rearrangement, 1 scaling, 1 unexplained, 0 not checked
    """)
}

test "large lines are divided and multiplied too" {
  expect explained(["(x + y + 1)^20 = 0", "(x + y + 1)^19 = 0", "2(x + y + 1)^19 (1 - y) = 0"])
    == """
      division of line 1 by (x + y + 1), which may lose a solution
      multiplication of line 2 by (-2 y + 2), which may add a solution
      """
}

test "a factor that's too large to hold isn't tried as a division" {
  expect explained(["x/2^62 = 0", "4x = 0"])
    == "not checked: the factor from line 1 is too large to hold"
}

test "a second solution is a division of the line that the latest division named" with scenarios {
  expect_report("--explain", exit_code: 1, report: """
    line 1: x^2 + 21 = 10x
    line 2: (x - 5)^2 = 4
      rearrangement of line 1
    line 3: 5 - x = 2
      division of line 2 by (-x + 7), which may lose a solution
    line 4: x = 3
      rearrangement of line 3, with the sides exchanged
    line 5: x^2 = 9
      multiplication of line 4 by (x + 3), which may add a solution
    line 6: x = 7
      division of line 2 by (x - 3), which may lose a solution
    line 7: x^2 = 49
      multiplication of line 6 by (x + 7), which may add a solution

    line 9: x = 3
    line 10: x = 7
      unexplained: not a rearrangement or scaling of line 9, though it may be sound
      terms of left - right that differ (1 in agreement):
        term      line 9  line 10
        constant      -3       -7

    line 12: x^3 + 11x = 6x^2 + 6
    line 13: x^2 + 6 = 5x
      division of line 12 by (x - 1), which may lose a solution
    line 14: x = 2
      division of line 13 by (x - 3), which may lose a solution
    line 15: x = 1
      unexplained: not a rearrangement or scaling of line 14, though it may be sound
      terms of left - right that differ (1 in agreement):
        term      line 14  line 15
        constant       -2       -1
    line 16: x = 3
      division of line 13 by (x - 2), which may lose a solution

    2 rearrangements, 0 scalings, 5 divisions, 2 multiplications, 0 identities, 2 unexplained, 0 not checked
    """)
}

test "a second solution can follow side computations, and lines that weren't checked" {
  expect explained(["x^2 = 9", "x = 3", "3*3 = 9", "x = 1/0", "x = -3"])
    .ends_with("\ndivision of line 1 by (x - 3), which may lose a solution")
}

test "a second solution comes from its own problem" {
  expect explained(["x^2 = 9", "x = 3", "", "x = 3", "x = -3"]).count("division") == 1
}

test "the line before is tried first, though the divided line would do" {
  expect explained(["x^3 = x", "x = 1", "x^2 = 1"])
    .ends_with("\nmultiplication of line 2 by (x + 1), which may add a solution")
}

test "going back to the divided line isn't a division of it" {
  report = explained(["x^2 = 9", "x = 3", "x = 4", each("x^2 = 9", "2x^2 = 18")])
  expect report.count("division") == 1 and report.count("unexplained") == 2
}

test "a miscopied product doesn't pass as a division" with scenarios {
  expect_report("--explain", exit_code: 1, report: """
    line 1: x^2 = 4x(10 - x)
    line 2: 4x(10 - x) = 30x - 4x^2
      unexplained: not a rearrangement or scaling of line 1, though it may be sound
      terms of left - right that differ (0 in agreement):
        term  line 1  line 2
        x^2        5       0
        x        -40      10
    line 3: x^2 = 30x - 4x^2
      unexplained: not a rearrangement or scaling of line 2, though it may be sound
      terms of left - right that differ (0 in agreement):
        term  line 2  line 3
        x^2        0       5
        x         10     -30
    line 4: 5x^2 = 30x
      rearrangement of line 3
    line 5: x = 6
      division of line 4 by (5 x), which may lose a solution

    line 7: x(10 - x) = 12x - x^2
    line 8: x(10 - x) = 3x
      unexplained: not a rearrangement or scaling of line 7, though it may be sound
      terms of left - right that differ (0 in agreement):
        term  line 7  line 8
        x^2        0      -1
        x         -2       7
    line 9: x = 7
      division of line 8 by (-x), which may lose a solution

    1 rearrangement, 0 scalings, 2 divisions, 0 multiplications, 0 identities, 3 unexplained, 0 not checked
    """)
}

test "a line of one term stops only the tries that it's part of" with scenarios {
  expect_report("--explain", exit_code: 1, report: """
    line 1: x^2 = 8x
    line 2: x = 8
      division of line 1 by (x), which may lose a solution
    line 3: x = 0
      unexplained: not a rearrangement or scaling of line 2, though it may be sound
      terms of left - right that differ (1 in agreement):
        term      line 2  line 3
        constant      -8       0
    line 4: 2x = 0
      scaling of line 3 by 2

    line 6: x^2 + 21 = 10x
    line 7: x = 3
      division of line 6 by (x - 7), which may lose a solution
    line 8: x = 0
      unexplained: not a rearrangement or scaling of line 7, though it may be sound
      terms of left - right that differ (1 in agreement):
        term      line 7  line 8
        constant      -3       0
    line 9: x = 7
      division of line 6 by (x - 3), which may lose a solution

    line 11: x^2 y = 0
    line 12: xy = 0
      unexplained: not a rearrangement or scaling of line 11, though it may be sound
      terms of left - right that differ (0 in agreement):
        term   line 11  line 12
        x^2 y        1        0
        x y          0        1

    line 14: x^2 = 4x(10 - x)
    line 15: 4x(10 - x) = 40x - 4x^2
      identity
    line 16: x = 8
      division of line 14 by (5 x), which may lose a solution

    0 rearrangements, 1 scaling, 4 divisions, 0 multiplications, 1 identity, 3 unexplained, 0 not checked
    """)
}

test "a try has a line's limits" with scenarios {
  expect_report("--explain", exit_code: 1, report: """
    line 1: x^4000000000 = 1
    line 2: x = 1
      unexplained: not a rearrangement or scaling of line 1, though it may be sound
      terms of left - right that differ (1 in agreement):
        term          line 1  line 2
        x^4000000000       1       0
        x                  0       1
      too large to try dividing

    line 4: 2^62 x^2 = 2^62
    line 5: x/4 = 1/4
      unexplained: not a rearrangement or scaling of line 4, though it may be sound
      terms of left - right that differ (0 in agreement):
        term                    line 4  line 5
        x^2        4611686018427387904       0
        x                            0     1/4
        constant  -4611686018427387904    -1/4
      too large to try dividing

    line 7: 2^60 x^2 = 2^60
    line 8: x/4 = 1/4
      division of line 7 by (4611686018427387904 x + 4611686018427387904), which may lose a solution

    line 10: x^4000000000 = 2x^3999999999
    line 11: x = 2
      division of line 10 by (x^3999999999), which may lose a solution

    0 rearrangements, 0 scalings, 2 divisions, 0 multiplications, 0 identities, 2 unexplained, 0 not checked
    """)
}

test "a try that's past a limit is noted after the table" {
  expect explained(["{each("2^62 x^2 = 2^62\nx/4 = 1/4", "x/4 = 1/4\n2^62 x^2 = 2^62")}"])
    .ends_with("\ntoo large to try dividing")
}

test "a try that's past a limit doesn't stop the next, and is noted only if all fail" {
  start: List<Text> = ["x^2 = 9", "x = 3", "x^100 = 5"]
  expect explained(start + ["x = -3"]).ends_with("""
    too large to try dividing
    division of line 1 by (x - 3), which may lose a solution
    """)
}

test "the note is given once, whichever tries were too large" {
  report = explained(["x^100 = x^99", "x = 1", each("y = 1", "x^100 = 5"), "x = 3"])
  expect report.ends_with("\ntoo large to try dividing") and report.count("too large") == 1
}

test "a lone line, a try that's too large and one that isn't made each get their own words"
    with scenarios {
  expect_report("--explain", exit_code: 2, report: """
    line 1: 2*2 = 4
      identity
    line 2: x = 2
      not checked: it's the only equation in its problem
    line 3: 3*3 = 8
      unexplained: left - right comes to 1
    line 4: y = y
      identity

    line 6: x^100 = 1
    line 7: x = 3
      unexplained: not a rearrangement or scaling of line 6, though it may be sound
      terms of left - right that differ (0 in agreement):
        term      line 6  line 7
        x^100          1       0
        x              0       1
        constant      -1      -3
      too large to try dividing

    line 9: 2^62 x^2 = 2^62 x
    line 10: x/4 = 0
      unexplained: not a rearrangement or scaling of line 9, though it may be sound
      terms of left - right that differ (0 in agreement):
        term                line 9  line 10
        x^2    4611686018427387904        0
        x     -4611686018427387904      1/4

    0 rearrangements, 0 scalings, 0 divisions, 0 multiplications, 2 identities, 3 unexplained, 1 not checked
    """)
}

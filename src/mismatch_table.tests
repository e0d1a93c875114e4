import server/scenarios
import ./plain
import ./running { expect_report, output, summary }

test "a sound step that's unexplained isn't called false" {
  expect summary(["x^2 = 5x", "x = 5"]) == """
    unexplained: not a rearrangement or scaling of line 1, though it may be sound
    terms of left - right that differ (0 in agreement):
      term      line 1  line 2
      x^2            1       0
      x             -5       1
      constant       0      -5
    0 rearrangements, 0 scalings, 1 unexplained, 0 not checked
    """
}

test "a slip in a scaling is shown beside the scaled term" {
  expect summary(["a + b + c + 2^62 d = 3", "4a + 4b + 4c + d = 21"]) == """
    unexplained: not a rearrangement or scaling of line 1, though it may be sound
    terms of left - right that differ (3 in agreement):
      term                   line 1    times 4  line 2
      d         4611686018427387904  too large       1
      constant                   -3        -12     -21
    0 rearrangements, 0 scalings, 1 unexplained, 0 not checked
    """
}

test "a table's columns line up under letters of any width" {
  transcript =
    "{each("天", "ش", "𝑥")}^12 元^34 y + 2a + 4b = 1\n{each("a + 2b", "2a")} = 1000000/7\n"
  expect output(transcript) == plain.output(transcript)
}

test "a table has a middle column just when a factor other than 1 fits best" with scenarios {
  expect_report("", exit_code: 1, report: """
    line 1: 2x^2 + 10x = 48
    line 2: x^2 + 5x = 42
      unexplained: not a rearrangement or scaling of line 1, though it may be sound
      terms of left - right that differ (2 in agreement):
        term      line 1  times 1/2  line 2
        constant     -48        -24     -42

    line 4: x = 5
    line 5: 6 = x
      unexplained: not a rearrangement or scaling of line 4, though it may be sound
      terms of left - right that differ (1 in agreement):
        term      line 4  times -1  line 5
        constant      -5         5       6

    line 7: 2x = 10
    line 8: x = 6
      unexplained: not a rearrangement or scaling of line 7, though it may be sound
      terms of left - right that differ (0 in agreement):
        term      line 7  line 8
        x              2       1
        constant     -10      -6

    line 10: a + b + c + d = 0
    line 11: 3a + 2b + 2c + 3d = 0
      unexplained: not a rearrangement or scaling of line 10, though it may be sound
      terms of left - right that differ (2 in agreement):
        term  line 10  times 3  line 11
        b           1        3        2
        c           1        3        2

    0 rearrangements, 0 scalings, 4 unexplained, 0 not checked
    """)
}

import ./plain
import ./running { output, summary }

test "a sound step that's unexplained isn't called false" {
  expect summary(["x^2 = 5x", "x = 5"]) == """
    unexplained: not a rearrangement or scaling of line 1, though it may be sound
    terms of left - right that differ (0 in agreement):
      term      line 1  line 2
      x^2            1       0
      x             -5       1
      constant       0      -5
    0 rearrangements, 0 scalings, 1 unexplained, 0 not checked
    """
}

test "a slip in a scaling is shown beside the scaled term" {
  expect summary(["a + b + c + 2^62 d = 3", "4a + 4b + 4c + d = 21"]) == """
    unexplained: not a rearrangement or scaling of line 1, though it may be sound
    terms of left - right that differ (3 in agreement):
      term                   line 1    times 4  line 2
      d         4611686018427387904  too large       1
      constant                   -3        -12     -21
    0 rearrangements, 0 scalings, 1 unexplained, 0 not checked
    """
}

test "a table's columns line up under letters of any width" {
  transcript =
    "{each("天", "ش", "𝑥")}^12 元^34 y + 2a + 4b = 1\n{each("a + 2b", "2a")} = 1000000/7\n"
  expect output(transcript) == plain.output(transcript)
}

import sim
import server/scenarios { run_command }
import ./plain
import ./random_text
import ./running { expect_report, with_tool }

test "one ending is found wherever it is, even beside bytes that aren't UTF-8" {
  ending = each("\r", "\u{b}", "\u{85}", "\u{2028}", "\u{2029}")
  other: u8 = each('x', 0x0c, 0x80, 0x85, 0xa8, 0xc2, 0xe2)
  for size in 0..100 {
    (before, after) = (List.filled(size, other), List.filled(100 - size, other))
    expect with_line_feeds(concat([before, ending, after, "\n"]))
      == concat([before, "\n", after, "\n"])
    expect with_line_feeds(concat([before, ending])) == concat([before, "\n"])
  }
}

test "a comment doesn't swallow the equation after a lone CR" with scenarios {
  expect_report("", exit_code: 1, input: "2x = 8\r\nx = 4 # halve\rx = 5\n", report: """
    line 1: 2x = 8
    line 2: x = 4
      scaling of line 1 by 1/2
    line 3: x = 5
      unexplained: not a rearrangement or scaling of line 2, though it may be sound
      terms of left - right that differ (1 in agreement):
        term      line 2  line 3
        constant      -4      -5

    0 rearrangements, 1 scaling, 1 unexplained, 0 not checked
    """)
}

test "the rarer line endings count in line numbers, and make blank lines" with scenarios {
  input = "2x = 8 # a\u{2028}x = 4 # b\u{2029}\u{2029}3y = 6 # c\u{85}y = 2 # d\u{b}y + 1 = 3\r\r"
    + "z = 1\r2z = 2\r"
  expect_report("", exit_code: 0, input: input, report: """
    line 1: 2x = 8
    line 2: x = 4
      scaling of line 1 by 1/2

    line 4: 3y = 6
    line 5: y = 2
      scaling of line 4 by 1/3
    line 6: y + 1 = 3
      rearrangement of line 5

    line 8: z = 1
    line 9: 2z = 2
      scaling of line 8 by 2

    1 rearrangement, 3 scalings, 0 unexplained, 0 not checked
    """)
}

test "the report is the same whichever endings its lines have" (size: u8) with scenarios {
  usual = sim.one_of(random_text.endings)
  var input = "", with_feeds = ""
  for _ in 0..size {
    line = sim.one_of(random_text.line_texts)
    var ending = if Sim.below(3) == 0 { sim.one_of(random_text.endings) } else { usual }
    input += line

    // Straight after a lone CR, an LF wouldn't be an ending of its own.
    if input.ends_with("\r") and ending == "\n" { ending = "\r\n" }
    input += ending
    with_feeds += "{line}\n"
  }

  trace(input)
  last = sim.one_of(random_text.line_texts)
  with_tool(() => {
    ran = run_command("", input: input + last)
    expect ran == run_command("", input: with_feeds + last)
    expect ran.stdout == plain.output(with_feeds + last)
  })
}

import sim
import server/scenarios { CommandResult, run_command }
import ./plain
import ./random_text
import ./running { expect_report, with_tool }

test "blank lines divide problems, and comments don't" {
  batch = Batch(1, "# title\r\n\r\na # f. 3r\r\n# aside\n b\n \u{a0}\n\nc\n\n")

  var position = Position { at: 0, line_number: 1 }
  expect next_problem(batch, edit position)
    == [Line { number: 3, text: "a" }, Line { number: 5, text: " b" }]
  expect next_problem(batch, edit position) == [Line { number: 8, text: "c" }]
  expect next_problem(batch, edit position).is_empty()
}

test "bytes that aren't UTF-8 spoil only their own equation" with scenarios {
  with_tool(() => {
    scenarios.write_file("latin", concat(["x = 1 # ", [0xe9], "\nx", [0xb2], " = 1\n1 = x"]))
    expect run_command("latin") == CommandResult {
      exit_code: 2,
      stdout: """
        line 1: x = 1
        line 2: x\u{fffd} = 1
          not checked: column 2: this character is damaged, or the file isn't UTF-8
        line 3: 1 = x
          rearrangement of line 1, with the sides exchanged

        1 rearrangement, 0 scalings, 0 unexplained, 1 not checked

        """,
    }
  })
}

const scraps: List<Text> = [
  "x = 1\n",
  "2x = 2",
  "\n",
  "\n",
  "\r\n",
  "\r",
  " ",
  "\t",
  "\u{a0}",
  "\u{b}",
  "\u{c}",
  "# note",
  "\u{feff}",
]

test "batches divide a transcript as the plain version does" (size: u8) with scenarios {
  input = "\u{feff}".repeat(Sim.below(4)) + List.filled_by(size, _ => sim.one_of(scraps)).join("")
  trace(input)
  with_tool(() => {
    expect run_command("", input: input).stdout == plain.output(input)
  })
}

test "a page break doesn't hide a step, though a blank line beside it ends a problem"
    with scenarios {
  input = "2x = 8\nx = 4\n\u{c}\nx = 5\n \u{c}\t\u{c} \r\n2x = 10\n\u{c}\n\n3y = 6\n\u{c}y = 2\n\n\u{c}\nz = 1\n2z = 2\n"
  expect_report("", exit_code: 1, input: input, report: """
    line 1: 2x = 8
    line 2: x = 4
      scaling of line 1 by 1/2
    line 4: x = 5
      unexplained: not a rearrangement or scaling of line 2, though it may be sound
      terms of left - right that differ (1 in agreement):
        term      line 2  line 4
        constant      -4      -5
    line 6: 2x = 10
      scaling of line 4 by 2

    line 9: 3y = 6
    line 10: y = 2
      scaling of line 9 by 1/3

    line 13: z = 1
    line 14: 2z = 2
      scaling of line 13 by 2

    0 rearrangements, 4 scalings, 1 unexplained, 0 not checked
    """)
}

const page_breaks: List<Text> = ["\u{c}", " \u{c}", "\u{c}\t\u{c} ", "\u{a0}\u{c}\u{2003}"]

test "a page break is passed over as a comment is, wherever it falls" (
  size: u8,
  is_explaining: Bool,
) with scenarios {
  ending = sim.one_of(random_text.endings)
  lines = List.filled_by(size, _ => if Sim.below(3) == 0 {
    "#"
  } else {
    sim.one_of(random_text.line_texts)
  })

  input = lines.map(line => if line == "#" { sim.one_of(page_breaks) } else { line }).join(ending)
  trace(input)
  options = if is_explaining { "--explain" } else { "" }
  with_tool(() => {
    expect run_command(options, input: input) == run_command(options, input: lines.join(ending))
  })
}

test "a no-break space is blank, unless there's a page break beside it" with scenarios {
  input = "\u{feff}2 × x₁ − 6 = X\nx_1 – 3 = X ÷ 2\n\u{a0}\n3y = 6\n\u{a0}\u{c}\ny = 2\n"
  expect_report("", exit_code: 0, input: input, report: """
    line 1: 2 × x₁ − 6 = X
    line 2: x_1 – 3 = X ÷ 2
      scaling of line 1 by 1/2

    line 4: 3y = 6
    line 6: y = 2
      scaling of line 4 by 1/3

    0 rearrangements, 2 scalings, 0 unexplained, 0 not checked
    """)
}

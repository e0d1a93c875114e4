// These tests run the real main on a simulated machine.
import sim
import system { FakeDisk, FakeEnv, FakeLog, FakeStdout, FsError, OpenFile, Stat }
import server/scenarios { CommandResult, run_command, start_command }
import ./plain
import ./running { expect_report, with_tool }

const sample = """
  # A square and ten roots
  x² + 10x = 39
  (x + 5)^2 = 64  # complete the square

  2.5x_1 = 10/(3 - 1)
  x_1 = 2
  """

const sample_report = """
  line 2: x² + 10x = 39
  line 3: (x + 5)^2 = 64
    rearrangement of line 2

  line 5: 2.5x_1 = 10/(3 - 1)
  line 6: x_1 = 2
    scaling of line 5 by 2/5

  1 rearrangement, 1 scaling, 0 unexplained, 0 not checked

  """

test "a transcript comes from a file or from standard input" with scenarios {
  with_tool(() => {
    scenarios.write_file("in", sample)
    expect run_command("in") == CommandResult { stdout: sample_report }
    expect run_command("", input: sample) == CommandResult { stdout: sample_report }
    expect run_command("-", input: sample) == CommandResult { stdout: sample_report }
    expect run_command("--explain in") == run_command("--explain", input: sample)
  })
}

test "an unexplained step exits with 1, and anything unchecked with 2" with scenarios {
  with_tool(() => {
    expect run_command("", input: "x = 1\nx = 2").exit_code == 1
    expect run_command("", input: "x = 1\nx = 2\nx = 1/0").exit_code == 2
    expect run_command("missing")
      == CommandResult { exit_code: 2, stderr: "stepcheck: \"missing\": no such file or folder\n" }
    expect run_command("--help").stdout.contains("one equation on each line")
    expect run_command("--help").stdout.contains("a slip which lands on another solution will pass")
  })
}

test "a transcript with no steps doesn't pass" with scenarios {
  input = each("", "# nothing", "x = 1\n\nx = 2\n")
  with_tool(() => {
    ran = run_command("", input: input)
    expect ran.exit_code == 2 and ran.stderr.contains("no steps to check")
  })
}

test "each line of a double-spaced transcript is reported, with a hint" with scenarios {
  with_tool(() => {
    expect run_command("", input: "2x = 8\n\nx = 4\n") == CommandResult {
      exit_code: 2,
      stdout: """
        line 1: 2x = 8
          not checked: it's the only equation in its problem

        line 3: x = 4
          not checked: it's the only equation in its problem

        0 rearrangements, 0 scalings, 0 unexplained, 2 not checked

        """,
      stderr: "stepcheck: no steps to check: a step is two equations with no blank line between\n",
    }
  })
}

test "a comment doesn't swallow the equation after a lone CR" with scenarios {
  expect_report("", exit_code: 1, input: "2x = 8\r\nx = 4 # halve\rx = 5\n", report: """
    line 1: 2x = 8
    line 2: x = 4
      scaling of line 1 by 1/2
    line 3: x = 5
      unexplained: not a rearrangement or scaling of line 2, though it may be sound
      terms of left - right that differ (1 in agreement):
        term      line 2  line 3
        constant      -4      -5

    0 rearrangements, 1 scaling, 1 unexplained, 0 not checked
    """)
}

test "the rarer line endings count in line numbers, and make blank lines" with scenarios {
  input = "2x = 8 # a\u{2028}x = 4 # b\u{2029}\u{2029}3y = 6 # c\u{85}y = 2 # d\u{b}y + 1 = 3\r\r"
    + "z = 1\r2z = 2\r"
  expect_report("", exit_code: 0, input: input, report: """
    line 1: 2x = 8
    line 2: x = 4
      scaling of line 1 by 1/2

    line 4: 3y = 6
    line 5: y = 2
      scaling of line 4 by 1/3
    line 6: y + 1 = 3
      rearrangement of line 5

    line 8: z = 1
    line 9: 2z = 2
      scaling of line 8 by 2

    1 rearrangement, 3 scalings, 0 unexplained, 0 not checked
    """)
}

test "bytes that aren't UTF-8 spoil only their own equation" with scenarios {
  with_tool(() => {
    scenarios.write_file("latin", concat(["x = 1 # ", [0xe9], "\nx", [0xb2], " = 1\n1 = x"]))
    expect run_command("latin") == CommandResult {
      exit_code: 2,
      stdout: """
        line 1: x = 1
        line 2: x\u{fffd} = 1
          not checked: column 2: this character is damaged, or the file isn't UTF-8
        line 3: 1 = x
          rearrangement of line 1, with the sides exchanged

        1 rearrangement, 0 scalings, 0 unexplained, 1 not checked

        """,
    }
  })
}

test "a reader that goes away ends the tool with 141" with scenarios {
  with_tool(() => {
    scenarios.write_file("in", sample)
    process = start_command("in")
    process.close_output()
    expect process.wait_for_exit(1m) == 141
  })
}

// Hands out its bytes a few at a time, and then fails where it should have ended.
shared type FailingStdin { unread: List<u8> }

FailingStdin is Stdin {
  fn read(edit self, max_bytes: Int) -> Stdin.read {
    if @unread.is_empty() { return :failed(:denied) }
    rest = @unread.split_off(min(@unread.size, min(max_bytes, 7)))
    :ok(replace(edit @unread, rest))
  }

  fn read_into(edit self, edit into: [u8]) -> Stdin.read_into {
    :ok(bytes) = @read(into.size) else return :failed(:denied)
    into[..bytes.size].copy_from(bytes)
    :ok(bytes.size)
  }

  fn open_file(self) -> Stdin.open_file { :stream }
  fn stat_file(self) -> Stdin.stat_file { :stream }
}

test "a read that fails partway leaves the problems before it, no tally, and exit code 2"
    with Env = FakeEnv.new(),
      Log = FakeLog.new(),
      Stdout, Console = FakeStdout.new(),
      Fs, Disk, FileInfo, FileControl = FakeDisk.new() {
  size = each(0..=sample.size)
  with Stdin = FailingStdin { unread: copy sample.bytes[..size] } { expect main() == 2 }

  // The second problem has no blank line after it, so more of it might have followed.
  has_first_problem = sample.bytes[..size].contains("\n\n")
  first_report = sample_report.cut_text("\n\n").0 + "\n\n"
  expect Stdout.out.utf8_lossy() == if has_first_problem { first_report } else { "" }
  expect Log.lines == [`stepcheck: "standard input": access is denied`]
}

test "a problem is reported once its blank line is read, however the reads cut its endings"
    with Env = FakeEnv.new(),
      Log = FakeLog.new(),
      Stdout, Console = FakeStdout.new(),
      Fs, Disk, FileInfo, FileControl = FakeDisk.new() {
  input = "{" ".repeat(each(0..7))}x = 1\n1 = x\n\nx".replace("\n", each(line_endings))
  with Stdin = FailingStdin { unread: copy input.bytes } { expect main() == 2 }

  expect Stdout.out.utf8_lossy()
    == "line 1: x = 1\nline 2: 1 = x\n  rearrangement of line 1, with the sides exchanged\n\n"
}

test "whenever a file is saved, a tally follows the whole report of one version" with scenarios {
  // The comments spread these few problems over several reads.
  (sound, slip) = ("2x = 8 #{" ".repeat(3000)}\nx = 4\n\n".repeat(5), "2x = 8\nx = 5\n\n")
  (first, saved) = (sound + slip, each(slip + sound, sound + sound + slip, slip))
  operation = each(1..=20)
  with_tool(() => {
    scenarios.write_file("t.txt", first)
    (ran, save) = sim.pause_at_file_operation(
      operation,
      1m,
      () => run_command("t.txt"),
      _ => scenarios.write_file("t.txt", saved),
    )

    if operation == 20 { expect save is none }  // So no operation was left out.
    if ran.exit_code == 2 and save is not none {
      expect ran.stderr == "stepcheck: \"t.txt\": it changed during the run, so check it again\n"
      expect not ran.stdout.contains(" unexplained, ")
    } else {
      expect [first, saved].any(version => {
        ran == CommandResult { exit_code: 1, stdout: plain.output(version) }
      })
    }
  })
}

const scraps: List<Text> = [
  "x = 1\n",
  "2x = 2",
  "\n",
  "\n",
  "\r\n",
  "\r",
  " ",
  "\t",
  "\u{a0}",
  "\u{b}",
  "\u{c}",
  "# note",
  "\u{feff}",
]

test "batches divide a transcript as the plain version does" (size: u8) with scenarios {
  input = "\u{feff}".repeat(Sim.below(4)) + List.filled_by(size, _ => sim.one_of(scraps)).join("")
  trace(input)
  with_tool(() => {
    expect run_command("", input: input).stdout == plain.output(input)
  })
}

const line_endings: List<Text> = ["\n", "\r\n", "\r", "\u{b}", "\u{85}", "\u{2028}", "\u{2029}"]

// The last two have a form feed, and characters that share bytes with a line ending.
const line_texts: List<Text> = [
  "",
  "",
  " \t",
  "x = 1",
  "2x = 2 # aside",
  "x² − 1 = 0",
  "# note",
  "x = 1 # \u{c}x = 2",
  "م = 1 # م Å \u{2027} \u{2068} … \u{1028} x = 2",
]

test "the report is the same whichever endings its lines have" (size: u8) with scenarios {
  usual = sim.one_of(line_endings)
  var input = "", with_feeds = ""
  for _ in 0..size {
    line = sim.one_of(line_texts)
    var ending = if Sim.below(3) == 0 { sim.one_of(line_endings) } else { usual }
    input += line

    // Straight after a lone CR, an LF wouldn't be an ending of its own.
    if input.ends_with("\r") and ending == "\n" { ending = "\r\n" }
    input += ending
    with_feeds += "{line}\n"
  }

  trace(input)
  last = sim.one_of(line_texts)
  with_tool(() => {
    ran = run_command("", input: input + last)
    expect ran == run_command("", input: with_feeds + last)
    expect ran.stdout == plain.output(with_feeds + last)
  })
}

const page_breaks: List<Text> = ["\u{c}", " \u{c}", "\u{c}\t\u{c} ", "\u{a0}\u{c}\u{2003}"]

test "a page break is passed over as a comment is, wherever it falls" (
  size: u8,
  is_explaining: Bool,
) with scenarios {
  ending = sim.one_of(line_endings)
  lines = List.filled_by(size, _ => if Sim.below(3) == 0 { "#" } else { sim.one_of(line_texts) })
  input = lines.map(line => if line == "#" { sim.one_of(page_breaks) } else { line }).join(ending)
  trace(input)
  options = if is_explaining { "--explain" } else { "" }
  with_tool(() => {
    expect run_command(options, input: input) == run_command(options, input: lines.join(ending))
  })
}

test "with --explain, the hint is still given just when no problem has two lines" with scenarios {
  with_tool(() => {
    ran = run_command("--explain", input: "5*5 = 25\n\n1 = {each(1, 2)}\n")
    expect ran.exit_code == 2 and ran.stderr.contains("no steps to check")
    expect run_command("--explain", input: "5*5 = 25\n1 = 1\n").exit_code == 0
    expect run_command("--explain", input: "5*5 = 25\n1 = 2\n").exit_code == 1
  })
}

test "a page break doesn't hide a step, though a blank line beside it ends a problem"
    with scenarios {
  input = "2x = 8\nx = 4\n\u{c}\nx = 5\n \u{c}\t\u{c} \r\n2x = 10\n\u{c}\n\n3y = 6\n\u{c}y = 2\n\n\u{c}\nz = 1\n2z = 2\n"
  expect_report("", exit_code: 1, input: input, report: """
    line 1: 2x = 8
    line 2: x = 4
      scaling of line 1 by 1/2
    line 4: x = 5
      unexplained: not a rearrangement or scaling of line 2, though it may be sound
      terms of left - right that differ (1 in agreement):
        term      line 2  line 4
        constant      -4      -5
    line 6: 2x = 10
      scaling of line 4 by 2

    line 9: 3y = 6
    line 10: y = 2
      scaling of line 9 by 1/3

    line 13: z = 1
    line 14: 2z = 2
      scaling of line 13 by 2

    0 rearrangements, 4 scalings, 1 unexplained, 0 not checked
    """)
}

// The ways in which tests get a report. The tests of a rule are beside the module that has it.
import server/scenarios { CommandResult, run_command }
import ./findings { Findings }
import ./main
import ./report { check_batch }
import ./short_problem { ShortChecker }
import ./transcript { Batch, Position }

// Runs a scene on a simulated machine that has the real command.
pub fn with_tool(scene: fn()) { scenarios.run(main.main, autostart: false, scene) }

// Expects the command to print just this report. Its lines repeat the transcript's, so the input is
// needed only if it has something more, such as a comment.
pub fn expect_report(options: Str, exit_code: Int, input: Str? = none, report: Str) {
  with_tool(() => {
    expect run_command(options, input: input else transcript_in(report))
      == CommandResult { exit_code, stdout: "{report}\n" }
  })
}

// Puts the text of each "line 3: ..." on that line, and leaves the others blank.
fn transcript_in(report: Str) -> Text {
  var lines = List<Text>()
  for line in report.lines() {
    (number, some(text)) = (line.strip_prefix("line ") else continue).cut_text(": ") else continue
    lines.grow_to((number.to_int() else panic("a line has a number")) - 1, "")
    lines.push(text)
  }

  lines.join("\n") + "\n"
}

expect transcript_in("line 1: a\n  identity\n\nline 3: b\nline 4: c") == "a\n\nb\nc\n"

// Returns the report on one batch. This is much quicker than running the command.
pub fn output(transcript: Str, is_explaining: Bool = false) -> Text {
  found = check_batch(Batch(1, transcript), is_explaining)
  "{found.text.utf8_lossy()}{found.tally.summary(is_explaining)}\n"
}

// Returns the report without the lines that repeat the input, and then the tally.
pub fn summary(texts: [Str], is_explaining: Bool = false) -> Text {
  lines = output(texts.join("\n"), is_explaining)
    .lines()
    .filter(line => line != "" and not line.starts_with("line "))
  lines.map(line => line.trim_prefix("  ")).join("\n")
}

// The same as `summary` with --explain, but without the tally.
pub fn explained(texts: [Str]) -> Text { copy summary(texts, is_explaining: true).cut_last('\n').0 }

// Whether the first problem takes the shortcut for short ones.
pub fn is_short(transcript: Str) -> Bool {
  var short = ShortChecker(), position = Position { at: 0, line_number: 1 }, found = Findings {}
  short.check(Batch(1, transcript), edit position, edit found)
}

pub const sample = """
  # A square and ten roots
  x² + 10x = 39
  (x + 5)^2 = 64  # complete the square

  2.5x_1 = 10/(3 - 1)
  x_1 = 2
  """

pub const sample_report = """
  line 2: x² + 10x = 39
  line 3: (x + 5)^2 = 64
    rearrangement of line 2

  line 5: 2.5x_1 = 10/(3 - 1)
  line 6: x_1 = 2
    scaling of line 5 by 2/5

  1 rearrangement, 1 scaling, 0 unexplained, 0 not checked

  """

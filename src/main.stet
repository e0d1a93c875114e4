// stepcheck [FILE]
import cli
import io
import ./report { Tally }
import ./transcript

// Labels each step of a worked algebra problem as rearrangement, scaling or unexplained.
//
// Write one equation on each line, such as x^2 + 10x = 39, with a blank line between problems.
// A # starts a comment. Exits with 0 if every step is explained, 1 if a step is unexplained, and
// 2 if something couldn't be checked.
data Options {
  file: cli.FileOrDash?,  // the transcript, or standard input if there's none
}

Options is cli.Cli { file as "FILE" }

fn read_input(file: cli.FileOrDash?) -> List<u8> { io.reader_or_stdin(file?.path()).read_all() }

// Each problem's report is written as soon as it's ready, since a later one may take long.
fn write_reports(contents: [u8]) -> Tally {
  var tally = Tally {}
  for lines in transcript.problems(contents) {
    io.write_stdout(report.check_problem(lines, edit tally) + "\n")
  }

  io.write_stdout("{tally}\n")
  tally
}

fn exit_code(tally: Tally) -> u8 {
  if tally.not_checked > 0 { 2 } else if tally.unexplained > 0 { 1 } else { 0 }
}

fn main() -> u8 {
  options = cli.read<Options>("stepcheck") catch e { return cli.report(e) }
  contents = read_input(options.file) catch e { return io.report(2, "stepcheck: {e}") }
  tally = write_reports(contents) catch e {
    if e.reason is :closed { return 141 }  // The usual quiet end after `| head`.
    return io.report(3, "stepcheck: the report is incomplete: {e}")
  }

  // A double-spaced transcript has no steps, and mustn't pass for one without slips.
  if tally == Tally {} {
    return io.report(
      2,
      "stepcheck: no steps to check: a step is two equations with no blank line between",
    )
  }

  exit_code(tally)
}

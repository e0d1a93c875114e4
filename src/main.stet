// stepcheck [--explain] [FILE]
import cli
import cores
import io
import system
import ./findings { Tally }
import ./report
import ./source { Source }

// Labels each step of a worked algebra problem as rearrangement, scaling or unexplained.
//
// Write one equation on each line, such as x^2 + 10x = 39, with a blank line between problems.
// A # starts a comment. Exits with 0 if every step is explained, 1 if a step is unexplained, and
// 2 if something couldn't be checked.
//
// With --explain, a step may also be a division or a multiplication by a polynomial, as when a root
// is taken or a second solution is given, and a line such as 5*5 = 25 is judged by itself. Beware
// that a slip which lands on another solution will pass.
data Options {
  explain: Bool,          // follow each problem through to its answer
  file: cli.FileOrDash?,  // the transcript, or standard input if there's none
}

Options is cli.Cli { file as "FILE" }

type Failure = unreadable(io.Error) | unwritable(io.Error)

fn write(bytes: [u8]) {
  io.write_stdout(bytes) catch e { fail Failure.unwritable(e) }
}

// Each batch's report is written as soon as those before it are, since a later one may take long.
fn check_transcript(options: Options) -> Tally {
  input = Source.open(options.file?.path()) catch e { fail Failure.unreadable(e) }
  (tally, finished) = cores.fold_stream(
    input,
    (edit unread) => unread.next_batch() catch e { fail Failure.unreadable(e) },
    :in_order,
    Tally {},
    batch => report.check_batch(batch, options.explain),
    (edit total, take checked) => {
      write(checked.text)
      total.add(checked.tally)
    },
  )

  finished.fail_if_saved() catch e { fail Failure.unreadable(e) }
  write("{tally.summary(options.explain)}\n")
  tally
}

fn exit_code(tally: Tally) -> u8 {
  if tally.not_checked > 0 { 2 } else if tally.unexplained > 0 { 1 } else { 0 }
}

fn main() -> u8 {
  options = cli.read<Options>("stepcheck") catch e { return cli.report(e) }
  tally = check_transcript(options) catch failure {
    return match failure {
      :unreadable(e) if e.reason is :changed => io.report(
        2,
        "stepcheck: \"{system.unquoted_line(e.path)}\": it changed during the run, so check it again",
      )
      :unreadable(e) => io.report(2, "stepcheck: {e}")
      :unwritable(e) if e.reason is :closed => 141  // The usual quiet end after `| head`.
      :unwritable(e) => io.report(3, "stepcheck: the report is incomplete: {e}")
    }
  }

  // A double-spaced transcript has no steps, and mustn't pass for one without slips.
  if not tally.has_steps {
    return io.report(
      2,
      "stepcheck: no steps to check: a step is two equations with no blank line between",
    )
  }

  exit_code(tally)
}

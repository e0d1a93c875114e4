// Checks each problem of a batch, by the shortcut for short problems if that applies, and otherwise
// by the general code: problem.stet reads it, chain.stet judges it and findings.stet words it.
import ./chain
import ./findings { Findings }
import ./problem { Problem }
import ./short_problem { ShortChecker }
import ./transcript { Batch, Line, Position }

// Each problem's report ends with a blank line.
pub fn check_batch(batch: Batch, is_explaining: Bool = false) -> Findings {
  var found = Findings {}, position = Position { at: 0, line_number: batch.first_line }
  var short = ShortChecker()
  found.text.reserve(4 * batch.text.size)
  while position.at < batch.text.size {
    // The shortcut for short problems knows nothing of --explain.
    if not is_explaining and short.check(batch, edit position, edit found) { continue }

    check_problem(transcript.next_problem(batch, edit position), is_explaining, edit found)
  }

  found
}

fn check_problem(lines: [Line], is_explaining: Bool, edit found: Findings) {
  spec start = (old found).tally

  // Unless something is in doubt, every line is an identity or is in one chain of explained steps.
  claim if found.tally.doubts() == start.doubts() {
    steps = found.tally.explained_steps() - start.explained_steps()
    lines.size - (found.tally.identities - start.identities)
      == if steps == 0 { 0 } else { steps + 1 }
  }

  if Problem.read(lines) is some(problem) {
    found.add_verdicts(problem, chain.judge(problem, is_explaining))
  } else {
    found.add_too_many_unknowns(lines)
  }

  found.end_problem(lines.size)
}

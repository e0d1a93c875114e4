// Checks the steps of each problem, by a shortcut if there is one, and otherwise by the general
// code.
import printf
import unicode
import ./batches { Batch }
import ./expansion { Alphabet }
import ./explanation { Explainer, Outcome }
import ./findings { Findings }
import ./large_line
import ./mismatch
import ./mismatch_table
import ./notation { Notation }
import ./problem { Expansion, Problem }
import ./short_problem { ShortChecker }
import ./step
import ./term_table
import ./transcript { Line, Place }

// Each problem's report ends with a blank line.
pub fn check_batch(batch: Batch, is_explaining: Bool = false) -> Findings {
  var found = Findings {}, place = Place { at: 0, line_number: batch.first_line }
  var short = ShortChecker()
  found.text.reserve(4 * batch.text.size)
  while place.at < batch.text.size {
    // The shortcut for short problems knows nothing of --explain.
    if not is_explaining and short.check(batch, edit place, edit found) { continue }

    check_problem(transcript.next_problem(batch, edit place), is_explaining, edit found)
  }

  found
}

type Expanded { line_number: Int, expansion: Expansion }
  claim if @expansion is :terms(terms) { term_table.is_collected(terms) }

// Each line is compared with the last one before it that could be expanded, and isn't a side
// computation.
fn check_problem(lines: [Line], is_explaining: Bool, edit found: Findings) {
  spec start = (old found).tally

  // Unless something is in doubt, every line is an identity or is in one chain of explained steps.
  claim if found.tally.doubts() == start.doubts() {
    steps = found.tally.explained_steps() - start.explained_steps()
    lines.size - (found.tally.identities - start.identities)
      == if steps == 0 { 0 } else { steps + 1 }
  }

  problem = Problem.read(lines) else {
    for line in lines {
      found.add_line(line.number, printable(line.text))
      found.add_too_many_unknowns()
    }

    return found.end_problem(lines.size)
  }

  var previous: Expanded? = none, previous_end = 0, side_computations = 0
  var explainer: Explainer? = if is_explaining { Explainer() } else { none }
  for at, line in lines {
    invariant found.tally.doubts() >= start.doubts()
    invariant if previous is none { found.tally.explained_steps() == start.explained_steps() }
    invariant if found.tally.doubts() == start.doubts() {
      side_computations == found.tally.identities - start.identities
        and at - side_computations
          == found.tally.explained_steps() - start.explained_steps() + Int(previous is not none)
    }

    found.add_line(line.number, printable(line.text))
    expansion = problem.expand(at) catch obstacle {
      found.add_obstacle(obstacle, problem.alphabet.layout)
      continue
    }

    current = Expanded { line_number: line.number, expansion }
    if is_explaining and current.expansion.with_terms(explanation.side_value) is some(value) {
      found.add_side_computation(value, problem.notation)
      side_computations += 1
      continue
    }

    if previous is some(before) {
      check_step(problem.alphabet, problem.notation, before, current, edit explainer, edit found)
    }

    (previous, previous_end) = (current, found.text.size)
  }

  // A lone line that wasn't expanded has already been given its reason.
  if lines.size - side_computations == 1 and previous is not none { found.add_alone(previous_end) }
  found.end_problem(lines.size)
}

fn printable(text: Str) -> Text {
  printf.replace_control_chars(unicode.trim(text).replace("\t", " "))
}

fn check_step(
  alphabet: Alphabet,
  notation: Notation,
  before: Expanded,
  after: Expanded,
  edit explainer: Explainer?,
  edit found: Findings,
) {
  spec start = (old found).tally

  // A step is counted once: as explained, or else as in doubt.
  claim found.tally.identities == start.identities
  claim (
    found.tally.explained_steps() - start.explained_steps(),
    found.tally.doubts() - start.doubts(),
  ) is (1, 0) | (0, 1)

  if before.expansion is :large(first)
      and after.expansion is :large(second)
      and large_line.equivalence(first, second) is some(label) {
    return found.add_label(label, before.line_number, notation)
  }

  before.expansion.with_terms(was => after.expansion.with_terms(now => {
    label = step.label(was, now)
    var outcome = Outcome.unexplained
    if label is :unexplained and edit explainer is some(tries) {
      outcome = tries.explain(alphabet.layout, before.line_number, was, now)
    }

    if outcome is :explained(how) {
      by = alphabet.written(how.polynomial, notation)
      return found.add_explanation(how.kind, how.source, by)
    }

    found.add_label(label, before.line_number, notation)
    if label is not :unexplained { return }

    differences = mismatch.find(was, now)
    found.introduce_mismatch(differences.agreeing)
    mismatch_table.write(
      edit found.text,
      alphabet,
      notation,
      differences,
      before.line_number,
      after.line_number,
    )
    if outcome is :too_large { found.text.extend("  too large to try dividing\n") }
  }))
}

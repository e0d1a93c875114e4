// Words what was found, and counts the steps of each kind.
import printf
import unicode
import ./chain { Verdict }
import ./explanation { Kind }
import ./fraction { Fraction }
import ./mismatch_table
import ./monomial { Layout }
import ./notation { Notation }
import ./problem { Obstacle, Problem }
import ./refusal { Refusal }
import ./step { Label }
import ./transcript { Line }

pub data Tally {
  rearrangements: Int = 0,
  scalings: Int = 0,
  divisions: Int = 0,
  multiplications: Int = 0,
  identities: Int = 0,
  unexplained: Int = 0,
  not_checked: Int = 0,
  has_steps: Bool = false,  // Some problem has two lines, whether or not they could be checked.
}

pub spec fn Tally.explained_steps(self) -> Int {
  @rearrangements + @scalings + @divisions + @multiplications
}

// Any of these makes the exit code nonzero.
pub spec fn Tally.doubts(self) -> Int { @unexplained + @not_checked }

pub fn Tally.summary(self, is_explaining: Bool = false) -> Text {
  var text = "{@rearrangements.with_noun("rearrangement")}, {@scalings.with_noun("scaling")}, "
  if is_explaining {
    text += "{@divisions.with_noun("division")}, {@multiplications.with_noun("multiplication")}, "
      + "{@identities.with_noun("identity", "identities")}, "
  }

  text + "{@unexplained.with_commas()} unexplained, {@not_checked.with_commas()} not checked"
}

pub fn Tally.add(edit self, other: Tally) {
  @rearrangements += other.rearrangements
  @scalings += other.scalings
  @divisions += other.divisions
  @multiplications += other.multiplications
  @identities += other.identities
  @unexplained += other.unexplained
  @not_checked += other.not_checked
  @has_steps = @has_steps or other.has_steps
}

pub data Findings { text: List<u8> = [], tally: Tally = Tally {} }

// Reports each of a problem's lines with its verdict. A verdict may hold millions of terms, so each
// is dropped once it's worded.
pub fn Findings.add_verdicts(edit self, problem: Problem, take verdicts: List<Verdict>) {
  claim @tally.identities == old @tally.identities + chain.identities(old verdicts)
  claim @tally.explained_steps() == (old @tally).explained_steps() + chain.steps(old verdicts)
  claim @tally.doubts() == (old @tally).doubts() + chain.doubts(old verdicts)

  for at, verdict in take verdicts {
    line = problem.lines[at]
    @add_line(line.number, printable(line.text))
    @add_verdict(verdict, line.number, problem)
  }
}

fn Findings.add_verdict(edit self, verdict: Verdict, line_number: Int, problem: Problem) {
  // It's counted once, as what it is.
  claim @tally.identities == old @tally.identities + Int(verdict.is_identity())
  claim @tally.explained_steps()
    == (old @tally).explained_steps() + Int(verdict.is_explained_step())
  claim @tally.doubts() == (old @tally).doubts() + Int(verdict.is_doubt())

  alphabet = problem.alphabet
  notation = problem.notation
  match verdict {
    :passed_over(obstacle) => @add_obstacle(obstacle, alphabet.layout)
    :side_computation(value) => @add_side_computation(value, notation)
    :first => {}
    :alone => @add_alone()
    :labeled(source, label) => @add_label(label, source, notation)
    :explained(how) =>
      @add_explanation(how.kind, how.source, alphabet.written(how.polynomial, notation))
    :unexplained(source, differences, was_try_too_large) => {
      @add_label(:unexplained, source, notation)
      @introduce_mismatch(differences.agreeing)
      mismatch_table.write(edit @text, alphabet, notation, differences, source, line_number)
      if was_try_too_large { @text.extend("  too large to try dividing\n") }
    }
  }
}

pub fn Findings.add_too_many_unknowns(edit self, lines: [Line]) {
  claim @tally == Tally { ..old @tally, not_checked: old @tally.not_checked + lines.size }

  for line in lines {
    @add_line(line.number, printable(line.text))
    @add_not_checked("this problem has more than {monomial.word_bits} unknowns")
  }
}

fn printable(text: Str) -> Text {
  trimmed = unicode.trim(text)
  if trimmed.has('\t') {
    return printf.replace_control_chars(trimmed.replace("\t", " "))
  }

  printf.replace_control_chars(trimmed)
}

pub inline fn Findings.add_line(edit self, number: Int, text: [u8]) {
  @add_numbered("line ", number, ": ")
  @text.extend(text)
  @text.push('\n')
}

fn Findings.add_not_checked(edit self, reason: Str) {
  @tally.not_checked += 1
  @text.extend("  not checked: {reason}\n")
}

fn Findings.add_obstacle(edit self, obstacle: Obstacle, layout: Layout) {
  match obstacle {
    :unreadable(mistake) => @add_not_checked("column {mistake.column}: {mistake.reason}")
    :refused(refusal) => @add_not_checked(reason_for(refusal, layout))
  }
}

fn reason_for(refusal: Refusal, layout: Layout) -> Text {
  match refusal {
    :exponent_too_large => "an exponent is too large to hold (the most is {layout.max_exponent()} "
      + "in a problem with {layout.fields.with_noun("unknown")})"
    :fraction_too_large => "a numerator or denominator is too large to hold (the most is 2^63 - 1)"
    :too_many_terms => "it has too many terms to expand"
    :division_by_zero => "it divides by zero"
    :division_by_unknown => "it divides by an unknown, which can't be expanded into terms"
  }
}

pub fn Findings.add_alone(edit self) { @add_not_checked("it's the only equation in its problem") }

// The value is what left minus right comes to.
fn Findings.add_side_computation(edit self, value: Fraction, notation: Notation) {
  if value.is_zero() {
    @tally.identities += 1
    @text.extend("  identity\n")
  } else {
    @tally.unexplained += 1
    @text.extend("  unexplained: left - right comes to {notation.written(value)}\n")
  }
}

// Follows a problem's lines, if it has any, with a blank one.
pub inline fn Findings.end_problem(edit self, line_count: Int) {
  if line_count > 1 { @tally.has_steps = true }
  if line_count > 0 { @text.push('\n') }
}

// Labels the step from the line whose number is `source`.
pub inline fn Findings.add_label(edit self, label: Label, source: Int, notation: Notation) {
  match label {
    :rearrangement => {
      @tally.rearrangements += 1
      @add_numbered("  rearrangement of line ", source, "\n")
    }
    :sides_exchanged => {
      @tally.rearrangements += 1
      @add_numbered("  rearrangement of line ", source, ", with the sides exchanged\n")
    }
    :scaling(factor) => {
      @tally.scalings += 1
      @add_numbered("  scaling of line ", source, " by ")
      notation.write(factor, edit @text)
      @text.push('\n')
    }
    :unexplained => {
      @tally.unexplained += 1
      @text.extend("  unexplained: not a rearrangement or scaling of ")
      @add_numbered("line ", source, ", though it may be sound\n")
    }
    :factor_too_large => @add_not_checked("the factor from line {source} is too large to hold")
  }
}

fn Findings.add_explanation(edit self, kind: Kind, source: Int, polynomial: Str) {
  // It's counted once, as its own kind, and so never as a rearrangement or a scaling.
  claim @tally == Tally {
    ..old @tally,
    divisions: old @tally.divisions + Int(kind is :division),
    multiplications: old @tally.multiplications + Int(kind is :multiplication),
  }

  match kind {
    :division => @tally.divisions += 1
    :multiplication => @tally.multiplications += 1
  }

  @text.extend("  {kind.name} of line {source} by ({polynomial}), ")
  @text.extend("which may {kind.effect} a solution\n")
}

// A table of the terms has to follow.
pub inline fn Findings.introduce_mismatch(edit self, agreeing: Int) {
  @add_numbered("  terms of left - right that differ (", agreeing, " in agreement):\n")
}

inline fn Findings.add_numbered(edit self, before: Str, number: Int, after: Str) {
  @text.extend(before)
  @text.extend_number(number, 10)
  @text.extend(after)
}

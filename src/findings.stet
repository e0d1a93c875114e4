// Words what was found, and counts the steps of each kind.
import ./explanation { Kind }
import ./fraction { Fraction }
import ./monomial { Layout }
import ./notation { Notation }
import ./polynomial { Refusal }
import ./problem { Obstacle }
import ./step { Label }

pub data Tally {
  rearrangements: Int = 0,
  scalings: Int = 0,
  divisions: Int = 0,
  multiplications: Int = 0,
  identities: Int = 0,
  unexplained: Int = 0,
  not_checked: Int = 0,
  has_steps: Bool = false,  // Some problem has two lines, whether or not they could be checked.
}

pub spec fn Tally.explained_steps(self) -> Int {
  @rearrangements + @scalings + @divisions + @multiplications
}

// Any of these makes the exit code nonzero.
pub spec fn Tally.doubts(self) -> Int { @unexplained + @not_checked }

pub fn Tally.summary(self, is_explaining: Bool = false) -> Text {
  var text = "{@rearrangements.with_noun("rearrangement")}, {@scalings.with_noun("scaling")}, "
  if is_explaining {
    text += "{@divisions.with_noun("division")}, {@multiplications.with_noun("multiplication")}, "
      + "{@identities.with_noun("identity", "identities")}, "
  }

  text + "{@unexplained.with_commas()} unexplained, {@not_checked.with_commas()} not checked"
}

pub fn Tally.add(edit self, other: Tally) {
  @rearrangements += other.rearrangements
  @scalings += other.scalings
  @divisions += other.divisions
  @multiplications += other.multiplications
  @identities += other.identities
  @unexplained += other.unexplained
  @not_checked += other.not_checked
  @has_steps = @has_steps or other.has_steps
}

pub data Findings { text: List<u8> = [], tally: Tally = Tally {} }

pub inline fn Findings.add_line(edit self, number: Int, printable: [u8]) {
  @add_numbered("line ", number, ": ")
  @text.extend(printable)
  @text.push('\n')
}

fn Findings.add_not_checked(edit self, reason: Str) {
  @tally.not_checked += 1
  @text.extend("  not checked: {reason}\n")
}

pub fn Findings.add_too_many_unknowns(edit self) {
  @add_not_checked("this problem has more than {monomial.word_bits} unknowns")
}

pub fn Findings.add_obstacle(edit self, obstacle: Obstacle, layout: Layout) {
  match obstacle {
    :unreadable(mistake) => @add_not_checked("column {mistake.column}: {mistake.reason}")
    :refused(refusal) => @add_not_checked(reason_for(refusal, layout))
  }
}

fn reason_for(refusal: Refusal, layout: Layout) -> Text {
  match refusal {
    :exponent_too_large => "an exponent is too large to hold (the most is {layout.max_exponent()} "
      + "in a problem with {layout.fields.with_noun("unknown")})"
    :fraction_too_large => "a numerator or denominator is too large to hold (the most is 2^63 - 1)"
    :too_many_terms => "it has too many terms to expand"
    :division_by_zero => "it divides by zero"
    :division_by_unknown => "it divides by an unknown, which can't be expanded into terms"
  }
}

// Side computations may have been reported since the lone line, which ends at this offset.
pub fn Findings.add_alone(edit self, line_end: Int) {
  later = @text.split_off(line_end)
  @add_not_checked("it's the only equation in its problem")
  @text.extend(later)
}

// The value is what left minus right comes to.
pub fn Findings.add_side_computation(edit self, value: Fraction, notation: Notation) {
  if value.is_zero() {
    @tally.identities += 1
    @text.extend("  identity\n")
  } else {
    @tally.unexplained += 1
    @text.extend("  unexplained: left - right comes to {notation.written(value)}\n")
  }
}

// Follows a problem's lines, if it has any, with a blank one.
pub inline fn Findings.end_problem(edit self, line_count: Int) {
  if line_count > 1 { @tally.has_steps = true }
  if line_count > 0 { @text.push('\n') }
}

// Labels the step from the line whose number is `source`.
pub inline fn Findings.add_label(edit self, label: Label, source: Int, notation: Notation) {
  match label {
    :rearrangement => {
      @tally.rearrangements += 1
      @add_numbered("  rearrangement of line ", source, "\n")
    }
    :sides_exchanged => {
      @tally.rearrangements += 1
      @add_numbered("  rearrangement of line ", source, ", with the sides exchanged\n")
    }
    :scaling(factor) => {
      @tally.scalings += 1
      @add_numbered("  scaling of line ", source, " by ")
      match notation {
        :fractions => add_fraction(edit @text, factor)  // Short problems allocate nothing.
        :sexagesimals => @text.extend(notation.written(factor))
      }

      @text.push('\n')
    }
    :unexplained => {
      @tally.unexplained += 1
      @text.extend("  unexplained: not a rearrangement or scaling of ")
      @add_numbered("line ", source, ", though it may be sound\n")
    }
    :factor_too_large => @add_not_checked("the factor from line {source} is too large to hold")
  }
}

pub fn Findings.add_explanation(edit self, kind: Kind, source: Int, polynomial: Str) {
  // It's counted once, as its own kind, and so never as a rearrangement or a scaling.
  claim @tally == Tally {
    ..old @tally,
    divisions: old @tally.divisions + Int(kind is :division),
    multiplications: old @tally.multiplications + Int(kind is :multiplication),
  }

  match kind {
    :division => @tally.divisions += 1
    :multiplication => @tally.multiplications += 1
  }

  @text.extend("  {kind.name} of line {source} by ({polynomial}), ")
  @text.extend("which may {kind.effect} a solution\n")
}

// A table of the terms has to follow.
pub inline fn Findings.introduce_mismatch(edit self, agreeing: Int) {
  @add_numbered("  terms of left - right that differ (", agreeing, " in agreement):\n")
}

inline fn Findings.add_numbered(edit self, before: Str, number: Int, after: Str) {
  @text.extend(before)
  @text.extend_number(number, 10)
  @text.extend(after)
}

pub inline fn add_fraction(edit text: List<u8>, number: Fraction) {
  text.extend_number(number.numerator, 10)
  if number.denominator != 1 {
    text.push('/')
    text.extend_number(number.denominator, 10)
  }
}

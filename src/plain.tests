// The plain version of the whole program, which tests compare with the fast one. It takes the
// transcript in one piece, and expands every line one operation at a time, in reduced fractions.
import printf
import unicode
import ./equation { Equation }
import ./expansion { Alphabet }
import ./findings { Tally }
import ./fraction
import ./mismatch { Mismatch }
import ./monomial
import ./polynomial { Refusal }
import ./step
import ./term_table { Term }
import ./transcript { Line }

pub fn output(contents: [u8]) -> Text {
  var tally = Tally {}, text = ""
  for lines in problems(contents) { text.add(check_problem(lines, edit tally) + "\n") }
  "{text}{tally.summary()}\n"
}

fn problems(contents: [u8]) -> List<List<Line>> {
  var whole_text = contents.utf8_lossy()
  for ending in ["\r\n", "\r", "\u{b}", "\u{85}", "\u{2028}", "\u{2029}"] {
    whole_text = whole_text.replace(ending, "\n")
  }

  var found = List<List<Line>>(), current = List<Line>()
  for at, line in whole_text.trim_prefix("\u{feff}").lines() {
    (text, comment) = line.cut('#')
    if not unicode.trim(text).is_empty() {
      current.push(Line { number: at + 1, text: text.trim_end() })
    } else if comment is none and not current.is_empty() {
      found.push(replace(edit current, []))
    }
  }

  if not current.is_empty() { found.push(current) }
  found
}

type Reading = equation(Equation) | unreadable(Text)
type Expanded { line_number: Int, terms: List<Term> }
type NotChecked { reason: Text }

// Each line is compared with the last one before it that could be expanded.
fn check_problem(lines: [Line], edit tally: Tally) -> Text {
  readings = lines.map(line => read(line.text))
  alphabet = Alphabet.of(readings.filter_map(reading => {
    if reading is :equation(source) { source } else { none }
  }))

  var report = "", previous: Expanded? = none
  for at, line in lines {
    report.add("line {line.number}: {printable(line.text)}\n")
    _ = {
      letters = alphabet
        else fail NotChecked { reason: "this problem has more than {monomial.word_bits} unknowns" }
      current = Expanded { line_number: line.number, terms: expand(letters, readings[at]) }
      if lines.size == 1 {
        fail NotChecked { reason: "it's the only equation in its problem" }
      }

      if previous is some(before) { report.add(check_step(letters, before, current, edit tally)) }
      previous = current
    } catch e {
      tally.not_checked += 1
      report.add("  not checked: {e.reason}\n")
    }
  }

  report
}

fn read(text: Str) -> Reading {
  :equation(equation.parse(text) catch e { return :unreadable("column {e.column}: {e.reason}") })
}

fn printable(text: Str) -> Text {
  printf.replace_control_chars(unicode.trim(text).replace("\t", " "))
}

fn expand(alphabet: Alphabet, reading: Reading) -> List<Term> {
  match reading {
    :unreadable(reason) => fail NotChecked { reason }
    :equation(source) => alphabet.expand(source) catch refusal {
      fail NotChecked { reason: explain(refusal, alphabet) }
    }
  }
}

fn explain(refusal: Refusal, alphabet: Alphabet) -> Text {
  layout = alphabet.layout
  match refusal {
    :exponent_too_large => "an exponent is too large to hold (the most is {layout.max_exponent()} "
      + "in a problem with {layout.fields.with_noun("unknown")})"
    :fraction_too_large => "a numerator or denominator is too large to hold (the most is 2^63 - 1)"
    :too_many_terms => "it has too many terms to expand"
    :division_by_zero => "it divides by zero"
    :division_by_unknown => "it divides by an unknown, which can't be expanded into terms"
  }
}

fn check_step(alphabet: Alphabet, before: Expanded, after: Expanded, edit tally: Tally) -> Text {
  source = "line {before.line_number}"
  match step.label(before.terms, after.terms) {
    :rearrangement => {
      tally.rearrangements += 1
      "  rearrangement of {source}\n"
    }
    :sides_exchanged => {
      tally.rearrangements += 1
      "  rearrangement of {source}, with the sides exchanged\n"
    }
    :scaling(factor) => {
      tally.scalings += 1
      "  scaling of {source} by {factor}\n"
    }
    :factor_too_large => {
      tally.not_checked += 1
      "  not checked: the factor from {source} is too large to hold\n"
    }
    :unexplained => {
      tally.unexplained += 1
      found = mismatch.find(before.terms, after.terms)
      "  unexplained: not a rearrangement or scaling of {source}, though it may be sound\n"
        + "  terms of left - right that differ ({found.agreeing} in agreement):\n"
        + mismatch_table(alphabet, found, source, "line {after.line_number}")
    }
  }
}

// If the terms were compared under a factor, a middle column has the earlier line's, scaled by it.
fn mismatch_table(alphabet: Alphabet, found: Mismatch, before: Str, after: Str) -> Text {
  is_scaled = found.factor != fraction.one
  var heading: List<Text> = ["    term", before, after]
  if is_scaled { heading.insert(2, "times {found.factor}") }

  var rows: List<List<Text>> = [heading]
  for row in found.differing {
    var cells: List<Text> = ["    {alphabet.name(row.monomial)}", "{row.before}", "{row.after}"]
    if is_scaled {
      cells.insert(2, row.before.times(found.factor).map(scaled => "{scaled}") else "too large")
    }

    rows.push(cells)
  }

  unicode.format_table(rows, [:left, :right, :right, :right])
}

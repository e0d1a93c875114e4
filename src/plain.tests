// The plain version of the whole program, which tests compare with the fast one. It takes the
// transcript in one piece, and expands every line one operation at a time, in reduced fractions.
import printf
import unicode
import ./equation { Equation }
import ./expansion { Alphabet }
import ./findings { Tally }
import ./fraction { Fraction }
import ./mismatch { Mismatch }
import ./monomial { Layout, Monomial }
import ./notation { Notation }
import ./refusal { Refusal }
import ./step
import ./term_table { Term }
import ./transcript { Line }

pub fn output(contents: [u8], is_explaining: Bool = false) -> Text {
  var tally = Tally {}, text = ""
  for lines in problems(contents) {
    text.add(check_problem(lines, is_explaining, edit tally) + "\n")
  }

  "{text}{tally.summary(is_explaining)}\n"
}

fn problems(contents: [u8]) -> List<List<Line>> {
  var whole_text = contents.utf8_lossy()
  for ending in ["\r\n", "\r", "\u{b}", "\u{85}", "\u{2028}", "\u{2029}"] {
    whole_text = whole_text.replace(ending, "\n")
  }

  var found = List<List<Line>>(), current = List<Line>()
  for at, line in whole_text.trim_prefix("\u{feff}").lines() {
    (text, comment) = line.cut('#')
    if not unicode.trim(text).is_empty() {
      current.push(Line { number: at + 1, text: text.trim_end() })
    } else if comment is none and not line.contains("\u{c}") and not current.is_empty() {
      found.push(replace(edit current, []))
    }
  }

  if not current.is_empty() { found.push(current) }
  found
}

type Reading = equation(Equation) | unreadable(Text)
type Expanded { line_number: Int, terms: List<Term> }
type NotChecked { reason: Text }

// Each line is compared with the last one before it that could be expanded.
fn check_problem(lines: [Line], is_explaining: Bool, edit tally: Tally) -> Text {
  readings = lines.map(line => read(line.text))
  alphabet = Alphabet.of(readings.filter_map(reading => {
    if reading is :equation(source) { source } else { none }
  }))

  are_side = readings.map(reading => {
    is_explaining and alphabet is some(letters) and is_side_computation(letters, reading)
  })

  has_sexagesimal = lines.any(line => read(line.text) is :equation(_) and line.text.contains(";"))
  notation: Notation = if has_sexagesimal { :sexagesimals } else { :fractions }

  var report = "", previous: Expanded? = none, divided: Expanded? = none
  for at, line in lines {
    report.add("line {line.number}: {printable(line.text)}\n")
    _ = {
      letters = alphabet
        else fail NotChecked { reason: "this problem has more than {monomial.word_bits} unknowns" }
      current = Expanded { line_number: line.number, terms: expand(letters, readings[at]) }
      if are_side[at] {
        report.add(check_side_computation(current.terms, notation, edit tally))
        continue
      }

      if are_side.count(is_side => not is_side) == 1 {
        fail NotChecked { reason: "it's the only equation in its problem" }
      }

      if previous is some(before) {
        report.add(
          if is_explaining and step.label(before.terms, current.terms) is :unexplained {
            explain_step(letters, notation, before, current, edit divided, edit tally)
          } else {
            check_step(letters, notation, before, current, edit tally)
          }
        )
      }

      previous = current
    } catch e {
      tally.not_checked += 1
      report.add("  not checked: {e.reason}\n")
    }
  }

  report
}

fn read(text: Str) -> Reading {
  :equation(equation.parse(text) catch e { return :unreadable("column {e.column}: {e.reason}") })
}

// This has its own wording of a fraction, to check the one that both kinds of problem share.
fn written(notation: Notation, number: Fraction) -> Text {
  if notation is :sexagesimals { return notation.written(number) }
  "{number.numerator}/{number.denominator}".trim_suffix("/1")
}

fn printable(text: Str) -> Text {
  printf.replace_control_chars(unicode.trim(text).replace("\t", " "))
}

fn expand(alphabet: Alphabet, reading: Reading) -> List<Term> {
  match reading {
    :unreadable(reason) => fail NotChecked { reason }
    :equation(source) => alphabet.expand(source) catch refusal {
      fail NotChecked { reason: explain(refusal, alphabet) }
    }
  }
}

fn explain(refusal: Refusal, alphabet: Alphabet) -> Text {
  layout = alphabet.layout
  match refusal {
    :exponent_too_large => "an exponent is too large to hold (the most is {layout.max_exponent()} "
      + "in a problem with {layout.fields.with_noun("unknown")})"
    :fraction_too_large => "a numerator or denominator is too large to hold (the most is 2^63 - 1)"
    :too_many_terms => "it has too many terms to expand"
    :division_by_zero => "it divides by zero"
    :division_by_unknown => "it divides by an unknown, which can't be expanded into terms"
  }
}

fn check_step(
  alphabet: Alphabet,
  notation: Notation,
  before: Expanded,
  after: Expanded,
  edit tally: Tally,
) -> Text {
  source = "line {before.line_number}"
  match step.label(before.terms, after.terms) {
    :rearrangement => {
      tally.rearrangements += 1
      "  rearrangement of {source}\n"
    }
    :sides_exchanged => {
      tally.rearrangements += 1
      "  rearrangement of {source}, with the sides exchanged\n"
    }
    :scaling(factor) => {
      tally.scalings += 1
      "  scaling of {source} by {written(notation, factor)}\n"
    }
    :factor_too_large => {
      tally.not_checked += 1
      "  not checked: the factor from {source} is too large to hold\n"
    }
    :unexplained => {
      tally.unexplained += 1
      found = mismatch.find(before.terms, after.terms)
      "  unexplained: not a rearrangement or scaling of {source}, though it may be sound\n"
        + "  terms of left - right that differ ({found.agreeing} in agreement):\n"
        + mismatch_table(alphabet, notation, found, source, "line {after.line_number}")
    }
  }
}

// If the terms were compared under a factor, a middle column has the earlier line's, scaled by it.
fn mismatch_table(
  alphabet: Alphabet,
  notation: Notation,
  found: Mismatch,
  before: Str,
  after: Str,
) -> Text {
  is_scaled = found.factor != fraction.one
  var heading: List<Text> = ["    term", before, after]
  if is_scaled { heading.insert(2, "times {written(notation, found.factor)}") }

  var rows: List<List<Text>> = [heading]
  for row in found.differing {
    var cells: List<Text> = [
      "    {alphabet.name(row.monomial)}",
      written(notation, row.before),
      written(notation, row.after),
    ]
    if is_scaled {
      scaled = row.before.times(found.factor)
      cells.insert(2, scaled.map(number => written(notation, number)) else "too large")
    }

    rows.push(cells)
  }

  unicode.format_table(rows, [:left, :right, :right, :right])
}

fn is_side_computation(alphabet: Alphabet, reading: Reading) -> Bool {
  terms = expand(alphabet, reading) catch _ { return false }
  terms.all(term => alphabet.name(term.monomial) == "constant")
}

fn check_side_computation(terms: [Term], notation: Notation, edit tally: Tally) -> Text {
  if terms is [only] {
    tally.unexplained += 1
    return "  unexplained: left - right comes to {written(notation, only.coefficient)}\n"
  }

  tally.identities += 1
  "  identity\n"
}

fn explain_step(
  alphabet: Alphabet,
  notation: Notation,
  before: Expanded,
  after: Expanded,
  edit divided: Expanded?,
  edit tally: Tally,
) -> Text {
  var tries: List<(Expanded, Bool)> = [(before, true), (before, false)], note = ""
  if divided is some(earlier) { tries.push((earlier, true)) }
  for (source, is_division) in tries {
    if source.terms is [_] or after.terms is [_] { continue }

    (whole, part) = if is_division { (source, after) } else { (after, source) }
    found = divide(alphabet.layout, whole.terms, part.terms) catch _ {
      note = "  too large to try dividing\n"
      continue
    }

    by = "of line {source.line_number} by ({alphabet.written(found else continue, notation)})"
    if not is_division {
      tally.multiplications += 1
      return "  multiplication {by}, which may add a solution\n"
    }

    divided = source
    tally.divisions += 1
    return "  division {by}, which may lose a solution\n"
  }

  check_step(alphabet, notation, before, after, edit tally) + note
}

// Searches a Map for each highest term. The limit on terms is out of this version's reach.
fn divide(layout: Layout, whole: [Term], part: [Term]) -> List<Term>? {
  if whole[0].monomial == part[0].monomial { return none }

  var rest = Map.of(whole, term => (term.monomial, term.coefficient)), found = List<Term>()
  while rest.keys().max() is some(highest) {
    if layout.fields.any_below(at => {
      layout.exponent(highest, at) < layout.exponent(part[0].monomial, at)
    }) {
      return none
    }

    powers = highest - part[0].monomial
    amount = fitting(step.ratio(part[0].coefficient, coefficient_of(rest, highest)))
    found.push(Term { monomial: powers, coefficient: amount })
    for term in part {
      key = layout.times(powers, term.monomial) else fail Refusal.exponent_too_large
      left =
        fitting(coefficient_of(rest, key).plus(fitting(amount.times(term.coefficient)).negated()))
      if left.is_zero() { _ = rest.swap_remove(key) } else { rest[key] = left }
    }
  }

  found
}

fn coefficient_of(terms: Map<Monomial, Fraction>, key: Monomial) -> Fraction {
  terms.get(key) else fraction.zero
}

fn fitting(number: Fraction?) -> Fraction { number else fail Refusal.fraction_too_large }

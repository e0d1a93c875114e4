// Reads a problem's lines for the general code, and expands them one at a time.
import ./equation { Equation }
import ./expansion { Alphabet }
import ./large_line { LargeLine }
import ./notation { Notation }
import ./polynomial { Refusal }
import ./term_table { Term }
import ./tokens { Unreadable }
import ./transcript { Line }

// There's a reading for each line. The alphabet and the notation come from those that are readable.
pub type Problem {
  pub readonly lines: [Line],
  readings: List<Reading>,
  pub readonly alphabet: Alphabet,
  pub readonly notation: Notation,
}

type Reading = equation(Equation) | unreadable(Unreadable)

// Returns none if the lines have too many unknowns.
pub fn Problem.read(lines: [Line]) -> Problem? {
  claim if result is some(problem) { problem.lines.size == lines.size }

  readings = lines.map(line => read(line.text))
  alphabet = try Alphabet.of(readings.filter_map(reading => {
    if reading is :equation(source) { source } else { none }
  }))

  Problem { lines, notation: notation_of(lines, readings), readings, alphabet }
}

fn read(text: Str) -> Reading {
  :equation(equation.parse(text) catch e { return :unreadable(e) })
}

// In a line that can be read, a semicolon is always part of a sexagesimal.
fn notation_of(lines: [Line], readings: [Reading]) -> Notation {
  for at, line in lines {
    if readings[at] is :equation(_) and line.text.has(';') { return :sexagesimals }
  }

  :fractions
}

pub type Expansion = terms(List<Term>) | large(LargeLine)

// Why a line has no expansion.
pub type Obstacle = unreadable(Unreadable) | refused(Refusal)

spec fn Expansion.expands(self, source: Equation, alphabet: Alphabet) -> Bool {
  match self {
    :terms(terms) => alphabet.are_terms_of(terms, source)
    :large(large) => large.expands(source, alphabet)
  }
}

// Expands the line at this index, by the shortcut for large lines if that applies.
pub fn Problem.expand(self, at: Int) -> Expansion {
  require 0 <= at < @readings.size
  claim if succeeds {
    @readings[at] is :equation(source) and result.expands(source, @alphabet)
  }

  match @readings[at] {
    :unreadable(mistake) => fail Obstacle.unreadable(mistake)
    :equation(source) => {
      if LargeLine.of(source, @alphabet) is some(large) { return :large(large) }
      :terms(@alphabet.expand(source) catch refusal { fail Obstacle.refused(refusal) })
    }
  }
}

// A large line's terms are worked out for each use, and aren't kept.
pub inline fn Expansion.with_terms<R: Owned>(self, use: fn([Term]) -> R) -> R {
  match self {
    :terms(terms) => use(terms)
    :large(large) => use(large.terms())
  }
}

// Reads a problem's lines for the general code, and expands them one at a time.
import ./equation { Equation }
import ./expansion { Alphabet }
import ./large_line { LargeLine }
import ./notation { Notation }
import ./refusal { Refusal }
import ./term_table { Term }
import ./tokens { Unreadable }
import ./transcript { Line }

// There's a reading for each line. The rest comes from those that are readable.
pub type Problem {
  pub readonly lines: [Line],
  readings: List<Reading>,
  equations: List<Equation>,
  pub readonly alphabet: Alphabet,
  pub readonly notation: Notation,
}

type Reading = equation(index: Int) | unreadable(Unreadable)

// Each readable line has the next of the equations, and no equation is left over.
spec fn are_in_order(readings: [Reading], equations: Int) -> Bool {
  count_readable(readings) == equations and every at in 0..readings.size {
    if readings[at] is :equation(index) { index == count_readable(readings[..at]) }
  }
}

spec fn count_readable(readings: [Reading]) -> Int { readings.count(each => each is :equation(_)) }

// Returns none if the lines have too many unknowns.
pub fn Problem.read(lines: [Line]) -> Problem? {
  claim if result is some(problem) { problem.lines.size == lines.size }
  claim if result is some(problem) {
    problem.readings.size == lines.size and are_in_order(problem.readings, problem.equations.size)
  }

  var readings = List<Reading>(), equations = List<Equation>(), notation = Notation.fractions
  readings.reserve(lines.size)
  equations.reserve(lines.size)
  for line in lines {
    source = equation.parse(line.text) catch mistake {
      readings.push(:unreadable(mistake))
      continue
    }

    readings.push(:equation(equations.size))
    equations.push(source)

    // In a line that can be read, a semicolon is always part of a sexagesimal.
    if line.text.has(';') { notation = :sexagesimals }
  }

  alphabet = try Alphabet.of(equations)
  Problem { lines, readings, equations, alphabet, notation }
}

pub type Expansion = terms(List<Term>) | large(LargeLine)

// Why a line has no expansion.
pub type Obstacle = unreadable(Unreadable) | refused(Refusal)

spec fn Expansion.expands(self, source: Equation, alphabet: Alphabet) -> Bool {
  match self {
    :terms(terms) => alphabet.are_terms_of(terms, source)
    :large(large) => large.expands(source, alphabet)
  }
}

// Expands the line at this index, by the shortcut for large lines if that applies.
pub fn Problem.expand(self, at: Int) -> Expansion {
  require 0 <= at < @readings.size
  claim if succeeds {
    @readings[at] is :equation(index) and result.expands(@equations[index], @alphabet)
  }

  match @readings[at] {
    :unreadable(mistake) => fail Obstacle.unreadable(mistake)
    :equation(index) => {
      source = @equations[index]
      if LargeLine.of(source, @alphabet) is some(large) { return :large(large) }
      :terms(@alphabet.expand(source) catch refusal { fail Obstacle.refused(refusal) })
    }
  }
}

// A large line's terms are worked out for each use, and aren't kept.
pub inline fn Expansion.with_terms<R: Owned>(self, use: fn([Term]) -> R) -> R {
  match self {
    :terms(terms) => use(terms)
    :large(large) => use(large.terms())
  }
}

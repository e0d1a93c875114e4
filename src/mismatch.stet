// Finds the terms that differ in an unexplained step.
//
// A step that halves every term and miscopies one should show just that one, so the terms are
// compared under the factor that fits the most of them.
import ./fraction { Fraction }
import ./monomial { Monomial }
import ./step
import ./term_table { Term }

// One monomial's coefficient in each line, which is zero where the line lacks it.
pub data Row { monomial: Monomial, before: Fraction, after: Fraction }

pub data Mismatch { factor: Fraction, differing: List<Row>, agreeing: Int }

// Both lists go from the highest monomial down, and so do the rows of the result.
pub fn find(before: [Term], after: [Term]) -> Mismatch {
  rows = line_up(before, after)
  factor = closest_factor(rows)
  differing = rows.filter(row => row.before.times(factor) != row.after)
  Mismatch { factor, agreeing: rows.size - differing.size, differing }
}

fn line_up(before: [Term], after: [Term]) -> List<Row> {
  var rows = List<Row>(), next = 0
  for term in before {
    while next < after.size and after[next].monomial > term.monomial {
      rows.push(only_after(after[next]))
      next += 1
    }

    var row = Row { monomial: term.monomial, before: term.coefficient, after: fraction.zero }
    if next < after.size and after[next].monomial == term.monomial {
      row.after = after[next].coefficient
      next += 1
    }

    rows.push(row)
  }

  for term in after[next..] { rows.push(only_after(term)) }
  rows
}

fn only_after(term: Term) -> Row {
  Row { monomial: term.monomial, before: fraction.zero, after: term.coefficient }
}

// A tie goes to 1, then to -1, and then to the factor of the highest term.
fn closest_factor(rows: [Row]) -> Fraction {
  var votes = Map.of_pairs([(fraction.one, 0), (fraction.minus_one, 0)])
  for row in rows {
    if step.ratio(row.before, row.after) is some(factor) and not factor.is_zero() {
      votes.increment(factor)
    }
  }

  var closest = fraction.one, most = 0
  for factor, count in votes {
    // Any one term can be scaled to match, so it takes two to suggest a scaling.
    is_plausible = count >= 2 or factor == fraction.one or factor == fraction.minus_one
    if is_plausible and count > most { (closest, most) = (factor, count) }
  }

  closest
}

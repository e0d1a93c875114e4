// Finds the terms that differ in an unexplained step.
//
// A step that halves every term and miscopies one should show just that one, so the terms are
// compared under the factor that fits the most of them.
import ./fraction { Fraction }
import ./monomial { Monomial }
import ./step
import ./term_table { Term, coefficient_in, is_collected }

// One monomial's coefficient in each line, which is zero where the line lacks it.
pub data Row { monomial: Monomial, before: Fraction, after: Fraction }

pub data Mismatch { factor: Fraction, differing: List<Row>, agreeing: Int }

// The rows go from the highest monomial down, and have the two lines' own coefficients.
spec fn are_rows_of(rows: [Row], before: [Term], after: [Term]) -> Bool {
  (every row in rows {
    row.before == coefficient_in(before, row.monomial)
      and row.after == coefficient_in(after, row.monomial)
  })
    and every j in 0..rows.size {
      every i in 0..j { rows[i].monomial > rows[j].monomial }
    }
}

spec fn has_row(rows: [Row], key: Monomial) -> Bool {
  any row in rows { row.monomial == key }
}

pub fn find(before: [Term], after: [Term]) -> Mismatch {
  proved require is_collected(before) and is_collected(after)
  claim result.factor.numerator != 0
  claim are_rows_of(result.differing, before, after)

  // Every term that differs is listed, and no other.
  claim every key: Monomial {
    has_row(result.differing, key) == not fraction.is_product(
      coefficient_in(after, key),
      coefficient_in(before, key),
      result.factor,
    )
  }

  rows = line_up(before, after)
  factor = closest_factor(rows)
  differing = rows.filter(row => row.before.times(factor) != row.after)
  Mismatch { factor, agreeing: rows.size - differing.size, differing }
}

fn line_up(before: [Term], after: [Term]) -> List<Row> {
  proved require is_collected(before) and is_collected(after)
  claim is_lined_up(result, before, before.size, after, after.size)

  var rows = List<Row>(), next = 0
  for at, term in before {
    invariant is_lined_up(rows, before, at, after, next)

    while next < after.size and after[next].monomial > term.monomial {
      invariant is_lined_up(rows, before, at, after, next)

      rows.push(only_after(after[next]))
      next += 1
    }

    var row = Row { monomial: term.monomial, before: term.coefficient, after: fraction.zero }
    if next < after.size and after[next].monomial == term.monomial {
      row.after = after[next].coefficient
      next += 1
    }

    rows.push(row)
  }

  for at in next..after.size {
    invariant is_lined_up(rows, before, before.size, after, at)

    rows.push(only_after(after[at]))
  }

  rows
}

// The rows cover the first terms of each line, and are higher than all the rest.
spec fn is_lined_up(rows: [Row], before: [Term], at: Int, after: [Term], next: Int) -> Bool {
  0 <= at <= before.size
    and 0 <= next <= after.size
    and are_rows_of(rows, before, after)
    and (every i in 0..at { has_row(rows, before[i].monomial) })
    and (every i in 0..next { has_row(rows, after[i].monomial) })
    and (at == before.size or every row in rows { row.monomial > before[at].monomial })
    and (next == after.size or every row in rows { row.monomial > after[next].monomial })
}

fn only_after(term: Term) -> Row {
  Row { monomial: term.monomial, before: fraction.zero, after: term.coefficient }
}

// A tie goes to 1, then to -1, and then to the factor of the highest term.
fn closest_factor(rows: [Row]) -> Fraction {
  claim result.numerator != 0

  var votes = Map.of_pairs([(fraction.one, 0), (fraction.minus_one, 0)])
  for row in rows {
    if step.ratio(row.before, row.after) is some(factor) and not factor.is_zero() {
      votes.increment(factor)
    }
  }

  var closest = fraction.one, most = 0
  for factor, count in votes {
    // Any one term can be scaled to match, so it takes two to suggest a scaling.
    is_plausible = count >= 2 or factor == fraction.one or factor == fraction.minus_one
    if is_plausible and count > most { (closest, most) = (factor, count) }
  }

  closest
}

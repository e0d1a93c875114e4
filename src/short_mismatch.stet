// Finds and lays out the terms that differ between two short lines. The rules are those of
// mismatch.stet, but no fraction is reduced until it's shown.
import ./findings { Findings }
import ./fraction { Fraction }
import ./monomial { Monomial }
import ./short_alphabet { Letters }
import ./small_table { SmallTable }

// One monomial's numerator in each line, which is zero where the line lacks it.
type Row { monomial: Monomial, before: Int, after: Int }

// Whether the same factor takes both rows from before to after.
inline fn Row.is_like(self, other: Row) -> Bool { @before * other.after == @after * other.before }

// Space to work in, which is kept from one step to the next. The table's cells are written one
// after another in `cells`, and `ends` says where each stops.
pub type Workspace { rows: List<Row> = [], cells: List<u8> = [], ends: List<Size> = [] }

pub fn Workspace.new() -> Workspace { Workspace {} }

pub fn Workspace.show(
  edit self,
  letters: Letters,
  before: SmallTable,
  after: SmallTable,
  line_numbers: (Int, Int),
  edit found: Findings,
) {
  unchanged = Row { monomial: 0, before: before.denominator, after: after.denominator }
  (closest, agreeing) = find_differing(edit @rows, before, after, unchanged, letters)
  found.introduce_mismatch(agreeing)

  is_scaled = not closest.is_like(unchanged)
  @cells.clear()
  @ends.clear()
  @add_cell((edit text) => text.extend("term"))
  @add_heading(line_numbers.0)
  if is_scaled {
    @add_cell((edit text) => {
      text.extend("times ")
      factor = quotient(closest.after * before.denominator, closest.before * after.denominator)
      factor.write(edit text)
    })
  }

  @add_heading(line_numbers.1)
  for at in 0..@rows.size {
    row = @rows[at]
    @add_cell((edit text) => letters.add_name(row.monomial, edit text))
    @add_number(row.before, before.denominator)
    if is_scaled {
      @add_number(row.before * closest.after, closest.before * after.denominator)
    }

    @add_number(row.after, after.denominator)
  }

  @lay_out(if is_scaled { 4 } else { 3 }, edit found.text)
}

pub inline fn quotient(above: Int, below: Int) -> Fraction {
  claim result.equals(above, below)

  if below == 1 { fraction.whole(above) } else { Fraction(above * below.sign(), below.abs()) }
}

// The rows have the two lines' own numerators, and no monomial has two rows.
spec fn are_rows_of(rows: [Row], before: SmallTable, after: SmallTable) -> Bool {
  (every j in 0..rows.size {
    every i in 0..j { rows[i].monomial != rows[j].monomial }
  }) and every row in rows { row == row_of(row.monomial, before, after) }
}

spec fn row_of(key: Monomial, before: SmallTable, after: SmallTable) -> Row {
  Row { monomial: key, before: before.numerator(key), after: after.numerator(key) }
}

spec fn has_row(rows: [Row], key: Monomial) -> Bool {
  any row in rows { row.monomial == key }
}

// Leaves the terms that differ in `rows`. Returns a row that has the factor they're compared under,
// and the number of terms that agree.
inline fn find_differing(
  edit rows: List<Row>,
  before: SmallTable,
  after: SmallTable,
  unchanged: Row,
  letters: Letters,
) -> (Row, Int) {
  proved require unchanged.before != 0 and unchanged.after != 0
  claim if succeeds {
    result.0.before != 0 and result.0.after != 0 and are_rows_of(rows, before, after)
  }

  // Every term that differs is listed, and no other.
  claim every key: Monomial {
    if succeeds {
      has_row(rows, key)
        == (before.numerator(key) * result.0.after != after.numerator(key) * result.0.before)
    }
  }

  line_up(edit rows, before, after)
  closest = closest_row(rows, unchanged, letters)

  count = rows.size
  rows.retain(row => not row.is_like(closest))
  prove every row in rows {
    before.numerator(row.monomial) * closest.after != after.numerator(row.monomial) * closest.before
  }

  if rows.size > 1 { rows.sort_by(row => ~letters.rank(row.monomial)) }
  (closest, count - rows.size)
}

inline fn line_up(edit rows: List<Row>, before: SmallTable, after: SmallTable) {
  claim if succeeds { are_rows_of(rows, before, after) }
  claim every key: Monomial {
    if succeeds {
      has_row(rows, key) == (before.numerator(key) != 0 or after.numerator(key) != 0)
    }
  }

  proof small_table.has_its_slots(before)
  proof small_table.has_its_slots(after)
  rows.clear()
  for at in before.used_slots() {
    invariant before.has_slots(_rest) and are_rows_of(rows, before, after)
    invariant every key: Monomial { has_row(rows, key) == before.has_passed(key, _rest) }

    key = before.monomials[at]
    prove not has_row(rows, key)
    rows.push(Row { monomial: key, before: before.numerators[at], after: after.numerator_of(key) })
  }

  for at in after.used_slots() {
    invariant after.has_slots(_rest) and are_rows_of(rows, before, after)
    invariant every key: Monomial {
      has_row(rows, key) == (before.numerator(key) != 0 or after.has_passed(key, _rest))
    }

    key = after.monomials[at]
    prove before.numerator(key) != 0 or not has_row(rows, key)
    if before.numerator_of(key) == 0 {
      rows.push(Row { monomial: key, before: 0, after: after.numerators[at] })
    }
  }
}

// Returns a row whose factor fits the most rows. A tie goes to 1, then to -1, and then to the
// factor of the highest term.
inline fn closest_row(rows: [Row], unchanged: Row, letters: Letters) -> Row {
  proved require unchanged.before != 0 and unchanged.after != 0
  claim result.before != 0 and result.after != 0

  negated = Row { ..unchanged, after: -unchanged.after }
  (kept, flipped) = (votes(rows, unchanged), votes(rows, negated))
  var closest = if flipped > kept { negated } else { unchanged }

  // Any one term can be scaled to match, so it takes two to suggest a scaling.
  var most = max(max(kept, flipped), 1), closest_rank = u64.max_value()
  if rows.size - kept - flipped <= most { return closest }

  for row in rows {
    if row.before == 0 or row.after == 0 { continue }

    count = votes(rows, row)
    if count < most { continue }

    rank = letters.rank(row.monomial)
    if count > most or rank > closest_rank { (closest, most, closest_rank) = (row, count, rank) }
  }

  closest
}

inline fn votes(rows: [Row], candidate: Row) -> Int { rows.count(row => row.is_like(candidate)) }

inline fn Workspace.add_cell(edit self, write: fn(edit List<u8>)) {
  write(edit @cells)
  @ends.push(@cells.size)
}

inline fn Workspace.add_heading(edit self, line_number: Int) {
  @add_cell((edit text) => {
    text.extend("line ")
    text.extend_number(line_number, 10)
  })
}

inline fn Workspace.add_number(edit self, above: Int, below: Int) {
  @add_cell((edit text) => quotient(above, below).write(edit text))
}

// The first column is aligned left, and the others right.
inline fn Workspace.lay_out(self, columns: Int, edit text: List<u8>) {
  var widths = [0; 4], start = 0, column = 0
  for end in @ends {
    widths[column] = max(widths[column], end - start)
    (start, column) = (end, if column + 1 == columns { 0 } else { column + 1 })
  }

  start = 0
  for row in @ends.chunks(columns) {
    text.extend("    ")
    text.extend(@cells[start..row[0]])
    var padding = widths[0] - (row[0] - start)
    for at in 1..columns {
      cell = @cells[row[at - 1]..row[at]]
      text.grow_by(padding + 2 + widths[at] - cell.size, ' ')
      text.extend(cell)
      padding = 0
    }

    text.push('\n')
    start = row[columns - 1]
  }
}

// Lays out the terms that differ in an unexplained step.
import unicode
import ./expansion { Alphabet }
import ./fraction { Fraction }
import ./mismatch { Mismatch, Row }
import ./notation { Notation }

// If the terms were compared under a factor, a middle column has the earlier line's, scaled by it.
// There may be millions of rows, so each is worded once to measure it and again to write it.
pub fn write(
  edit text: List<u8>,
  alphabet: Alphabet,
  notation: Notation,
  found: Mismatch,
  before: Int,
  after: Int,
) {
  is_scaled = found.factor != fraction.one
  heading: Cells = [
    "term",
    "line {before}",
    "times {notation.written(found.factor)}",
    "line {after}",
  ]
  var widths = heading.map(cell => cell.size)
  for row in found.differing {
    for at, cell in cells_of(row, alphabet, notation, found.factor) {
      widths[at] = max(widths[at], unicode.display_width(cell))
    }
  }

  add_row(edit text, heading, widths, is_scaled)
  for row in found.differing {
    add_row(edit text, cells_of(row, alphabet, notation, found.factor), widths, is_scaled)
  }
}

type Cells = [Text; 4]

const scaled_column = 2

fn cells_of(row: Row, alphabet: Alphabet, notation: Notation, factor: Fraction) -> Cells {
  var scaled = ""
  if factor != fraction.one {
    scaled = row.before.times(factor).map(number => notation.written(number)) else "too large"
  }

  [alphabet.name(row.monomial), notation.written(row.before), scaled, notation.written(row.after)]
}

// The term is aligned left, and the numbers right.
fn add_row(edit text: List<u8>, cells: Cells, widths: [Int], is_scaled: Bool) {
  text.extend("    ")
  text.extend(unicode.pad_end(cells[0], widths[0]))
  for at in 1..cells.size {
    if at == scaled_column and not is_scaled { continue }
    text.grow_by(2 + widths[at] - cells[at].size, ' ')
    text.extend(cells[at])
  }

  text.push('\n')
}

// Divides a transcript into problems.
import unicode
import ./batches { Batch }

// A line that should hold an equation, without its comment.
pub data Line { number: Int, text: Text }

// The start of a line in a batch.
pub data Place { at: Int, line_number: Int }

const form_feed: u8 = 0x0c

// Reads a problem and moves past it. It has no lines only if the batch has no more equations.
//
// A blank line ends a problem, and a line with only a comment or a page break doesn't. Bytes that
// aren't UTF-8 become U+FFFD, which no equation accepts, so they're harmless only in a comment.
pub fn next_problem(batch: Batch, edit place: Place) -> List<Line> {
  var lines = List<Line>()
  while place.at < batch.text.size {
    (line, _) = batch.text[place.at..].cut('\n')
    number = place.line_number
    place = Place { at: place.at + line.size + 1, line_number: number + 1 }

    (bytes, comment) = line.cut('#')
    text = bytes.trim_end().utf8_lossy()
    if not unicode.trim(text).is_empty() {
      lines.push(Line { number, text })
    } else if comment is none and not line.has(form_feed) and not lines.is_empty() {
      break
    }
  }

  lines
}

test "blank lines divide problems, and comments don't" {
  batch = Batch(1, "# title\r\n\r\na # f. 3r\r\n# aside\n b\n \u{a0}\n\nc\n\n")

  var place = Place { at: 0, line_number: 1 }
  expect next_problem(batch, edit place)
    == [Line { number: 3, text: "a" }, Line { number: 5, text: " b" }]
  expect next_problem(batch, edit place) == [Line { number: 8, text: "c" }]
  expect next_problem(batch, edit place).is_empty()
}

// Divides a transcript into problems.
import unicode
import ./batches { Batch }

// A line that should hold an equation, without its comment.
pub data Line { number: Int, text: Text }

// The start of a line in a batch.
pub data Position { at: Int, line_number: Int }

const form_feed: u8 = 0x0c

// Reads a problem and moves past it. It has no lines only if the batch has no more equations.
//
// A blank line ends a problem, and a line with only a comment or a page break doesn't. Bytes that
// aren't UTF-8 become U+FFFD, which no equation accepts, so they're harmless only in a comment.
pub fn next_problem(batch: Batch, edit position: Position) -> List<Line> {
  var lines = List<Line>()
  while position.at < batch.text.size {
    (line, _) = batch.text[position.at..].cut('\n')
    number = position.line_number
    position = Position { at: position.at + line.size + 1, line_number: number + 1 }

    (bytes, comment) = line.cut('#')
    text = bytes.trim_end().utf8_lossy()
    if not unicode.trim(text).is_empty() {
      lines.push(Line { number, text })
    } else if comment is none and not line.has(form_feed) and not lines.is_empty() {
      break
    }
  }

  lines
}

test "blank lines divide problems, and comments don't" {
  batch = Batch(1, "# title\r\n\r\na # f. 3r\r\n# aside\n b\n \u{a0}\n\nc\n\n")

  var position = Position { at: 0, line_number: 1 }
  expect next_problem(batch, edit position)
    == [Line { number: 3, text: "a" }, Line { number: 5, text: " b" }]
  expect next_problem(batch, edit position) == [Line { number: 8, text: "c" }]
  expect next_problem(batch, edit position).is_empty()
}

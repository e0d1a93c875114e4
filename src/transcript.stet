// Divides a transcript into problems.
import unicode

// A line that should hold an equation, without its comment.
pub data Line { number: Int, text: Text }

// A blank line ends a problem, and a line with only a comment doesn't. Bytes that aren't UTF-8
// become U+FFFD, which no equation accepts, so they're harmless only in a comment.
pub fn problems(contents: [u8]) -> List<List<Line>> {
  whole_text = contents.utf8_lossy()
  var found = List<List<Line>>(), current = List<Line>()
  for at, line in whole_text.trim_prefix("\u{feff}").lines() {
    (text, comment) = line.cut('#')
    if not unicode.trim(text).is_empty() {
      current.push(Line { number: at + 1, text: text.trim_end() })
    } else if comment is none and not current.is_empty() {
      found.push(replace(edit current, []))
    }
  }

  if not current.is_empty() { found.push(current) }
  found
}

test "blank lines divide problems, and comments don't" {
  expect problems("\u{feff}# title\r\n\r\na # f. 3r\r\n# aside\n b\n \u{a0}\n\nc") == [
    [Line { number: 3, text: "a" }, Line { number: 5, text: " b" }],
    [Line { number: 8, text: "c" }],
  ]
  expect problems("").is_empty()
}

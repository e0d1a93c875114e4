// Divides a transcript into batches of whole problems, so that cores can share it, and a batch into
// problems and lines.
//
// A blank line ends a problem, and `kind_of` says which lines are blank. The cutting of batches and
// the short reader have no time for that, and know only a *plainly* blank line, which has nothing
// but `is_plain_space`. That's safe so long as `kind_of` calls every such line blank too: at any
// other, a batch just goes on, and the short reader leaves the problem to `next_problem`.
import io
import unicode
import ./line_endings

// A comment or a page break is passed over, and doesn't end a problem.
type LineKind = equation | passed_over | blank

const form_feed: u8 = 0x0c

// `text` is the line without its comment.
inline fn kind_of(line: [u8], text: Str) -> LineKind {
  if not unicode.trim(text).is_empty() { return :equation }
  if line.has('#') or line.has(form_feed) { :passed_over } else { :blank }
}

// This mustn't accept a form feed, as a byte's `is_space` does, or a page break would end a
// problem.
inline fn is_plain_space(byte: u8) -> Bool { byte is ' ' | '\t' }

// Every line of the text ends with LF or CR LF, whatever it ended with in the transcript.
pub type Batch { pub readonly first_line: Int, pub readonly text: List<u8> }

const byte_order_mark = "\u{feff}"

pub fn Batch.new(first_line: Int, lines: [u8]) -> Batch {
  var text = lines
  if first_line == 1 {
    // Some editors add a mark to a file that already has one.
    for _ in 0..2 { text = text.strip_prefix(byte_order_mark) else text }
  }

  Batch { first_line, text: line_endings.with_line_feeds(text) }
}

pub simd fn Batch.line_count(self) -> Int { @text.count(byte => byte == '\n') }

// A batch is a small share of what came before it. So a short transcript of slow problems is
// spread over the cores, and a long one isn't slowed by handing out each problem separately.
const share_of_input = 32
const largest_batch = 32 * 1024

// Fills the input's buffer with the next batch, and returns its size. It ends with the first
// plainly blank line past its share, or else with the input.
pub fn buffer_batch(edit input: io.Reader) -> Int {
  var at = min(input.position() / share_of_input, largest_batch), is_blank = false
  while input.fill(at + 1) > at {
    byte = input.buffered()[at]
    _ = input.fill(at + line_endings.bytes_to_decide(byte))
    ending = line_endings.size_at_start(input.buffered()[at..])
    at += max(ending, 1)
    if ending > 0 and is_blank { return at }
    is_blank = ending > 0 or (is_blank and is_plain_space(byte))
  }

  input.buffered().size
}

// A line that should hold an equation, without its comment.
pub data Line { number: Int, text: Text }

// The start of a line in a batch.
pub data Position { at: Int, line_number: Int }

// Reads a problem and moves past it. It has no lines only if the batch has no more equations.
//
// Bytes that aren't UTF-8 become U+FFFD, which no equation accepts, so they're harmless only in a
// comment.
pub fn next_problem(batch: Batch, edit position: Position) -> List<Line> {
  var lines = List<Line>()
  while position.at < batch.text.size {
    (line, _) = batch.text[position.at..].cut('\n')
    number = position.line_number
    position = Position { at: position.at + line.size + 1, line_number: number + 1 }

    text = line.cut('#').0.trim_end().utf8_lossy()
    match kind_of(line, text) {
      :equation => lines.push(Line { number, text })
      :passed_over => {}
      :blank => if not lines.is_empty() { break }
    }
  }

  lines
}

// For the short reader, moves past the plain spaces that start a line of a batch. Returns whether
// the line is plainly blank.
pub inline fn skip_indent(text: [u8], edit at: Size) -> Bool {
  while is_plain_space(text[at]) { at += 1 }
  text[at] is '\n' | '\r'
}

// Cuts a transcript into batches of whole problems as it's read, so that cores can share it.
import crc
import io
import ./line_endings

// Every line of the text ends with LF or CR LF, whatever it ended with in the transcript.
pub type Batch { pub readonly first_line: Int, pub readonly text: List<u8> }

pub fn Batch.new(first_line: Int, lines: [u8]) -> Batch {
  Batch { first_line, text: line_endings.with_line_feeds(lines) }
}

// The checksum is the CRC-64 of the transcript so far, as it was read.
pub type Batches { input: io.Reader, next_line: Int = 1, pub readonly checksum: u64 = 0 }

pub fn Batches.new(take input: io.Reader) -> Batches { Batches { input } }

// A batch is a small share of what came before it. So a short transcript of slow problems is
// spread over the cores, and a long one isn't slowed by handing out each problem separately.
const share_of_input = 32
const largest_batch = 32 * 1024

const byte_order_mark = "\u{feff}"

pub fn Batches.next(edit self) -> Batch? {
  size = @end_of_problem(after: min(@input.position() / share_of_input, largest_batch))
  if size == 0 { return none }

  var text = @input.buffered()[..size]
  @checksum = crc.crc64(@checksum, text)
  if @next_line == 1 {
    // Some editors add a mark to a file that already has one.
    for _ in 0..2 { text = text.strip_prefix(byte_order_mark) else text }
  }

  batch = Batch(@next_line, text)
  @input.skip(size)
  @next_line += count_lines(batch.text)
  batch
}

// Reads on to the end of the first blank line past this offset, and returns its offset in the
// buffer. The end of the input will do instead.
fn Batches.end_of_problem(edit self, after: Int) -> Int {
  var at = after, is_blank = false
  while @input.fill(at + 1) > at {
    byte = @input.buffered()[at]
    _ = @input.fill(at + line_endings.bytes_to_decide(byte))
    ending = line_endings.size_at_start(@input.buffered()[at..])
    at += max(ending, 1)
    if ending > 0 and is_blank { return at }
    is_blank = ending > 0 or (is_blank and byte is ' ' | '\t')
  }

  @input.buffered().size
}

simd fn count_lines(text: [u8]) -> Int { text.count(byte => byte == '\n') }

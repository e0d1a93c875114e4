// A line ends with LF, CR LF, a lone CR, U+000B, U+0085, U+2028 or U+2029.

// Returns the size of the ending that the UTF-8 starts with, or zero if it starts with none.
pub inline fn size_at_start(text: [u8]) -> Size {
  match text {
    [0xe2, 0x80, 0xa8 | 0xa9, ..] => 3
    ['\r', '\n', ..] | [0xc2, 0x85, ..] => 2
    ['\n' | '\r' | 0x0b, ..] => 1
    else => 0
  }
}

// Returns how many bytes `size_at_start` has to see, if this is the first.
pub table bytes_to_decide(first: u8) -> Size {
  0xe2         => 3
  '\r' or 0xc2 => 2
  else         => 1
}

// Returns the same lines, each ending with LF or CR LF, even the last.
pub fn with_line_feeds(text: [u8]) -> List<u8> {
  if text.ends_with("\n") and not may_have_others(text) { return copy text }

  var lines = List<u8>(), at = 0
  while at < text.size {
    ending = size_at_start(text[at..])
    lines.push(if ending > 0 { '\n' } else { text[at] })
    at += max(ending, 1)
  }

  if not lines.ends_with("\n") { lines.push('\n') }
  lines
}

// Looks quickly for any ending but LF or CR LF, in a text whose last byte is LF.
simd fn may_have_others(text: [u8]) -> Bool {
  var found: u8 = 0
  for at in 1..text.size {
    (first, second) = (text[at - 1], text[at])
    found |= u8(first == 0x0b)
      | (u8(first == '\r') & u8(second != '\n'))
      | (u8(first == 0xc2) & u8(second == 0x85))
      | (u8(first == 0x80) & u8(second is 0xa8 | 0xa9))
  }

  found != 0
}

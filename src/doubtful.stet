// Notation that could be read as an equation, but probably doesn't mean what it would be read as.
// What can't be read at all, such as x2 or x^2^3, is refused by tokens.stet and equation.stet.
//
// Each doubt has two tests. The parser refuses just what `about` finds. The short reader has no
// tokens, so it calls a `decline_` function, which may let the general code have more than it
// needs to, but never less. doubtful.tests needs examples of every Doubt, and tries both readers.
import unicode
import ./shortcut { Declined }
import ./tokens { Token, Tokens, digits, is_unknown, sign_token }

pub table Doubt     | reason: Str {
  root              | tokens.no_roots
  function          | "functions can't be expanded into terms"
  equation_number   | "this may be meant as the equation's number"
  fraction_exponent | "this exponent may be meant as a fraction"
}

// The token is the latest of the line's. A base is a number, an unknown or a closing parenthesis.
pub inline fn about(token: Token, line: Tokens, follows_base: Bool) -> Doubt? {
  match token {
    :unknown(_) => name_at_start(line.from_latest())
    :open if is_equation_number(line.before_latest(), line.from_latest()) => :equation_number
    :power(exponent) if follows_base and is_fraction(exponent, line.after_latest()) =>
      :fraction_exponent
    else => none
  }
}

// These names would otherwise pass for products of unknowns, as in s*q*r*t*(10).
const root_names: List<Text> = ["sqrt", "cbrt", "root", "جذر"]
const function_names: List<Text> = ["sin", "cos", "tan", "cot", "crd", "chord", "log", "جيب", "وتر"]

fn name_at_start(text: [u8]) -> Doubt? {
  if starts_with_any(text, root_names) { return :root }
  if starts_with_any(text, function_names) { :function } else { none }
}

// Every unknown comes here, so the first byte is tried by itself.
inline fn starts_with_any(text: [u8], names: [Text]) -> Bool {
  first = text[0].lower_ascii()
  names.any(name => name[0] == first and text.first_items(name.size).equals_no_case_ascii(name))
}

// There's an ASCII letter at this offset.
pub inline fn decline_name(text: [u8], at: Size) {
  if text[at + 1].is_letter() and name_at_start(text[at..]) is not none { fail Declined {} }
}

// Whether the parenthesis that starts `rest` has just digits in it, and is at one end of the line
// with only spaces between it and a factor, as in "(1) 2x = 8" or "2x = 8 (1)".
fn is_equation_number(earlier: Str, rest: Str) -> Bool {
  closing = rest.skip(1, digits)
  if closing == 1 or not rest[closing..].starts_with(")") { return false }

  (before, gap_before) = unicode.split_suffix_where(earlier, c => c.is_space())
  (gap_after, after) = unicode.split_prefix_where(rest[closing + 1..], c => c.is_space())
  match (last_char(before), after.chars.first()) {
    (none, some(next)) => gap_after != "" and (next == '(' or next.is_digit() or is_unknown(next))
    (some(last), none) => gap_before != "" and sign_token(last) is none | some(:close)
    else => false
  }
}

// `text.chars.last()` would walk the whole text. No character has more than four bytes.
fn last_char(text: Str) -> Char? { text.last_bytes(4).chars.last() }

// A pair of parentheses has `text[start..closing]` in it. If that's digits alone, and there's a
// space beside them, it's declined wherever it is in the line.
pub inline fn decline_equation_number(text: [u8], start: Size, closing: Size) {
  if text.skip(start, digits) == closing
      and (text[..start].ends_with(" (") or text[closing + 1] == ' ') {
    fail Declined {}
  }
}

// Nobody writes x^1/2 for half of x.
fn is_fraction(exponent: u64, rest: Str) -> Bool {
  exponent == 1
    and rest.chars.first_where(c => not c.is_space()) is some(sign)
    and sign_token(sign) is some(:divide)
}

// `next` is the first byte after the exponent that isn't a space.
pub inline fn decline_fraction(exponent: Int, next: u8) {
  if exponent == 1 and next == '/' { fail Declined {} }
}

// Splits a line of a transcript into numbers, unknowns and signs.
import scan
import unicode
import ./fraction { Fraction }
import ./sexagesimal { Place, Sexagesimal }

// One letter, as in `x`, perhaps with a subscript, as in `x_1`.
pub data Unknown { letter: Char, subscript: Int? = none }

pub Unknown is Shown {
  fn text(self) -> Text {
    if @subscript is some(n) { "{@letter}_{n}" } else { "{@letter}" }
  }
}

pub type Token =
  | number(Fraction)
  | unknown(Unknown)
  | power(u64)
  | plus
  | minus
  | times
  | divide
  | open
  | close
  | equals
  | end

// The column counts characters from 1.
pub data Unreadable { column: Int, reason: Text }

pub type Tokens { input: scan.Scanner, token_start: Size = 0 }

pub fn Tokens.new(line: Str) -> Tokens { Tokens { input: scan.new(line) } }

// Returns a failure that points at the latest token.
pub fn Tokens.error(self, reason: Str) -> Unreadable {
  Unreadable { column: scan.position(@input.text, @token_start).column, reason }
}

// The line's text before the latest token, from its start on, and after it.
pub fn Tokens.before_latest(self) -> Str { @input.text[..@token_start] }
pub fn Tokens.from_latest(self) -> Str { @input.text[@token_start..] }
pub fn Tokens.after_latest(self) -> Str { @input.rest }

pub const digits = ascii_set("0123456789")
const digits_and_commas = ascii_set("0123456789,")
const superscript_digits: List<Char> = "⁰¹²³⁴⁵⁶⁷⁸⁹".char_list()
const subscript_digits: List<Char> = "₀₁₂₃₄₅₆₇₈₉".char_list()

const too_many_digits = "this number has too many digits to hold"
pub const no_roots = "roots can't be expanded into terms"

pub table sign_token(sign: Char) -> Token? {
  '+'                      => :plus
  '-' or '−' or '–'        => :minus
  '*' or '×' or '·' or '⋅' => :times
  '/' or '÷'               => :divide
  '('                      => :open
  ')'                      => :close
  '='                      => :equals
  else                     => none
}

pub fn Tokens.next(edit self) -> Token {
  _ = @input.eat_chars_while(c => c.is_space())
  @token_start = @input.offset()
  first = @input.peek() else return :end

  if first.is_digit() { return :number(@number()) }
  if sign_token(first) is some(token) {
    _ = @input.next()
    return token
  }

  if first == '^' or superscript_digits.has(first) { return :power(@exponent()) }
  if is_unknown(first) {
    _ = @input.next()
    return :unknown(Unknown { letter: first, subscript: @subscript() })
  }

  if first is '√' | '∛' { fail @error(no_roots) }
  if first == '\u{fffd}' {
    fail @error("this character is damaged, or the file isn't UTF-8")
  }

  fail @error("unexpected character {describe(first)}")
}

// A decimal is exact, so 2.5 is 5/2.
fn Tokens.number(edit self) -> Fraction {
  whole_part = @input.eat_while(digits)
  if @input.eat(";") { return @sexagesimal_number(whole_part) }

  var places = ""
  if @input.eat(".") {
    places = @input.eat_while(digits)
    if places.is_empty() { fail @error("expected a digit after the decimal point") }
    while places.ends_with("0") { _ = places.pop() }
  }

  (some(numerator), some(denominator)) = (
    "{whole_part}{places}".to_int(),
    Int(10).checked_pow(places.size),
  ) else fail @error(too_many_digits)
  Fraction(numerator, denominator)
}

// Reads the places that follow the semicolon.
fn Tokens.sexagesimal_number(edit self, whole_part: Str) -> Fraction {
  written = @input.eat_while(digits_and_commas).split(',').list()
  var places = List<Place>()
  for place in written {
    if place.is_empty() { continue }
    places.push(place_of(place) else fail @error("a sexagesimal place has to be from 0 to 59"))
  }

  if not written.all(place => 1 <= place.size <= 2) {
    fail @error("expected one or two digits in each sexagesimal place")
  }

  whole = whole_part.to_int() else fail @error(too_many_digits)
  Sexagesimal { whole, places }.value() else fail @error(too_many_digits)
}

fn place_of(written: Str) -> Place? { Place.of(try written.to_int()) }

fn Tokens.exponent(edit self) -> u64 {
  var written = ""
  if @input.eat("^") {
    _ = @input.eat_chars_while(c => c.is_space())
    written = @input.eat_while(digits)
    if written.is_empty() or @input.peek() is some('.' | ';') {
      fail @error("expected a whole number after ^")
    }
  } else {
    written = @small_digits(superscript_digits)
  }

  written.to_u64() else fail @error("this exponent is too large to hold")
}

fn Tokens.subscript(edit self) -> Int? {
  has_underscore = @input.eat("_")
  written = if has_underscore {
    copy @input.eat_while(digits)
  } else {
    @small_digits(subscript_digits)
  }

  if written.is_empty() {
    if has_underscore { fail @error("expected a whole number after _") }
    return none
  }

  written.to_int() else fail @error("this subscript is too large to hold")
}

// Reads a run of raised or lowered digits, and returns them as ordinary ones.
fn Tokens.small_digits(edit self, zero_to_nine: [Char]) -> Text {
  var written = ""
  while @input.peek() is some(c) and zero_to_nine.find(c) is some(digit) {
    written.add_int(digit)
    _ = @input.next()
  }

  written
}

// A raised letter, as in xⁿ, is an exponent and not a factor.
pub fn is_unknown(c: Char) -> Bool {
  unicode.is_letter(c) and unicode.category(c) != :modifier_letter and c is not 'ª' | 'º'
}

fn describe(c: Char) -> Text {
  if c is '!'..='~' { "'{c}'" } else { "U+{Int(c).hex(4).upper_ascii()}" }
}

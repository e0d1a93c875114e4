// Reads a short equation and expands it in the same pass, straight into a small table.
//
// It declines every mistake and all rarer notation, so it never has to say what's wrong. It has to
// decline all that doubtful.stet lists too, though it could read it. The text has to end with a
// line feed, which stops every scan.
import ./budget
import ./doubtful
import ./monomial { Monomial }
import ./short_alphabet { Letters }
import ./shortcut { Declined }
import ./small_table { SmallTable, slot_count, small }

// Each level of parentheses works in one spare table, and needs two more for a product.
pub const spare_tables = 8

// A longer line might make too many terms. No byte stands for more than four products of two full
// tables, as each of ^9 does. Nor can a line this short hold too many, at a table for each byte.
const longest_line = budget.most_made / (4 * slot_count * slot_count)

// Leaves the left side minus the right side in `terms`. Returns the offset of the first byte, other
// than a space, that can't continue the equation.
pub inline fn expand(
  text: [u8],
  start: Size,
  edit letters: Letters,
  edit terms: SmallTable,
  edit spare: [SmallTable],
) -> Size {
  (end, equals_signs) = read_sum(text, start, edit letters, edit terms, edit spare)
  if equals_signs != 1 or end - start > longest_line { fail Declined {} }
  end
}

// Replaces the terms with a sum of products, in which those after an = sign are subtracted. Returns
// the offset of what follows the sum, and the number of = signs in it.
inline fn read_sum(
  text: [u8],
  start: Size,
  edit letters: Letters,
  edit terms: SmallTable,
  edit spare: [SmallTable],
) -> (Size, Int) {
  terms.clear()
  var at = start, sign: Sign = 1, side: Sign = 1, equals_signs: Size = 0
  loop {
    at = add_usual_term(text, at, sign, letters, edit terms)
      else add_product(text, at, sign, edit letters, edit terms, edit spare)

    // Which sign comes next is hard to predict, so only the end of the sum takes a branch.
    next = text[at]
    if separators[next].sign == 0 { return (at, equals_signs) }
    equals_signs += Int(next == '=')
    side = if next == '=' { -1 } else { side }
    (at, sign) = (at + 1, side * separators[next].sign)
  }
}

type Sign = Int where -1 <= it <= 1

// What a byte means after a term. The sign is that of the next term, or zero if there's none.
type Separator { ends_term: Bool, sign: i8 where -1 <= it <= 1 }

const separators = separator_table()

fn separator_table() -> [Separator; 256] {
  var found = [Separator { ends_term: false, sign: 0 }; 256]
  for byte in ")#\r\n".bytes { found[byte] = Separator { ends_term: true, sign: 0 } }
  for byte in "+=".bytes { found[byte] = Separator { ends_term: true, sign: 1 } }
  for byte in "-".bytes { found[byte] = Separator { ends_term: true, sign: -1 } }
  found
}

// A usual term, with the spaces around it, is shorter than this.
pub const window_size = 32

// Adds a term such as -3x^2, 5/4, x/2, 1/2 x or 2*x, and returns the offset of what follows it.
// Returns none for any other. Which parts a term has is hard to predict, so this hardly branches.
// None is doubtful, since it has no two letters together, no parentheses and no exponent but 2.
inline fn add_usual_term(
  text: [u8],
  start: Size,
  sign: Sign,
  letters: Letters,
  edit terms: SmallTable,
) -> Size? {
  if start + window_size > text.size { return none }

  window = text[start..start + window_size]
  space = Int(window[0] == ' ')
  is_negated = window[space] == '-'
  first_at = space + Int(is_negated)
  first = read_piece(window, first_at, letters, false)
  if first.end == first_at { return none }

  numerator = first.number * (if is_negated { -sign } else { sign })
  end = first.end + Int(window[first.end] == ' ')
  if separators[window[end]].ends_term {
    terms.add(first.powers, numerator, 1)
    return start + end
  }

  second = read_piece(window, end + 1, letters, true)
  second_end = second.end + Int(window[second.end] == ' ')
  if not separators[window[second_end]].ends_term { return none }

  if window[end] == '/' and window[end + 1].is_digit() and second.number > 0 {
    terms.add(first.powers + second.powers, numerator, second.number)
  } else if window[end] == '*' and second.end > end + 1 {
    terms.add(first.powers + second.powers, numerator * second.number, 1)
  } else {
    return none
  }

  start + second_end
}

data Piece { number: u16, powers: Monomial, end: Int }

// Reads up to four digits, a letter that's been seen, and ^2. Any of them may be missing.
inline fn read_piece(window: [u8], start: Int, letters: Letters, allows_space: Bool) -> Piece {
  require 0 <= start <= window.size - 9
  claim (result.powers & ~0x0303_0303_0303_0303) == 0

  // Each byte of `values` is below 10 just where there's a digit.
  values = u64(window.load_le32(start) ^ 0x3030_3030)
  not_digits = ((values + 0x80_7676_7676) | values) & 0x80_8080_8080
  digit_count = min(not_digits.trailing_zeros() / 8, 4)

  // With the digits at the top of the word, one product joins them in pairs, and one joins those.
  digits = u32.wrap(values <<% (32 - 8 * digit_count))
  pairs = ((digits *% 0x0a01) >> 8) & 0x00ff_00ff
  number = u16((pairs *% 0x64_0001) >> 16)

  var at = start + digit_count
  if allows_space { at += Int(window[at] == ' ') & Int(digit_count > 0) }
  first_power = letters.known_first_power(window[at])
  is_squared = Int(window.load_le16(at + 1) == "^2".bytes.load_le16(0))
  Piece {
    number: if digit_count == 0 { 1 } else { number },
    powers: first_power <<% is_squared,
    end: at + (if first_power == 0 { 0 } else { 1 + 2 * is_squared }),
  }
}

// Adds or subtracts any product, and returns the offset of what follows it.
fn add_product(
  text: [u8],
  start: Size,
  sign: Int,
  edit letters: Letters,
  edit terms: SmallTable,
  edit spare: [SmallTable],
) -> Size {
  // The product so far is this term, times the first spare table if it has had parentheses.
  var numerator = sign, denominator = 1, powers = monomial.constant, has_parentheses = false
  var at = start, is_dividing = false
  loop {
    at = skip_spaces(text, at)
    first = text[at]
    if first.is_digit() {
      (above, below) = number(text, edit at)
      if is_dividing and above == 0 { fail Declined {} }
      numerator = small(numerator * (if is_dividing { below } else { above }))
      denominator = small(denominator * (if is_dividing { above } else { below }))
    } else if first.is_letter() and not is_dividing {
      powers = small_table.times(powers, unknown(text, edit at, edit letters))
    } else if first == '-' {
      (numerator, at) = (-numerator, at + 1)
      continue
    } else if first == '(' and is_dividing {
      free = Int(has_parentheses)
      at = multiply_by_parentheses(text, at + 1, false, edit letters, edit spare[free..])
      divisor = spare[free].numerator_of(monomial.constant)
      if divisor == 0 or spare[free].used.count_ones() > 1 { fail Declined {} }
      numerator = small(numerator * spare[free].denominator * divisor.sign())
      denominator = small(denominator * divisor.abs())
    } else if first == '(' {
      at = multiply_by_parentheses(text, at + 1, has_parentheses, edit letters, edit spare)
      has_parentheses = true
    } else {
      fail Declined {}
    }

    next = text[at]
    is_dividing = next == '/'
    if next.is_letter() or next == '(' { continue }
    if is_dividing or next == '*' {
      at += 1
      continue
    }

    if has_parentheses {
      terms.add_multiple(spare[0], powers, numerator, denominator)
    } else {
      terms.add(powers, numerator, denominator)
    }

    return at
  }
}

// Reads a sum in parentheses, with any power, into the first spare table. If that's in use, it's
// multiplied instead.
fn multiply_by_parentheses(
  text: [u8],
  start: Size,
  is_in_use: Bool,
  edit letters: Letters,
  edit spare: [SmallTable],
) -> Size {
  if spare.size < 3 { fail Declined {} }
  if is_in_use {
    end = multiply_by_parentheses(text, start, false, edit letters, edit spare[1..])
    multiply(edit spare[0], spare[1], edit spare[2])
    return end
  }

  (closing, equals_signs) = read_sum(text, start, edit letters, edit spare[0], edit spare[1..])
  if text[closing] != ')' or equals_signs > 0 { fail Declined {} }
  doubtful.decline_equation_number(text, start, closing)

  var at: Size = closing + 1
  times = exponent(text, edit at)
  if times > 1 { spare[1].set(spare[0]) }
  for _ in 1..times { multiply(edit spare[0], spare[1], edit spare[2]) }
  at
}

inline fn multiply(edit total: SmallTable, by: SmallTable, edit scratch: SmallTable) {
  scratch.set_product(total, by)
  total.set(scratch)
}

// Reads a letter, with any power.
inline fn unknown(text: [u8], edit at: Size, edit letters: Letters) -> Monomial {
  doubtful.decline_name(text, at)
  first_power = letters.first_power(text[at])
  at += 1
  first_power * u64(exponent(text, edit at))
}

// Reads a whole or decimal number, with any power, as a numerator and a denominator.
inline fn number(text: [u8], edit at: Size) -> (Int, Int) {
  var above = 0, below = 1
  while text[at].is_digit() { above = with_digit(above, text, edit at) }
  if text[at] == '.' and text[at + 1].is_digit() {
    at += 1
    while text[at].is_digit() {
      (above, below) = (with_digit(above, text, edit at), small(below * 10))
    }
  }

  times = exponent(text, edit at)
  if times == 1 { (above, below) } else { (power(above, times), power(below, times)) }
}

inline fn with_digit(so_far: Int, text: [u8], edit at: Size) -> Int {
  at += 1
  small(so_far * 10 + Int(text[at - 1] - '0'))
}

fn power(base: Int, times: Int) -> Int { small(base.checked_pow(times) else fail Declined {}) }

// Reads a power from 1 to 9, if there is one, and any spaces around it. A second digit is left to
// be declined, like any other number that follows an operand.
inline fn exponent(text: [u8], edit at: Size) -> Int {
  claim if succeeds { 1 <= result <= 9 }

  at = skip_spaces(text, at)
  if text[at] != '^' and text[at] != "²"[0] { return 1 }

  times = match text[at..at + 2] {
    ['^', digit] if digit is '1'..='9' => Int(digit - '0')
    written if written == "²".bytes => 2
    written if written == "³".bytes => 3
    else => fail Declined {}
  }

  at = skip_spaces(text, at + 2)
  doubtful.decline_fraction(times, text[at])
  times
}

inline fn skip_spaces(text: [u8], start: Size) -> Size {
  var at = start
  while text[at] == ' ' { at += 1 }
  at
}

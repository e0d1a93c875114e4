// Reads a short equation in ASCII and expands it in the same pass, straight into a small table.
//
// It declines every mistake and all rarer notation, so it never has to say what's wrong. The text
// has to end with a line feed, which stops every scan.
import hint
import ./monomial { Monomial }
import ./small_table { Declined, SmallTable, max_unknowns, small }

// Gives each letter a byte of the word when it's first seen.
// - `first_powers` has the monomial for each letter that's been seen, and zero for other bytes.
// - `seen` is in alphabetical order.
pub type Letters { first_powers: [Monomial; 256], seen: List<u8> }

pub fn Letters.new() -> Letters { Letters { first_powers: [0; 256], seen: [] } }

// Call this between problems. Most use the same few letters, so those keep their places.
pub inline fn Letters.make_room(edit self) {
  if @seen.size <= max_unknowns / 2 { return }
  for letter in @seen { @first_powers[letter] = 0 }
  @seen.clear()
}

// Returns a number that orders monomials by the powers of the unknowns, taken alphabetically.
pub fn Letters.rank(self, powers: Monomial) -> u64 {
  var rank: u64 = 0
  for letter in @seen { rank = (rank << 8) | @exponent(powers, letter) }
  rank
}

// Writes a monomial in the form "x^2 y".
pub fn Letters.add_name(self, powers: Monomial, edit text: List<u8>) {
  if powers == monomial.constant { return text.extend("constant") }

  for letter in @seen {
    times = @exponent(powers, letter)
    if times == 0 { continue }

    text.push(letter)
    if times > 1 {
      text.push('^')
      text.extend_number(times, 10)
    }

    text.push(' ')
  }

  _ = text.pop()
}

inline fn Letters.exponent(self, powers: Monomial, letter: u8) -> u8 {
  u8.wrap(powers >> @first_powers[letter].trailing_zeros())
}

inline fn Letters.first_power(edit self, letter: u8) -> Monomial {
  known = @first_powers[letter]
  if known != 0 { known } else { @add(letter) }
}

fn Letters.add(edit self, letter: u8) -> Monomial {
  hint.no_inline()
  if @seen.size == max_unknowns { fail Declined {} }

  @first_powers[letter] = u64(1) << (8 * @seen.size)
  place = @seen.count(other => other < letter)
  @seen.insert(place, letter)
  @first_powers[letter]
}

// Each level of parentheses works in one spare table, and needs two more for a product.
pub const spare_tables = 8

// Leaves the left side minus the right side in `terms`. Returns the offset of the first byte, other
// than a space, that can't continue the equation.
pub inline fn expand(
  text: [u8],
  start: Size,
  edit letters: Letters,
  edit terms: SmallTable,
  edit spare: [SmallTable],
) -> Size {
  terms.clear()
  var at = start
  for sign in [1, -1] {
    at = add_sum(text, at, sign, edit letters, edit terms, edit spare)
    if sign == 1 {
      if text[at] != '=' { fail Declined {} }
      at += 1
    }
  }

  at
}

// Adds or subtracts a sum of products, and returns the offset of what follows it.
inline fn add_sum(
  text: [u8],
  start: Size,
  sign: Int,
  edit letters: Letters,
  edit terms: SmallTable,
  edit spare: [SmallTable],
) -> Size {
  // The product so far is this term, times the first spare table if it has had parentheses.
  var numerator = sign, denominator = 1, powers = monomial.constant, has_parentheses = false
  var at = start, is_dividing = false
  loop {
    at = skip_spaces(text, at)
    first = text[at]
    if first.is_digit() {
      (above, below) = number(text, edit at)
      if is_dividing and above == 0 { fail Declined {} }
      numerator = small(numerator * (if is_dividing { below } else { above }))
      denominator = small(denominator * (if is_dividing { above } else { below }))
    } else if first.is_letter() and not is_dividing {
      // This may be part of sqrt, cbrt or root.
      if first.lower_ascii() == 'r' and text[at + 1].lower_ascii() is 't' | 'o' { fail Declined {} }

      at += 1
      powers = small_table.times(powers, letters.first_power(first) * u64(exponent(text, edit at)))
    } else if first == '-' {
      (numerator, at) = (-numerator, at + 1)
      continue
    } else if first == '(' and not is_dividing {
      at = multiply_by_parentheses(text, at + 1, has_parentheses, edit letters, edit spare)
      has_parentheses = true
    } else {
      fail Declined {}
    }

    next = text[at]
    is_dividing = next == '/'
    if next.is_letter() or next == '(' { continue }
    if is_dividing or next == '*' {
      at += 1
      continue
    }

    if has_parentheses {
      terms.add_multiple(spare[0], powers, numerator, denominator)
    } else {
      terms.add(powers, numerator, denominator)
    }

    if next is not '+' | '-' { return at }
    (numerator, denominator) = (if next == '+' { sign } else { -sign }, 1)
    (powers, has_parentheses, at) = (monomial.constant, false, at + 1)
  }
}

// Reads a sum in parentheses, with any power, into the first spare table. If that's in use, it's
// multiplied instead.
fn multiply_by_parentheses(
  text: [u8],
  start: Size,
  is_in_use: Bool,
  edit letters: Letters,
  edit spare: [SmallTable],
) -> Size {
  if spare.size < 3 { fail Declined {} }
  if is_in_use {
    end = multiply_by_parentheses(text, start, false, edit letters, edit spare[1..])
    multiply(edit spare[0], spare[1], edit spare[2])
    return end
  }

  spare[0].clear()
  var at = add_sum(text, start, 1, edit letters, edit spare[0], edit spare[1..])
  if text[at] != ')' { fail Declined {} }

  at += 1
  times = exponent(text, edit at)
  if times > 1 { spare[1].set(spare[0]) }
  for _ in 1..times { multiply(edit spare[0], spare[1], edit spare[2]) }
  at
}

inline fn multiply(edit total: SmallTable, by: SmallTable, edit scratch: SmallTable) {
  scratch.set_product(total, by)
  total.set(scratch)
}

// Reads a whole or decimal number, with any power, as a numerator and a denominator.
inline fn number(text: [u8], edit at: Size) -> (Int, Int) {
  var above = 0, below = 1
  while text[at].is_digit() { above = with_digit(above, text, edit at) }
  if text[at] == '.' and text[at + 1].is_digit() {
    at += 1
    while text[at].is_digit() {
      (above, below) = (with_digit(above, text, edit at), small(below * 10))
    }
  }

  times = exponent(text, edit at)
  if times == 1 { (above, below) } else { (power(above, times), power(below, times)) }
}

inline fn with_digit(so_far: Int, text: [u8], edit at: Size) -> Int {
  at += 1
  small(so_far * 10 + Int(text[at - 1] - '0'))
}

fn power(base: Int, times: Int) -> Int { small(base.checked_pow(times) else fail Declined {}) }

// Reads a power from 1 to 9, if there is one, and any spaces around it. A second digit is left to
// be declined, like any other number that follows an operand.
inline fn exponent(text: [u8], edit at: Size) -> Int {
  at = skip_spaces(text, at)
  if text[at] != '^' { return 1 }

  digit = text[at + 1]
  if digit is not '1'..='9' { fail Declined {} }
  at = skip_spaces(text, at + 2)
  Int(digit - '0')
}

pub inline fn skip_spaces(text: [u8], start: Size) -> Size {
  var at = start
  while text[at] == ' ' { at += 1 }
  at
}

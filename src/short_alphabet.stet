// The unknowns of short problems, each of which is one ASCII letter.
import ./monomial { Monomial }
import ./shortcut { Declined }
import ./small_table { max_unknowns }

// Gives each letter a byte of the word when it's first seen.
// - `first_powers` has the monomial for each letter that's been seen, and zero for other bytes.
// - `seen` is in alphabetical order.
pub type Letters { first_powers: [Monomial; 256], seen: List<u8> }
  // No two letters share a byte of the word.
  claim @seen.size <= max_unknowns and every letter: u8 {
    @first_powers[letter] == 0
      or (@seen.has(letter)
        and any field in 0..@seen.size { @first_powers[letter] == u64(1) << (8 * field) })
  }
  claim every a: u8 {
    every b: u8 {
      if a != b and @first_powers[a] != 0 { @first_powers[a] != @first_powers[b] }
    }
  }

// A small power of such a monomial stays in its own byte.
pub spec fn is_first_power(key: Monomial) -> Bool { (key & ~0x0101_0101_0101_0101) == 0 }

pub fn Letters.new() -> Letters { Letters { first_powers: [0; 256], seen: [] } }

// Call this between problems. Most use the same few letters, so those keep their places.
pub inline fn Letters.make_room(edit self) {
  if @seen.size <= max_unknowns / 2 { return }
  for letter in @seen { @first_powers[letter] = 0 }
  @seen.clear()
}

// Returns a number that orders monomials by the powers of the unknowns, taken alphabetically.
pub fn Letters.rank(self, powers: Monomial) -> u64 {
  var rank: u64 = 0
  for letter in @seen { rank = (rank << 8) | @exponent(powers, letter) }
  rank
}

// Writes a monomial in the form "x^2 y".
pub fn Letters.add_name(self, powers: Monomial, edit text: List<u8>) {
  if powers == monomial.constant { return text.extend("constant") }

  for letter in @seen {
    times = @exponent(powers, letter)
    if times == 0 { continue }

    text.push(letter)
    if times > 1 {
      text.push('^')
      text.extend_number(times, 10)
    }

    text.push(' ')
  }

  _ = text.pop()
}

inline fn Letters.exponent(self, powers: Monomial, letter: u8) -> u8 {
  u8.wrap(powers >> @first_powers[letter].trailing_zeros())
}

// Returns zero unless the byte is a letter that's been seen.
pub inline fn Letters.known_first_power(self, byte: u8) -> Monomial {
  claim is_first_power(result)

  @first_powers[byte]
}

pub inline fn Letters.first_power(edit self, letter: u8) -> Monomial {
  claim if succeeds { is_first_power(result) }

  known = @first_powers[letter]
  if known != 0 { known } else { @add(letter) }
}

fn Letters.add(edit self, letter: u8) -> Monomial {
  claim if succeeds { is_first_power(result) }

  if @seen.size == max_unknowns { fail Declined {} }

  @first_powers[letter] = u64(1) << (8 * @seen.size)
  place = @seen.count(other => other < letter)
  @seen.insert(place, letter)
  @first_powers[letter]
}

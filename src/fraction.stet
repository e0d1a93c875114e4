// Exact fractions in two words. Each operation gives the exact answer in lowest terms, or none if
// that answer doesn't fit.
import ./coprime { are_coprime }

pub const max_part = 0x7fff_ffff_ffff_ffff

// The range is symmetric, so that negating and inverting always fit.
pub type Numerator = Int where -max_part <= it
pub type Denominator = Int where 1 <= it

// Always in lowest terms, so `==` compares values.
pub type Fraction { pub readonly numerator: Numerator, pub readonly denominator: Denominator }
  claim are_coprime(@numerator, @denominator)

pub const zero = whole(0)
pub const one = whole(1)
pub const minus_one = whole(-1)

pub fn whole(number: Numerator) -> Fraction { Fraction { numerator: number, denominator: 1 } }

pub fn Fraction.new(numerator: Numerator, denominator: Denominator) -> Fraction {
  claim result.numerator * denominator == numerator * result.denominator

  common = numerator.gcd(denominator)
  proof coprime.after_dividing(numerator, denominator)
  Fraction { numerator: numerator / common, denominator: denominator / common }
}

// Whether a fraction equals `above / below`.
pub spec fn Fraction.equals(self, above: Int, below: Int) -> Bool {
  @numerator * below == above * @denominator
}

pub proof fn equal_values_are_equal(a: Fraction, b: Fraction, above: Int, below: Int) {
  require below != 0, a.equals(above, below), b.equals(above, below)
  claim a == b

  coprime.lowest_terms_are_unique(a.numerator, a.denominator, b.numerator, b.denominator)
}

// Takes `above / below` in lowest terms, and returns none only if no fraction equals it.
fn narrow(numerator: i128, denominator: i128) -> Fraction? {
  proved require denominator > 0 and are_coprime(numerator, denominator)
  claim if result is some(found) {
    found.numerator == numerator and found.denominator == denominator
  }

  claim every exact: Fraction {
    if exact.equals(numerator, denominator) { result == exact }
  }

  if not (-max_part <= numerator <= max_part and 1 <= denominator <= max_part) { return none }
  Fraction { numerator: Int(numerator), denominator: Int(denominator) }
}

pub fn Fraction.is_zero(self) -> Bool { @numerator == 0 }

// Only for ranking fractions, since it's rounded.
pub fn Fraction.rough_size(self) -> F64 { F64(@numerator.abs()) / F64(@denominator) }

pub fn Fraction.negated(self) -> Fraction {
  claim result.numerator == -@numerator and result.denominator == @denominator

  proof coprime.in_any_order_and_sign(@numerator, @denominator)
  Fraction { numerator: -@numerator, denominator: @denominator }
}

// Returns none for zero.
pub fn Fraction.inverse(self) -> Fraction? {
  claim (result is none) == (@numerator == 0)
  claim if result is some(inverse) {
    inverse.numerator * @numerator == inverse.denominator * @denominator
  }

  if @numerator == 0 { return none }
  proof coprime.in_any_order_and_sign(@numerator, @denominator)
  Fraction { numerator: @denominator * @numerator.sign(), denominator: @numerator.abs() }
}

pub spec fn is_sum(sum: Fraction, a: Fraction, b: Fraction) -> Bool {
  sum.numerator * (a.denominator * b.denominator)
    == (a.numerator * b.denominator + b.numerator * a.denominator) * sum.denominator
}

pub spec fn is_product(product: Fraction, a: Fraction, b: Fraction) -> Bool {
  product.numerator * (a.denominator * b.denominator)
    == a.numerator * b.numerator * product.denominator
}

// Most coefficients are whole numbers, which need no division.
pub inline fn Fraction.plus(self, other: Fraction) -> Fraction? {
  claim if result is some(sum) { is_sum(sum, self, other) }
  claim every exact: Fraction {
    if is_sum(exact, self, other) { result == exact }
  } by {
    if @denominator == 1 and other.denominator == 1 {
      whole_value(exact, @numerator + other.numerator)
    }
  }

  if @denominator != 1 or other.denominator != 1 { return reduced_sum(self, other) }
  whole(try Numerator.of(try @numerator.checked_add(other.numerator)))
}

pub inline fn Fraction.times(self, other: Fraction) -> Fraction? {
  claim if result is some(product) { is_product(product, self, other) }
  claim every exact: Fraction {
    if is_product(exact, self, other) { result == exact }
  } by {
    if @denominator == 1 and other.denominator == 1 {
      whole_value(exact, @numerator * other.numerator)
    }
  }

  if @denominator != 1 or other.denominator != 1 { return reduced_product(self, other) }
  whole(try Numerator.of(try @numerator.checked_mul(other.numerator)))
}

proof fn whole_value(exact: Fraction, number: Int) {
  require exact.equals(number, 1)
  claim exact.numerator == number and exact.denominator == 1
}

// Only a divisor of both denominators can cancel (Knuth, section 4.5.1), so no gcd needs 128 bits.
fn reduced_sum(a: Fraction, b: Fraction) -> Fraction? {
  claim if result is some(sum) { is_sum(sum, a, b) }
  claim every exact: Fraction {
    if is_sum(exact, a, b) { result == exact }
  }

  common = a.denominator.gcd(b.denominator)
  a_rest = a.denominator / common
  b_rest = b.denominator / common
  total = i128(a.numerator) * b_rest + i128(b.numerator) * a_rest
  canceled = Int(total % common).gcd(common)

  // Neither division leaves a remainder.
  prove total % canceled == 0
  prove b.denominator % canceled == 0
  proof {
    coprime.after_dividing(a.denominator, b.denominator)
    coprime.after_dividing(total % common, common)
    prove total / canceled == total % common / canceled + total / common * (common / canceled)
    coprime.after_adding_multiple(total % common / canceled, common / canceled, total / common)
    prove b.denominator / canceled == b_rest * (common / canceled)
    coprime.of_sum(
      a.numerator,
      a_rest,
      b.numerator,
      b_rest,
      canceled,
      total / canceled,
      common / canceled,
    )
  }

  prove every exact: Fraction {
    if is_sum(exact, a, b) {
      exact.equals(total / canceled, a_rest * (b.denominator / canceled))
    }
  } by {
    prove common * canceled * (
      exact.numerator * (a_rest * (b.denominator / canceled)) - total / canceled * exact.denominator
    ) == 0
  }

  narrow(total / canceled, i128(a_rest) * (b.denominator / canceled))
}

fn reduced_product(a: Fraction, b: Fraction) -> Fraction? {
  claim if result is some(product) { is_product(product, a, b) }
  claim every exact: Fraction {
    if is_product(exact, a, b) { result == exact }
  }

  (above, below) = wide_product(a, b)
  prove every exact: Fraction { is_product(exact, a, b) == exact.equals(above, below) } by {
    same_value(
      exact.numerator,
      exact.denominator,
      above,
      below,
      a.numerator * b.numerator,
      a.denominator * b.denominator,
    )
  }

  narrow(above, below)
}

// Whether a times b equals c times d, even if neither product fits.
pub fn are_products_equal(a: Fraction, b: Fraction, c: Fraction, d: Fraction) -> Bool {
  claim result == have_one_product(a, b, c, d)

  (left, right) = (wide_product(a, b), wide_product(c, d))
  proof {
    (above, below) = (a.numerator * b.numerator, a.denominator * b.denominator)
    (other_above, other_below) = (c.numerator * d.numerator, c.denominator * d.denominator)
    same_value(left.0, left.1, right.0, right.1, other_above, other_below)
    same_value(other_above, other_below, left.0, left.1, above, below)
  }

  left == right
}

pub spec fn have_one_product(a: Fraction, b: Fraction, c: Fraction, d: Fraction) -> Bool {
  a.numerator * b.numerator * (c.denominator * d.denominator)
    == c.numerator * d.numerator * (a.denominator * b.denominator)
}

// Returns a numerator and a denominator. Canceling across first leaves them in lowest terms.
inline fn wide_product(a: Fraction, b: Fraction) -> (i128, i128) {
  claim result.1 > 0 and are_coprime(result.0, result.1)
  claim result.0 * (a.denominator * b.denominator) == a.numerator * b.numerator * result.1

  left = Fraction(a.numerator, b.denominator)
  right = Fraction(b.numerator, a.denominator)
  proof {
    (p, q) = (a.numerator.gcd(b.denominator), b.numerator.gcd(a.denominator))
    coprime.of_divisors(left.numerator, p, right.denominator, q)
    coprime.of_divisors(right.numerator, q, left.denominator, p)
    coprime.of_products(left.numerator, left.denominator, right.numerator, right.denominator)
  }

  (i128(left.numerator) * right.numerator, i128(left.denominator) * right.denominator)
}

// If c/d is e/f, then a/b equals both or neither.
pub proof fn same_value(a: Int, b: Int, c: Int, d: Int, e: Int, f: Int) {
  require d != 0, f != 0, c * f == e * d
  claim (a * d == c * b) == (a * f == e * b)
}

// Appends it in the form "-5/2" or "3". Short problems rely on this to allocate nothing.
pub inline fn Fraction.write(self, edit text: List<u8>) {
  text.extend_number(@numerator, 10)
  if @denominator != 1 {
    text.push('/')
    text.extend_number(@denominator, 10)
  }
}

pub Fraction is Shown {
  fn text(self) -> Text {
    var text = List<u8>()
    @write(edit text)
    text.utf8_lossy()
  }
}

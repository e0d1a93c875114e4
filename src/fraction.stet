// Exact fractions in two words. Each operation gives the exact answer in lowest terms, or none if
// that answer doesn't fit.

pub const max_part = 0x7fff_ffff_ffff_ffff

// The range is symmetric, so that negating and inverting always fit.
pub type Numerator = Int where -max_part <= it
pub type Denominator = Int where 1 <= it

// Always in lowest terms, so `==` compares values.
pub type Fraction { pub readonly numerator: Numerator, pub readonly denominator: Denominator }

pub const zero = whole(0)
pub const one = whole(1)
pub const minus_one = whole(-1)

pub fn whole(number: Numerator) -> Fraction { Fraction { numerator: number, denominator: 1 } }

pub fn Fraction.new(numerator: Numerator, denominator: Denominator) -> Fraction {
  claim result.numerator * denominator == numerator * result.denominator

  common = numerator.gcd(denominator)
  Fraction { numerator: numerator / common, denominator: denominator / common }
}

fn narrow(numerator: i128, denominator: i128) -> Fraction? {
  if not (-max_part <= numerator <= max_part and 1 <= denominator <= max_part) { return none }
  Fraction { numerator: Int(numerator), denominator: Int(denominator) }
}

pub fn Fraction.is_zero(self) -> Bool { @numerator == 0 }

pub fn Fraction.negated(self) -> Fraction {
  claim result.numerator == -@numerator and result.denominator == @denominator

  Fraction { numerator: -@numerator, denominator: @denominator }
}

// Returns none for zero.
pub fn Fraction.inverse(self) -> Fraction? {
  claim (result is none) == (@numerator == 0)
  claim if result is some(inverse) {
    inverse.numerator * @numerator == inverse.denominator * @denominator
  }

  if @numerator == 0 { return none }
  Fraction { numerator: @denominator * @numerator.sign(), denominator: @numerator.abs() }
}

pub spec fn is_sum(sum: Fraction, a: Fraction, b: Fraction) -> Bool {
  sum.numerator * (a.denominator * b.denominator)
    == (a.numerator * b.denominator + b.numerator * a.denominator) * sum.denominator
}

pub spec fn is_product(product: Fraction, a: Fraction, b: Fraction) -> Bool {
  product.numerator * (a.denominator * b.denominator)
    == a.numerator * b.numerator * product.denominator
}

// Most coefficients are whole numbers, which need no division.
pub inline fn Fraction.plus(self, other: Fraction) -> Fraction? {
  claim if result is some(sum) { is_sum(sum, self, other) }

  if @denominator != 1 or other.denominator != 1 { return reduced_sum(self, other) }
  whole(try Numerator.of(try @numerator.checked_add(other.numerator)))
}

pub inline fn Fraction.times(self, other: Fraction) -> Fraction? {
  claim if result is some(product) { is_product(product, self, other) }

  if @denominator != 1 or other.denominator != 1 { return reduced_product(self, other) }
  whole(try Numerator.of(try @numerator.checked_mul(other.numerator)))
}

// Only a divisor of both denominators can cancel (Knuth, section 4.5.1), so no gcd needs 128 bits.
fn reduced_sum(a: Fraction, b: Fraction) -> Fraction? {
  claim if result is some(sum) { is_sum(sum, a, b) }

  common = a.denominator.gcd(b.denominator)
  a_rest = a.denominator / common
  b_rest = b.denominator / common
  total = i128(a.numerator) * b_rest + i128(b.numerator) * a_rest
  canceled = Int(total % common).gcd(common)

  // Neither division leaves a remainder.
  prove total % canceled == 0
  prove b.denominator % canceled == 0
  narrow(total / canceled, i128(a_rest) * (b.denominator / canceled))
}

// Canceling across first leaves the product in lowest terms.
fn reduced_product(a: Fraction, b: Fraction) -> Fraction? {
  claim if result is some(product) { is_product(product, a, b) }

  left = Fraction(a.numerator, b.denominator)
  right = Fraction(b.numerator, a.denominator)
  narrow(i128(left.numerator) * right.numerator, i128(left.denominator) * right.denominator)
}

pub Fraction is Shown {
  fn text(self) -> Text {
    if @denominator == 1 { "{@numerator}" } else { "{@numerator}/{@denominator}" }
  }
}

// What terms and equations mean, for proofs: their values when the unknowns are given numbers.
//
// Two polynomials that agree at every point have the same coefficients. So an expansion is right if
// it has its equation's value at every point.
import ./fraction { Fraction }
import ./monomial { Layout, Monomial }

// A whole number, of any size, for the unknown in each field.
pub spec data Point { layout: Layout, numbers: List<Int> }

pub spec fn Point.number(self, field: Int) -> Int { @numbers.get(field) else 0 }

pub spec fn Point.value_of(self, key: Monomial) -> Int {
  opaque

  claim if key == monomial.constant { result == 1 }

  @value_of_fields(key, @layout.fields)
}

pub spec fn Point.value_of_fields(self, key: Monomial, count: Int) -> Int {
  require count <= @layout.fields
  decreases count
  claim if key == monomial.constant { result == 1 }

  if count <= 0 { return 1 }
  @value_of_fields(key, count - 1) * @number(count - 1).power(@layout.exponent(key, count - 1))
}

pub proof fn of_unknown(point: Point, field: Int) {
  require 0 <= field < point.layout.fields
  claim point.value_of(point.layout.unknown(field)) == point.number(field)

  prove every count in 0..=point.layout.fields {
    point.value_of_fields(point.layout.unknown(field), count)
      == if field < count { point.number(field) } else { 1 }
  }
}

pub proof fn of_product(layout: Layout, product: Monomial, a: Monomial, b: Monomial) {
  require layout.is_product(product, a, b)
  claim every point: Point {
    if point.layout == layout {
      point.value_of(product) == point.value_of(a) * point.value_of(b)
    }
  } by {
    of_product_of_fields(point, product, a, b, layout.fields)
  }
}

pub proof fn of_power(layout: Layout, key: Monomial, exponent: Int) {
  require exponent >= 0, key * exponent <= u64.max_value()
  require every field in 0..layout.fields {
    layout.exponent(key, field) * exponent <= layout.max_exponent()
  }

  decreases exponent
  claim every point: Point {
    if point.layout == layout {
      point.value_of(u64(key * exponent)) == point.value_of(key).power(exponent)
    }
  }

  if exponent > 0 {
    of_power(layout, key, exponent - 1)
    monomial.multiplies_without_spilling(layout, key, exponent - 1)
    monomial.multiplies_without_spilling(layout, key, exponent)
    of_product(layout, u64(key * exponent), u64(key * (exponent - 1)), key)
  }
}

proof fn of_product_of_fields(
  point: Point,
  product: Monomial,
  a: Monomial,
  b: Monomial,
  count: Int,
) {
  require point.layout.is_product(product, a, b), count <= point.layout.fields
  decreases count
  claim point.value_of_fields(product, count)
    == point.value_of_fields(a, count) * point.value_of_fields(b, count)

  if count > 0 {
    of_product_of_fields(point, product, a, b, count - 1)
    power_of_sum(
      point.number(count - 1),
      point.layout.exponent(a, count - 1),
      point.layout.exponent(b, count - 1),
    )
  }
}

// A fraction of any size, which needn't be in lowest terms.
pub spec data Rational { above: Int, below: Int }

pub spec fn Rational.negated(self) -> Rational { Rational { above: -@above, below: @below } }

pub spec fn Rational.inverse(self) -> Rational { Rational { above: @below, below: @above } }

pub spec fn Rational.plus(self, other: Rational) -> Rational {
  Rational { above: @above * other.below + other.above * @below, below: @below * other.below }
}

pub spec fn Rational.times(self, other: Rational) -> Rational {
  Rational { above: @above * other.above, below: @below * other.below }
}

pub spec fn Rational.power(self, exponent: Int) -> Rational {
  Rational { above: @above.power(exponent), below: @below.power(exponent) }
}

// Whether this is `above / below`.
pub spec fn Rational.equals(self, above: Int, below: Int) -> Bool {
  @below != 0 and above * @below == @above * below
}

// Every Fraction's denominator divides this. Counted in units of 1 / `scale()`, fractions are whole
// numbers, and the prover can add those up in any order.
pub spec fn scale() -> Int {
  opaque

  claim result > 0
  claim every denominator in 1..=fraction.max_part { result % denominator == 0 }

  factorial(fraction.max_part)
}

spec fn factorial(n: Int) -> Int {
  opaque

  decreases n
  claim result > 0
  claim every divisor in 1..=n { result % divisor == 0 }

  if n <= 0 { 1 } else { n * factorial(n - 1) }
}

pub spec fn scaled(number: Fraction) -> Int {
  opaque

  claim result * number.denominator == number.numerator * scale()
  claim (result == 0) == (number.numerator == 0)

  number.numerator * (scale() / number.denominator)
}

pub proof fn scaled_sum(sum: Fraction, a: Fraction, b: Fraction) {
  require fraction.is_sum(sum, a, b)
  claim scaled(sum) == scaled(a) + scaled(b)

  prove (scaled(sum) - scaled(a) - scaled(b)) * (sum.denominator * a.denominator * b.denominator)
    == 0
}

pub proof fn scaled_product(product: Fraction, a: Fraction, b: Fraction) {
  require fraction.is_product(product, a, b)
  claim scaled(product) * scale() == scaled(a) * scaled(b)

  prove (scaled(product) * scale() - scaled(a) * scaled(b))
      * (product.denominator * a.denominator * b.denominator)
    == 0
}

pub proof fn scaled_negation(number: Fraction) { claim scaled(number.negated()) == -scaled(number) }

// These say that values over any denominators add, multiply, divide and are raised as fractions do.
pub proof fn sum_has_value(a: Rational, b: Rational, first: Int, second: Int, below: Int) {
  require a.equals(first, below), b.equals(second, below)
  claim a.plus(b).equals(first + second, below)
}

pub proof fn product_has_value(
  a: Rational,
  b: Rational,
  first: Int,
  first_below: Int,
  second: Int,
  second_below: Int,
) {
  require a.equals(first, first_below), b.equals(second, second_below)
  claim a.times(b).equals(first * second, first_below * second_below)
}

pub proof fn power_has_value(base: Rational, above: Int, below: Int, exponent: Int) {
  require base.equals(above, below)
  decreases exponent
  claim base.power(exponent).equals(above.power(exponent), below.power(exponent))

  if exponent > 0 {
    power_has_value(base, above, below, exponent - 1)
    product_has_value(
      base,
      base.power(exponent - 1),
      above,
      below,
      above.power(exponent - 1),
      below.power(exponent - 1),
    )
  }
}

pub proof fn has_equal_value(
  value: Rational,
  above: Int,
  below: Int,
  new_above: Int,
  new_below: Int,
) {
  require value.equals(above, below), below != 0, new_above * below == above * new_below
  claim value.equals(new_above, new_below)
}

// Both values are in units of 1 / `scale()`.
pub spec fn is_power(raised: Int, base: Int, exponent: Int) -> Bool {
  raised * scale().power(exponent) == base.power(exponent) * scale()
}

pub proof fn powers_multiply(product: Int, a: Int, b: Int, base: Int, m: Int, n: Int) {
  require m >= 0, n >= 0, is_power(a, base, m), is_power(b, base, n), product * scale() == a * b
  claim is_power(product, base, m + n)

  power_of_sum(base, m, n)
  power_of_sum(scale(), m, n)
}

pub proof fn scaled_power_has_value(value: Rational, base: Int, exponent: Int, raised: Int) {
  require value.equals(base, scale()), is_power(raised, base, exponent)
  claim value.power(exponent).equals(raised, scale())

  power_has_value(value, base, scale(), exponent)
}

pub proof fn scaled_results_have_values(
  a: Rational,
  b: Rational,
  first: Int,
  second: Int,
  found: Int,
) {
  require a.equals(first, scale()), b.equals(second, scale())
  claim if found == first + second { a.plus(b).equals(found, scale()) }
  claim if found * scale() == first * second { a.times(b).equals(found, scale()) }
  claim if second != 0 and found * second == first * scale() {
    b.above != 0 and a.times(b.inverse()).equals(found, scale())
  }
}

spec fn Rational.is_like(self, other: Rational) -> Bool { @equals(other.above, other.below) }

pub proof fn equal_values_have_equal_powers(
  a: Rational,
  first: Rational,
  exponent: Int,
  found: Rational,
) {
  require a.is_like(first), first.power(exponent).is_like(found)
  claim a.power(exponent).is_like(found)

  power_has_value(a, first.above, first.below, exponent)
}

pub proof fn equal_values_have_equal_results(
  a: Rational,
  b: Rational,
  first: Rational,
  second: Rational,
  found: Rational,
) {
  require a.is_like(first), b.is_like(second), second.below != 0
  claim if second.negated().is_like(found) { b.negated().is_like(found) }
  claim if first.plus(second).is_like(found) { a.plus(b).is_like(found) }
  claim if first.times(second).is_like(found) { a.times(b).is_like(found) }
  claim if first.times(second.inverse()).is_like(found) {
    b.above != 0 and a.times(b.inverse()).is_like(found)
  }

  product_has_value(a, b, first.above, first.below, second.above, second.below)
  if second.above != 0 {
    product_has_value(a, b.inverse(), first.above, first.below, second.below, second.above)
  }
}

// A polynomial over one denominator, whose larger parts aren't multiplied out until they're needed.
//
// Powers stay powers for as long as the laws of exponents allow, since expanding one is far less
// work than multiplying two that have been expanded.
//
// Each operation first checks its bounds, and declines if anything might not fit.
part proofs/factored

import ./bounds { Bounds }
import ./evaluation { Point, Rational }
import ./fraction { Denominator, Fraction }
import ./monomial { Layout, Monomial }
import ./powers { Power, Product, value_of_products }
import ./series
import ./shortcut { Declined }
import ./whole_table { WholeTable }
import ./whole_terms { WholeTerm, degree, one, value_of }

// The numerator is the sum of the collected terms, the powers and the products.
//
// The unknowns may be in other units than the line's own (see large_line.stet). Going back to those
// multiplies a term's denominator by at most `unit_divisor`.
pub type Factored {
  collected: WholeTable,
  powers: List<Power> = [],
  products: List<Product> = [],
  pub readonly denominator: Denominator,
  unit_divisor: Int = 1,
  bounds: Bounds,
}

pub spec fn Factored.numerator(self, point: Point) -> Int {
  value_of(@collected.terms, point)
    + value_of_powers(@powers, point)
    + value_of_products(@products, point)
}

spec fn value_of_powers(parts: [Power], point: Point) -> Int {
  parts.sum(power => power.value(point))
}

pub spec fn Factored.value(self, point: Point) -> Rational {
  Rational { above: @numerator(point), below: @denominator }
}

pub spec fn Factored.has_value(self, value: Rational, point: Point) -> Bool {
  value.equals(@numerator(point), @denominator)
}

// Whether the bounds cover every exponent that multiplying out the parts would give.
pub spec fn Factored.is_bounded(self, layout: Layout) -> Bool { @is_within(@bounds, layout) }

spec fn Factored.is_within(self, bound: Bounds, layout: Layout) -> Bool {
  (every power in @powers { power.is_valid() and power.exponent >= 1 })
    and every field in 0..layout.fields {
      degree(@collected.terms, layout, field) <= bound.highest(layout, field)
        and (every power in @powers { power.degree(layout, field) <= bound.highest(layout, field) })
        and every product in @products {
          product.degree(layout, field) <= bound.highest(layout, field)
        }
    }
}

// More parts than this are collected, since they might take more room than their sum.
const most_parts = 16

// A product with a shorter side than this is hardly larger than its factors.
const shortest_side = 8

pub fn Factored.new(term: WholeTerm, denominator: Int) -> Factored {
  claim result.denominator == denominator and every point: Point {
    result.numerator(point) == term.numerator * point.value_of(term.monomial)
  }

  claim every layout: Layout { result.is_bounded(layout) }

  var collected = WholeTable()
  collected.add_terms([term])
  Factored { collected, denominator, bounds: Bounds.of([term]) }
}

pub fn Factored.of_number(number: Fraction) -> Factored {
  claim result.denominator == number.denominator
    and every point: Point { result.numerator(point) == number.numerator }
  claim every layout: Layout { result.is_bounded(layout) }

  Factored(WholeTerm { ..one, numerator: number.numerator }, number.denominator)
}

// Returns `size` times a new unknown, which stands for the line's own divided by `size`.
pub fn Factored.of_unknown(first_power: Monomial, size: Int) -> Factored {
  claim result.denominator == 1 and every point: Point {
    result.numerator(point) == size * point.value_of(first_power)
  }

  claim every layout: Layout { result.is_bounded(layout) }

  Factored {
    ..Factored(WholeTerm { monomial: first_power, numerator: size }, 1),
    unit_divisor: size,
  }
}

// Returns the terms of the numerator, apart from those that haven't been multiplied out.
pub fn Factored.collected_terms(self) -> [WholeTerm] { @collected.terms }

// Declines if a denominator might not fit in the line's own units.
pub fn Factored.check_denominators(self) { _ = bounds.product(@denominator, @unit_divisor) }

// Returns products that add up to the numerator.
pub fn Factored.into_products(take self, layout: Layout) -> List<Product> {
  proved require @is_bounded(layout)
  claim powers.all_have_room(result, layout)
  claim every point: Point {
    if point.layout == layout {
      value_of_products(result, point) == (old self).numerator(point)
    }
  }

  // In this order, equal lines tend to give their terms in the same order, which is quick to
  // compare.
  @powers.sort_by(power => -power.exponent)

  spec (products, sorted) = (@products, @powers)
  var found = take @products
  for at, power in @powers {
    invariant powers.all_have_room(found, layout)
    invariant every point: Point {
      if point.layout == layout {
        value_of_products(found, point)
          == value_of_products(products, point) + value_of_powers(sorted[..at], point)
      }
    }

    found.append(power.products(layout))
  }

  found.push(Product { factor: 1, left: [one], right: (take @collected).into_terms() })
  found
}

pub fn Factored.negate(edit self) {
  claim every point: Point {
    if succeeds { @has_value((old self).value(point).negated(), point) }
  }

  claim every layout: Layout {
    if succeeds and (old self).is_bounded(layout) { @is_bounded(layout) }
  }

  @scale_numerator(-1)
}

pub fn Factored.add(edit self, take other: Factored, layout: Layout) {
  proved require @is_bounded(layout) and other.is_bounded(layout)
  claim every point: Point {
    if succeeds and point.layout == layout {
      @has_value((old self).value(point).plus((old other).value(point)), point)
    }
  }

  claim if succeeds { @is_bounded(layout) }

  if @denominator != other.denominator {
    common = @denominator.gcd(other.denominator)
    (own_rest, other_rest) = (@denominator / common, other.denominator / common)
    @denominator = bounds.product(@denominator, other_rest)
    @scale_numerator(other_rest)
    other.scale_numerator(own_rest)
  }

  prove every point: Point {
    (old self).value(point)
      .plus((old other).value(point))
      .equals(@numerator(point) + other.numerator(point), @denominator)
  } by {
    evaluation.sum_has_value(
      (old self).value(point),
      (old other).value(point),
      @numerator(point),
      other.numerator(point),
      @denominator,
    )
  }

  spec (first, second) = (self, other)

  // Adding the smaller to the larger makes a long sum quick however it's grouped.
  @bounds = @bounds.plus(other.bounds)
  @unit_divisor = max(@unit_divisor, other.unit_divisor)
  if other.collected.terms.size > @collected.terms.size {
    swap(edit @collected, edit other.collected)
  }

  @collected.add_terms(other.collected.terms)
  @powers.append(take other.powers)
  @products.append(take other.products)
  prove every point: Point {
    @numerator(point) == first.numerator(point) + second.numerator(point)
  }

  if @part_count() > most_parts { @multiply_out(layout) }
}

pub fn Factored.multiply(edit self, take other: Factored, layout: Layout) {
  proved require @is_bounded(layout) and other.is_bounded(layout)
  claim every point: Point {
    if succeeds and point.layout == layout {
      @has_value((old self).value(point).times((old other).value(point)), point)
    }
  }

  claim if succeeds { @is_bounded(layout) }

  if @constant() is not none { swap(edit self, edit other) }
  spec (first, second) = (self, other)
  if other.constant() is some(number) {
    // A constant has one value everywhere.
    prove every point: Point { second.numerator(point) == number }
    return @scale(number, other.denominator)
  }

  if @multiply_as_powers(other, layout) { return }

  @collect(layout)
  other.collect(layout)
  prove every point: Point {
    if point.layout == layout {
      first.value(point)
        .times(second.value(point))
        .equals(@numerator(point) * other.numerator(point), @denominator * other.denominator)
    }
  }

  @multiply_collected(other, layout)
}

// Whether the numerator and the denominator are each the product of the two.
spec fn Factored.is_product(self, a: Factored, b: Factored, layout: Layout) -> Bool {
  @denominator == a.denominator * b.denominator and every point: Point {
    if point.layout == layout { @numerator(point) == a.numerator(point) * b.numerator(point) }
  }
}

// Returns false, and changes nothing, if no law of exponents applies.
inline fn Factored.multiply_as_powers(edit self, other: Factored, layout: Layout) -> Bool {
  proved require @is_bounded(layout) and other.is_bounded(layout)
  claim if succeeds and result { @is_bounded(layout) and @is_product(old self, other, layout) }
  claim if succeeds and not result { identical(self, old self) }

  // A^m A^n is A^(m + n).
  if (@powers.first() else other.powers.first()) is some(first)
      and @series_in(first.base) is some(own)
      and other.series_in(first.base) is some(others) {
    base = copy first.base
    @multiply_bounds(other, layout)
    @set_series(base, series.product(own, others, base))
    return true
  }

  // A^n B^n is (AB)^n, which is less work if AB has no more terms than A^2.
  if @only_power() is some(a) and other.only_power() is some(b) and a.has_shape_of(b) {
    @multiply_bounds(other, layout)
    @powers = [a.times(b, layout)]
    return true
  }

  false
}

inline fn Factored.multiply_collected(edit self, take other: Factored, layout: Layout) {
  proved require @is_bounded(layout) and other.is_bounded(layout)
  proved require @part_count() == 0 and other.part_count() == 0
  claim if succeeds {
    @is_bounded(layout) and @is_product(old self, old other, layout)
  }

  @multiply_bounds(other, layout)
  left = replace(edit @collected, WholeTable()).into_terms()
  right = (take other.collected).into_terms()
  if min(left.size, right.size) < shortest_side {
    @collected.add_product(1, left, right, layout)
  } else {
    @products.push(Product { factor: 1, left, right })
  }
}

pub fn Factored.divide(edit self, take divisor: Factored, layout: Layout) {
  proved require @is_bounded(layout) and divisor.is_bounded(layout)
  claim every point: Point {
    if succeeds and point.layout == layout {
      (old divisor).numerator(point) != 0
        and @has_value((old self).value(point).times((old divisor).value(point).inverse()), point)
    }
  }

  claim if succeeds { @is_bounded(layout) }

  divisor.collect(layout)
  number = divisor.constant() else fail Declined {}
  if number == 0 { fail Declined {} }
  @scale(divisor.denominator * number.sign(), number.abs())
  prove every point: Point {
    if point.layout == layout {
      @has_value((old self).value(point).times((old divisor).value(point).inverse()), point)
    }
  } by {
    (above, below) = (divisor.denominator * number.sign(), number.abs())
    evaluation.product_has_value(
      (old self).value(point),
      (old divisor).value(point).inverse(),
      (old self).numerator(point),
      old @denominator,
      above,
      below,
    )
    evaluation.has_equal_value(
      (old self).value(point).times((old divisor).value(point).inverse()),
      (old self).numerator(point) * above,
      old @denominator * below,
      @numerator(point),
      @denominator,
    )
  }
}

pub fn Factored.raise(edit self, exponent: Int, layout: Layout) {
  proved require @is_bounded(layout) and exponent >= 0
  claim every point: Point {
    if succeeds and point.layout == layout {
      @has_value((old self).value(point).power(exponent), point)
    }
  }

  claim if succeeds { @is_bounded(layout) }

  if exponent == 0 { self = Factored(one, 1) }
  if exponent <= 1 { return }

  // (A^m)^n is A^(mn).
  if @powers.first() is some(first) and @series_in(first.base) is some(factors) {
    base = copy first.base
    @raise_bounds(exponent, layout, known_terms: none)
    return @set_series(base, series.power(factors, exponent, base))
  }

  @collect(layout)
  prove every point: Point {
    if point.layout == layout {
      (old self).value(point)
        .power(exponent)
        .equals(@numerator(point).power(exponent), @denominator.power(exponent))
    }
  } by {
    evaluation.power_has_value((old self).value(point), @numerator(point), @denominator, exponent)
  }

  base = replace(edit @collected, WholeTable()).into_terms()
  @raise_bounds(exponent, layout, known_terms: base)
  if base.size > 1 {
    @powers.push(Power(base, exponent))
  } else if base is [only] {
    raised = WholeTerm {
      monomial: only.monomial * u64(exponent),
      numerator: only.numerator.pow(exponent),
    }

    proof monomial.multiplies_without_spilling(layout, only.monomial, exponent)
    proof evaluation.of_power(layout, only.monomial, exponent)
    prove every point: Point {
      value_of(base, point).power(exponent)
        == raised.numerator * point.value_of(only.monomial).power(exponent)
    } by {
      power_of_product(only.numerator, point.value_of(only.monomial), exponent)
    }

    @collected.add_terms([raised])
  }
}

fn Factored.multiply_bounds(edit self, other: Factored, layout: Layout) {
  @bounds = @bounds.times(other.bounds, layout)
  @denominator = bounds.product(@denominator, other.denominator)
  @unit_divisor = bounds.product(@unit_divisor, other.unit_divisor)
}

fn Factored.raise_bounds(edit self, exponent: Int, layout: Layout, known_terms: [WholeTerm]?) {
  @bounds = @bounds.raised(exponent, known_terms, layout)
  @denominator = bounds.power(@denominator, exponent)
  @unit_divisor = bounds.power(@unit_divisor, exponent)
}

// If the numerator is plainly a sum of multiples of the base's powers, returns how many times it
// has each power, from 0 up.
fn Factored.series_in(self, base: [WholeTerm]) -> List<Int>? {
  proved require whole_terms.is_collected(base)
  claim if result is some(factors) {
    every point: Point { series.value(factors, base, point) == @numerator(point) }
  }

  claim every layout: Layout {
    if result is some(factors) and @is_bounded(layout) {
      is_series_within(factors, base, @bounds, layout)
    }
  }

  if not @products.is_empty() or @powers.any(power => power.base != base) { return none }

  var factors: List<Int> = if @collected_constant() is some(number) {
    [number]
  } else {
    [0, try @collected_multiple_of(base)]
  }

  for at, power in @powers {
    invariant every point: Point {
      series.value(factors, base, point)
        == value_of(@collected.terms, point) + value_of_powers(@powers[..at], point)
    }

    invariant every layout: Layout {
      if @is_bounded(layout) { is_series_within(factors, base, @bounds, layout) }
    }

    series.add(edit factors, power.factor, power.exponent, base)
  }

  factors
}

spec fn is_series_within(factors: [Int], base: [WholeTerm], bound: Bounds, layout: Layout) -> Bool {
  factors.size > 0 and every field in 0..layout.fields {
    (factors.size - 1) * degree(base, layout, field) <= bound.highest(layout, field)
  }
}

fn Factored.collected_multiple_of(self, base: [WholeTerm]) -> Int? {
  proved require whole_terms.is_collected(base)
  claim if result is some(factor) {
    every point: Point {
      value_of(@collected.terms, point) == factor * value_of(base, point)
    }
  }

  claim if result is not none {
    every layout: Layout {
      every field in 0..layout.fields {
        degree(base, layout, field) <= degree(@collected.terms, layout, field)
      }
    }
  }

  factor = @collected.numerator_of(base[0].monomial) / base[0].numerator
  is_multiple = factor != 0
    and @collected.terms.size == base.size
    and base.all(term => @collected.numerator_of(term.monomial) == i128(factor) * term.numerator)
  proof if is_multiple {
    whole_terms.of_like_numerators(@collected.terms, base, factor)
  }

  if is_multiple { factor } else { none }
}

fn Factored.set_series(edit self, base: [WholeTerm], factors: [Int]) {
  proved require whole_terms.is_collected(base) and @products.is_empty()
  claim @denominator == old @denominator
    and every point: Point { @numerator(point) == series.value(factors, base, point) }
  claim every layout: Layout {
    if is_series_within(factors, base, @bounds, layout) { @is_bounded(layout) }
  }

  @collected = WholeTable()
  @powers.clear()
  for exponent, factor in factors {
    invariant every point: Point {
      @numerator(point) == series.value(factors[..exponent], base, point)
    }

    if factor == 0 { continue }
    if exponent == 0 {
      @collected.add_terms([WholeTerm { ..one, numerator: factor }])
    } else {
      @powers.push(Power { factor, base, exponent })
    }
  }
}

fn Factored.only_power(self) -> Power? {
  if @part_count() == 1 and @collected.terms.is_empty() { @powers.first() } else { none }
}

fn Factored.part_count(self) -> Int { @powers.size + @products.size }

// Returns the numerator, if it's plainly a number.
fn Factored.constant(self) -> Int? {
  if @part_count() > 0 { return none }
  @collected_constant()
}

fn Factored.collected_constant(self) -> Int? {
  match @collected.terms {
    [] => 0
    [only] if only.monomial == monomial.constant => only.numerator
    else => none
  }
}

fn Factored.scale(edit self, above: Int, below: Int) {
  claim every point: Point {
    if succeeds {
      @numerator(point) * (old @denominator * below)
        == (old self).numerator(point) * above * @denominator
    }
  }

  claim every layout: Layout {
    if succeeds and (old self).is_bounded(layout) { @is_bounded(layout) }
  }

  if above == 0 {
    self = Factored.of_number(fraction.zero)
    return
  }

  @denominator = bounds.product(@denominator, below)
  @scale_numerator(above)
  if @part_count() == 0 { @reduce() }
}

fn Factored.scale_numerator(edit self, factor: Int) {
  claim @denominator == old @denominator and every point: Point {
    if succeeds { @numerator(point) == factor * (old self).numerator(point) }
  }

  claim every layout: Layout {
    if succeeds and (old self).is_bounded(layout) { @is_bounded(layout) }
  }

  claim @part_count() == (old self).part_count()

  if factor == 1 { return }

  @bounds = @bounds.scaled(factor)
  @collected.multiply(factor)
  proof whole_terms.of_multiple(@collected.terms, old @collected.terms, factor)
  for edit power in @powers { power.factor *= factor }
  for edit product in @products { product.factor *= factor }
  prove every point: Point {
    value_of_powers(@powers, point) == factor * value_of_powers(old @powers, point)
  } by {
    powers_scale(@powers, old @powers, factor, point)
  }

  prove every point: Point {
    value_of_products(@products, point) == factor * value_of_products(old @products, point)
  } by {
    products_scale(@products, old @products, factor, point)
  }
}

fn Factored.collect(edit self, layout: Layout) {
  proved require @is_bounded(layout)
  claim every point: Point {
    if point.layout == layout { @has_value((old self).value(point), point) }
  }

  claim @is_bounded(layout) and @powers.is_empty() and @products.is_empty()

  @multiply_out(layout)
  @reduce()
}

fn Factored.multiply_out(edit self, layout: Layout) {
  proved require @is_bounded(layout)
  claim @denominator == old @denominator and every point: Point {
    if point.layout == layout { @numerator(point) == (old self).numerator(point) }
  }

  claim @is_bounded(layout) and @powers.is_empty() and @products.is_empty()

  spec parts = @powers
  for at, power in @powers.take() {
    invariant every point: Point {
      if point.layout == layout {
        @numerator(point) + value_of_powers(parts[at..], point) == (old self).numerator(point)
      }
    }

    invariant @is_bounded(layout)

    @products.append(power.products(layout))
  }

  spec pending = @products
  for at, product in @products.take() {
    invariant every point: Point {
      if point.layout == layout {
        @numerator(point) + value_of_products(pending[at..], point) == (old self).numerator(point)
      }
    }

    invariant @is_bounded(layout)

    @collected.add_product(product.factor, product.left, product.right, layout)
  }
}

// Cancels what the denominator shares with every term, and makes the bounds exact. All the terms
// have to have been collected.
fn Factored.reduce(edit self) {
  proved require @powers.is_empty() and @products.is_empty()
  claim every point: Point { @has_value((old self).value(point), point) }
  claim every layout: Layout { @is_bounded(layout) }

  common = powers.common_divisor(@collected.terms, @denominator)
  if common > 1 {
    @denominator /= common
    @collected.divide(common)
    proof whole_terms.of_multiple(old @collected.terms, @collected.terms, common)
  }

  @bounds = Bounds.of(@collected.terms)
}

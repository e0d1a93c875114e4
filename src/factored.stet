// A polynomial over one denominator, whose larger parts aren't multiplied out until they're needed.
//
// Powers stay powers for as long as the laws of exponents allow, since expanding one is far less
// work than multiplying two that have been expanded.
//
// Each operation first checks its bounds, and declines if anything might not fit.
import ./bounds { Bounds }
import ./fraction { Fraction }
import ./monomial { Layout, Monomial }
import ./powers { Power, Product }
import ./shortcut { Declined }
import ./whole_table { WholeTable, WholeTerm, unit }

// The numerator is the sum of the collected terms, the powers and the products.
//
// The unknowns may be in other units than the line's own (see large_line.stet). Going back to those
// multiplies a term's denominator by at most `unit_divisor`.
pub type Factored {
  collected: WholeTable,
  powers: List<Power> = [],
  products: List<Product> = [],
  pub readonly denominator: Int,
  unit_divisor: Int = 1,
  limits: Bounds,
}

// More parts than this are collected, since they might take more room than their sum.
const most_parts = 16

// A product with a shorter side than this is hardly larger than its factors.
const shortest_side = 8

pub fn Factored.new(term: WholeTerm, denominator: Int) -> Factored {
  var collected = WholeTable()
  collected.add_terms([term])
  Factored { collected, denominator, limits: Bounds.of([term]) }
}

pub fn Factored.of_number(number: Fraction) -> Factored {
  Factored(WholeTerm { ..unit, numerator: number.numerator }, number.denominator)
}

// Returns `size` times a new unknown, which stands for the line's own divided by `size`.
pub fn Factored.of_unknown(first_power: Monomial, size: Int) -> Factored {
  Factored {
    ..Factored(WholeTerm { monomial: first_power, numerator: size }, 1),
    unit_divisor: size,
  }
}

// Returns the terms of the numerator, apart from those that haven't been multiplied out.
pub fn Factored.collected_terms(self) -> [WholeTerm] { @collected.terms }

// Declines if a denominator might not fit in the line's own units.
pub fn Factored.check_denominators(self) { _ = bounds.product(@denominator, @unit_divisor) }

// Returns products that add up to the numerator.
pub fn Factored.into_products(take self, layout: Layout) -> List<Product> {
  // In this order, equal lines tend to give their terms in the same order, which is quick to
  // compare.
  @powers.sort_by(power => -power.exponent)

  var found = take @products
  for power in @powers { found.append(power.products(layout)) }
  found.push(Product { factor: 1, left: [unit], right: (take @collected).into_terms() })
  found
}

pub fn Factored.negate(edit self) { @scale_numerator(-1) }

pub fn Factored.add(edit self, take other: Factored, layout: Layout) {
  if @denominator != other.denominator {
    common = @denominator.gcd(other.denominator)
    (own_rest, other_rest) = (@denominator / common, other.denominator / common)
    @denominator = bounds.product(@denominator, other_rest)
    @scale_numerator(other_rest)
    other.scale_numerator(own_rest)
  }

  // Adding the smaller to the larger makes a long sum quick however it's grouped.
  @limits = @limits.plus(other.limits)
  @unit_divisor = max(@unit_divisor, other.unit_divisor)
  if other.collected.terms.size > @collected.terms.size {
    swap(edit @collected, edit other.collected)
  }

  @collected.add_terms(other.collected.terms)
  @powers.append(take other.powers)
  @products.append(take other.products)
  if @part_count() > most_parts { @multiply_out(layout) }
}

pub fn Factored.multiply(edit self, take other: Factored, layout: Layout) {
  if @constant() is not none { swap(edit self, edit other) }
  if other.constant() is some(number) { return @scale(number, other.denominator) }

  // A^m A^n is A^(m + n).
  if (@powers.first() else other.powers.first()) is some(first)
      and @series_in(first.base) is some(own)
      and other.series_in(first.base) is some(others) {
    base = copy first.base
    @multiply_bounds(other, layout)
    return @set_series(base, series_product(own, others))
  }

  // A^n B^n is (AB)^n, which is less work if AB has no more terms than A^2.
  if @only_power() is some(a) and other.only_power() is some(b) and a.has_shape_of(b) {
    @multiply_bounds(other, layout)
    @powers = [a.times(b)]
    return
  }

  @collect(layout)
  other.collect(layout)
  @multiply_bounds(other, layout)
  left = replace(edit @collected, WholeTable()).into_terms()
  right = (take other.collected).into_terms()
  if min(left.size, right.size) < shortest_side {
    @collected.add_product(1, left, right)
  } else {
    @products.push(Product { factor: 1, left, right })
  }
}

pub fn Factored.divide(edit self, take divisor: Factored, layout: Layout) {
  divisor.collect(layout)
  number = divisor.constant() else fail Declined {}
  if number == 0 { fail Declined {} }
  @scale(divisor.denominator * number.sign(), number.abs())
}

pub fn Factored.raise(edit self, exponent: Int, layout: Layout) {
  if exponent == 0 { self = Factored(unit, 1) }
  if exponent <= 1 { return }

  // (A^m)^n is A^(mn).
  if @powers.first() is some(first) and @series_in(first.base) is some(series) {
    base = copy first.base
    @raise_bounds(exponent, [], layout)
    var raised = copy series
    for _ in 1..exponent { raised = series_product(raised, series) }
    return @set_series(base, raised)
  }

  @collect(layout)
  @raise_bounds(exponent, @collected.terms, layout)
  base = replace(edit @collected, WholeTable()).into_terms()
  if base.size > 1 {
    @powers.push(Power(base, exponent))
  } else if base is [only] {
    raised = WholeTerm {
      monomial: only.monomial * u64(exponent),
      numerator: only.numerator.pow(exponent),
    }

    @collected.add_terms([raised])
  }
}

fn Factored.multiply_bounds(edit self, other: Factored, layout: Layout) {
  @limits = @limits.times(other.limits, layout)
  @denominator = bounds.product(@denominator, other.denominator)
  @unit_divisor = bounds.product(@unit_divisor, other.unit_divisor)
}

fn Factored.raise_bounds(edit self, exponent: Int, terms: [WholeTerm], layout: Layout) {
  @limits = @limits.raised(exponent, terms, layout)
  @denominator = bounds.power(@denominator, exponent)
  @unit_divisor = bounds.power(@unit_divisor, exponent)
}

// If the numerator is plainly a sum of multiples of the base's powers, returns how many times it
// has each power, from 0 up.
fn Factored.series_in(self, base: [WholeTerm]) -> List<Int>? {
  if not @products.is_empty() or @powers.any(power => power.base != base) { return none }

  var series: List<Int> = if @collected_constant() is some(number) {
    [number]
  } else {
    [0, try @collected_multiple_of(base)]
  }

  for power in @powers {
    series.grow_to(power.exponent + 1, 0)
    series[power.exponent] += power.factor
  }

  series
}

fn Factored.collected_multiple_of(self, base: [WholeTerm]) -> Int? {
  factor = @collected.numerator_of(base[0].monomial) / base[0].numerator
  is_multiple = factor != 0
    and @collected.terms.size == base.size
    and base.all(term => @collected.numerator_of(term.monomial) == i128(factor) * term.numerator)
  if is_multiple { factor } else { none }
}

fn Factored.set_series(edit self, base: [WholeTerm], series: [Int]) {
  @collected = WholeTable()
  @powers.clear()
  for exponent, factor in series {
    if factor == 0 { continue }
    if exponent == 0 {
      @collected.add_terms([WholeTerm { ..unit, numerator: factor }])
    } else {
      @powers.push(Power { factor, base, exponent })
    }
  }
}

fn series_product(a: [Int], b: [Int]) -> List<Int> {
  var series = List.filled(a.size + b.size - 1, 0)
  for i, first in a {
    for j, second in b { series[i + j] += first * second }
  }

  series
}

fn Factored.only_power(self) -> Power? {
  if @part_count() == 1 and @collected.terms.is_empty() { @powers.first() } else { none }
}

fn Factored.part_count(self) -> Int { @powers.size + @products.size }

// Returns the numerator, if it's plainly a number.
fn Factored.constant(self) -> Int? {
  if @part_count() > 0 { return none }
  @collected_constant()
}

fn Factored.collected_constant(self) -> Int? {
  match @collected.terms {
    [] => 0
    [only] if only.monomial == monomial.constant => only.numerator
    else => none
  }
}

fn Factored.scale(edit self, above: Int, below: Int) {
  if above == 0 {
    self = Factored.of_number(fraction.zero)
    return
  }

  @denominator = bounds.product(@denominator, below)
  @scale_numerator(above)
  if @part_count() == 0 { @reduce() }
}

fn Factored.scale_numerator(edit self, factor: Int) {
  if factor == 1 { return }

  @limits = @limits.scaled(factor)
  @collected.multiply(factor)
  for edit power in @powers { power.factor *= factor }
  for edit product in @products { product.factor *= factor }
}

fn Factored.collect(edit self, layout: Layout) {
  @multiply_out(layout)
  @reduce()
}

fn Factored.multiply_out(edit self, layout: Layout) {
  for power in @powers.take() { @products.append(power.products(layout)) }
  for product in @products.take() {
    @collected.add_product(product.factor, product.left, product.right)
  }
}

// Cancels what the denominator shares with every term, and makes the bounds exact. All the terms
// have to have been collected.
fn Factored.reduce(edit self) {
  common = powers.common_divisor(@collected.terms, @denominator)
  if common > 1 {
    @denominator /= common
    @collected.divide(common)
  }

  @limits = Bounds.of(@collected.terms)
}

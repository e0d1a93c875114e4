// Expands an equation that may have many terms, as far as a sum of products.
part proofs/large_line

import parallel
import ./bands
import ./budget { Budget }
import ./equation { Equation, Operation, pop_operand }
import ./evaluation { Point, Rational }
import ./expansion { Alphabet }
import ./factored { Factored }
import ./forecast
import ./fraction { Fraction }
import ./monomial { Layout, Monomial }
import ./powers { Product }
import ./shortcut { Declined }
import ./step { Label }
import ./term_table { Term, coefficient_in }
import ./whole_terms

// The left side minus the right side is the sum of the products, over the denominator.
//
// Each field's unknown is counted in its own unit. With a unit of 2, the monomials have x/2 in
// place of x. That makes (x/2 + y/3 + 1)^20 a power of a sum of whole terms, whose numerators would
// otherwise be too large over their one denominator of 6^20.
pub type LargeLine { products: List<Product>, denominator: Int, units: List<Unit>, layout: Layout }
  claim powers.all_have_room(@products, @layout) and @units.size == @layout.fields

type Unit = Int where it >= 1

pub spec fn LargeLine.numerator(self, key: Monomial) -> Int {
  powers.numerator_in_products(@products, key)
}

// In the line's own unknowns, a term's numerator is over this.
pub spec fn LargeLine.denominator_of(self, key: Monomial) -> Int {
  @denominator * Point { layout: @layout, numbers: @units }.value_of(key)
}

// Whether this has the equation's value at every point.
pub spec fn LargeLine.expands(self, source: Equation, alphabet: Alphabet) -> Bool {
  @layout == alphabet.layout and every point: Point {
    if point.layout == @layout {
      alphabet.value(source, in_own_units(point, @units)) is some(value)
        and value.equals(powers.value_of_products(@products, point), @denominator)
    }
  }
}

// Whether `after` is `before` with every coefficient multiplied by `above / below`, which isn't
// zero.
spec fn is_multiple(after: LargeLine, before: LargeLine, above: Int, below: Int) -> Bool {
  above != 0 and below != 0 and before.units == after.units and every key: Monomial {
    after.numerator(key) * (before.denominator * below)
      == before.numerator(key) * (after.denominator * above)
  }
}

// With no more terms than this, the general code is quicker.
const few_terms = 64

// Returns none for a line with few terms, and for any that the general code might refuse.
pub fn LargeLine.of(source: Equation, alphabet: Alphabet) -> LargeLine? {
  claim if result is some(line) { line.expands(source, alphabet) }

  if has_few_terms(source) or not forecast.is_surely_within(Budget {}, source, alphabet) {
    return none
  }

  evaluate_in_any_units(source, alphabet)
}

fn evaluate_in_any_units(source: Equation, alphabet: Alphabet) -> LargeLine? {
  claim if result is some(line) { line.expands(source, alphabet) }

  ones = List<Unit>.filled(alphabet.layout.fields, 1)
  var better = copy ones
  evaluate(source, alphabet, ones, edit better) catch Declined {} {
    if better == ones { return none }

    units = copy better
    evaluate(source, alphabet, units, edit better) catch Declined {} { return none }
  }
}

// Returns the step's label if the lines are found to be equivalent. Otherwise it returns none, and
// their terms have to be compared in full.
pub fn equivalence(before: LargeLine, after: LargeLine) -> Label? {
  require before.layout == after.layout
  claim if result is some(label) {
    (label is :rearrangement) == is_multiple(after, before, 1, 1)
  }

  claim match result {
    none | some(:rearrangement) => true
    some(:sides_exchanged) => is_multiple(after, before, -1, 1)
    some(:scaling(factor)) => is_multiple(after, before, factor.numerator, factor.denominator)
      and factor != fraction.minus_one
    some(:factor_too_large) => (any factor: Rational {
      is_multiple(after, before, factor.above, factor.below)
    })
      and every factor: Fraction {
        not is_multiple(after, before, factor.numerator, factor.denominator)
      }
    some(:unexplained) => false
  }

  if before.units != after.units { return none }

  // The ratio is the same for every term, so any one can stand for them all.
  ratio = try bands.common_ratio(before.products, after.products, before.layout)
  (was, now) = (before.sample(ratio.before), after.sample(ratio.after))
  proof if ratio.before != 0 {
    samples_decide(before, after, ratio, was[0].coefficient, now[0].coefficient)
  }

  step.label(was, now)
}

fn LargeLine.sample(self, numerator: Int) -> List<Term> {
  if numerator == 0 { return [] }
  [Term { monomial: monomial.constant, coefficient: Fraction(numerator, @denominator) }]
}

// Returns the terms from the highest monomial down.
pub fn LargeLine.terms(self) -> List<Term> {
  claim term_table.is_collected(result)
  claim every key: Monomial {
    coefficient_in(result, key).equals(@numerator(key), @denominator_of(key))
  }

  var collected = bands.all_terms(@products, @layout)
  parallel.sort_by(edit collected, term => ~term.monomial)
  proof whole_terms.has_own_numerators(collected)
  var found = List<Term>()
  found.reserve(collected.size)
  for at, term in collected {
    invariant found.size == at and every done in 0..at {
      found[done].monomial == collected[done].monomial
        and found[done].coefficient.numerator != 0
        and found[done].coefficient.equals(
          collected[done].numerator,
          @denominator_of(collected[done].monomial),
        )
    }

    found.push(Term {
      monomial: term.monomial,
      coefficient: Fraction(term.numerator, @own_denominator(term.monomial)),
    })
  }

  found
}

inline fn LargeLine.own_denominator(self, key: Monomial) -> Int {
  claim result == @denominator_of(key)

  var below = @denominator
  for field, size in @units {
    invariant below
      == @denominator * Point { layout: @layout, numbers: @units }.value_of_fields(key, field)

    proof if size == 1 { power_of_one(@layout.exponent(key, field)) }
    if size > 1 { below *= size.pow(Int(@layout.exponent(key, field))) }
  }

  below
}

// Counts the terms as if none were alike.
fn has_few_terms(source: Equation) -> Bool {
  var counts = List<Int>()
  for operation in source.operations {
    count = match operation {
      :number(_) | :unknown(_) => 1
      :negate => pop_operand(edit counts)
      :power(exponent) =>
        pop_operand(edit counts).checked_pow(Int(min(exponent, few_terms))) else return false
      :add => pop_operand(edit counts) + pop_operand(edit counts)
      :multiply | :divide => pop_operand(edit counts) * pop_operand(edit counts)
    }

    if count > few_terms { return false }
    counts.push(count)
  }

  true
}

// Suggests better units as it goes, in case it has to decline.
fn evaluate(source: Equation, alphabet: Alphabet, units: [Unit], edit better: [Unit]) -> LargeLine {
  require units.size == alphabet.layout.fields
  claim if succeeds { result.expands(source, alphabet) }

  layout = alphabet.layout
  var stack = List<Factored>()
  for at in 0..source.operations.size {
    // Each part on the stack has the value of the operations that made it.
    invariant are_results_of(stack, source.operations[..at], alphabet, units)

    apply(source.operations, at, alphabet, units, edit better, edit stack)
    stack[stack.size - 1].check_denominators()
  }

  difference = pop_operand(edit stack)
  LargeLine {
    layout,
    units,
    denominator: difference.denominator,
    products: difference.into_products(layout),
  }
}

// The same point, with each unknown counted in ones.
spec fn in_own_units(point: Point, units: [Unit]) -> Point {
  opaque

  claim result.layout == point.layout
    and every field in 0..units.size { result.number(field) == units[field] * point.number(field) }

  Point {
    layout: point.layout,
    numbers: range_list(0, units.size)
      .map(field => (units.get(field) else 1) * point.number(field)),
  }
}

spec fn are_results_of(
  stack: [Factored],
  operations: [Operation],
  alphabet: Alphabet,
  units: [Unit],
) -> Bool {
  (every part in stack { part.is_bounded(alphabet.layout) }) and every point: Point {
    if point.layout == alphabet.layout {
      have_values(stack, alphabet.stack_after(operations, in_own_units(point, units)), point)
    }
  }
}

spec fn have_values(stack: [Factored], values: List<Rational>?, point: Point) -> Bool {
  values is some(each_value)
    and each_value.size == stack.size
    and every at in 0..stack.size { stack[at].has_value(each_value[at], point) }
}

inline fn apply(
  operations: [Operation],
  at: Int,
  alphabet: Alphabet,
  units: [Unit],
  edit better: [Unit],
  edit stack: List<Factored>,
) {
  require 0 <= at < operations.size
  proved require are_results_of(stack, operations[..at], alphabet, units)
  claim if succeeds {
    every part in stack { part.is_bounded(alphabet.layout) }
  }

  claim every point: Point {
    if succeeds and point.layout == alphabet.layout {
      have_values(
        stack,
        alphabet.stack_after(operations[..at + 1], in_own_units(point, units)),
        point,
      )
    }
  } by {
    own = in_own_units(point, units)
    unfold alphabet.stack_after(operations[..at + 1], own) 1
    if operations[at] is :unknown(unknown) { evaluation.of_unknown(point, alphabet.field(unknown)) }
    if alphabet.stack_after(operations[..at], own) is some(values) and values.size > 0 {
      (right, second) = (values[values.size - 1], (old stack)[values.size - 1].value(point))
      top = stack[stack.size - 1].value(point)
      if operations[at] is :power(exponent) {
        evaluation.equal_values_have_equal_powers(right, second, exponent, top)
      }

      evaluation.equal_values_have_equal_results(right, right, second, second, top)
      if values.size > 1 {
        (left, first) = (values[values.size - 2], (old stack)[values.size - 2].value(point))
        evaluation.equal_values_have_equal_results(left, right, first, second, top)
      }
    }
  }

  layout = alphabet.layout
  match operations[at] {
    :number(number) => stack.push(Factored.of_number(number))
    :unknown(unknown) => {
      field = alphabet.field(unknown)
      stack.push(Factored.of_unknown(layout.unknown(field), units[field]))
    }
    :negate => stack[stack.size - 1].negate()
    :power(exponent) => {
      edit base = stack[stack.size - 1]
      suggest_units(base, layout, edit better)
      base.raise(Int.of(exponent) else fail Declined {}, layout)
    }
    :add => {
      right = pop_operand(edit stack)
      stack[stack.size - 1].add(right, layout)
    }
    :multiply => {
      right = pop_operand(edit stack)
      stack[stack.size - 1].multiply(right, layout)
    }
    :divide => {
      right = pop_operand(edit stack)
      stack[stack.size - 1].divide(right, layout)
    }
  }
}

// A good unit for an unknown is the denominator that it has in the base of a power.
fn suggest_units(base: Factored, layout: Layout, edit better: [Unit]) {
  if base.denominator == 1 { return }

  for term in base.collected_terms() {
    for field, edit size in better {
      if term.monomial == layout.unknown(field) {
        size = max(size, Fraction(term.numerator, base.denominator).denominator)
      }
    }
  }
}

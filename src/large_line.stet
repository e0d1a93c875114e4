// Expands an equation that may have many terms, as far as a sum of products.
import parallel
import ./bands
import ./equation { Equation }
import ./expansion { Alphabet }
import ./factored { Factored }
import ./fraction { Fraction }
import ./monomial { Layout }
import ./powers { Product }
import ./shortcut { Declined }
import ./step { Label }
import ./term_table { Term }

// The left side minus the right side is the sum of the products, over the denominator.
//
// Each field's unknown is counted in its own unit. With a unit of 2, the monomials have x/2 in
// place of x. That makes (x/2 + y/3 + 1)^20 a power of a sum of whole terms, whose numerators would
// otherwise be too large over their one denominator of 6^20.
pub type LargeLine { products: List<Product>, denominator: Int, units: List<Int>, layout: Layout }
  claim powers.all_have_room(@products, @layout)

// With no more terms than this, the general code is quicker.
const few_terms = 64

// Returns none for a line with few terms, and for any that the general code might refuse.
pub fn LargeLine.of(source: Equation, alphabet: Alphabet) -> LargeLine? {
  if has_few_terms(source) { return none }
  evaluate_in_any_units(source, alphabet)
}

fn evaluate_in_any_units(source: Equation, alphabet: Alphabet) -> LargeLine? {
  ones = List.filled(alphabet.layout.fields, 1)
  var better = copy ones
  evaluate(source, alphabet, ones, edit better) catch Declined {} {
    if better == ones { return none }

    units = copy better
    evaluate(source, alphabet, units, edit better) catch Declined {} { return none }
  }
}

// Returns the step's label if the lines are found to be equivalent. Otherwise it returns none, and
// their terms have to be compared in full.
pub fn equivalence(before: LargeLine, after: LargeLine) -> Label? {
  require before.layout == after.layout

  if before.units != after.units { return none }

  // The ratio is the same for every term, so any one can stand for them all.
  ratio = try bands.common_ratio(before.products, after.products, before.layout)
  step.label(before.sample(ratio.before), after.sample(ratio.after))
}

fn LargeLine.sample(self, numerator: Int) -> List<Term> {
  if numerator == 0 { return [] }
  [Term { monomial: monomial.constant, coefficient: Fraction(numerator, @denominator) }]
}

// Returns the terms from the highest monomial down.
pub fn LargeLine.terms(self) -> List<Term> {
  var collected = bands.all_terms(@products, @layout)
  parallel.sort_by(edit collected, term => ~term.monomial)
  collected.map(term => {
    var below = @denominator
    for field, size in @units {
      if size > 1 {
        below *= size.pow(Int(@layout.exponent(term.monomial, field)))
      }
    }

    Term { monomial: term.monomial, coefficient: Fraction(term.numerator, below) }
  })
}

// Counts the terms as if none were alike.
fn has_few_terms(source: Equation) -> Bool {
  var counts = List<Int>()
  for operation in source.operations {
    count = match operation {
      :number(_) | :unknown(_) => 1
      :negate => pop(edit counts)
      :power(exponent) =>
        pop(edit counts).checked_pow(Int(min(exponent, few_terms))) else return false
      :add => pop(edit counts) + pop(edit counts)
      :multiply | :divide => pop(edit counts) * pop(edit counts)
    }

    if count > few_terms { return false }
    counts.push(count)
  }

  true
}

// Suggests better units as it goes, in case it has to decline.
fn evaluate(source: Equation, alphabet: Alphabet, units: [Int], edit better: [Int]) -> LargeLine {
  layout = alphabet.layout
  var stack = List<Factored>()
  for operation in source.operations {
    invariant every part in stack { part.is_bounded(layout) }

    match operation {
      :number(number) => stack.push(Factored.of_number(number))
      :unknown(unknown) => {
        field = alphabet.field(unknown)
        stack.push(Factored.of_unknown(layout.unknown(field), units[field]))
      }
      :negate => stack[stack.size - 1].negate()
      :power(exponent) => {
        edit base = stack[stack.size - 1]
        suggest_units(base, layout, edit better)
        base.raise(Int.of(exponent) else fail Declined {}, layout)
      }
      :add => {
        right = pop(edit stack)
        stack[stack.size - 1].add(right, layout)
      }
      :multiply => {
        right = pop(edit stack)
        stack[stack.size - 1].multiply(right, layout)
      }
      :divide => {
        right = pop(edit stack)
        stack[stack.size - 1].divide(right, layout)
      }
    }

    stack[stack.size - 1].check_denominators()
  }

  difference = pop(edit stack)
  LargeLine {
    layout,
    units,
    denominator: difference.denominator,
    products: difference.into_products(layout),
  }
}

// A good unit for an unknown is the denominator that it has in the base of a power.
fn suggest_units(base: Factored, layout: Layout, edit better: [Int]) {
  if base.denominator == 1 { return }

  for term in base.collected_terms() {
    for field, edit size in better {
      if term.monomial == layout.unknown(field) {
        size = max(size, Fraction(term.numerator, base.denominator).denominator)
      }
    }
  }
}

fn pop<T>(edit stack: List<T>) -> T {
  stack.pop() else panic("the parser gives every operation its operands")
}

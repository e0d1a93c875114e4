// Expands an equation that may have many terms, as far as a sum of products.
import ./equation { Equation }
import ./expansion { Alphabet }
import ./factored { Factored }
import ./fraction { Fraction }
import ./powers { Product }
import ./small_table { Declined }
import ./term_table { Term }
import ./whole_table { WholeTable, WholeTerm }

// The left side minus the right side is the sum of the products, over the denominator.
pub type LargeLine { pub readonly products: List<Product>, pub readonly denominator: Int }

// With no more terms than this, the general code is quicker.
const few_terms = 64

// Returns none for a line with few terms, and for any that the general code might refuse.
pub fn LargeLine.of(source: Equation, alphabet: Alphabet) -> LargeLine? {
  if has_few_terms(source) { return none }
  evaluate(source, alphabet) catch Declined {} { return none }
}

// Returns the terms from the highest monomial down.
pub fn LargeLine.terms(self) -> List<Term> {
  var collected = WholeTable()
  for product in @products {
    collected.add_product(product.factor, product.left, product.right)
  }

  var terms = collected.terms.map(term => {
    Term { monomial: term.monomial, coefficient: Fraction(term.numerator, @denominator) }
  })

  terms.sort_by(term => ~term.monomial)
  terms
}

// Counts the terms as if none were alike.
fn has_few_terms(source: Equation) -> Bool {
  var counts = List<Int>()
  for operation in source.operations {
    count = match operation {
      :number(_) | :unknown(_) => 1
      :negate => pop(edit counts)
      :power(exponent) =>
        pop(edit counts).checked_pow(Int(min(exponent, few_terms))) else return false
      :add => pop(edit counts) + pop(edit counts)
      :multiply | :divide => pop(edit counts) * pop(edit counts)
    }

    if count > few_terms { return false }
    counts.push(count)
  }

  true
}

fn evaluate(source: Equation, alphabet: Alphabet) -> LargeLine {
  layout = alphabet.layout
  var stack = List<Factored>()
  for operation in source.operations {
    match operation {
      :number(number) => stack.push(Factored.of_number(number))
      :unknown(unknown) => {
        first_power = WholeTerm { monomial: layout.unknown(alphabet.field(unknown)), numerator: 1 }
        stack.push(Factored(first_power, 1))
      }
      :negate => stack[stack.size - 1].negate()
      :power(exponent) =>
        stack[stack.size - 1].raise(Int.of(exponent) else fail Declined {}, layout)
      :add => {
        right = pop(edit stack)
        stack[stack.size - 1].add(right, layout)
      }
      :multiply => {
        right = pop(edit stack)
        stack[stack.size - 1].multiply(right, layout)
      }
      :divide => {
        right = pop(edit stack)
        stack[stack.size - 1].divide(right, layout)
      }
    }
  }

  difference = pop(edit stack)
  LargeLine { denominator: difference.denominator, products: difference.into_products(layout) }
}

fn pop<T>(edit stack: List<T>) -> T {
  stack.pop() else panic("the parser gives every operation its operands")
}

// Expands an equation into collected terms, with everything moved to the left side.
import ./equation { Equation }
import ./fraction
import ./monomial { FieldCount, Layout, Monomial }
import ./polynomial
import ./term_table { Term, TermTable }
import ./tokens { Unknown }

// Gives each unknown of a problem its field. The list is in field order, which is reverse
// alphabetical, so that comparing two monomials as numbers compares the powers of `a` first.
pub type Alphabet { unknowns: List<Unknown>, pub readonly layout: Layout }

// Returns none if there are more unknowns than a word has bits.
pub fn Alphabet.of(equations: [Equation]) -> Alphabet? {
  var seen = Set<Unknown>()
  for each_equation in equations {
    for operation in each_equation.operations {
      if operation is :unknown(unknown) { seen.add(unknown) }
    }
  }

  unknowns = seen.keys().sorted_by(unknown => (Int(unknown.letter), unknown.subscript else -1))
  fields = try FieldCount.of(max(unknowns.size, 1))
  Alphabet { unknowns: unknowns.reversed(), layout: Layout(fields) }
}

// Returns the terms of the left side minus the right side, from the highest monomial down. The
// equation has to be one of those that the alphabet was made for.
pub fn Alphabet.expand(self, source: Equation) -> List<Term> {
  var stack = List<TermTable>()
  for operation in source.operations {
    match operation {
      :number(number) => stack.push(polynomial.of_number(number))
      :unknown(unknown) => stack.push(@first_power(unknown))
      :negate => stack[stack.size - 1].negate()
      :power(exponent) => {
        base = pop(edit stack)
        stack.push(polynomial.power(@layout, base, exponent))
      }
      :add => {
        right = pop(edit stack)
        polynomial.add(edit stack[stack.size - 1], right)
      }
      :multiply => {
        (right, left) = (pop(edit stack), pop(edit stack))
        stack.push(polynomial.product(@layout, left, right))
      }
      :divide => {
        (right, left) = (pop(edit stack), pop(edit stack))
        stack.push(polynomial.quotient(@layout, left, right))
      }
    }
  }

  var terms = pop(edit stack).terms()
  terms.sort_by(term => ~term.monomial)
  terms
}

fn pop(edit stack: List<TermTable>) -> TermTable {
  stack.pop() else panic("the parser gives every operation its operands")
}

pub fn Alphabet.field(self, unknown: Unknown) -> Int {
  @unknowns.find(unknown) else panic("the alphabet has every unknown of its problem")
}

fn Alphabet.first_power(self, unknown: Unknown) -> TermTable {
  polynomial.of_term(Term { monomial: @layout.unknown(@field(unknown)), coefficient: fraction.one })
}

// Writes a monomial in the form "x^2 y".
pub fn Alphabet.name(self, powers: Monomial) -> Text {
  if powers == monomial.constant { return "constant" }

  var factors = List<Text>()
  for field, unknown in reverse @unknowns {
    exponent = @layout.exponent(powers, field)
    if exponent == 1 { factors.push("{unknown}") }
    if exponent > 1 { factors.push("{unknown}^{exponent}") }
  }

  factors.join(" ")
}

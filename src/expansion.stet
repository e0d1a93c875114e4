// Expands an equation into collected terms, with everything moved to the left side.
import ./budget { Budget }
import ./equation { Equation, Operation, pop_operand }
import ./evaluation { Point, Rational, scale }
import ./fraction
import ./monomial { FieldCount, Layout, Monomial }
import ./notation { Notation }
import ./polynomial
import ./term_table { Term, TermTable }
import ./tokens { Unknown }

// Gives each unknown of a problem its field. The list is in field order, which is reverse
// alphabetical, so that comparing two monomials as numbers compares the powers of `a` first.
pub type Alphabet { unknowns: List<Unknown>, pub readonly layout: Layout }

// Returns none if there are more unknowns than a word has bits.
pub fn Alphabet.of(equations: [Equation]) -> Alphabet? {
  var seen = Set<Unknown>()
  for each_equation in equations {
    for operation in each_equation.operations {
      if operation is :unknown(unknown) { seen.add(unknown) }
    }
  }

  unknowns = seen.keys().sorted_by(unknown => (Int(unknown.letter), unknown.subscript else -1))
  fields = try FieldCount.of(max(unknowns.size, 1))
  Alphabet { unknowns: unknowns.reversed(), layout: Layout(fields) }
}

// Whether the terms are collected, and have the equation's value at every point.
pub spec fn Alphabet.are_terms_of(self, terms: [Term], source: Equation) -> Bool {
  term_table.is_collected(terms) and every point: Point {
    if point.layout == @layout {
      @value(source, point) is some(value)
        and value.equals(term_table.value_of(terms, point), scale())
    }
  }
}

// The left side minus the right side at a point, or none if it divides by zero there.
pub spec fn Alphabet.value(self, source: Equation, point: Point) -> Rational? {
  (try @stack_after(source.operations, point)).last()
}

pub spec fn Alphabet.stack_after(self, operations: [Operation], point: Point) -> List<Rational>? {
  opaque
  last = operations.last() else return []
  @run(last, try @stack_after(operations[..operations.size - 1], point), point)
}

pub spec fn Alphabet.run(
  self,
  operation: Operation,
  stack: [Rational],
  point: Point,
) -> List<Rational>? {
  size = stack.size
  match operation {
    :number(number) => stack + [Rational { above: number.numerator, below: number.denominator }]
    :unknown(unknown) =>
      stack + [Rational { above: point.number(try @unknowns.find(unknown)), below: 1 }]
    :negate if size >= 1 => stack[..size - 1] + [stack[size - 1].negated()]
    :power(exponent) if size >= 1 => stack[..size - 1] + [stack[size - 1].power(exponent)]
    :add if size >= 2 => stack[..size - 2] + [stack[size - 2].plus(stack[size - 1])]
    :multiply if size >= 2 => stack[..size - 2] + [stack[size - 2].times(stack[size - 1])]
    :divide if size >= 2 and stack[size - 1].above != 0 =>
      stack[..size - 2] + [stack[size - 2].times(stack[size - 1].inverse())]
    else => none
  }
}

spec fn have_values(stack: [TermTable], values: List<Rational>?, point: Point) -> Bool {
  values is some(each_value)
    and each_value.size == stack.size
    and every at in 0..stack.size { each_value[at].equals(stack[at].value(point), scale()) }
}

// Returns the terms of the left side minus the right side, from the highest monomial down. The
// equation has to be one of those that the alphabet was made for.
pub fn Alphabet.expand(self, source: Equation, limits: Budget = Budget {}) -> List<Term> {
  claim if succeeds { @are_terms_of(result, source) }
  claim if succeeds { result.size <= limits.to_hold }

  var stack = List<TermTable>(), budget = limits
  for at in 0..source.operations.size {
    invariant every point: Point {
      if point.layout == @layout {
        have_values(stack, @stack_after(source.operations[..at], point), point)
      }
    }

    // Every term on the stack has been taken out of the budget.
    invariant budget.to_hold + stack.sum(part => part.size) == limits.to_hold
    invariant stack.is_empty() or budget.to_hold >= 0

    budget.release(stack.last_items(source.operations[at].operand_count()).sum(part => part.size))
    @apply(source.operations, at, edit stack, edit budget)
    budget.hold(stack[stack.size - 1].size)
  }

  var terms = pop_operand(edit stack).terms()
  terms.sort_by(term => ~term.monomial)
  terms
}

inline fn Alphabet.apply(
  self,
  operations: [Operation],
  at: Int,
  edit stack: List<TermTable>,
  edit budget: Budget,
) {
  require 0 <= at < operations.size
  proved require every point: Point {
    if point.layout == @layout {
      have_values(stack, @stack_after(operations[..at], point), point)
    }
  }

  claim every point: Point {
    if succeeds and point.layout == @layout {
      have_values(stack, @stack_after(operations[..at + 1], point), point)
    }
  } by {
    if @stack_after(operations[..at], point) is some(values) and values.size > 0 {
      (right, second) = (values[values.size - 1], (old stack)[values.size - 1].value(point))
      top = stack[stack.size - 1].value(point)
      if operations[at] is :power(exponent) {
        evaluation.scaled_power_has_value(right, second, exponent, top)
      }

      if values.size > 1 {
        (left, first) = (values[values.size - 2], (old stack)[values.size - 2].value(point))
        evaluation.scaled_results_have_values(left, right, first, second, top)
      }
    }
  }

  match operations[at] {
    :number(number) => stack.push(polynomial.of_number(number))
    :unknown(unknown) => stack.push(@first_power(unknown))
    :negate => {
      budget.make(stack[stack.size - 1].size)
      stack[stack.size - 1].negate()
    }
    :power(exponent) => {
      base = pop_operand(edit stack)
      stack.push(polynomial.power(@layout, base, exponent, edit budget))
    }
    :add => {
      right = pop_operand(edit stack)
      budget.make(min(stack[stack.size - 1].size, right.size))
      polynomial.add(edit stack[stack.size - 1], right)
    }
    :multiply => {
      (right, left) = (pop_operand(edit stack), pop_operand(edit stack))
      stack.push(polynomial.product(@layout, left, right, edit budget))
    }
    :divide => {
      (right, left) = (pop_operand(edit stack), pop_operand(edit stack))
      stack.push(polynomial.quotient(@layout, left, right, edit budget))
    }
  }
}

pub fn Alphabet.field(self, unknown: Unknown) -> Int {
  @unknowns.find(unknown) else panic("the alphabet has every unknown of its problem")
}

fn Alphabet.first_power(self, unknown: Unknown) -> TermTable {
  claim every point: Point {
    if succeeds and point.layout == @layout {
      @unknowns.find(unknown) is some(field)
        and result.value(point) == point.number(field) * scale()
    }
  } by {
    evaluation.of_unknown(point, @field(unknown))
  }

  polynomial.of_term(Term { monomial: @layout.unknown(@field(unknown)), coefficient: fraction.one })
}

// Writes collected terms in the form "-1/2 x^2 y + x - 1".
pub fn Alphabet.written(self, terms: [Term], notation: Notation) -> Text {
  var text = ""
  for at, term in terms {
    is_negative = term.coefficient.numerator < 0
    if at > 0 {
      text += if is_negative { " - " } else { " + " }
    } else if is_negative {
      text += "-"
    }

    amount = if is_negative { term.coefficient.negated() } else { term.coefficient }
    text += if term.monomial == monomial.constant {
      notation.written(amount)
    } else if amount == fraction.one {
      @name(term.monomial)
    } else {
      "{notation.written(amount)} {@name(term.monomial)}"
    }
  }

  text
}

// Writes a monomial in the form "x^2 y".
pub fn Alphabet.name(self, powers: Monomial) -> Text {
  if powers == monomial.constant { return "constant" }

  var factors = List<Text>()
  for field, unknown in reverse @unknowns {
    exponent = @layout.exponent(powers, field)
    if exponent == 1 { factors.push("{unknown}") }
    if exponent > 1 { factors.push("{unknown}^{exponent}") }
  }

  factors.join(" ")
}

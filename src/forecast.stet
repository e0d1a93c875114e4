// Works out the most terms that the general code could make and hold for a line, without expanding
// it. Nothing is assumed to cancel.
import ./budget { Budget }
import ./equation { Equation, pop_operand }
import ./expansion { Alphabet }
import ./shortcut { Declined }

// A polynomial has at most this many terms. `unknowns` has a bit for each field that they may use,
// and the sum of each one's exponents is from `lowest` to `highest`.
type Outline { terms: Int, unknowns: u64, lowest: Int, highest: Int }

const number = Outline { terms: 1, unknowns: 0, lowest: 0, highest: 0 }

// If this is true, the general code won't find too many terms. If it's false, it may not either.
pub fn is_surely_within(limits: Budget, source: Equation, alphabet: Alphabet) -> Bool {
  spend(limits, source, alphabet) catch _ { return false }
  true
}

// Follows `Alphabet.expand`, with an outline in place of each table.
fn spend(limits: Budget, source: Equation, alphabet: Alphabet) {
  var stack = List<Outline>(), budget = limits
  for operation in source.operations {
    budget.release(stack.last_items(operation.operand_count()).sum(part => part.terms))
    made = match operation {
      :number(_) => number
      :unknown(unknown) => Outline {
        terms: 1,
        unknowns: u64(1) << alphabet.field(unknown),
        lowest: 1,
        highest: 1,
      }
      :negate => product(pop_operand(edit stack), number, edit budget)
      :power(exponent) =>
        power(pop_operand(edit stack), Int.of(exponent) else fail Declined {}, edit budget)
      :add => sum(pop_operand(edit stack), pop_operand(edit stack), edit budget)
      :multiply => product(pop_operand(edit stack), pop_operand(edit stack), edit budget)
      :divide => {
        _ = pop_operand(edit stack)
        product(pop_operand(edit stack), number, edit budget)
      }
    }

    budget.hold(made.terms)
    stack.push(made)
  }
}

fn sum(a: Outline, b: Outline, edit budget: Budget) -> Outline {
  budget.make(min(a.terms, b.terms))
  collected(Outline {
    terms: a.terms + b.terms,
    unknowns: a.unknowns | b.unknowns,
    lowest: min(a.lowest, b.lowest),
    highest: max(a.highest, b.highest),
  })
}

fn product(a: Outline, b: Outline, edit budget: Budget) -> Outline {
  budget.make(a.terms * b.terms)
  highest = a.highest.checked_add(b.highest) else fail Declined {}
  collected(Outline {
    terms: a.terms * b.terms,
    unknowns: a.unknowns | b.unknowns,
    lowest: a.lowest + b.lowest,
    highest,
  })
}

fn power(base: Outline, exponent: Int, edit budget: Budget) -> Outline {
  if exponent == 0 { return number }

  budget.make(base.terms)
  if base.terms == 1 {
    highest = base.highest.checked_mul(exponent) else fail Declined {}
    return Outline { ..base, lowest: base.lowest * exponent, highest }
  }

  // Each term of a power comes from a choice of the base's terms, in no order and with repeats.
  var raised = base
  for taken in 2..=exponent {
    raised = product(raised, base, edit budget)
    if count_monomials(base.terms - 1, taken) is some(choices) {
      raised.terms = min(raised.terms, choices)
    }
  }

  raised
}

// There can't be more terms than monomials for them to have.
fn collected(outline: Outline) -> Outline {
  unknowns = outline.unknowns.count_ones()
  up_to_highest = count_monomials(unknowns, outline.highest) else return outline
  below_lowest = count_monomials(unknowns, outline.lowest - 1) else return outline
  Outline { ..outline, terms: min(outline.terms, up_to_highest - below_lowest) }
}

// Counts those of this degree or less. Returns none if there are too many to count.
fn count_monomials(unknowns: Int, degree: Int) -> Int? {
  if degree < 0 { return 0 }

  var count = 1
  for taken in 1..=min(unknowns, degree) {
    count = (try count.checked_mul(try max(unknowns, degree).checked_add(taken))) / taken
  }

  count
}

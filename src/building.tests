// Builds the values that the tests of several modules start from.
import ./equation { Equation }
import ./expansion { Alphabet }
import ./monomial { Monomial }
import ./whole_terms { WholeTerm }

pub fn alphabet_of(equations: [Equation]) -> Alphabet {
  Alphabet.of(equations) else panic("these tests use few unknowns")
}

// Pairs each monomial with its numerator, and leaves out the zeros.
pub fn terms_of(keys: [Monomial], numerators: [Int]) -> List<WholeTerm> {
  require keys.size == numerators.size

  List
    .filled_by(keys.size, at => WholeTerm { monomial: keys[at], numerator: numerators[at] })
    .filter(term => term.numerator != 0)
}

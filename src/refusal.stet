// Why the general code can't expand a line, or finish a try at dividing one.

pub type Refusal =
  | exponent_too_large
  | fraction_too_large
  | too_many_terms
  | division_by_zero
  | division_by_unknown

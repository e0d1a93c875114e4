// Why the halves of a sum, and their powers, stay within the whole's exponents and add up to it.
part of powers

proof fn has_room_to_go_on(
  raised: [WholeTerm],
  sum: [WholeTerm],
  done: Int,
  highest: Int,
  layout: Layout,
) {
  require is_power_of(raised, sum, done, layout),
    done < highest,
    has_room_for_power(sum, highest, layout)
  claim have_room(raised, sum, layout)
}

proof fn halves_stay_within(
  left: [WholeTerm],
  right: [WholeTerm],
  first: [WholeTerm],
  second: [WholeTerm],
  sum: [WholeTerm],
  taken: Int,
  exponent: Int,
  layout: Layout,
) {
  require are_halves(first, second, sum, layout), 0 <= taken <= exponent
  require is_power_of(left, first, taken, layout),
    is_power_of(right, second, exponent - taken, layout)
  claim every field in 0..layout.fields {
    degree(left, layout, field) + degree(right, layout, field)
      <= exponent * degree(sum, layout, field)
  }
}

proof fn halves_make_power(
  first: [WholeTerm],
  second: [WholeTerm],
  sum: [WholeTerm],
  exponent: Int,
  layout: Layout,
) {
  require are_halves(first, second, sum, layout), exponent >= 0
  claim every point: Point {
    binomial.first_terms(value_of(first, point), value_of(second, point), exponent, exponent + 1)
      == value_of(sum, point).power(exponent)
  } by {
    binomial.theorem(value_of(first, point), value_of(second, point), exponent)
  }
}

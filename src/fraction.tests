// The schoolbook way: work in 128 bits, reduce by Euclid's algorithm, and then see if it fits.
fn plain_reduced(numerator: i128, denominator: i128) -> Fraction? {
  var a = numerator.abs(), b = denominator
  while b != 0 { (a, b) = (b, a % b) }

  if numerator.abs() / a > Int.max_value() or denominator / a > Int.max_value() { return none }
  Fraction { numerator: Int(numerator / a), denominator: Int(denominator / a) }
}

fn expect_schoolbook_answers(a: Fraction, b: Fraction) {
  below = i128(a.denominator) * b.denominator
  above = i128(a.numerator) * b.denominator + i128(b.numerator) * a.denominator
  expect a.plus(b) == plain_reduced(above, below)
  expect a.times(b) == plain_reduced(i128(a.numerator) * b.numerator, below)
}

test "sums and products are in lowest terms, and are refused only if they don't fit" (
  a: (Numerator, Denominator),
  b: (Numerator, Denominator),
) {
  expect Fraction(a.0, a.1) == plain_reduced(a.0, a.1)
  expect_schoolbook_answers(Fraction(a.0, a.1), Fraction(b.0, b.1))
}

test "every pair of small and extreme fractions" {
  parts = [1, 2, 3, 4, 6, 1 << 31, 1 << 32, 1 << 62, max_part - 1, max_part]
  var fractions: List<Fraction> = [zero]
  for above in parts {
    for below in parts {
      fractions.extend([Fraction(above, below), Fraction(-above, below)])
    }
  }

  for a in fractions {
    for b in fractions { expect_schoolbook_answers(a, b) }
  }
}

expect Fraction(-2, 3).inverse() == Fraction(-3, 2)
expect zero.inverse() is none
expect "{Fraction(-6, 4)} {Fraction(6, 3)} {Fraction(0, 5)}" == "-3/2 2 0"

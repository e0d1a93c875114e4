// Why one pair of numerators decides the label of a step between large lines.
part of large_line

proof fn samples_decide(
  before: LargeLine,
  after: LargeLine,
  ratio: bands.Ratio,
  was: Fraction,
  now: Fraction,
) {
  require before.units == after.units, before.denominator > 0, after.denominator > 0
  require ratio.before != 0, ratio.is_common_to(before.products, after.products)
  require was.equals(ratio.before, before.denominator), now.equals(ratio.after, after.denominator)
  claim any factor: Rational { is_multiple(after, before, factor.above, factor.below) }
  claim every factor: Fraction {
    is_multiple(after, before, factor.numerator, factor.denominator)
      == fraction.is_product(now, was, factor)
  } by {
    ratio_decides(before, after, ratio, Rational {
      above: factor.numerator,
      below: factor.denominator,
    })
  }

  claim is_multiple(after, before, 1, 1) == (was == now) by {
    if now.equals(ratio.before, before.denominator) {
      fraction.equal_values_are_equal(was, now, ratio.before, before.denominator)
    }
  }

  ratio_decides(before, after, ratio, Rational {
    above: ratio.after * before.denominator,
    below: ratio.before * after.denominator,
  })
}

proof fn ratio_decides(before: LargeLine, after: LargeLine, ratio: bands.Ratio, factor: Rational) {
  spec (above, below) = (after.denominator * factor.above, before.denominator * factor.below)

  require before.units == after.units,
    before.denominator > 0,
    after.denominator > 0,
    factor.below != 0
  require ratio.before != 0, ratio.is_common_to(before.products, after.products)

  claim is_multiple(after, before, factor.above, factor.below)
    == (ratio.after * below == ratio.before * above)
}

proof fn power_of_one(exponent: Int) {
  decreases exponent
  claim Int(1).power(exponent) == 1

  if exponent > 0 { power_of_one(exponent - 1) }
}

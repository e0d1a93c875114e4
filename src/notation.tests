import ./fraction { Denominator, Numerator }
import ./tokens { Tokens }

fn in_sixtieths(above: Numerator, below: Denominator) -> Text {
  Notation.sexagesimals.written(Fraction(above, below))
}

expect Notation.fractions.written(Fraction(-15, 2)) == "-15/2"

test "places have no leading zeros, and whole numbers have no places" {
  expect [(1, 3), (-15, 2), (-1, 12), (7501, 100), (3599, 3600), (0, 1), (-3600, 1)].map(
    ((above, below)) => in_sixtieths(above, below)
  ) == ["0;20", "-7;30", "-0;5", "75;0,36", "0;59,59", "0", "-3600"]
}

test "a number whose places would never end stays a fraction" {
  (above, below) = each((1, 7), (-15, 14), (1, 7 << 60), (1, fraction.max_part))
  expect in_sixtieths(above, below) == "{above}/{below}"
}

test "every denominator whose places end is written in full, and reads back" (above: Numerator) {
  for twos in 0..=62 {
    for threes in 0..=39 {
      for fives in [0, 1, 2, 13, 27] {
        (some(a), some(b)) = (Int(3).checked_pow(threes), Int(5).checked_pow(fives)) else continue
        below = (a.checked_mul(b) else continue).checked_mul(1 << twos) else continue
        text = in_sixtieths(above.abs(), below)
        var reader = Tokens(text)
        expect reader.next() == :number(Fraction(above.abs(), below)) and reader.next() == :end
        expect not text.ends_with(",0") and not text.ends_with(";0")
      }
    }
  }
}

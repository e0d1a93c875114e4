// How a problem's report writes numbers that aren't whole.
import ./fraction { Fraction }
import ./sexagesimal { Sexagesimal }

pub type Notation = fractions | sexagesimals

// Nothing is rounded, so a number whose places would never end is a fraction in either notation.
pub fn Notation.written(self, number: Fraction) -> Text {
  if self is :sexagesimals and Sexagesimal.of(number) is some(amount) {
    return if number.numerator < 0 { "-{amount}" } else { "{amount}" }
  }

  "{number}"
}

// How a problem's report writes numbers that aren't whole.
import ./fraction { Fraction }
import ./sexagesimal { Sexagesimal }

pub type Notation = fractions | sexagesimals

pub inline fn Notation.write(self, number: Fraction, edit text: List<u8>) {
  match self {
    :fractions => number.write(edit text)
    :sexagesimals => write_in_sixtieths(number, edit text)
  }
}

pub fn Notation.written(self, number: Fraction) -> Text {
  var text = List<u8>()
  @write(number, edit text)
  text.into_text() else panic("a number is written in ASCII")
}

// Nothing is rounded, so a number whose places would never end is still a fraction.
fn write_in_sixtieths(number: Fraction, edit text: List<u8>) {
  amount = Sexagesimal.of(number) else return number.write(edit text)
  if number.numerator < 0 { text.push('-') }
  amount.write(edit text)
}

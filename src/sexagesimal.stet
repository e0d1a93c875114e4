// Numbers in sixtieths, such as 75;0,36, which is 75 + 0/60 + 36/3600.
import ./fraction { Denominator, Fraction }

pub type Place = Int where 0 <= it < 60

// It has no sign, as a number in a transcript has none.
pub data Sexagesimal { whole: Int where it >= 0, places: List<Place> }

// How many of its last place a number comes to.
spec fn units(whole: Int, places: [Place]) -> Int {
  last = places.last() else return whole
  60 * units(whole, places[..places.size - 1]) + last
}

// Whether it equals `above / below`.
pub spec fn Sexagesimal.equals(self, above: Int, below: Int) -> Bool {
  units(@whole, @places) * below == above * Int(60).power(@places.size)
}

// Returns none only if the value doesn't fit. Working from the last place up, no part has a larger
// denominator than the value has.
pub fn Sexagesimal.value(self) -> Fraction? {
  claim if result is some(number) { @equals(number.numerator, number.denominator) }

  var part = fraction.zero
  for at, place in reverse @places {
    invariant units(@whole, @places) * part.denominator
      == (units(@whole, @places[..at]) * part.denominator + part.numerator)
        * Int(60).power(@places.size - at)

    part = try with_place_before(place, part)
  }

  part.plus(fraction.whole(@whole))
}

// Returns (place + part)/60. The part is in lowest terms, so only a divisor of 60 can cancel.
fn with_place_before(place: Place, part: Fraction) -> Fraction? {
  claim if result is some(number) {
    number.equals(place * part.denominator + part.numerator, 60 * part.denominator)
  }

  above = i128(place) * part.denominator + part.numerator
  common = Int(above % 60).gcd(60)

  // Dividing leaves no remainder.
  prove above == above / common * common by {
    prove above / common == above % 60 / common + above / 60 * (60 / common)
  }

  below = try Denominator.of(i128(part.denominator) * (60 / common))
  Fraction(Int(above / common), below)
}

// Leaves out the number's sign. Returns none if its places would never end, as those of 1/7.
pub fn Sexagesimal.of(number: Fraction) -> Sexagesimal? {
  claim if result is some(found) { found.equals(number.numerator.abs(), number.denominator) }
  claim if result is some(found) { found.places.last() != 0 }
  claim if number.denominator == 1 { result is some(found) and found.places.is_empty() }

  amount = number.numerator.abs()
  var places = List<Place>(), rest = amount % number.denominator, below = number.denominator

  // What's left to write is rest/below of the latest place. Each place uses up some of `below`.
  while rest != 0 {
    invariant 0 <= rest < below and (rest != 0 or places.last() != 0)
    invariant (units(amount / number.denominator, places) * below + rest) * number.denominator
      == amount * below * Int(60).power(places.size)

    common = below.gcd(60)
    if common == 1 { return none }

    below /= common
    above = i128(rest) * (60 / common)
    places.push(Int(above / below))
    rest = Int(above % below)
  }

  Sexagesimal { whole: amount / number.denominator, places }
}

pub fn Sexagesimal.write(self, edit text: List<u8>) {
  text.extend_number(@whole, 10)
  for at, place in @places {
    text.push(if at == 0 { ';' } else { ',' })
    text.extend_number(place, 10)
  }
}

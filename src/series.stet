// A sum of multiples of one base's powers, as a list of how many times it has each, from 0 up.
import ./evaluation { Point }
import ./whole_terms { WholeTerm, value_of }

pub spec fn value(series: [Int], base: [WholeTerm], point: Point) -> Int {
  last = series.last() else return 0
  value(series[..series.size - 1], base, point)
    + last * value_of(base, point).power(series.size - 1)
}

pub fn add(edit series: List<Int>, factor: Int, exponent: Int, base: [WholeTerm]) {
  claim series.size == max(old series.size, exponent + 1)
  claim every point: Point {
    value(series, base, point)
      == value(old series, base, point) + factor * value_of(base, point).power(exponent)
  }

  series.grow_to(exponent + 1, 0)
  proof zeros_add_nothing(series, old series, base)
  proof one_factor_grows(series, factor, exponent, base)
  series[exponent] += factor
}

pub fn product(a: [Int], b: [Int], base: [WholeTerm]) -> List<Int> {
  claim result.size == a.size + b.size - 1
  claim every point: Point {
    value(result, base, point) == value(a, base, point) * value(b, base, point)
  }

  var series = List.filled(a.size + b.size - 1, 0)
  proof zeros_add_nothing(series, [], base)
  for i, first in a {
    // Each earlier factor of `a` has been multiplied by all of `b`.
    invariant every point: Point {
      value(series, base, point) == value(a[..i], base, point) * value(b, base, point)
    }

    for j, second in b {
      invariant every point: Point {
        value(series, base, point)
          == value(a[..i], base, point) * value(b, base, point)
            + first * value_of(base, point).power(i) * value(b[..j], base, point)
      }

      prove every point: Point {
        value_of(base, point).power(i + j)
          == value_of(base, point).power(i) * value_of(base, point).power(j)
      }

      add(edit series, first * second, i + j, base)
    }
  }

  series
}

pub fn power(series: [Int], exponent: Int, base: [WholeTerm]) -> List<Int> {
  require exponent >= 1
  claim result.size - 1 == exponent * (series.size - 1)
  claim every point: Point {
    value(result, base, point) == value(series, base, point).power(exponent)
  }

  var raised = copy series
  for done in 1..exponent {
    invariant raised.size - 1 == done * (series.size - 1)

    raised = product(raised, series, base)
  }

  raised
}

proof fn zeros_add_nothing(longer: [Int], series: [Int], base: [WholeTerm]) {
  require series.is_prefix_of(longer), every at in series.size..longer.size { longer[at] == 0 }
  decreases longer.size
  claim every point: Point { value(longer, base, point) == value(series, base, point) }

  if longer.size > series.size { zeros_add_nothing(longer[..longer.size - 1], series, base) }
}

proof fn one_factor_grows(series: [Int], factor: Int, exponent: Int, base: [WholeTerm]) {
  decreases series.size
  claim every point: Point {
    if 0 <= exponent < series.size {
      value(series.with_item_at(exponent, series[exponent] + factor), base, point)
        == value(series, base, point) + factor * value_of(base, point).power(exponent)
    }
  }

  if 0 <= exponent < series.size - 1 {
    one_factor_grows(series[..series.size - 1], factor, exponent, base)
  }
}

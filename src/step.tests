import ./building { alphabet_of }
import ./equation

fn expand_both(first: Str, second: Str) -> (List<Term>, List<Term>) {
  equations = [equation.parse(first), equation.parse(second)]
  alphabet = alphabet_of(equations)
  (alphabet.expand(equations[0]), alphabet.expand(equations[1]))
}

fn label_of(first: Str, second: Str) -> Label {
  (before, after) = expand_both(first, second)
  label(before, after)
}

test "restoring, balancing and completing the square are rearrangements" {
  expect label_of("x^2 = 40x - 4x^2", "5x^2 = 40x") == :rearrangement
  expect label_of("50 + x^2 = 29 + 10x", "21 + x^2 = 10x") == :rearrangement
  expect label_of("x^2 + 10x = 39", "(x + 5)^2 = 64") == :rearrangement
  expect label_of("x = 3", "3 = x") == :sides_exchanged
}

test "a scaling has its factor" {
  expect label_of("2x^2 + 10x = 48", "x^2 + 5x = 24") == :scaling(Fraction(1, 2))
  expect label_of("x/3 = y/4", "3y = 4x") == :scaling(fraction.whole(-12))
}

test "a factor can be neither zero nor an unknown" {
  expect label_of("x = 3", "0x = 0") == :unexplained
  expect label_of("0 = 0", "x = 3") == :unexplained
  expect label_of("x^2 = 5x", "x = 5") == :unexplained
  expect label_of("0 = 0", "x = x") == :rearrangement
}

test "nearly is not exactly" {
  expect label_of("x = 1/3", "x = 0.333333333333333333") == :unexplained
  expect label_of("x + y = 1", "2x + 2y = 3") == :unexplained
  expect label_of("x + y = 1", "x + z = 1") == :unexplained
  expect label_of("x = 2^62", "4x = 1") == :unexplained
}

test "a factor that's too large is reported, unless another term rules it out" {
  expect label_of("x/2^62 = 1/2^62", "4x = 4") == :factor_too_large
  expect label_of("x/2^62 = 1", "4x = 4") == :unexplained

  // No term's ratio fits here, but they differ, so there's no factor to be too large.
  expect label_of("x/2^62 + y/2^62 = 0", "4x + 8y = 0") == :unexplained
}

type Small = Int where -3 <= it <= 3

fn quadratic(coefficients: [Small; 3]) -> Text {
  "{coefficients[0]}x^2 + {coefficients[1]}x + {coefficients[2]} = 0"
}

test "two lines are equivalent just when their cross products agree" (
  a: [Small; 3],
  b: [Small; 3],
) {
  is_equivalent = [0, 1, 2].all(i => (a[i] == 0) == (b[i] == 0))
    and [(0, 1), (0, 2), (1, 2)].all(((i, j)) => a[i] * b[j] == a[j] * b[i])
  expect (label_of(quadratic(a), quadratic(b)) != :unexplained) == is_equivalent
}

test "every scaling is recognized" (a: [Small; 3], above: Small, below: Small) {
  if above == 0 or below == 0 { return }
  found = label_of(quadratic(a), "{above}/{below}({quadratic(a).trim_suffix(" = 0")}) = 0")
  expect found
    == if above == below or a == [0, 0, 0] {
      :rearrangement
    } else if above == -below {
      :sides_exchanged
    } else {
      :scaling(Fraction(above * below.sign(), below.abs()))
    }
}

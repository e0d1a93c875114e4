import ./building { alphabet_of }
import ./random_text

// Returns the least number that passes, or `most` if no smaller one does.
fn least(most: Int, passes: fn(Int) -> Bool) -> Int {
  var low = -1, high = most
  while high - low > 1 {
    middle = (low + high) / 2
    if passes(middle) { high = middle } else { low = middle }
  }

  high
}

type Kind = everyday | extreme | powers

test "the least budget that the forecast allows is enough for the general code" (
  kind: Kind,
  _: random_text.Round,
) {
  line = List
    .filled_by(2, _ => match kind {
      :everyday => random_text.readable_formula(random_text.everyday, 2)
      :extreme => random_text.readable_formula(random_text.extreme, 1)
      :powers => random_text.powers_of_sums(false)
    })
    .join(" = ")

  trace(line)
  source = equation.parse(line)
  alphabet = alphabet_of([source])
  tightest = Budget {
    to_make: least(
      budget.most_made,
      to_make => is_surely_within(Budget { to_make }, source, alphabet),
    ),
    to_hold: least(
      budget.most_held,
      to_hold => is_surely_within(Budget { to_hold }, source, alphabet),
    ),
  }

  if is_surely_within(tightest, source, alphabet) {
    var is_enough = true
    _ = alphabet.expand(source, tightest) catch refusal {
      is_enough = refusal is not :too_many_terms
    }

    expect is_enough
  }
}

fn is_within_limits(line: Str) -> Bool {
  source = equation.parse(line.replace("A", "(a + b + c + d + e + f + g + h + i + j)"))
  is_surely_within(Budget {}, source, alphabet_of([source]))
}

test "the forecast is close enough to leave the usual large lines to their shortcut" {
  expect is_within_limits(
    each(
      "A^15 = A^14 A/3",
      "(1 + x + y + z + t)^14 ((1 + x - y + z + t^2)^12 + 1) = 0",
      "(a + b + c + d + e + f)^9 ((a + b + c - d - e - f)^8 + a) = 0",
      "{"(x + 1)".repeat(40)} = (x^1000 + y z)^40",
    )
  )
}

test "the forecast gives up on too many terms, and on degrees that it can't count" {
  expect not is_within_limits(
    each(
      "A^12 A^12 = 1",
      "(A^5)^6 = 1",
      "A^17 = 1",
      "(x + 1)^9223372036854775807 = 0",
      "x^9223372036854775807 x = 0",
      "(x x)^9223372036854775807 = 0",
      "x^18446744073709551615 = 0",
    )
  )
}

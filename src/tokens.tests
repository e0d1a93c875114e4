fn all_tokens(line: Str) -> List<Token> {
  var tokens = Tokens(line), found = List<Token>()
  loop {
    token = tokens.next()
    if token is :end { return found }
    found.push(token)
  }
}

fn complaint(line: Str) -> Text {
  _ = all_tokens(line) catch e { return "{e.column}: {e.reason}" }
  "none"
}

test "each letter is an unknown of its own" {
  expect all_tokens("12xش_1^ 2 = 0") == [
    :number(fraction.whole(12)),
    :unknown(Unknown { letter: 'x' }),
    :unknown(Unknown { letter: 'ش', subscript: 1 }),
    :power(2),
    :equals,
    :number(fraction.zero),
  ]
}

test "typeset signs mean the same as typed ones" {
  expect all_tokens("x₁₀²³\u{a0}− – × · ⋅ ÷") == all_tokens("x_10^23 - - * * * /")
}

test "decimals are exact" {
  expect all_tokens("0.1 2.500000000000000000000000 10.0")
    == [:number(Fraction(1, 10)), :number(Fraction(5, 2)), :number(fraction.whole(10))]
}

test "what's too large to hold is reported" {
  expect complaint("9223372036854775807 x^18446744073709551615") == "none"
  expect complaint("9223372036854775808") == "1: this number has too many digits to hold"
  expect complaint("0.0000000000000000001") == "1: this number has too many digits to hold"
  expect complaint("x^18446744073709551616") == "2: this exponent is too large to hold"
  expect complaint("x_9223372036854775808") == "1: this subscript is too large to hold"
}

test "other notation is refused, and not guessed at" {
  expect complaint(each("2 sqrt(10)", "2 Sqrt 10", "2 √10", "2 roots"))
    == "3: roots can't be expanded into terms"
  expect complaint(each("x^-1", "x^n", "x^0.5", "x^(1/2)", "x^"))
    == "2: expected a whole number after ^"
  expect complaint("x_a") == "1: expected a whole number after _"
  expect complaint("39.") == "1: expected a digit after the decimal point"
  expect complaint("ش = 1;30") == "6: unexpected character ';'"
  expect complaint("xⁿ") == "2: unexpected character U+207F"
  expect complaint("٣") == "1: unexpected character U+0663"
  expect complaint("\u{1b}") == "1: unexpected character U+001B"
}

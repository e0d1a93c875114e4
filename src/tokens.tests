fn all_tokens(line: Str) -> List<Token> {
  var tokens = Tokens(line), found = List<Token>()
  loop {
    token = tokens.next()
    if token is :end { return found }
    found.push(token)
  }
}

fn complaint(line: Str) -> Text {
  _ = all_tokens(line) catch e { return "{e.column}: {e.reason}" }
  "none"
}

test "each letter is an unknown of its own" {
  expect all_tokens("12xش_1^ 2 = 0") == [
    :number(fraction.whole(12)),
    :unknown(Unknown { letter: 'x' }),
    :unknown(Unknown { letter: 'ش', subscript: 1 }),
    :power(2),
    :equals,
    :number(fraction.zero),
  ]
}

test "typeset signs mean the same as typed ones" {
  expect all_tokens("x₁₀²³\u{a0}− – × · ⋅ ÷") == all_tokens("x_10^23 - - * * * /")
}

test "decimals are exact" {
  expect all_tokens("0.1 2.500000000000000000000000 10.0")
    == [:number(Fraction(1, 10)), :number(Fraction(5, 2)), :number(fraction.whole(10))]
}

test "what's too large to hold is reported" {
  expect complaint("9223372036854775807 x^18446744073709551615") == "none"
  expect complaint("9223372036854775808") == "1: this number has too many digits to hold"
  expect complaint("0.0000000000000000001") == "1: this number has too many digits to hold"
  expect complaint("x^18446744073709551616") == "2: this exponent is too large to hold"
  expect complaint("x_9223372036854775808") == "1: this subscript is too large to hold"
}

test "other notation is refused, and not guessed at" {
  expect complaint(each("x^-1", "x^n", "x^0.5", "x^(1/2)", "x^"))
    == "2: expected a whole number after ^"
  expect complaint("x_a") == "1: expected a whole number after _"
  expect complaint("39.") == "1: expected a digit after the decimal point"
  expect complaint("ش = 1:30") == "6: unexpected character ':'"
  expect complaint("xⁿ") == "2: unexpected character U+207F"
  expect complaint("٣") == "1: unexpected character U+0663"
  expect complaint("\u{1b}") == "1: unexpected character U+001B"
}

test "sexagesimals are exact" {
  expect all_tokens("2;30 75;0,36 2;05 02;5,0 0;59,59 7;0")
    == all_tokens("2.5 75.01")
      + [Fraction(25, 12), Fraction(25, 12), Fraction(3599, 3600), fraction.whole(7)].map(
        number => Token.number(number)
      )
}

test "a sexagesimal is too large only if its value is" {
  expect all_tokens("2;30{",0".repeat(100)}") == all_tokens("2.5")
  expect all_tokens("4611686018427387903;30") == [:number(Fraction(fraction.max_part, 2))]
  expect complaint("9223372036854775807;0 0;{"0,".repeat(9)}1") == "none"
  expect complaint(each("4611686018427387904;30", "9223372036854775808;0", "0;{"0,".repeat(10)}1"))
    == "1: this number has too many digits to hold"
}

test "a place of 60 or more is reported where its number starts" {
  places = each("60", "99", "30,75", "75,30", "300", "060", "005,60", "60,", "9".repeat(30))
  expect complaint("ش = 12;{places}") == "5: a sexagesimal place has to be from 0 to 59"
}

test "other malformed sexagesimals are refused" {
  expect complaint(each("2;", "2; 30", "2;30,", "2;30, 15", "2;,30", "2;3,,4", "2;005", "2;-5"))
    == "1: expected one or two digits in each sexagesimal place"
  expect complaint(";30") == "1: unexpected character ';'"
  expect complaint(each("2.5;30", "2;3;30", "x_1;30", "25 ;30", "2x²;30"))
    == "4: unexpected character ';'"
  expect complaint("2;30.5") == "5: unexpected character '.'"
  expect complaint("1,15;30") == "2: unexpected character ','"
  expect complaint(each("x^0;30", "x^2;0")) == "2: expected a whole number after ^"
}

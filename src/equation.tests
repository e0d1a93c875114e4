fn postfix(line: Str) -> Text {
  equation = parse(line) catch e { return "{e.column}: {e.reason}" }
  equation.operations
    .map(operation => match operation {
      :number(number) => "{number}"
      :unknown(unknown) => "{unknown}"
      :negate => "neg"
      :power(exponent) => "^{exponent}"
      :add => "+"
      :multiply => "*"
      :divide => "/"
    })
    .join(" ")
}

expect postfix("x^2 + 10x = 39") == "x ^2 10 x * + 39 neg +"

test "the usual order of operations" {
  for (short, explicit) in [
    ("a + b*c", "a + (b*c)"),
    ("a - b + c", "(a - b) + c"),
    ("a/b/c", "(a/b)/c"),
    ("1/2x", "(1/2)*x"),
    ("a/-b c", "(a/(-b))*c"),
    ("-x^2", "-(x^2)"),
    ("2xy^3z", "((2*x)*(y^3))*z"),
    ("(a)(b + c)^2", "a*((b + c)^2)"),
  ] {
    expect parse("{short} = {short}") == parse("{explicit} = {explicit}")
  }
}

test "a mistake is reported with its column" {
  no_operand = "expected a number, an unknown or an opening parenthesis"
  expect postfix("x + 1") == "6: expected an = sign"
  expect postfix("x = y = 1") == "7: a line can have only one = sign"
  expect postfix("= 1") == "1: {no_operand}"
  expect postfix(each("x = ", "x + + 1 = 0", "x +() = 0")) == "5: {no_operand}"
  expect postfix("(x = 1)") == "4: expected a closing parenthesis"
  expect postfix("x = 1)") == "6: this parenthesis was never opened"
  expect postfix("x^2^3 = 1") == "4: a power of a power needs parentheses"
  expect postfix("x^2^1/2 = 1") == "4: a power of a power needs parentheses"
  expect postfix(each("2 1/2 = x", "3x2 = 1")) == "3: expected +, -, *, / or ^ before this number"
}

test "parentheses nest to any depth" {
  expect parse("{"(".repeat(100_000)}x{")".repeat(100_000)} = 1") == parse("x = 1")
}

test "a sexagesimal is one number, as a decimal is" {
  expect parse("2;30^2 + 0;30x = -7;30/1;15(x)") == parse("2.5^2 + 0.5x = -7.5/1.25(x)")
}

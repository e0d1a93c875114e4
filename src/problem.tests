// Which letters are a problem's unknowns, and how many it may have.
import ./running { explained, summary }

test "a problem with too many unknowns is reported" {
  expect summary(["{List.filled_by(64, n => "x_{n}").join(" + ")} = 0", "y = 0"]) == """
    not checked: this problem has more than 64 unknowns
    not checked: this problem has more than 64 unknowns
    0 rearrangements, 0 scalings, 0 unexplained, 2 not checked
    """
}

test "a side computation isn't checked among too many unknowns" {
  expect explained(["{List.filled_by(65, n => "x_{n}").join(" + ")} = 0", "1 = 1"]) == """
    not checked: this problem has more than 64 unknowns
    not checked: this problem has more than 64 unknowns
    """
}

test "the letters of an unreadable line take no room from the unknowns" {
  expect summary(["x^5000000000 = 1", "and then he says", "1 = x^5000000000"])
    .contains("rearrangement of line 1")
}

expect Tally { rearrangements: 1000, scalings: 1, unexplained: 2000, not_checked: 3000 }.summary()
  == "1,000 rearrangements, 1 scaling, 2,000 unexplained, 3,000 not checked"

expect Tally { divisions: 1000, multiplications: 1, identities: 1 }.summary(is_explaining: true)
  == "0 rearrangements, 0 scalings, 1,000 divisions, 1 multiplication, 1 identity, 0 unexplained, "
    + "0 not checked"

expect printable("\tx\t= \u{1b}[2J ") == "x = \u{fffd}[2J"

2x^2 + 5x = 18;45
x^2 + 2;30x = 9;22   # a slip: 9;22 for 9;22,30

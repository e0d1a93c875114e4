# Half a square and five roots are equal to twenty-eight dirhams.
1/2 x^2 + 5x = 28
x^2 + 10x = 56
(x + 5)^2 = 81

# Ten is divided into two parts, whose squares make fifty-eight.
x^2 + (10 - x)^2 = 58
2x^2 + 100 = 58 + 20x
x^2 + 12 = 10x   # a slip, made up for this example: 12 for 21

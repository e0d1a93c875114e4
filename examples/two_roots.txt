# A square and twenty-one dirhams are equal to ten roots.
x^2 + 21 = 10x
5*5 = 25
(x - 5)^2 = 4
x = 3
x = 7
x^2 = 49

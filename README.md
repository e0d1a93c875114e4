# Algebra Step Checker

`stepcheck` looks for copying slips in worked algebra problems. It expands each equation, collects
the terms of left side minus right side, and compares them with the line before.

    stet build -o tmp/stepcheck
    tmp/stepcheck examples/khwarizmi.txt

prints

    line 2: 1/2 x^2 + 5x = 28
    line 3: x^2 + 10x = 56
      scaling of line 2 by 2
    line 4: (x + 5)^2 = 81
      rearrangement of line 3

    line 7: x^2 + (10 - x)^2 = 58
    line 8: 2x^2 + 100 = 58 + 20x
      rearrangement of line 7
    line 9: x^2 + 12 = 10x
      unexplained: not a rearrangement or scaling of line 8, though it may be sound
      terms of left - right that differ (2 in agreement):
        term      line 8  times 1/2  line 9
        constant      42         21      12

    2 rearrangements, 1 scaling, 1 unexplained, 0 not checked

With no file, it reads standard input.

| Label | The collected terms are |
|-|-|
| rearrangement | the same, or all negated, as when the sides are exchanged |
| scaling | all multiplied by one other nonzero number |
| unexplained | anything else. **This doesn't mean false:** taking a root, dividing by an unknown and substituting are all unexplained |
| not checked | unknown, for the reason given, such as a number that's too large to hold |

It exits with 0 if every step is explained, 1 if one is unexplained, 2 if anything couldn't be
checked or there are no steps, and 3 if the report couldn't be written.

## Writing a transcript
Use UTF-8, with one equation on each line and a blank line between problems. `#` starts a comment.

- **Numbers** are whole or decimal, and exact. Write two and a half as `5/2`, `2.5` or `(2 + 1/2)`.
- **An unknown** is one letter of any script, perhaps with a subscript: `x`, `ش`, `x_1`, `x₁`. So `xy`
  is x times y, and a word such as `mal` is m times a times l.
- **Signs** are `+ - * / ( )`, or `− – × · ⋅ ÷`. Powers are whole numbers: `x^2` or `x²`.
- **Products and quotients go from left to right,** so `1/2x` is half of x.
- **Roots, and division by an unknown,** are reported as not checked.

Numerators and denominators go up to 2^63 - 1. The unknowns of a problem, at most 64, share one
64-bit word, so an exponent can reach 4,294,967,295 with two unknowns, 255 with eight and 63 with ten.
Only memory limits the number of terms: a step between two lines of 1.3 million terms each takes
about 3 seconds and 440 MB.

## What's proved, and what's tested
Proved, for every input:
- Given two lines' collected terms, a step is labeled a rearrangement or a scaling only if they agree
  exactly, up to the one nonzero factor that the label gives. The same terms are always a
  rearrangement.
- When two terms' packed exponents are combined and not refused, each unknown's exponent is exactly
  the sum of its two, so nothing spills.
- A sum, product or inverse of fractions that isn't refused is exact.

Only tested:
- Reading and expanding equations, against a plain expansion and against exact evaluation at random
  points. The hash table and its removal of canceled terms, against a plain map.
- That an exponent or a fraction is refused only when it doesn't fit, that fractions stay in lowest
  terms, and that every scaling is recognized.
- Which terms are shown as differing, the report's wording and the exit codes.

Indexes and other arithmetic that aren't proved safe are checked as the program runs.

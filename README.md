# Algebra Step Checker

`stepcheck` looks for copying slips in worked algebra problems. It expands each equation, collects
the terms of left side minus right side, and compares them with the line before.

    stet build -o tmp/stepcheck
    tmp/stepcheck examples/khwarizmi.txt

prints

    line 2: 1/2 x^2 + 5x = 28
    line 3: x^2 + 10x = 56
      scaling of line 2 by 2
    line 4: (x + 5)^2 = 81
      rearrangement of line 3

    line 7: x^2 + (10 - x)^2 = 58
    line 8: 2x^2 + 100 = 58 + 20x
      rearrangement of line 7
    line 9: x^2 + 12 = 10x
      unexplained: not a rearrangement or scaling of line 8, though it may be sound
      terms of left - right that differ (2 in agreement):
        term      line 8  times 1/2  line 9
        constant      42         21      12

    2 rearrangements, 1 scaling, 1 unexplained, 0 not checked

With no file, it reads standard input.

| Label | The collected terms are |
|-|-|
| rearrangement | the same, or all negated, as when the sides are exchanged |
| scaling | all multiplied by one other nonzero number |
| unexplained | anything else. **This doesn't mean false:** taking a root, dividing by an unknown and substituting are all unexplained |
| not checked | unknown, for the reason given, such as a number that's too large to hold |

It exits with 0 if every step is explained, 1 if one is unexplained, 2 if anything couldn't be
checked or there are no steps, and 3 if the report couldn't be written.

## Writing a transcript
Use UTF-8, with one equation on each line and a blank line between problems. `#` starts a comment.

- **Numbers** are whole or decimal, and exact. Write two and a half as `5/2`, `2.5` or `(2 + 1/2)`.
- **An unknown** is one letter of any script, perhaps with a subscript: `x`, `ش`, `x_1`, `x₁`. So `xy`
  is x times y, and a word such as `mal` is m times a times l.
- **Signs** are `+ - * / ( )`, or `− – × · ⋅ ÷`. Powers are whole numbers: `x^2` or `x²`.
- **Products and quotients go from left to right,** so `1/2x` is half of x.
- **Roots, and division by an unknown,** are reported as not checked.

Numerators and denominators go up to 2^63 - 1. The unknowns of a problem, at most 64, share one
64-bit word, so an exponent can reach 4,294,967,295 with two unknowns, 255 with eight and 63 with ten.
Only memory limits the number of terms.

## Speed
Problems are checked on all cores as the transcript is read. Set `STET_CORES` to use fewer. Like
terms are always collected in an open-addressed table keyed by packed exponents, in one of three ways:

- **Short problems,** in up to eight ASCII letters with small numbers, are read and expanded in one
  pass (`src/short_*.stet`).
- **Large lines** keep their powers unexpanded for as long as the laws of exponents allow
  (`src/factored.stet`). They're then expanded and compared a band of terms at a time
  (`src/bands.stet`), so an equivalent step never holds all its terms.
- **The general code** (`src/expansion.stet`) takes everything else, including whatever comes near a
  limit. It alone decides that a line can't be read or is too large.

`python3 bench/loads.py FOLDER` writes these transcripts. The times are on four cores.

| Transcript | What it has | Time | Memory |
|-|-|-|-|
| corpus | 500,000 short problems, 48 MB | 90 ms | 8 MB |
| large | 100 products of powers, and a scaling of 1.3 million terms | 20 ms | 9 MB |
| tiny | one short problem | 1 ms | 2 MB |
| arabic | 50,000 short problems with Arabic letters | 100 ms | 8 MB |
| unrelated | 20 steps between products that no law of exponents shortens | 0.2 s | 7 MB |
| slip | an unexplained step between lines of 1.3 million terms | 0.2 s | 120 MB |
| limits | 20 large lines that are near a limit, or past it | 0.3 s | 36 MB |

## What's proved, and what's tested
Proved of the general code, for every input:
- Given two lines' collected terms, a step is labeled a rearrangement or a scaling only if they agree
  exactly, up to the one nonzero factor that the label gives. The same terms are always a
  rearrangement.
- When two terms' packed exponents are combined and not refused, each unknown's exponent is exactly
  the sum of its two, so nothing spills.
- A sum, product or inverse of fractions that isn't refused is exact.

Only tested:
- **The shortcuts for short problems and large lines, which handle most steps.** They have their own
  arithmetic and comparisons, which those proofs don't cover. Their reports are compared with the
  general code's (`src/plain.tests`) on generated transcripts, including ones near the limits.
- Reading and expanding equations, against a plain expansion and against exact evaluation at random
  points. Each hash table and its removal of canceled terms, against a plain map.
- That an exponent or a fraction is refused only when it doesn't fit, that fractions stay in lowest
  terms, and that every scaling is recognized.
- Which terms are shown as differing, the report's wording and order, and the exit codes.

Indexes and other arithmetic that aren't proved safe are checked as the program runs.

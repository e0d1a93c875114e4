# Notes

## Open questions about the spec
- Should `( 1 )`, `(1a)` or `(2.1)` at the end of a line be refused as an equation's number too? The
  ticket names only "a whole number's digits alone in parentheses", so these are factors.

## Rules that must always hold
1. Two lines are called equivalent only when their collected terms agree exactly, up to one nonzero
   factor.
2. An unexplained step is never declared false, and I'm shown every term that differs.
3. An exponent that's too large is reported, and never spills into another unknown's.
4. A fraction is exact or is reported as too large. It's never rounded or wrapped.
5. A canceled term is removed at once, and no other term is lost with it.
6. A line that couldn't be read or expanded is reported, and never passes for a checked one.
7. The report is the same on any number of cores, and whether or not a shortcut applies. Which lines
   are refused depends only on the transcript, and never on the clock or the free memory.
8. A line with too many terms is reported by its number, and the lines after it are still checked.
9. Every equation in the transcript appears in the report, and exit code 0 means that each was
   compared with another or, with `--explain`, is an identity.
10. A step is called a division or a multiplication only when the polynomial shown makes the two
    lines' terms agree exactly, and it's never called or counted as a rearrangement or scaling.
11. A malformed sexagesimal is never read as some other number.
12. A line with exactly one collected term is never part of a division or a multiplication.
13. A report that ends in a tally describes one version of my file, apart from the changes that
    README.md says can't be noticed.
14. A page break never ends a problem, wherever it falls in a long transcript.

## Other rules
- The report is written while the transcript is still being read, a batch of problems at a time. So
  a program that pipes in a long transcript has to read the report as it goes. If reading fails
  partway, the report stops without a tally, and the exit code is 2.
- A line that can't be read or expanded is passed over: the next is compared with the one before it,
  and the report names that line. The letters of an unreadable line don't count as unknowns.
- A line is also too large if a value along the way is, as in `2^63/2`, or the sum of some of a
  product's like terms. So is a step whose factor doesn't fit. A step with no one factor is
  unexplained, however large its terms' ratios are.
- If a line is past more than one limit, on exponents, fractions or terms, any may be the reason given.
- A decimal has at most 18 places, apart from trailing zeros, and its digits have to fit in a numerator.
- A sexagesimal may have any number of places, so long as its value fits in lowest terms. So any
  number in a report can be copied into a transcript.
- A place of 60 or more is the reason given however many digits it has, as in `2;300`, and whatever
  else is wrong with that number's places. `2;005` is refused for having three digits.
- Any sexagesimal on a line that can be read sets its whole problem's notation, even `2;0`, and even if
  the line can't be expanded. One in a comment or on an unreadable line doesn't.
- In a problem with more than 64 unknowns, no line is checked, not even a side computation.
- An unexplained step's terms are compared under the factor that fits the most of them. A factor
  other than 1 or -1 needs two terms, and mustn't be too large to hold. A tie goes to 1, then -1,
  then the highest term's factor.
- Terms are listed by falling powers of the unknowns, which are taken in Unicode order. `X` isn't `x`.
- Without `--explain`, one identity after another, such as `0 = 0` and `x = x`, is a rearrangement.
- Anything to the power 0 is 1, even 0. A divisor may have unknowns if they all cancel.
- Doubtful notation is refused: `x2`, `2 1/2`, `x^2^3`, `+x`, `.5` and `a = b = c`.
- A line with only a comment doesn't end a problem.
- `10/2x` is (10/2)x, and `1e-5` is e - 5. `2(1/2)` and `2·5` are products.
- Tabs, no-break spaces and Unicode's other spaces count as spaces, beside an equation's number and on
  a page break's line.
- A line that's unreadable for two reasons may get either.
- An exponent of 1 before a division sign is refused on any base and however it's written, as in
  `4^1/2`, `(x + 1)^ 1/2` and `x^01/2`.
- A line with an Arabic-Indic digit, a vowel mark or a direction mark is reported as not checked.
  The report adds no direction marks.
- A problem's only line gets one reason: that it can't be read or expanded, or else that it's alone.
- The hint that there are no steps is given just when no problem has two lines, checked or not.
- With `--explain`, a line that can't be read or expanded is never a side computation. The letters of
  a side computation, as in `y = y`, still count among its problem's unknowns.
- A step whose one factor is too large to hold is not checked, and isn't tried as a division.
- A second solution needs a polynomial with an unknown in it too, so going back to the line that was
  divided, or to a scaling of it, isn't a division of that line.
- A try is also too large if a value along the way is. So `x^100 = 1` and then `x = 3` gets the note,
  though there's no such polynomial. It's left out if the highest terms alone rule one out.
- A try that isn't made, because a line has one term, never gets that note.

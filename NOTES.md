# Notes

There are no open questions about the spec.

## Rules that must always hold
1. Two lines are called equivalent only when their collected terms agree exactly, up to one nonzero
   factor.
2. An unexplained step is never declared false, and every term that differs is shown.
3. An exponent that's too large is reported, and never spills into another unknown's.
4. A fraction is exact or is reported as too large. It's never rounded or wrapped.
5. A canceled term is removed at once, and no other term is lost with it.
6. A line that can't be read or expanded, as when it has too many terms, is reported by its number and
   never passes for a checked one. The lines after it are still checked.
7. The report is the same on any number of cores, and whether or not a shortcut applies. Which lines
   are refused depends only on the transcript, and never on the clock or the free memory.
8. Every equation in the transcript appears in the report, and exit code 0 means that each was
   compared with another or, with `--explain`, is an identity.
9. A step is called a division or a multiplication only when the polynomial shown makes the two
   lines' terms agree exactly, and neither line has exactly one collected term. Such a step is never
   called or counted as a rearrangement or a scaling.
10. A malformed sexagesimal is never read as some other number.
11. A report that ends in a tally describes one version of the file, apart from the changes that
    README.md says can't be noticed.
12. A page break never ends a problem, wherever it falls in a long transcript.

## Other rules
### Reading
- The report is written while the transcript is still being read, a batch of problems at a time. So
  a program that pipes in a long transcript has to read the report as it goes.
- Tabs, no-break spaces and Unicode's other spaces count as spaces, even beside an equation's number,
  on a blank line and on a page break's line.
- `x2`, `2 1/2`, `x^2^3`, `+x`, `.5` and `a = b = c` are unreadable. So is a line with an Arabic-Indic
  digit, a vowel mark or a direction mark.
- An exponent of 1 before a division sign is refused on any base and however it's written, as in
  `4^1/2`, `(x + 1)^ 1/2` and `x^01/2`.
- A decimal has at most 18 places, apart from trailing zeros, and its digits have to fit in a numerator.
- A sexagesimal may have any number of places, so long as its value fits in lowest terms. So any
  number in a report can be copied into a transcript.
- Anything to the power 0 is 1, even 0. A divisor may have unknowns if they all cancel.

### Lines that aren't checked
- A line that can't be read or expanded is passed over: the next is compared with the one before it,
  and the report names that line. It's never a side computation.
- A problem's unknowns are the letters of its readable lines, even of a side computation such as
  `y = y`. If there are more than 64, no line is checked, not even a side computation.
- A line is also too large if a value along the way is, as in `2^63/2`, or the sum of some of a
  product's like terms.
- A step whose one factor is too large to hold is not checked, and isn't tried as a division. A step
  with no one factor is unexplained, however large its terms' ratios are.
- A line gets one reason. If it's unreadable in two ways, or past two limits, it may get either, and
  it's called alone only if it can be read and expanded.
- A sexagesimal's place of 60 or more is the reason given however many digits it has, as in `2;300`,
  and whatever else is wrong with that number's places. `2;005` is refused for having three digits.

### The report
- An unexplained step's terms are compared under the factor that fits the most of them. A factor
  other than 1 or -1 needs two terms, and mustn't be too large to hold. A tie goes to 1, then -1,
  then the highest term's factor.
- Terms are listed by falling powers of the unknowns, which are taken in Unicode order.
- Even `2;0` puts its problem's report in sexagesimals, and so does a sexagesimal on a line that can be
  read but not expanded. One in a comment doesn't.
- The hint that there are no steps is given just when no problem has two lines, checked or not.

### The tries of `--explain`
- Going back to the line that was divided, or to a scaling of it, isn't a second solution, since the
  polynomial would have no unknown.
- A try is also too large if a value along the way is. So `x^100 = 1` and then `x = 3` gets the note
  `too large to try dividing`, though there's no such polynomial. A try never gets the note if the
  highest terms alone rule one out, or if it isn't made because a line has one term.

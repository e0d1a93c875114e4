# Reviews

## 2027-01-08, at 5cc86cf
One bug, which needs the file to be saved during a run. On a transcript that stays as it is, I found
no wrong label, wrong number, panic or stall.

### Bug: saving a long transcript during a run can hide a slip, with exit code 0
The `sleep` stands for reading the report in a pager, and the `cp` for an editor that saves in place,
here with one problem added at the top.

    python3 -c "print('2x = 8\nx = 4\n\n' * 2000 + '2x = 8\nx = 5\n')" > t.txt
    (printf '3x = 9\nx = 3\n\n'; cat t.txt) > new.txt
    tmp/main t.txt | (sleep 1; cp new.txt t.txt; tail -1); echo "${PIPESTATUS[0]}"

- **The right answer:** `1 unexplained` and exit code 1, which each version gets by itself, since both
  end with the slip `x = 5`. NOTES.md's rule 9 says that every equation appears in the report. An
  error, no tally and exit code 2 would do too, as for a file that's cut short during a run.
- **What it did:** it printed `0 rearrangements, 2,001 scalings, 0 unexplained, 0 not checked` and
  exited with 0, with no warning, on one core and on four. This file has 28 KB. One of 14 KB got the
  right answer.

### For the owner to decide
README.md allows each of these, but they could hurt.

1. **A function's name is read as a product, so a false step can pass with exit code 0.**
   `sin(a+b) = c` and then `sin(a) + sin(b) = c` is a rearrangement, and so is `جذر(x+9) = 5` and then
   `جذر(x) + جذر(9) = 5`. With `--explain`, `crd(2x) = 2crd(x)` and `sin(30) = 30sin(1)` are
   identities. Now that the sources include astronomers, should such names be refused, as `sqrt` is?
2. **A page break on a line of its own hides a step.** A form feed doesn't end a line, but a line with
   nothing else is blank. `2x = 8`, `x = 4`, a form feed, `x = 5` and `2x = 10` exit with 0. It's the
   known gap of a stray blank line, which may come here from a page that ends within a problem.
3. **Sexagesimals soon reach the limit on fractions,** which was settled before they were added.
   `1;2,49,43,11^3`, `1;24,51,10,7,46,7^2` and `0;1,1,1,1,1,1,1,1,1,1,1` are all too large. That's
   reported, but it leaves a computation such as al-Kashi's sine of one degree unchecked.

The tickets have already accepted three other gaps, which behave as described: a stray blank line, a
slip that lands on another solution, and `x^3/2` as a quotient.

### What I tried
- Fifty sexagesimals: the ticket's malformed ones, the edges of a place and of a numerator, ones beside
  exponents, subscripts and decimals, and ones with lookalike digits or punctuation.
- `--explain` with second solutions, side computations, unreadable lines, lone lines and sexagesimals.
- Both shortcuts against the general code, which adding `0^18446744073709551615` to a line forces.
  The reports agreed on 9 million short problems, many damaged, and 1.8 million with powers of sums
  and numbers near the limits. `test/model.py` passed with four new seeds.
- The 48 MB corpus with five kinds of line ending, with no-break spaces for blank lines, with a
  sexagesimal on every line, and as one problem. The last took 5 s and 1.8 GB with `--explain`.
- A million parentheses, minus signs, terms or places in a line, the largest exponent, 21 to 65
  unknowns, and dividing a line of 1.3 million terms. None took over 5 s.
- A link, a pipe, a folder, UTF-16, a full or closed output, the report piped back in or appended to
  its own transcript, and a file that's cut short, added to or replaced by a rename during a run.

## 2027-01-08, a second review, at 51010e1
I found no new bug. The one above is still there: its commands give the same wrong tally and exit code.

### For the owner to decide
Each of these follows the rules in README.md, but could hurt. The first matters most.

1. **With `--explain`, a miscopied product on the side can pass, and so can the wrong answer that
   follows from it.** Line 2 should have `40x`, and would then be an identity:

       x^2 = 4x(10 - x)
       4x(10 - x) = 30x - 4x^2
       x^2 = 30x - 4x^2
       5x^2 = 30x
       x = 6

   Line 2 is a `division of line 1 by (1/2 x - 4)`, and line 3 a `multiplication of line 2 by
   (1/2 x - 3)`. Nothing is unexplained, and the exit code is 0, though the answer is 8, and 6 doesn't
   solve line 1. It also exits with 0 if only line 2 is miscopied. Strictly, the slip lands on another
   solution, x = 0, but a reader of that warning is unlikely to expect this. Should a multiplication
   that follows a division count as explained?
2. **An Arabic unknown scrambles the report in a viewer that reorders right-to-left text.** Here S
   stands for `ش`, and the order is what FriBidi gives for a left-to-right line. I didn't try a real
   terminal. With `--explain`, `(S - 5)^2 = 4` and then `S = 3` is a division by `(S - 7)`, which is
   shown as `(7 - S)`, and the first line is shown as `(5 - S)^4 = 2`. The table row `S  10  12` is
   shown as `12  10  S`, under headings that stay in order. The bytes are right. Should the report
   have direction marks, though a transcript can't?
3. **An equation's number is read as a factor.** `2x = 8   (1)` and then the slip `x = 2   (2)` is a
   scaling by 1/2, with exit code 0. Likewise `2(1/2)` is 1 and `2·5` is 10, though either may be meant
   as two and a half. Should these be refused as doubtful, as `2 1/2` is?

### What I tried
- A terminal, input that comes a byte at a time with mixed line endings, non-blocking pipes, and a
  reader or a writer that pauses for 400 s. SIGINT, SIGTERM and SIGHUP while it waits or works, which
  leave no tally, and stopping and resuming it. Odd file names, options and values of `STET_CORES`.
- What an edition may leave in a line: numbers, brackets, queries, markup, lookalike or invisible
  letters, odd spaces and control characters. Two files joined, each with a byte order mark.
- `test/model.py` on 1,600 problems of a new kind, with 1 to 64 unknowns and exponents that reach the
  limits of the narrow fields, with and without `--explain`. Every report agreed.
- 1,500 products of powers, some past the limits, each with a known scaling in another form and a
  slip of one term, with and without the shortcut. For 1,268 divisions I copied the polynomial from
  the report into a transcript, and it always gave back the line that was divided.
- `--explain` on the benchmarks other than the corpus and on `x^1000000 = 1`, sums of 300,000 powers
  whose exponents step by Fibonacci numbers or 2^32, and five million comments. None took a second.
  Twelve slips between powers of a sum of ten unknowns, whose report has 1.4 GB, took 7 s at the top
  of a 1 MB transcript and 25 s at its end.

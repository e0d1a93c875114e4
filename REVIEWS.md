# Reviews

## 2027-01-08, at 5cc86cf
One bug, which needs the file to be saved during a run. On a transcript that stays as it is, I found
no wrong label, wrong number, panic or stall.

### Bug: saving a long transcript during a run can hide a slip, with exit code 0
The `sleep` stands for reading the report in a pager, and the `cp` for an editor that saves in place,
here with one problem added at the top.

    python3 -c "print('2x = 8\nx = 4\n\n' * 2000 + '2x = 8\nx = 5\n')" > t.txt
    (printf '3x = 9\nx = 3\n\n'; cat t.txt) > new.txt
    tmp/main t.txt | (sleep 1; cp new.txt t.txt; tail -1); echo "${PIPESTATUS[0]}"

- **The right answer:** `1 unexplained` and exit code 1, which each version gets by itself, since both
  end with the slip `x = 5`. NOTES.md's rule 9 says that every equation appears in the report. An
  error, no tally and exit code 2 would do too, as for a file that's cut short during a run.
- **What it did:** it printed `0 rearrangements, 2,001 scalings, 0 unexplained, 0 not checked` and
  exited with 0, with no warning, on one core and on four. This file has 28 KB. One of 14 KB got the
  right answer.

### For the owner to decide
README.md allows each of these, but they could hurt.

1. **A function's name is read as a product, so a false step can pass with exit code 0.**
   `sin(a+b) = c` and then `sin(a) + sin(b) = c` is a rearrangement, and so is `جذر(x+9) = 5` and then
   `جذر(x) + جذر(9) = 5`. With `--explain`, `crd(2x) = 2crd(x)` and `sin(30) = 30sin(1)` are
   identities. Now that the sources include astronomers, should such names be refused, as `sqrt` is?
2. **A page break on a line of its own hides a step.** A form feed doesn't end a line, but a line with
   nothing else is blank. `2x = 8`, `x = 4`, a form feed, `x = 5` and `2x = 10` exit with 0. It's the
   known gap of a stray blank line, which may come here from a page that ends within a problem.
3. **Sexagesimals soon reach the limit on fractions,** which was settled before they were added.
   `1;2,49,43,11^3`, `1;24,51,10,7,46,7^2` and `0;1,1,1,1,1,1,1,1,1,1,1` are all too large. That's
   reported, but it leaves a computation such as al-Kashi's sine of one degree unchecked.

The tickets have already accepted three other gaps, which behave as described: a stray blank line, a
slip that lands on another solution, and `x^3/2` as a quotient.

### What I tried
- Fifty sexagesimals: the ticket's malformed ones, the edges of a place and of a numerator, ones beside
  exponents, subscripts and decimals, and ones with lookalike digits or punctuation.
- `--explain` with second solutions, side computations, unreadable lines, lone lines and sexagesimals.
- Both shortcuts against the general code, which adding `0^18446744073709551615` to a line forces.
  The reports agreed on 9 million short problems, many damaged, and 1.8 million with powers of sums
  and numbers near the limits. `test/model.py` passed with four new seeds.
- The 48 MB corpus with five kinds of line ending, with no-break spaces for blank lines, with a
  sexagesimal on every line, and as one problem. The last took 5 s and 1.8 GB with `--explain`.
- A million parentheses, minus signs, terms or places in a line, the largest exponent, 21 to 65
  unknowns, and dividing a line of 1.3 million terms. None took over 5 s.
- A link, a pipe, a folder, UTF-16, a full or closed output, the report piped back in or appended to
  its own transcript, and a file that's cut short, added to or replaced by a rename during a run.

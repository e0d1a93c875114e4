# Algebra Step Checker

`stepcheck` helps a historian to find copying slips in worked algebra problems, such as those of a
medieval Arabic treatise. You transcribe each problem into modern symbols, one equation to a line.
The program multiplies out each equation, collects the terms of its left side minus its right side,
and compares them with those of the line before. Where it can't explain a step, it shows you the terms
that differ.

## Checking a transcript
Build the program once, in this folder, with `stet build -o tmp/stepcheck`. Then give it a transcript.
This one has two problems, and the second has a slip.

```
$ cat examples/khwarizmi.txt
# Half a square and five roots are equal to twenty-eight dirhams.
1/2 x^2 + 5x = 28
x^2 + 10x = 56
(x + 5)^2 = 81

# Ten is divided into two parts, whose squares make fifty-eight.
x^2 + (10 - x)^2 = 58
2x^2 + 100 = 58 + 20x
x^2 + 12 = 10x   # a slip, made up for this example: 12 for 21
```

```
$ tmp/stepcheck examples/khwarizmi.txt
line 2: 1/2 x^2 + 5x = 28
line 3: x^2 + 10x = 56
  scaling of line 2 by 2
line 4: (x + 5)^2 = 81
  rearrangement of line 3

line 7: x^2 + (10 - x)^2 = 58
line 8: 2x^2 + 100 = 58 + 20x
  rearrangement of line 7
line 9: x^2 + 12 = 10x
  unexplained: not a rearrangement or scaling of line 8, though it may be sound
  terms of left - right that differ (2 in agreement):
    term      line 8  times 1/2  line 9
    constant      42         21      12

2 rearrangements, 1 scaling, 1 unexplained, 0 not checked
```

The table says that if line 8 is halved, two of its terms agree with line 9's, but its constant is 21
where line 9 has 12. If you name no file, the program reads standard input.

Each step gets one of four labels.

| Label | What it means |
|-|-|
| rearrangement | The collected terms are the same, or are all negated, as when the sides are exchanged. |
| scaling | The collected terms are all multiplied by one other nonzero number. |
| unexplained | The terms changed in some other way. **This doesn't mean that the step is false.** Taking a root, dividing by an unknown and substituting are all unexplained, unless `--explain` accounts for them. |
| not checked | The program can't tell, and it gives the reason, such as a number that's too large to hold. |

The exit code is 0 if every step is explained, and 1 if a step is unexplained. It's 2 if anything
couldn't be checked or there are no steps, and 3 if the report couldn't be written (141 if a pipe was
closed).

## Writing a transcript
Use UTF-8, with one equation on each line and a blank line between problems. `#` starts a comment.
A line ends at LF, CR LF, a lone CR, U+000B, U+0085, U+2028 or U+2029, but not at a form feed.

A line that has a form feed and is otherwise blank is a page break. Like a comment, it counts in line
numbers and doesn't end a problem. A blank line beside it still does.

An equation that's alone in its problem is reported as not checked. **A stray blank line with two
equations on each side can't be noticed:** it makes two problems, and the step across it isn't checked.

- **Numbers** are whole, decimal or sexagesimal, and exact. Write two and a half as `5/2`, `2.5`,
  `2;30` or `(2 + 1/2)`.
- **An unknown** is one letter of any script, perhaps with a subscript: `x`, `ش`, `x_1`, `x₁`. So `xy`
  is x times y, a word such as `mal` is m times a times l, and `1e-5` is e - 5. `X` isn't `x`.
- **The signs** are `+ - * / ( )`, or `− – × · ⋅ ÷`. Powers are whole numbers: `x^2` or `x²`.
- **Products and quotients go from left to right,** so `1/2x` is half of x. `2(1/2)` and `2·5` are
  products.
- **An exponent of 1 before a division sign,** as in `x^1/2` or `x¹ ÷ 2`, may be meant as a root, and
  is reported as not checked. `x^2/2`, `x^3/2`, `x^11/2` and `(x^1)/2` are quotients.
- **Put an equation's number in a comment.** A line is unreadable if its equation starts or ends with
  a whole number's digits alone in parentheses, joined to the neighboring factor by spaces and no sign,
  as in `2x = 8 (1)` or `(2) x = 16`. In `x = 10(3)`, `x = 10 * (3)`, `x = (3)` and `(1/2) x = 4` the
  parentheses are part of the equation, and **so are labels such as `(1a)`, `(2.1)` and `( 1 )`.**
- **Roots, and division by an unknown,** are reported as not checked.
- **These names make a line unreadable,** in either case and even within a longer word. **No others are
  noticed:** `sec(x)` is a product, and so are spaced letters such as `s i n`.
  - The names of roots are `sqrt`, `cbrt`, `root` and `جذر`.
  - The names of functions are `sin`, `cos`, `tan`, `cot`, `crd`, `chord`, `log`, `جيب` and `وتر`.

**Beware of a viewer that reorders right-to-left text.** It can scramble a line or a table row that has
an Arabic unknown, so that a difference is shown backward, or a row's numbers appear under the wrong
headings. The report's bytes are right, and it adds no direction marks. If a line looks wrong, read it
in a viewer that keeps the characters in order, or use a Latin letter for the unknown.

## Following a problem to its answer
With `--explain`, the report can also account for taking a root, for giving an answer, and for
arithmetic on the side.

```
$ cat examples/two_roots.txt
# A square and twenty-one dirhams are equal to ten roots.
x^2 + 21 = 10x
5*5 = 25
(x - 5)^2 = 4
x = 3
x = 7
x^2 = 49
```

```
$ tmp/stepcheck --explain examples/two_roots.txt
line 2: x^2 + 21 = 10x
line 3: 5*5 = 25
  identity
line 4: (x - 5)^2 = 4
  rearrangement of line 2
line 5: x = 3
  division of line 4 by (x - 7), which may lose a solution
line 6: x = 7
  division of line 4 by (x - 3), which may lose a solution
line 7: x^2 = 49
  multiplication of line 6 by (x + 7), which may add a solution

1 rearrangement, 0 scalings, 2 divisions, 1 multiplication, 1 identity, 0 unexplained, 0 not checked
```

A step that would be unexplained gets up to three tries. Each looks for a polynomial with an unknown
in it, of any degree, and the first to find one gives the label.

1. It's a **division** if the earlier line's terms are exactly the new line's times the polynomial.
2. It's a **multiplication** if the new line's terms are exactly the earlier line's times it.
3. It's a **second solution** if the new line is a division of the line that this problem's latest
   division named.

Whatever a step's label is, the next line is compared with the new one.

No try is made between two lines if either has exactly one collected term, as `x = 0` and the
miscopied product `4x(10 - x) = 30x - 4x^2` have, since zero is never given as a solution. The
remaining tries are still made, so a second solution can follow such a line.

**A slip that lands on another solution will pass.** After `x^2 = 9`, `x = -3` is a division even if
the author wrote `x = 3`.

A line whose terms have no unknown is a *side computation*. It's judged by itself, and then passed
over. It's an `identity` if it has no terms, and otherwise it's unexplained, with what left - right
comes to. If a problem has just one other line, that line is alone, and is not checked. Divisions,
multiplications and identities count as explained in the exit code.

## Sexagesimals
A sexagesimal can stand wherever a decimal can. It has a whole part in ordinary digits, a semicolon,
and one or more places with commas between, with no spaces. So `75;0,36` is 75 + 36/3600. A place has
one or two digits, so `2;05` is `2;5,0`. It's one number: `2;30^2` is `6;15`, and `0;30x` is half of x.

A line with a place of 60 or more is not checked, and nor is one with any other malformed number, such
as `2;`, `;30`, `2; 30`, `2;30,`, `2;30.5`, `1,15;30` or `x^0;30`. The report gives a column and a reason.

**If any readable line of a problem has a sexagesimal, that problem's report uses them too,** in a
scaling's factor, in the table and its heading, and with `--explain` in polynomials and in what a side
computation comes to.

```
$ cat examples/sixtieths.txt
2x^2 + 5x = 18;45
x^2 + 2;30x = 9;22   # a slip: 9;22 for 9;22,30
```

```
$ tmp/stepcheck examples/sixtieths.txt
line 1: 2x^2 + 5x = 18;45
line 2: x^2 + 2;30x = 9;22
  unexplained: not a rearrangement or scaling of line 1, though it may be sound
  terms of left - right that differ (2 in agreement):
    term      line 1  times 0;30  line 2
    constant  -18;45    -9;22,30   -9;22

0 rearrangements, 0 scalings, 1 unexplained, 0 not checked
```

Places have no leading zeros, the last is never 0, and whole numbers stay as they are. **Nothing is
rounded,** so a number whose places would never end, such as `1/7` or `15/14`, stays a fraction. The
rest are written in full, which can take 39 places.

## Saving during a run
If the file is saved in place or added to during a run, standard error says that it changed, there's
no tally, and the exit code is 2. Disregard what was printed, and check it again. If your editor saves
by putting a new file in the old one's place, you get the whole report for the old version. Both hold
for `stepcheck < FILE` too.

**Three kinds of change can't be noticed.**
- The program can't see a change behind a pipe, as in `cat FILE | stepcheck`, or to a standard input
  that's also open for writing or was partly read by another program first.
- It can't see a save that was already under way when the run began.
- It can't see a save that leaves the file's size and all its times as they were, as far as the system
  says. That can happen within one tick of the disk's clock after the save before (a few milliseconds,
  or 2 seconds on FAT), on a network disk, or when a program writes through a memory mapping.

## Limits
A line that's past one of these limits is reported as not checked.

Numerators and denominators go up to 2^63 - 1. The unknowns of a problem, at most 64, share one
64-bit word, so an exponent can reach 4,294,967,295 with two unknowns, 255 with eight and 63 with ten.

**A line has too many terms if expanding it, as it's written, would make more than 100 million terms
in all, or hold more than 3 million at once.**

- Multiplying m terms by n *makes* m × n. A power is multiplied up from 1 a factor at a time, but
  that of a single term makes one at most. Dividing or negating is multiplying by a number, and adding
  makes as many terms as the shorter part has.
- The terms that are *held* are those of the part that's being worked out, and of earlier parts that
  are waiting for it, such as the left side. Like terms count as one, and canceled ones don't count.

So `(a + b + ... + j)^15`, which makes 20 million terms and holds 1.3 million, is checked, and so are
forty factors of `(x + 1)`.

Each try of `--explain` has a line's limits all to itself. It's a long division from the highest term
down. Each term that it finds for the polynomial *makes* as many terms as the line that it's dividing
by has. It *holds* the polynomial so far, and what's left of the line that's being divided. A try
that's past a limit explains nothing. If no other works, the step's table is followed by `too large
to try dividing`.

The worst lines that we've tried take 22 seconds, or 1.3 GB with a table of six million differing
terms (2.3 GB if its numbers have 39 places). The worst try at dividing takes 15 seconds. Each core may
be working on such a line, and reading a line takes memory in proportion to its length.

## What's proved, and what's tested
The proofs cover the algebra, from a line that has been read to what's found about it. **Reading the
transcript and making the report are only tested.** That includes which lines are compared and named,
that each finding is printed and counted as what it is, and the exit code. Nor is it proved that the
program never crashes or always ends.

Most everyday problems are *short problems*, which take the first of the two shortcuts under "How it
works". Less is proved about those.

### Proved, for every input
- **Labels.** A step is a rearrangement or a scaling only if the two lines' collected terms agree
  exactly, up to the one nonzero factor that the label gives. It's unexplained only if there's no such
  factor. A scaling is never by 1 or -1, and a factor is called too large only if there is one and it
  doesn't fit.
- **Divisions and multiplications.** Any polynomial that's found makes the two lines' terms agree
  exactly, and neither line has exactly one term, even for a second solution. That such a step is never
  called or counted as a rearrangement or a scaling is only tested.
- **Side computations.** A line is one just when none of its collected terms has an unknown. It comes
  to its constant term, or to zero if it has no terms.
- **Nothing goes uncounted.** If nothing in a problem is counted as unexplained or not checked, then
  each of its lines is counted as an identity, or is part of a step that's counted as explained. For a
  short problem, this is only tested.
- **The terms that differ.** Under the nonzero factor that's chosen, every term that differs is
  listed once, with each line's own coefficient, and no other is. Choosing that factor and counting
  the terms in agreement are only tested.
- **Expansion.** A line's collected terms equal its left side minus its right side, as polynomials.
  For a short problem, each sum and product of collected terms is proved exact, but that they make up
  the line is only tested.
- **Exponents.** When two terms are multiplied, each unknown's exponent is exactly the sum of its two,
  so none spills into another unknown's.
- **Fractions.** A sum, product or inverse of fractions is exact and in lowest terms. A sum or a
  product of two is refused only if it doesn't fit.
- **Sexagesimals.** Converting a whole part and places to a fraction is exact, and so is converting
  back for a report. There the last place is never 0, and a whole number has no places.
- **The limit on terms.** Outside the shortcuts, multiplying m terms by n counts m × n toward the
  line's limit, or is refused if that would pass it, and no line ends up with more terms than may be
  held.
- **Collecting terms.** None of the three hash tables holds a canceled term or two like ones. Every
  term that's held can be found, and adding or canceling one loses no other.

### Checked as the program runs
Indexes and arithmetic that aren't proved safe are checked, so a numerator can't wrap. If a shortcut
accepted a line whose numerators were too large for it, the program would stop with exit code 101.

### Only tested
- **The shortcuts.** It's only tested that they accept just numerators and denominators that fit, and
  so just lines that the general code wouldn't refuse. The bounds of one sum, multiple or product are
  proved, but not a power's, nor that they stay true through a whole line. Tests push a number in a
  line to the edge of what each shortcut accepts, and compare with the general code there.
- **The limit on terms.** Tests check the rest of the counting, that a line within the limit isn't
  refused for it, and that neither shortcut accepts one that's past it. `test/runaway.py` tries both
  numbers to the last term, with and without a shortcut. Memory is only measured by hand.
- **The tries of `--explain`.** Tests check that a polynomial is found whenever there's one within the
  limits, that its like terms are collected and it has an unknown, which steps are tried and in what
  order, and the note. `test/large_tries.py` tries both limits on terms to the last term.
- **Reading a line.** Tests check how it's read, that doubtful notation is refused, and that a line
  which can be read and fits is never refused.
- **Sexagesimals as text.** Tests check how the digits are read, that a malformed one is refused and
  one that fits isn't, which problems' reports use them, how the sign and the places are printed, and
  that a number stays a fraction only if its places would never end.
- **Looking ahead for an overflow.** Tests check that it refuses only what multiplying out would.
- **The report.** Tests check where lines and problems end, that a page break ends none, that every
  equation appears, which are compared, the wording and order, the tally and the exit codes. They also
  check that it's the same on any number of cores and after a shortcut declines.
- **An interrupted run.** Tests check that a read which fails partway leaves no tally and exits with
  2, and that a save during a run does too.

Whole reports, with and without `--explain`, are compared with two slow versions, on generated
transcripts that include ones near the limits. `src/plain.tests` is the general code without the
shortcuts. `test/model.py` shares no code with the program, and takes a seed to try other
transcripts. `test/values.py` checks labels a third way, by exact evaluation at random points.
`test/readme.py` runs the examples on this page.

## How it works
Problems are checked on all cores as the transcript is read. Set `STET_CORES` to use fewer. Like
terms are always collected in an open-addressed table keyed by packed exponents, in one of three ways.
The first two are the shortcuts.

- **Short problems,** in up to eight ASCII letters with small numbers, are read and expanded in one
  pass (`src/short_*.stet`), except with `--explain` or a sexagesimal.
- **Large lines** keep their powers unexpanded for as long as the laws of exponents allow
  (`src/factored.stet`). They're then expanded and compared a band of terms at a time
  (`src/bands.stet`), so an equivalent step never holds all its terms.
- **The general code** (`src/expansion.stet`) takes everything else, including whatever comes near a
  limit. It alone decides that a line can't be read, is too large or has too many terms
  (`src/budget.stet`), so a large line takes its shortcut only if it's sure to be within that limit
  (`src/forecast.stet`). Before a power or a long product, the general code tries the terms that are
  likeliest to overflow, so `(a + b + ... + j)^51` is refused at once.

To read the code, start at `src/main.stet`, and follow a transcript through these modules.

| Module in `src/` | What it does |
|-|-|
| `source` | It reads the file, and notices if it's saved during the run. |
| `transcript` | It divides the text into batches, problems and lines. |
| `report` | It sends each problem to the shortcut for short ones, or to the general code. |
| `problem` | It parses a problem's lines with `tokens` and `equation`, and expands them. |
| `doubtful` | It has the notation that could be read but is refused, which both readers have to know. |
| `chain` | It decides which lines are compared, and gives each a verdict, with `step` and `explanation`. |
| `findings` | It words and counts the verdicts, and `mismatch_table` lays out the terms that differ. |

A rule's tests are in the `.tests` file beside the module that has the rule, and the scripts in `test/`
run the built program. `stet prove --thorough` checks the proofs, and `stet test --thorough --scripts`
runs all the tests.

### Speed
`python3 bench/loads.py FOLDER` writes these transcripts. The times are on four cores.

| Transcript | What it has | Time | Memory |
|-|-|-|-|
| corpus | 500,000 short problems, 48 MB | 90 ms | 8 MB |
| corpus, with `--explain` | the same | 0.7 s | 8 MB |
| large | 100 products of powers, and a scaling of 1.3 million terms | 20 ms | 9 MB |
| tiny | one short problem | 1 ms | 2 MB |
| arabic | 50,000 short problems with Arabic letters | 100 ms | 8 MB |
| unrelated | 20 steps between products that no law of exponents shortens | 0.2 s | 7 MB |
| slip | an unexplained step between lines of 1.3 million terms | 0.2 s | 120 MB |
| limits | 20 large lines that are near a limit, or past it | 30 ms | 24 MB |

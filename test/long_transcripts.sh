#!/bin/sh
# Runs transcripts of 100,000 problems through the built program, $PROGRAM.
set -eu
. "$(dirname "$0")/expect.sh"

# The checks of order, line endings and page breaks use this transcript too.
awk 'BEGIN {
  for (i = 0; i < 100000; i++) print "2x^2 + 10x = 48\nx^2 + 5x = 24\n(x + 5/2)^2 = 121/4\n"
}' > many
expect_tally many '100,000 rearrangements, 100,000 scalings, 0 unexplained, 0 not checked'

# However the cores share the work, the report is in order, with the right line numbers.
awk 'BEGIN {
  for (n = 1; n < 400000; n += 4) {
    printf "line %d: 2x^2 + 10x = 48\n", n
    printf "line %d: x^2 + 5x = 24\n  scaling of line %d by 1/2\n", n + 1, n
    printf "line %d: (x + 5/2)^2 = 121/4\n  rearrangement of line %d\n\n", n + 2, n + 1
  }
}' > expected
cat many | STET_CORES=4 "$PROGRAM" | sed '$d' | cmp - expected

# So it is with CR LF, CR, U+000B, U+0085, U+2028 or U+2029 at the end of each line.
for ending in '\r\n' '\r' '\013' '\302\205' '\342\200\250' '\342\200\251'; do
  LC_ALL=C awk -v ORS="$ending" '{ print }' many | STET_CORES=4 "$PROGRAM" | sed '$d' | cmp - expected
done

# A page break after every line ends no problem, wherever the batches are cut.
awk '{ print; print "\f" }' many > paged
expect_tally paged '100,000 rearrangements, 100,000 scalings, 0 unexplained, 0 not checked'

# With --explain, no problem takes the shortcut for short ones.
awk 'BEGIN {
  for (i = 0; i < 100000; i++) print "x^2 + 21 = 10x\n5*5 = 25\n5 - x = 2\nx^2 = 9\nx = 7\n"
}' > solved
timeout 60 "$PROGRAM" --explain solved > out
tally='0 rearrangements, 0 scalings, 200,000 divisions, 100,000 multiplications, 100,000 identities'
[ "$(tail -n 1 out)" = "$tally, 0 unexplained, 0 not checked" ]

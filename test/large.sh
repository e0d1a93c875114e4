#!/bin/sh
# Runs large expansions, long lines and long transcripts through the built program, $PROGRAM.
set -eu

expect_tally() {
  "$PROGRAM" "$1" > out
  [ "$(tail -n 1 out)" = "$2" ] || { echo "$1: expected '$2', but got: $(tail -n 1 out)"; exit 1; }
}

one_rearrangement='1 rearrangement, 0 scalings, 0 unexplained, 0 not checked'

# Nine million products of terms, which collect into 35,960.
sum='(1 + x + y + z + t)'
printf '%s\n' "$sum^14 ($sum^14 + 1) = 0" "$sum^28 = -$sum^14" > dense
expect_tally dense "$one_rearrangement"

# Half a million terms in ten unknowns.
sum='(a + b + c + d + e + f + g + h + i + j)'
printf '%s\n' "$sum^13 = 1" "$sum^12 $sum/3 = 1/3" > wide
expect_tally wide '0 rearrangements, 1 scaling, 0 unexplained, 0 not checked'

# All but two terms cancel. The exponents step by a Fibonacci number, which a weaker hash clusters.
awk 'BEGIN {
  printf "(1"
  for (i = 1; i < 200000; i++) printf " + x^%.0f", i * 832040
  print ")(x^832040 - 1) = 0"
  print "x^166408000000 = 1"
}' > telescoping
expect_tally telescoping "$one_rearrangement"

# A long sum of small powers, which mustn't take time for each pair of them.
awk 'BEGIN {
  for (i = 0; i < 100000; i++) printf "(x^%d + 1)^2 - x^%d - 2x^%d + ", i, 2 * i, i
  print "x = 0"
  print "x = -100000"
}' > squares
expect_tally squares "$one_rearrangement"

awk 'BEGIN {
  for (i = 0; i < 100000; i++) print "2x^2 + 10x = 48\nx^2 + 5x = 24\n(x + 5/2)^2 = 121/4\n"
}' > many
expect_tally many '100,000 rearrangements, 100,000 scalings, 0 unexplained, 0 not checked'

#!/bin/sh
# Runs lines of a megabyte or more through the built program, $PROGRAM.
set -eu
. "$(dirname "$0")/expect.sh"

# All but two terms cancel. The exponents step by a Fibonacci number, which a weaker hash clusters.
awk 'BEGIN {
  printf "(1"
  for (i = 1; i < 200000; i++) printf " + x^%.0f", i * 832040
  print ")(x^832040 - 1) = 0"
  print "x^166408000000 = 1"
}' > telescoping
expect_tally telescoping "$one_rearrangement"

# A long sum of small powers, which mustn't take time for each pair of them.
awk 'BEGIN {
  for (i = 0; i < 100000; i++) printf "(x^%d + 1)^2 - x^%d - 2x^%d + ", i, 2 * i, i
  print "x = 0"
  print "x = -100000"
}' > squares
expect_tally squares "$one_rearrangement"

# A sexagesimal of a million places is read if its value fits, and is refused if it doesn't.
awk 'BEGIN {
  print "2x = 5"
  for (place = 0; place < 2; place++) {
    printf "x = 2;30"
    for (i = 0; i < 1000000; i++) printf ",%d", place
    print ""
  }
}' > places
timeout 30 "$PROGRAM" places > out || [ $? = 2 ]
[ "$(sed -n 3p out)" = '  scaling of line 1 by 0;30' ]
[ "$(sed -n 5p out)" = '  not checked: column 5: this number has too many digits to hold' ]

# Of a million numbers in parentheses, just the last may be the equation's.
awk 'BEGIN { printf "x = 1"; for (i = 0; i < 1000000; i++) printf " (1)"; print "" }' > numbered
timeout 30 "$PROGRAM" numbered > out 2> err || [ $? = 2 ]
[ "$(sed -n 2p out)" = "  not checked: column 4000003: this may be meant as the equation's number" ]

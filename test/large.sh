#!/bin/sh
# Runs large expansions, long lines and long transcripts through the built program, $PROGRAM.
set -eu

expect_tally() {
  "$PROGRAM" "$1" > out
  [ "$(tail -n 1 out)" = "$2" ] || { echo "$1: expected '$2', but got: $(tail -n 1 out)"; exit 1; }
}

one_rearrangement='1 rearrangement, 0 scalings, 0 unexplained, 0 not checked'

# A product of powers of one sum, which has 35,960 terms.
sum='(1 + x + y + z + t)'
printf '%s\n' "$sum^14 ($sum^14 + 1) = 0" "$sum^28 = -$sum^14" > dense
expect_tally dense "$one_rearrangement"

# Nine million products of terms, since the sums differ.
other='(1 + x + y + z + t^2)'
printf '%s\n' "$sum^14 ($other^14 + 1) = 0" "$other^14 $sum^14 = -$sum^14" > unrelated
expect_tally unrelated "$one_rearrangement"

sum='(x/2 + y/3 + z + t + 1)'
printf '%s\n' "$sum^10 ($sum^10 + 1) = 0" "$sum^20 = -$sum^10" > fractions
expect_tally fractions "$one_rearrangement"

printf '%s\n' '(a + b + c + d + e + f)^9 (a + b + c - d - e - f)^9 = 0' \
  '((a + b + c)^2 - (d + e + f)^2)^9 = 0' > canceling
expect_tally canceling "$one_rearrangement"

# Half a million terms in ten unknowns.
sum='(a + b + c + d + e + f + g + h + i + j)'
printf '%s\n' "$sum^13 = 1" "$sum^12 $sum/3 = 1/3" > wide
expect_tally wide '0 rearrangements, 1 scaling, 0 unexplained, 0 not checked'

# 1.3 million terms, and then a slip in just one of them.
printf '%s\n' "$sum^15 = 1" "2$sum^15 = 2" "$sum^15 = 1 + a^2 b c d^3 e f g h^2 i j^2" > widest
"$PROGRAM" widest > out || [ $? = 1 ]
tail -n 8 out > found
cat > expected <<'END'
  scaling of line 1 by 2
line 3: (a + b + c + d + e + f + g + h + i + j)^15 = 1 + a^2 b c d^3 e f g h^2 i j^2
  unexplained: not a rearrangement or scaling of line 2, though it may be sound
  terms of left - right that differ (1307504 in agreement):
    term                              line 2    times 1/2       line 3
    a^2 b c d^3 e f g h^2 i j^2  54486432000  27243216000  27243215999

0 rearrangements, 1 scaling, 1 unexplained, 0 not checked
END
diff expected found

# Neither forty factors nor 1.3 million terms are too many.
factors=$(awk 'BEGIN { for (i = 0; i < 40; i++) printf "(x + 1)" }')
printf '%s\n' "$factors = 0" '(x^2 + 2x + 1)^20 = 0' '' "$sum^15 = 1" "$sum^14 $sum/3 = 1/3" > within
expect_tally within '1 rearrangement, 1 scaling, 0 unexplained, 0 not checked'

# All but two terms cancel. The exponents step by a Fibonacci number, which a weaker hash clusters.
awk 'BEGIN {
  printf "(1"
  for (i = 1; i < 200000; i++) printf " + x^%.0f", i * 832040
  print ")(x^832040 - 1) = 0"
  print "x^166408000000 = 1"
}' > telescoping
expect_tally telescoping "$one_rearrangement"

# A long sum of small powers, which mustn't take time for each pair of them.
awk 'BEGIN {
  for (i = 0; i < 100000; i++) printf "(x^%d + 1)^2 - x^%d - 2x^%d + ", i, 2 * i, i
  print "x = 0"
  print "x = -100000"
}' > squares
expect_tally squares "$one_rearrangement"

awk 'BEGIN {
  for (i = 0; i < 100000; i++) print "2x^2 + 10x = 48\nx^2 + 5x = 24\n(x + 5/2)^2 = 121/4\n"
}' > many
expect_tally many '100,000 rearrangements, 100,000 scalings, 0 unexplained, 0 not checked'

# With --explain, no problem takes the shortcut for short ones.
awk 'BEGIN {
  for (i = 0; i < 100000; i++) print "x^2 + 21 = 10x\n5*5 = 25\n5 - x = 2\nx^2 = 9\nx = 7\n"
}' > solved
timeout 60 "$PROGRAM" --explain solved > out
tally='0 rearrangements, 0 scalings, 200,000 divisions, 100,000 multiplications, 100,000 identities'
[ "$(tail -n 1 out)" = "$tally, 0 unexplained, 0 not checked" ]

# However the cores share the work, the report is in order, with the right line numbers.
awk 'BEGIN {
  for (n = 1; n < 400000; n += 4) {
    printf "line %d: 2x^2 + 10x = 48\n", n
    printf "line %d: x^2 + 5x = 24\n  scaling of line %d by 1/2\n", n + 1, n
    printf "line %d: (x + 5/2)^2 = 121/4\n  rearrangement of line %d\n\n", n + 2, n + 1
  }
}' > expected
cat many | STET_CORES=4 "$PROGRAM" | sed '$d' | cmp - expected

# So it is with CR LF, CR, U+000B, U+0085, U+2028 or U+2029 at the end of each line.
for ending in '\r\n' '\r' '\013' '\302\205' '\342\200\250' '\342\200\251'; do
  LC_ALL=C awk -v ORS="$ending" '{ print }' many | STET_CORES=4 "$PROGRAM" | sed '$d' | cmp - expected
done

# A page break after every line ends no problem, wherever the batches are cut.
awk '{ print; print "\f" }' many > paged
expect_tally paged '100,000 rearrangements, 100,000 scalings, 0 unexplained, 0 not checked'

# These products are too large, and each would take billions of steps to multiply out.
sum='(a + b + c + d + e + f + g + h + i + j)'
printf '%s\n' "$sum^13 $sum^13 = 1" "$sum^10 (a + b + c + d + e + f + g + h + i + j^6)^9 = 1" > refused
timeout 30 "$PROGRAM" refused > out || [ $? = 2 ]
sed -n 2p out | grep -q 'not checked: a numerator or denominator is too large'
sed -n 4p out | grep -q 'not checked: an exponent is too large'

# A sexagesimal of a million places is read if its value fits, and is refused if it doesn't.
awk 'BEGIN {
  print "2x = 5"
  for (place = 0; place < 2; place++) {
    printf "x = 2;30"
    for (i = 0; i < 1000000; i++) printf ",%d", place
    print ""
  }
}' > places
timeout 30 "$PROGRAM" places > out || [ $? = 2 ]
[ "$(sed -n 3p out)" = '  scaling of line 1 by 0;30' ]
[ "$(sed -n 5p out)" = '  not checked: column 5: this number has too many digits to hold' ]

# Of a million numbers in parentheses, just the last may be the equation's.
awk 'BEGIN { printf "x = 1"; for (i = 0; i < 1000000; i++) printf " (1)"; print "" }' > numbered
timeout 30 "$PROGRAM" numbered > out 2> err || [ $? = 2 ]
[ "$(sed -n 2p out)" = "  not checked: column 4000003: this may be meant as the equation's number" ]

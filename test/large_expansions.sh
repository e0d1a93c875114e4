#!/bin/sh
# Runs lines that expand into very many terms through the built program, $PROGRAM.
set -eu
. "$(dirname "$0")/expect.sh"

# A product of powers of one sum, which has 35,960 terms.
sum='(1 + x + y + z + t)'
printf '%s\n' "$sum^14 ($sum^14 + 1) = 0" "$sum^28 = -$sum^14" > dense
expect_tally dense "$one_rearrangement"

# Nine million products of terms, since the sums differ.
other='(1 + x + y + z + t^2)'
printf '%s\n' "$sum^14 ($other^14 + 1) = 0" "$other^14 $sum^14 = -$sum^14" > unrelated
expect_tally unrelated "$one_rearrangement"

sum='(x/2 + y/3 + z + t + 1)'
printf '%s\n' "$sum^10 ($sum^10 + 1) = 0" "$sum^20 = -$sum^10" > fractions
expect_tally fractions "$one_rearrangement"

printf '%s\n' '(a + b + c + d + e + f)^9 (a + b + c - d - e - f)^9 = 0' \
  '((a + b + c)^2 - (d + e + f)^2)^9 = 0' > canceling
expect_tally canceling "$one_rearrangement"

# Half a million terms in ten unknowns.
sum='(a + b + c + d + e + f + g + h + i + j)'
printf '%s\n' "$sum^13 = 1" "$sum^12 $sum/3 = 1/3" > wide
expect_tally wide '0 rearrangements, 1 scaling, 0 unexplained, 0 not checked'

# 1.3 million terms, and then a slip in just one of them.
printf '%s\n' "$sum^15 = 1" "2$sum^15 = 2" "$sum^15 = 1 + a^2 b c d^3 e f g h^2 i j^2" > widest
"$PROGRAM" widest > out || [ $? = 1 ]
tail -n 8 out > found
cat > expected <<'END'
  scaling of line 1 by 2
line 3: (a + b + c + d + e + f + g + h + i + j)^15 = 1 + a^2 b c d^3 e f g h^2 i j^2
  unexplained: not a rearrangement or scaling of line 2, though it may be sound
  terms of left - right that differ (1307504 in agreement):
    term                              line 2    times 1/2       line 3
    a^2 b c d^3 e f g h^2 i j^2  54486432000  27243216000  27243215999

0 rearrangements, 1 scaling, 1 unexplained, 0 not checked
END
diff expected found

# Neither forty factors nor 1.3 million terms are too many.
factors=$(awk 'BEGIN { for (i = 0; i < 40; i++) printf "(x + 1)" }')
printf '%s\n' "$factors = 0" '(x^2 + 2x + 1)^20 = 0' '' "$sum^15 = 1" "$sum^14 $sum/3 = 1/3" > within
expect_tally within '1 rearrangement, 1 scaling, 0 unexplained, 0 not checked'

# These products are too large, and each would take billions of steps to multiply out.
printf '%s\n' "$sum^13 $sum^13 = 1" "$sum^10 (a + b + c + d + e + f + g + h + i + j^6)^9 = 1" > refused
timeout 30 "$PROGRAM" refused > out || [ $? = 2 ]
sed -n 2p out | grep -q 'not checked: a numerator or denominator is too large'
sed -n 4p out | grep -q 'not checked: an exponent is too large'

#!/bin/sh
# Tests the output and exit codes of the built program, $PROGRAM. It runs in an empty folder.
set -eu
. "$(dirname "$0")/expect.sh"

printf '2x^2 + 10x = 48\nx^2 + 5x = 24\n' > sound
expect_exit 0 "$PROGRAM" sound
expect_text out 'scaling of line 1 by 1/2'

printf '2x^2 + 10x = 48\nx^2 + 5x = 42\n' > miscopied
expect_exit 1 "$PROGRAM" < miscopied
expect_text out 'constant     -48        -24     -42'

if [ -w /dev/full ]; then
  expect_exit 3 sh -c '"$PROGRAM" sound > /dev/full'
  expect_text err 'the report is incomplete'
fi

expect_exit 2 "$PROGRAM" missing
expect_text err 'no such file or folder'

expect_exit 2 "$PROGRAM" .
expect_text err folder

expect_exit 0 "$PROGRAM" --help
expect_text out usage

# The checks that the shell scripts share. This isn't a test, so it has no #! line.

# Runs a command, saves what it prints in the files out and err, and checks its exit code.
expect_exit() {
  expected_code=$1
  shift
  code=0
  "$@" > out 2> err || code=$?
  if [ "$code" != "$expected_code" ]; then
    echo "$*: expected exit code $expected_code, but got $code: $(cat err)"
    exit 1
  fi
}

expect_text() {
  grep -qF -- "$2" "$1" || { echo "expected '$2' in $1, but got: $(cat "$1")"; exit 1; }
}

# Checks the transcript in a file, and compares its report's last line.
expect_tally() {
  "$PROGRAM" "$1" > out
  [ "$(tail -n 1 out)" = "$2" ] || { echo "$1: expected '$2', but got: $(tail -n 1 out)"; exit 1; }
}

one_rearrangement='1 rearrangement, 0 scalings, 0 unexplained, 0 not checked'

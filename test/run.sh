#!/bin/sh
# Tests the output and exit codes of the built program, $PROGRAM. It runs in an empty folder.
set -eu

# Runs a command, saves what it prints in the files out and err, and checks its exit code.
expect_exit() {
  expected_code=$1
  shift
  code=0
  "$@" > out 2> err || code=$?
  if [ "$code" != "$expected_code" ]; then
    echo "$*: expected exit code $expected_code, but got $code: $(cat err)"
    exit 1
  fi
}

expect_text() {
  grep -qF -- "$2" "$1" || { echo "expected '$2' in $1, but got: $(cat "$1")"; exit 1; }
}

echo '(x^2 - 1) / (x - 1)' > original
echo 'x + 1' > right
echo 'x - 1' > wrong
echo 'x / (x - x)' > undefined

expect_exit 0 "$PROGRAM" compare original right
expect_text out 'Probably equal, but not proven'

expect_exit 1 "$PROGRAM" compare original wrong
expect_text out 'Witness modulo the prime'
mv out report
expect_exit 0 "$PROGRAM" replay original wrong report
expect_exit 1 "$PROGRAM" replay original right report

expect_exit 3 "$PROGRAM" compare original undefined
expect_text out 'Undecided'

expect_exit 2 "$PROGRAM" compare original missing
expect_text err 'no such file or folder'

expect_exit 0 "$PROGRAM" --help
expect_text out usage

#!/bin/sh
# Tests the output and exit codes of the built program, $PROGRAM. It runs in an empty folder.
set -eu

# Runs a command, saves what it prints in the files out and err, and checks its exit code.
expect_exit() {
  expected_code=$1
  shift
  code=0
  "$@" > out 2> err || code=$?
  if [ "$code" != "$expected_code" ]; then
    echo "$*: expected exit code $expected_code, but got $code: $(cat err)"
    exit 1
  fi
}

expect_text() {
  grep -qF -- "$2" "$1" || { echo "expected '$2' in $1, but got: $(cat "$1")"; exit 1; }
}

printf 'def twill(row, col):\n    return (col + row) %% 4 < 2\n' > twill.py
expect_exit 0 "$PROGRAM" twill.py --frames 4
expect_text out 'Repeat: 4 columns by 4 rows'
expect_exit 1 "$PROGRAM" twill.py --frames 3

# The designer's file is never run.
{ echo 'print("ran" + "away")'; cat twill.py; } > eager.py
expect_exit 0 "$PROGRAM" eager.py
if grep -q ranaway out err; then echo 'the file was run'; exit 1; fi

expect_exit 2 "$PROGRAM" missing.py
expect_text err 'no such file or folder'

expect_exit 0 "$PROGRAM" --help
expect_text out usage

#!/bin/sh
# Tests the output and exit codes of the built program, $PROGRAM. It runs in an empty folder.
set -eu

# Runs a command, saves what it prints in the files out and err, and checks its exit code.
expect_exit() {
  expected_code=$1
  shift
  code=0
  "$@" > out 2> err || code=$?
  if [ "$code" != "$expected_code" ]; then
    echo "$*: expected exit code $expected_code, but got $code: $(cat err)"
    exit 1
  fi
}

expect_text() {
  grep -qF -- "$2" "$1" || { echo "expected '$2' in $1, but got: $(cat "$1")"; exit 1; }
}

printf 'def twill(row, col):\n    return (col + row) %% 4 < 2\n' > twill.py
expect_exit 0 "$PROGRAM" twill.py --frames 4
expect_text out 'Repeat: 4 columns by 4 rows'
expect_exit 1 "$PROGRAM" twill.py --frames 3

# The designer's file is never run.
{ echo 'print("ran" + "away")'; cat twill.py; } > eager.py
expect_exit 0 "$PROGRAM" eager.py
if grep -q ranaway out err; then echo 'the file was run'; exit 1; fi

expect_exit 2 "$PROGRAM" missing.py
expect_text err 'no such file or folder'

expect_exit 0 "$PROGRAM" --help
expect_text out usage

# The largest tiles that are evaluated by default, a square one and a single row.
printf 'def f(row, col): return (col + row) %% 3162 < 1500\n' > square.py
expect_exit 1 "$PROGRAM" square.py --frames 8
expect_text out 'makes 3,162 kinds of column'
if grep -q 'Counting stopped' out; then echo 'the frames were not all counted'; exit 1; fi
printf 'def f(row, col): return col %% 10_000_000 == 0\n' > wide.py
expect_exit 1 "$PROGRAM" wide.py --width 96
expect_text out 'Repeat: 10,000,000 columns by 1 row'

# Finding the terms that matter mustn't read the tile once for each term.
{
  printf 'def f(row, col): return (False'
  for at in $(seq 999000 -16000 1000); do printf ' or col %% 1000000 == %s' "$at"; done
  echo ')'
} > dots.py
expect_exit 1 timeout 30 "$PROGRAM" dots.py --width 96
expect_text out 'brings a cycle of 1,000,000 columns'

# A wide damask's blocks are let off within the crossings that are allowed.
printf 'def f(row, col): return (col // 100 + row // 100 + ((row + col) %% 600 < 300)) %% 2 or col %% 9 == 0\n' > damask.py
expect_exit 1 "$PROGRAM" damask.py --frames 8
if grep -q 'col // 100.*kinds' out; then echo 'the blocks were blamed'; exit 1; fi

# A table that's near the largest, with a length that has many divisors to try.
printf 'T = [0] * 720719 + [1]\ndef f(row, col): return T[col %% len(T)]\n' > table.py
expect_exit 1 "$PROGRAM" table.py --width 96
expect_text out 'brings a cycle of 720,720 columns'

# A crossing mustn't be compared with each number of a range.
printf 'def f(row, col): return (col + row) %% 3000 in range(1500)\n' > band.py
expect_exit 0 timeout 30 "$PROGRAM" band.py
expect_text out 'Frames: 3,000'

# Each `if` doubles the places where the twill is used, and blaming it mustn't read the tile for each.
{
  echo 'def f(row, col):'
  echo '    up = False'
  for at in $(seq 0 3 42); do echo "    if col % 480 == $at: up = True"; done
  echo '    return up or (row + col) % 480 < 240'
} > ifs.py
expect_exit 1 timeout 30 "$PROGRAM" ifs.py --frames 8
expect_text out 'makes 480 kinds of column'

# This is just within the limit on steps, where reading the name in `a += 1` doesn't count as one.
printf 'def f(n):\n a = n\n a += 1\n a -= 1\n return 1 if a < 2 else f(a - 1) + f(a - 2)\n' > steps.py
printf 'def pattern(row, col): return col %% 2 + f(26)\n' >> steps.py
expect_exit 0 "$PROGRAM" steps.py

# Prints and asserts have steps of their own, so they don't take that design past the limit.
sed 's/^ a += 1$/&\n assert a > n/' steps.py > asserted.py
expect_exit 0 "$PROGRAM" asserted.py

# An assert is evaluated over the largest tile, to its last crossing.
{ cat twill.py; echo 'def pattern(row, col):'; echo '    assert col % 10_000_000 < 9_999_999'; } > last.py
expect_exit 2 "$PROGRAM" last.py
expect_text err 'fails at row 0, column 9999999'

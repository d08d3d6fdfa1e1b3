#!/usr/bin/env python3
"""Runs the largest tiles and tables, designs that could be slow to blame, and one at the limit on steps."""
import harness
import reports


def returning(expression):
    return f"def f(row, col): return {expression}\n"


def check(run, exit_code, expected=""):
    assert run.returncode == exit_code and expected in (run.stderr if exit_code == 2 else run.stdout), run


# The largest tiles that are evaluated by default, a square one and a single row.
square = reports.weave(returning("(col + row) % 3162 < 1500"), {"frames": 8})
check(square, 1, "makes 3,162 kinds of column")
assert "Counting stopped" not in square.stdout
check(reports.weave(returning("col % 10_000_000 == 0"), {"width": 96}), 1, "Repeat: 10,000,000 columns by 1 row")

# An assert is evaluated over the largest tile, to its last crossing.
last = "def twill(row, col):\n    return (col + row) % 4 < 2\ndef pattern(row, col):\n    assert col % 10_000_000 < 9_999_999\n"
check(reports.weave(last, {}), 2, "fails at row 0, column 9999999")

# A table that's near the largest, with a length that has many divisors to try.
table = "T = [0] * 720719 + [1]\n" + returning("T[col % len(T)]")
check(reports.weave(table, {"width": 96}), 1, "brings a cycle of 720,720 columns")

# A crossing mustn't be compared with each number of a range.
check(harness.timed(30, returning("(col + row) % 3000 in range(1500)"), {}), 0, "Frames: 3,000")

# Finding the terms that matter mustn't read the tile once for each term.
dots = "".join(f" or col % 1000000 == {at}" for at in range(999_000, 999, -16_000))
check(harness.timed(30, returning(f"(False{dots})"), {"width": 96}), 1, "brings a cycle of 1,000,000 columns")

# A wide damask's blocks are let off within the crossings that are allowed.
damask = reports.weave(returning("(col // 100 + row // 100 + ((row + col) % 600 < 300)) % 2 or col % 9 == 0"), {"frames": 8})
check(damask, 1)
assert not any("col // 100" in term.code for term in reports.blame(damask.stdout, reports.COMPLAINTS["frames"]).named)

# Each `if` doubles the places where the twill is used, and blaming it mustn't read the tile for each.
ifs = "".join(f"    if col % 480 == {at}: up = True\n" for at in range(0, 43, 3))
ifs = f"def f(row, col):\n    up = False\n{ifs}    return up or (row + col) % 480 < 240\n"
check(harness.timed(30, ifs, {"frames": 8}), 1, "makes 480 kinds of column")

# This is just within the limit on steps, where reading the name in `a += 1` doesn't count as one.
steps = "def f(n):\n a = n\n a += 1\n a -= 1\n return 1 if a < 2 else f(a - 1) + f(a - 2)\n"
steps += "def pattern(row, col): return col % 2 + f(26)\n"
check(reports.weave(steps, {}), 0)

# Prints and asserts have steps of their own, so they don't take that design past the limit.
check(reports.weave(steps.replace(" a += 1\n", " a += 1\n assert a > n\n"), {}), 0)

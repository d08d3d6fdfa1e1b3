#!/usr/bin/env python3
"""Times designs that use a value again and again, which mustn't be worked out again for each use."""
import itertools

import harness
import in_python
import reports

SECONDS = 10

CREPE = """\
def pattern(row, col):
    s = (col * 5 + row * 3) % 128
    for _ in range(10):
        bit = (s ^ s >> 1) & 1
        s = s >> 1 | bit << 6
    return s & 1
"""
CREPE_REPORT = """\
Function: pattern, with `row` as the row and `col` as the column
Derived tile: 128 columns by 128 rows
Repeat: 32 columns by 32 rows
Frames: 32

Line  Term                       Cycle
   2  (col * 5 + row * 3) % 128  128 columns, 128 rows
"""
CREPE_BLAME = """
Too many frames: 32, and the loom has 8.
  line 2: `(col * 5 + row * 3) % 128` makes 32 kinds of column.
"""

TARTAN = """\
WIDTHS = [n * n // 7 % 9 + 2 for n in range(153)]
def colour(n):
    at = n % sum(WIDTHS)
    for stripe, width in enumerate(WIDTHS):
        if at < width:
            return stripe % 2
        at -= width
    return 0
def pattern(row, col):
    return colour(col) if (row + col) % 4 < 2 else colour(row)
"""
TARTAN_REPORT = """\
Function: pattern, with `row` as the row and `col` as the column
Derived tile: 800 columns by 800 rows
Repeat: 800 columns by 800 rows
Frames: 8

Line  Term             Cycle
   3  n % sum(WIDTHS)  800 columns, 800 rows
  10  (row + col) % 4  4 columns, 4 rows

It fits the loom.
"""

assert harness.timed(SECONDS, TARTAN, {"frames": 8}).stdout == TARTAN_REPORT
assert harness.timed(SECONDS, CREPE, {}).stdout == CREPE_REPORT
assert harness.timed(SECONDS, CREPE, {"frames": 8}).stdout == CREPE_REPORT + CREPE_BLAME

# Each is a round of a loop that makes `s` from itself, with as many rounds as the limit on a formula's size allows.
ROUNDS = [
    ("s = (s * s + 1) % 251", 15),
    ("s ^= s << 3 & 255; s ^= s >> 5", 7),
    ("s = s >> 1 ^ 184 if s & 1 else s >> 1", 10),
    ("s = T[s % 16] + T[s // 16 % 16] * 16", 13),
    ("s = max(s - 9, 9 - s) + s % 3", 9),
    ("s, t = t, (s + t) % 256", 22),
    ("s = mixed(mixed(s))", 7),
    ("t = s * 3 // 2 % 256; s = (s + t) % 256; assert (s - t) % 256 != 256 + s // 256 * s", 13),
    ("if s < n % 3: return n % 2\n    s -= n % 3", 400),
]
PRELUDE = "T = [n * n // 3 % 16 for n in range(16)]\ndef mixed(n): return (n + n // 4 + 7) % 256\n"

# Every limit is passed, so the tile is also read to name the terms, and to count the frames that they need.
for body, rounds in ROUNDS:
    source = f"{PRELUDE}def pattern(row, col):\n  s = t = (col * 5 + row * 3) % 256\n  for n in range({rounds}):\n    {body}\n"
    source += "  return s // 4 % 2 or col % 2 == row % 2 == 0\n"
    run = harness.timed(SECONDS, source, {"frames": 2, "width": 2, "height": 2}, "--draft")
    assert run.returncode == 1, source + run.stdout + run.stderr
    assert 256 % len(reports.threading(run.stdout)) == 0, source
    in_python.check_crossings(run.stdout, in_python.function(source), itertools.product(range(256), repeat=2))

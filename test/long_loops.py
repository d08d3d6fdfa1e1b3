#!/usr/bin/env python3
"""Runs designs at the sizes that README.md promises, and loops that are too long.

The time allowed is several times what's promised, since the machine may be busy. Work that grew with the
square of a loop's length would still pass it by far.
"""
import harness
import in_python
import reports

OPTIONS = {"frames": 2, "width": 8}, "--function=pattern", "--draft"
LOOKUP = "def pattern(row, col): return (T[col % len(T)] + row) % 4 < 2"
THREADING = "T = [n // 3 % 4 if n < 1200 else -n % 4 for n in range(2400)]\n"

# Ranges settle the first assert, and the second has to be evaluated.
HELPERS = """
def checked(n):
  assert 0 <= n < 4, f"no shaft {n}"
  return n
def apart(a, b):
  assert a != a + b + 1
  return a == b
"""
NEAR = "  NEAR = [T[at // 2 + n] for n in range(200)]\n"

# Each gives the same threading of 2,400 ends.
BUILT = [
    "T = []\nfor n in range(2400): T.append(n // 3 % 4 if n < 1200 else -n % 4)",
    THREADING + "U, T = T, []\nfor n in range(len(U)): T = T + [U[n]]",
    THREADING + "U, T = {n: shaft for n, shaft in enumerate(T)}, []\nfor n in U: T.append(U[n])",
    THREADING + "U, T = '', T[:]\nfor n in T: U += '0123'[n]\nT = []\nfor n in range(len(U)): T.append(int(U[n]))",
    THREADING + "BIG = [[0]] * 300_000\nU, T = T, []\nfor n in U: T.append(n)",
    THREADING + "def built(U):\n  T = []\n  for n in U: T += [n]\n  return T\nT = built(T)",
    THREADING + "U, T = T, []\nfor n in U:\n  T.append(n)\n  print(f'{n} in {T}')\n  assert T[-1] == n and len(T) <= len(U), T",
]
# Each has 200 items that change with the column or the row.
FOLDED = [
    "sum(at >= edge for edge in range(0, 2400, 12))",
    "sum(1 for edge in range(0, 2400, 12) if at >= edge)",
    "sum([1 for edge in range(0, 2400, 12) if at >= edge])",
    "sum(T[(col + n) % 2400] for n in range(200))",
    "sum(n for n in range(200) if T[(col + n) % 2400] == row % 4)",
    "sum([0, 1, 1, 0, 1][T[at] + n % 2] for n in range(200))",
    "sum(NEAR[n] for n in range(len(NEAR)))",
    "any(at == n * n % 2400 for n in range(200))",
    "any(at == n * n % 2400 for n in range(200) if (row + n) % 4)",
    "all([at != n * n % 2400 for n in range(200) if (row + n) % 4])",
    "all(at != n * n % 2400 for n in range(200))",
    "sum(checked(T[(col + n) % 2400]) for n in range(200))",
    "any(checked(T[(col + n) % 2400]) == row % 4 + 1 for n in range(200))",
    "any(apart(at, n * n % 2400) for n in range(200) if (row + n) % 4)",
]
# The first line comes before a loop of a million million rounds, and the second is its body.
TOO_LONG = [
    ("", "pass"),
    ("T = []", "T.append(n)"),
    ("T = []", "T.append([n])"),
    ("T = []", "T = T + [n]"),
    ("T = []", "T = [T]"),
    ("T = [1]", "T += T"),
    ("T = ()", "T += (n,)"),
    ("T = ''", "T += 'ab'"),
    ("T = []", "if n not in T: T.append(n)"),
    ("T = [[0] for _ in range(100_000)]", "T[n % 9][0] = 1"),
    ("", "T = range(500_000)"),
    ("T = [0] * 500_000", "x = T[1:]"),
    ("T = [0] * 500_000", "x = max(T)"),
    ("T = [0] * 500_000", "x = sum(T)"),
    ("T = [0] * 500_000", "x = T == T"),
    ("T = [0] * 500_000", "x = any(1 for _ in reversed(T))"),
    ("T = [0] * 500_000", "x = T[col % 9]"),
    ("T = [col % 2] * 100_000", "x = T[col % 9]"),
    ("T = range(10_000)", "x = col % 9 in T"),
    ("T = 'é ' * 100_000", "x = T[-1]"),
    ("T = 'é ' * 100_000", "x = T[::2]"),
    ("T = 'é ' * 100_000", "x = T.split()"),
    ("T = 'é ' * 100_000", "x = any(T)"),
    ("T = {k: k for k in range(50_000)}", "x = T[1] + len(T)"),
    ("x = 0", "x += col % 2"),
    ("x = 0", "x = 1 // (col % 2 + 1)"),
    ("x = 0", "if col % 7 == n: x += 1"),
    ("T = []", "if col % 7 == n: return 1"),
    ("T = [0] * 100_000", "if n < 30 and col % 7 == n: T[0] = 1"),
    ("", "x = [k for k in range(200) if col % 7 == k]"),
    ("", "x = sum(col % 7 * k for k in range(99_999) for _ in range(99_999))"),
    ("", "print()"),
    ("", "assert col % 7 != (col + 1) % 7"),
    ("x = [0, 1] * 100_000; x = x[col % len(x)] + 1 // (row % 2 + 1)", "print(x + row)"),
    ("T = range(10_000)", "assert col % 9 in T"),
]

for source in [f"{lines}\n{LOOKUP}" for lines in BUILT] + [
    f"{THREADING}{HELPERS}def pattern(row, col):\n  at = col % 2400\n{NEAR * ('NEAR' in fold)}  return (T[at] + {fold} + row) % 4 < 2"
    for fold in FOLDED
]:
    run = harness.timed(5, source, *OPTIONS)
    assert run.returncode == 1 and reports.draft(run.stdout) == in_python.draft(in_python.function(source), 2400, 4), source

for before, body in TOO_LONG:
    source = f"def pattern(row, col):\n  {before}\n  for _ in range(10**6):\n    for n in range(10**6):\n      {body}\n"
    run = harness.timed(30, source, *OPTIONS)
    assert run.returncode == 3 and run.stdout.endswith(("written out.\n", "this deeply.\n")), source + run.stdout + run.stderr

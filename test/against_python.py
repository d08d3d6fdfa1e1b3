#!/usr/bin/env python3
"""Writes random pattern functions, and compares the built program's reports with what Python gives.

It takes a seed and a count, for a longer search by hand.
"""
import collections
import os
import random
import re
import subprocess
import sys

PRELUDE = '''\
STEPS = [0, 2, 1, 3]
GRID = ((1, 0, 0), (0, 1, 1))
RAGGED = [[1, 0, 2], [0, 1]]
LETTERS = "x.xx."
BY_KEY = {0: 3, 1: 0, 2: 1}
def fold(n, size=3):
    n %= 2 * size
    if n < size:
        return n
    return 2 * size - 1 - n
'''

# In a template, G is a value that may keep growing, R is one that repeats, and K is a constant.
# Every function that's made from GROWING and REPEATING alone has to get a repeat.
GROWING = ["row", "col", "col", "R", "G + G", "G - G", "G * K", "K * G", "G // K", "-G", "~G", "G >> 1", "G << 2"]
REPEATING = [
    "G % K", "G % K", "G * G % K", "G ** 2 % K", "G & 6", "(G ^ G) & 3", "(G | G) % 4", "(G if R else G) % K",
    "G % (2 if R else 3)", "G // (STEPS[G % 4] + 1) % 2", "col - col // 3 * 3", "divmod(G, K)[1]", "fold(G)", "fold(G, 2)",
    "R + R", "R * R", "R & R", "R < R", "R == R", "R != R", "R >= R > R", "R <= 1", "R and R", "R or R", "not R",
    "R if R else R", "abs(R)", "min(R, R)", "max([R, R, 1])", "bool(R)", "int(R)", "R in (0, 2, R)",
    "R not in range(1, 4, 2)", "(R, R) in {(0, 1), (1, 1)}", "STEPS[G % -4]", "GRID[G % 2][G % 3]", "[R, R][G & 1]",
    "LETTERS[G % len(LETTERS)] == 'x'", "BY_KEY[G % 3]", "len(RAGGED[G % 2])", "0b1011 >> G % 4 & 1",
]
# These may raise, or have no repeat.
RISKY = ["G", "G < 500", "G * G", "G ^ G", "R // R", "G % R", "STEPS[R]", "RAGGED[G % 2][G % 3]", "BY_KEY[R]", "2 ** R", "1 << R"]


class Writer:
    def __init__(self, rng, is_risky):
        self.rng = rng
        self.repeating = REPEATING + RISKY * is_risky
        self.names = []

    def expression(self, kind, depth):
        if kind == "K":
            return self.rng.choice(["1", "2", "2", "3", "4", "5", "6", "(-2)", "(-3)"])
        if depth <= 0:
            leaves = ["row", "col"] if kind == "G" else ["(row % 2)", "(col % 3)", "(col % 2)", "1", "0"]
            return self.rng.choice(leaves + self.names)
        template = self.rng.choice(GROWING if kind == "G" else self.repeating)
        part = lambda hole: self.expression(hole[0], depth - self.rng.choice([1, 1, 2]))
        return "(" + re.sub(r"\b[GRK]\b", part, template) + ")"

    def function(self):
        lines = ["def pattern(row, col):"]
        for name in "abc"[:self.rng.randrange(4)]:
            lines.append(f"    {name} = {self.expression('R', 2)}")
            self.names.append(name)
            if self.rng.random() < 0.4:
                action = self.rng.choice([f"{name} +=", f"{name} =", "return"])
                lines += [f"    if {self.expression('R', 2)}:", f"        {action} {self.expression('R', 2)}"]
        lines.append(f"    return {self.expression('R', 3)} % 2 != {self.expression('R', 2)} % 2")
        return PRELUDE + "\n".join(lines) + "\n"


def numbers(expression, text):
    return [int(number.replace(",", "")) for number in re.search(expression, text).groups()]


def least_shift(items):
    return next(shift for shift in range(1, len(items) + 1) if items[shift:] + items[:shift] == items)


def check_draft(pattern, report, rng):
    width, height, frames = numbers(r"Repeat: (\S+) columns? by (\S+) rows?\nFrames: (\S+)", report)
    threading, *rows = [line.split() for line in report.split("on top:\n")[1].splitlines()[:height + 1]]
    columns = list(zip(*rows))
    assert (len(columns), len(rows)) == (width, height)

    inside = [(row, column) for row in range(height) for column in range(width)]
    far = [(rng.randrange(-10**size, 10**size), rng.randrange(-10**size, 10**size)) for size in [2, 4, 25] * 100]
    for row, column in inside + far:
        assert bool(pattern(row, column)) == (rows[row % height][column % width] == "#"), (row, column)

    assert (least_shift(columns), least_shift(rows)) == (width, height)
    assert frames == len(set(columns)) == len(set(threading)) == len(set(zip(threading, columns)))
    return {"Too wide": width, "Too tall": height, "Too many frames": frames}


def check_blame(report, needs, limit):
    for title, needed in needs.items():
        section = next((part for part in report.split("\n\n") if part.startswith(title)), None)
        assert (section is not None) == (needed > limit), title
        if section:
            assert "\n  line " in section, "no term is named"
            assert "other terms" not in section or numbers(r"other terms \D+(\d+)", section)[0] <= limit


def check_raises(pattern, message):
    try:
        pattern(*numbers(r"at row (\d+), column (\d+)", message))
    except (ZeroDivisionError, LookupError, ValueError, TypeError):
        return
    raise AssertionError("Python doesn't raise there")


def check(source, is_risky, rng):
    with open("design.py", "w") as file:
        file.write(source)
    limit = rng.choice([1, 2, 4, 8, 24])
    limits = [f"--{option}={limit}" for option in ["width", "height", "frames"]]
    command = [os.environ["PROGRAM"], "design.py", "--draft", "--max-crossings=20000", *limits]
    run = subprocess.run(command, capture_output=True, text=True, timeout=60)
    names = {}
    exec(source, names)

    if "\nRepeat: not reduced" in run.stdout:
        width, height = numbers(r"Derived tile: (\S+) columns? by (\S+) row", run.stdout)
        assert run.returncode == 3 and width * height > 20000
        return "not reduced"
    if run.stdout.startswith("Repeat: unknown"):
        assert run.returncode == 3 and is_risky, run.stdout
        return "unknown"
    if run.returncode == 2:
        check_raises(names["pattern"], run.stderr)
        return "raises"

    assert not run.stderr, run.stderr
    needs = check_draft(names["pattern"], run.stdout, rng)
    check_blame(run.stdout, needs, limit)
    assert run.returncode == (max(needs.values()) > limit)
    return "too large" if run.returncode else "fits"


def main(seed=1, count=200):
    rng = random.Random(seed)
    outcomes = collections.Counter()
    for number in range(count):
        is_risky = number % 2
        source = Writer(rng, is_risky).function()
        try:
            outcomes[check(source, is_risky, rng)] += 1
        except Exception:
            print(source)
            raise

    print(dict(outcomes))
    assert all(outcomes[each] for each in ["fits", "too large", "unknown", "raises"])


main(*map(int, sys.argv[1:]))

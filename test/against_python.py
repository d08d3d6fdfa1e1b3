#!/usr/bin/env python3
"""Writes random pattern functions, and compares the built program's reports with what Python gives."""
import collections
import math
import re

import harness
import in_python
import reports
from reports import numbers

PRELUDE = '''\
STEPS = [0, 2, 1, 3]
GRID = ((1, 0, 0), (0, 1, 1))
RAGGED = [[1, 0, 2], [0, 1]]
LETTERS = "x.xx."
BY_KEY = {0: 3, 1: 0, 2: 1}
MOTIF = {(2, 1): 0, (0, 0): 1, (1, 2): 2, (0, 1): 0, (2, 2): 3, (1, 0): 0, (0, 2): 1, (2, 0): 1, (1, 1): 2, (2, 1): 1}
def fold(n, size=3):
    n %= 2 * size
    if n < size:
        return n
    return 2 * size - 1 - n
'''

# In a template, G is a value that may keep growing, R is one that repeats, and K is a constant.
# Every function that's made from GROWING and REPEATING alone has to get a repeat.
GROWING = ["row", "col", "col", "R", "G + G", "G - G", "G * K", "K * G", "G // K", "-G", "~G", "G >> 1", "G << 2"]
REPEATING = [
    "G % K", "G % K", "G * G % K", "G ** 2 % K", "G & 6", "(G ^ G) & 3", "(G | G) % 4", "(G if R else G) % K",
    "G % (2 if R else 3)", "G // (STEPS[G % 4] + 1) % 2", "col - col // 3 * 3", "divmod(G, K)[1]", "fold(G)", "fold(G, 2)",
    "R + R", "R * R", "R & R", "R < R", "R == R", "R != R", "R >= R > R", "R <= 1", "R and R", "R or R", "not R",
    "R if R else R", "abs(R)", "min(R, R)", "max([R, R, 1])", "bool(R)", "int(R)", "R in (0, 2, R)",
    "R not in range(1, 4, 2)", "(R, R) in {(0, 1), (1, 1)}", "STEPS[G % -4]", "GRID[G % 2][G % 3]", "[R, R][G & 1]",
    "LETTERS[G % len(LETTERS)] == 'x'", "BY_KEY[G % 3]", "len(RAGGED[G % 2])", "0b1011 >> G % 4 & 1", "-5 >> G % 3 * 40",
    "+R", "5 & G", "R ** 0", "K and R", "0 and R", "K or R", "R if K > 2 else R", "bool(R or None)", "R in range(1, 3)",
    "bool((['', 'x'][G % 2] and R) or [[], [0]][G % 2])", "('x' * 2 + '.')[G % 3] == 'x'", "[R, 1] == [R, R]",
    "col % K in range(-12, 12, 2)", "(row % K, col % K) in MOTIF", "MOTIF[row % 3, col // K % 3]",
    "G % (R and 2 or 3)", "G >> GRID[G % 2][G % 3] & 1", "STEPS[G % 4] & G",
]
# These may raise, or have no repeat.
RISKY = ["G", "G < 500", "G * G", "G ^ G", "R // R", "G % R", "STEPS[R]", "RAGGED[G % 2][G % 3]", "BY_KEY[R]", "2 ** R", "1 << R"]
# These drop a value, and have to keep its error.
RISKY += ["[R, 6 // R][0]", "len([STEPS[R]])", "6 // R in []", "(6 % R) * 0", "6 // R & 0", "(6 // R) ** 0"]
# A search copies its operand for each key, so a few of these inside each other make a formula that's too long.
RISKY += ["R in range(-12, 12, 2)", "(R, R) in MOTIF", "MOTIF[G % 3, G % 3]", "(4 if R else 5) in range(-20, 5)"]
RISKY += ["(9, 6 // R) in MOTIF", "MOTIF[R, R]", "9 >> R"]

# A function's parameters, and then which of them are the row and the column.
SIGNATURES = [
    ("row, col", "row", "col"), ("i, j", "i", "j"), ("y, x, scale=2", "y", "x"), ("j, i", "j", "i"),
    *((f"{column}, i", "i", column) for column in ["col", "column", "c", "x", "end", "warp", "Col_at"]),
    *((f"j, {row}", row, "j") for row in ["row", "r", "y", "pick", "weft", "ROW_at"]),
]


class Design(collections.namedtuple("Design", "source title row_name column_name is_risky tile_limits")):
    def __str__(self):
        return self.source


class Writer:
    def __init__(self, rng, is_risky):
        self.rng = rng
        self.repeating = REPEATING + RISKY * is_risky
        self.names = []

    def expression(self, kind, depth):
        if kind == "K":
            return self.rng.choice(["1", "2", "2", "3", "4", "5", "6", "(-2)", "(-3)"])
        if depth <= 0:
            leaves = ["row", "col"] if kind == "G" else ["(row % 2)", "(col % 3)", "(col % 2)", "1", "0"]
            return self.rng.choice(leaves + self.names)
        template = self.rng.choice(GROWING if kind == "G" else self.repeating)
        part = lambda hole: self.expression(hole[0], depth - self.rng.choice([1, 1, 2]))
        return "(" + re.sub(r"\b[GRK]\b", part, template) + ")"

    def body(self):
        lines = []
        for name in "uvw"[:self.rng.randrange(4)]:
            lines.append(f"    {name} = {self.expression('R', 2)}")
            self.names.append(name)
            if self.rng.random() < 0.4:
                action = self.rng.choice([f"{name} +=", f"{name} =", "return"])
                lines += [f"    if {self.expression('R', 2)}:", f"        {action} {self.expression('R', 2)}"]
                if self.rng.random() < 0.4:
                    branch = self.rng.choice(["else", "elif 1", "elif 0", f"elif {self.expression('R', 1)}"])
                    lines += [f"    {branch}:", f"        {name}, _ = {self.expression('R', 1)}, {self.expression('R', 1)}"]
        lines.append(f"    return {self.expression('R', 3)} % 2 != {self.expression('R', 2)} % 2")
        return "\n".join(lines) + "\n"


def least_shift(items):
    return next(shift for shift in range(1, len(items) + 1) if items[shift:] + items[:shift] == items)


def check_draft(pattern, report, rng):
    width, height, frames = numbers(r"Repeat: (\S+) columns? by (\S+) rows?\nFrames: (\S+)", report)
    threading, rows = reports.threading(report), reports.draft(report)
    columns = list(zip(*rows))
    assert (len(columns), len(rows)) == (width, height)

    inside = [(row, column) for row in range(height) for column in range(width)]
    far = [(rng.randrange(-10**size, 10**size), rng.randrange(-10**size, 10**size)) for size in [2, 4, 25] * 100]
    in_python.check_crossings(report, pattern, inside + far)

    assert (least_shift(columns), least_shift(rows)) == (width, height)
    assert frames == len(set(columns)) == len(set(threading)) == len(set(zip(threading, columns)))
    return {"width": width, "height": height, "frames": frames}


def check_table(report):
    for axis, size in reports.derived_tile(report).items():
        assert math.lcm(*(term.cycle for term in reports.table(report) if term.axis == axis)) == size, axis


def check_named(report, blame, measure, limit):
    """What has to hold for any function. named_terms.py checks the figures against the terms themselves."""
    assert blame.needed > blame.limit == limit >= blame.others
    assert blame.named, "no term is named"
    for named in blame.named:
        cycles = [term.cycle for term in reports.table(report) if term[:3] == (named.line, named.code, reports.AXES[measure])]
        assert cycles and 1 < named.size <= max(cycles), named


def check_cycles(blame):
    assert math.lcm(blame.others, *(named.size for named in blame.named)) == blame.needed
    assert all(math.lcm(blame.others, named.size) > blame.limit for named in blame.named)


def check_complaints(report, needs, limits):
    for measure, needed in needs.items():
        blame = reports.blame(report, reports.COMPLAINTS[measure])
        assert (blame is not None) == (needed > limits.get(measure, needed)), measure
        if blame:
            assert blame.needed == needed
            check_named(report, blame, measure, limits[measure])
            if measure != "frames":
                check_cycles(blame)


def check_warnings(pattern, report, limits, rng):
    """A warning's figure is a true repeat, and so is some length within a limit that gets no warning."""
    for measure, limit in limits.items():
        blame = reports.blame(report, reports.WARNINGS[measure])
        if blame:
            check_named(report, blame, measure, limit)
            check_cycles(blame)
        lengths = [blame.needed] if blame else range(1, limit + 1)
        assert any(seems_to_repeat(pattern, reports.AXES[measure], length, rng) for length in lengths), measure


def seems_to_repeat(pattern, axis, length, rng):
    for _ in range(100):
        row, column = rng.randrange(-10**9, 10**9), rng.randrange(-10**9, 10**9)
        shifted = (row + length, column) if axis == "row" else (row, column + length)
        try:
            if bool(pattern(row, column)) != bool(pattern(*shifted)):
                return False
        except (ZeroDivisionError, LookupError, ValueError, TypeError):
            pass  # The errors of a tile that isn't evaluated aren't looked for.
    return True


def check_raises(pattern, message):
    try:
        pattern(*numbers(r"at row (\d+), column (\d+)", message))
    except (ZeroDivisionError, LookupError, ValueError, TypeError):
        return
    raise AssertionError("Python doesn't raise there")


def check_run(design, max_crossings, rng):
    source, title, row_name, column_name, is_risky, _ = design
    limits = {measure: rng.choice([1, 2, 4, 8, 24]) for measure in reports.AXES if rng.random() < 0.8}
    choice = [] if title == "pattern" else [f"--function={title}"]
    run = reports.weave(source, limits, "--draft", f"--max-crossings={max_crossings}", *choice)
    function = in_python.function(source, title)
    pattern = lambda row, column: function(**{row_name: row, column_name: column})

    if run.stdout.startswith("Repeat: unknown"):
        assert run.returncode == 3 and is_risky, run.stdout
        return "unknown"
    if run.returncode == 2:
        check_raises(pattern, run.stderr)
        return "raises"

    assert not run.stderr, run.stderr
    assert run.stdout.startswith(f"Function: {title}, with `{row_name}` as the row and `{column_name}` as the column")
    check_table(run.stdout)
    if "\nRepeat: not reduced" in run.stdout:
        assert run.returncode == 3 and math.prod(reports.derived_tile(run.stdout).values()) > max_crossings
        check_warnings(pattern, run.stdout, limits, rng)
        return "not reduced"

    needs = check_draft(pattern, run.stdout, rng)
    check_complaints(run.stdout, needs, limits)
    assert run.returncode == any(needs[measure] > limit for measure, limit in limits.items())
    return "too large" if run.returncode else "fits"


def draw(rng, number):
    is_risky = number % 2
    title = rng.choice(["pattern", "twill"])
    parameters, row_name, column_name = rng.choice(SIGNATURES)
    renamed = lambda word: row_name if word[0] == "row" else column_name
    body = re.sub(r"\b(row|col)\b", renamed, Writer(rng, is_risky).body())
    # These tiles are small, so it takes a second run to get one that isn't reduced.
    tile_limits = [20000, 6] if number % 3 == 0 else [20000]
    return Design(f"{PRELUDE}def {title}({parameters}):\n{body}", title, row_name, column_name, is_risky, tile_limits)


def check(design, rng):
    for max_crossings in design.tile_limits:
        yield check_run(design, max_crossings, rng)


outcomes = harness.search(draw, check, 200)
assert all(outcomes[each] for each in ["fits", "too large", "unknown", "raises", "not reduced"])

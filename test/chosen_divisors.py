#!/usr/bin/env python3
"""Chooses a divisor, a mask or a shift among constants in random nested ways, and checks the report.

Python has to agree with each crossing, and a single lookup with the term's cycles.
"""
import collections
import itertools
import math
import re

import harness
import in_python
import reports

PRELUDE = '''\
def either(flag, a, b):
    if flag:
        return a
    return b
def at(table, index):
    found = table[index % 3 - 1]
    return found
'''

# In a template, C is a choice among constants, and B is 0 or 1. Between them, the Bs repeat at 6 by 6.
CHOICES = [
    "C if B else C", "C if B else C if B else C", "[C, C][B]", "[[C, C], [C, C]][B][B]", "{0: C, 1: C}[B]", "either(B, C, C)",
    "at((C, C, C), row)", "{'a': C, 'b': C}['ab'[B]]", "((C, row) if B else (C, col))[0]", "[C, C][0 if B else 1]",
]
FLAGS = ["row % 2", "row % 3 == 0", "row % 3 == 1", "col % 2", "(row + col) % 3 == 2", "(row + col) % 2"]
OPERANDS = ["col", "row", "(col + row)", "(2 * col - row)", "(col // 2)", "(col * row)", "(col % 12)"]

# Each with its constants, and a test that keeps out those that raise.
USES = [
    ("{x} % n", [2, 3, 4, 6, -3, 0], "n"), ("{x} // n % 2", [1, 2, 3, -2, 0], "n"),
    ("{x} % (2 * n)", [1, 2, 3, 0], "n"), ("{x} % (n or 4)", [2, 3, 0], "1"), ("{x} >> n & 1", [0, 1, 2, -1], "n >= 0"),
    ("{x} & n", [0, 1, 2, 3, 6], "1"), ("n & {x}", [0, 1, 2, 3, 6], "1"),
    # The unused quotient is listed if it may raise. With this lookup it always may, however n is chosen.
    ("divmod({x} + [0][row % -1], n)[1]", [2, 3, 4, 0], "n"),
]


def choice(rng, constants, depth, chosen):
    """Adds the constants that it writes to `chosen`."""
    if depth <= 0:
        chosen.append(rng.choice(constants))
        return f"({chosen[-1]})"
    part = lambda hole: f"({rng.choice(FLAGS)})" if hole[0] == "B" else choice(rng, constants, depth - rng.choice([1, 2]), chosen)
    return "(" + re.sub(r"\b[BC]\b", part, rng.choice(CHOICES)) + ")"


class Design(collections.namedtuple("Design", "choice constants use guard")):
    def __str__(self):
        return f"{PRELUDE}def pattern(row, col):\n    n = {self.choice}\n    return {self.guard} and (\n        {self.use})\n"


def draw(rng, _):
    use, constants, guard = rng.choice(USES)
    use, guard, chosen = use.format(x=rng.choice(OPERANDS)), rng.choice([guard, guard, "1"]), []
    return Design(choice(rng, constants, rng.randint(1, 3), chosen), chosen, use, guard)


def last_cycles(source, report):
    return [term for term in reports.table(report) if term.line == source.count("\n")]


def check(design, _):
    source, chosen = str(design), design.constants
    run = reports.weave(source, {}, "--draft")
    failure = run.stdout + run.stderr
    pattern = in_python.function(source)

    if run.returncode != 0:
        told = re.search(r"(?:divides by zero|negative power or shift) at row (\d+), column (\d+)", run.stdout + run.stderr)
        assert told, failure
        try:
            pattern(*map(int, told.groups()))
        except (ZeroDivisionError, ValueError):
            return "raises"
        raise AssertionError(failure)

    tile = reports.derived_tile(run.stdout)
    rows, columns = (range(-6, math.lcm(6, tile[axis])) for axis in ["row", "column"])
    in_python.check_crossings(run.stdout, pattern, itertools.product(rows, columns))

    # The index never leaves 0, so only the first constant has to be one that doesn't raise.
    single = str(design._replace(choice=f"{[2 if 2 in chosen else max(chosen), *chosen]}[row % 1]"))
    assert last_cycles(source, run.stdout) == last_cycles(single, reports.weave(single, {}).stdout), failure
    return "woven"


assert len(harness.search(draw, check, 150)) == 2

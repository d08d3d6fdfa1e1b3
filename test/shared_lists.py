#!/usr/bin/env python3
"""Writes random lines that share and change lists, and runs them in Python to see which list each one changes.

The first change to a shared list has to be quoted. If there's none, the tables have to end up as Python's do.
"""
import collections
import contextlib
import re

import harness
import reports

NAMES = "ABC"
START = ["A = [[0], [1, 2]]", "B = [[3]]", "C = [[4], [5]]"]
HELPERS = "def same(table): return table\ndef fresh(table): return [row[:] for row in table]\n"

# In a template, X is a name, G is a list of lists, and R is a list of numbers.
VALUES = {
    "G": ["X", "X[:]", "[R, R]", "[R] * 2", "X + [R]", "same(X)", "fresh(X)", "fresh(X)", "[*reversed(X)]", "[R for _ in 'ab']",
          "(X, 0)[0]", "{0: X}[0]", "X or X", "sum([], X)", "[row for row, _ in zip(X, X)]"],
    "R": ["[6]", "[7, 8]", "X[0]", "X[-1]", "X[0][:]", "X[-1] + [9]", "list(X[0])"],
}
# Each has the list that it changes, and what it puts there.
CHANGES = [("X", "{}.append({})", "R"), ("X", "{}[0] = {}", "R"), ("X", "{} += {}", "G"), ("X[0]", "{}.append({})", "1"),
           ("X[-1]", "{}[0] = {}", "2"), ("X[0]", "{}[-1] += {}", "1"), ("X[-1]", "{}.extend({})", "R")]
OTHERS = ["X = G", "X = fresh(X)", "X = X = G", "X, X = G, G", "kept = R", "kept = {0: (G,)}", "kept = 0"]


class Shared(Exception):
    pass


def places(wanted, held):
    if isinstance(held, dict):
        held = list(held.values())
    return (held is wanted) + sum(places(wanted, item) for item in held) if isinstance(held, (list, tuple)) else 0


def filled(template, rng):
    return re.sub(r"\b[XGR]\b", lambda hole: rng.choice(NAMES) if hole[0] == "X" else f"({filled(rng.choice(VALUES[hole[0]]), rng)})", template)


def statement(rng, number, may_loop=True):
    """Returns the design's lines, and lines that do the same and watch for a change to a shared list."""
    if may_loop and rng.random() < 0.2:
        source = filled(rng.choice(["X", "X[0]", "X[:]", "fresh(X)"]), rng)
        through = rng.choice(["{}", "reversed({})", "enumerate({})"])
        [line], watched = statement(rng, number + 1, may_loop=False)
        return [f"for item in {through.format(source)}:", "    " + line], [
            f"with looping({source}) as table:", f"  for item in {through.format('table')}:", *("    " + each for each in watched)]
    if rng.random() < 0.4:
        line = filled(rng.choice(OTHERS), rng)
        return [line], [line]
    table, form, item = rng.choice(CHANGES)
    table, item = filled(table, rng), filled(item, rng)
    line = form.format(table, item)
    return [line], [f"changing({table}, {number}, {line!r})", line]


def in_python(lines):
    """Returns the tables, or raises Shared with the line that has to be quoted."""
    looped = []

    @contextlib.contextmanager
    def looping(table):
        looped.append(table)
        yield table
        looped.pop()

    def changing(table, number, line):
        if places(table, [names.get(name) for name in [*NAMES, "kept", "item"]] + looped) > 1:
            raise Shared(f"line {number}: `{line}`")

    names = {"looping": looping, "changing": changing}
    exec(HELPERS + "\n".join(lines), names)
    return [names[name] for name in NAMES]


class Design(collections.namedtuple("Design", "source quote")):
    def __str__(self):
        return self.source


def draw(rng, number):
    is_at_top = number % 2
    first_line = 3 if is_at_top else 4
    lines, watched = START[:], START[:]
    for _ in range(rng.randint(2, 7)):
        own, checked = statement(rng, first_line + len(lines))
        lines += own
        watched += checked

    try:
        tables, quote = in_python(watched), None
    except Shared as change:
        tables, quote = [], str(change)

    ending = f"return [A, B, C] == {tables} and col % 2"
    if is_at_top:
        source = HELPERS + "\n".join([*lines, f"def pattern(row, col): {ending}"])
    else:
        source = HELPERS + "\n    ".join(["def pattern(row, col):", *lines, ending])
    return Design(source, quote)


def check(design, _):
    report = reports.weave(design.source, {}, "--function=pattern").stdout
    if design.quote:
        assert report == f"Repeat: unknown\n  {design.quote}\n  The derivation can't follow a change to a shared list.\n", report
        return "shared"
    assert "\nRepeat: 2 columns by 1 row\n" in report, report
    return "followed"


assert len(harness.search(draw, check, 300)) == 2

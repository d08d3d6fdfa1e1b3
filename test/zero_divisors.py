#!/usr/bin/env python3
"""Puts a division by zero in designs that would have a repeat without it, and runs them in Python.

If Python raises, the command has to quote the division that it raises at. Otherwise it has to give Python's crossings.
"""
import re
import traceback

import harness
import in_python
import reports

PRELUDE = "BLOCKS, EMPTY, WIDTHS, ENDS = 0, [], [2, 3, 0], [12, 24]\n"

# In a template, Z is zero at some crossing or at all, G keeps growing, and S is a size that comes from dividing by Z.
ZEROS = ["0", "BLOCKS", "len(EMPTY)", "(2 - 2)", "False"]
CHOSEN_ZEROS = ["WIDTHS[row % 3]", "(2 if col % 2 else 0)"]
GROWING = ["col", "row", "(col + row)", "(col // 2)", "(2 * col - 1)", "(col + 6 // (row % 2))"]
WRAPS = ["G % Z", "G // Z % 2", "divmod(G, Z)[1]", "[1, 0, 0][G % Z]", "G // Z % Z", "G % (G % 0)", "G % (ENDS[row % 2] // 0)"]
SIZES = ["6 // Z", "6 // Z + 1", "2 * (1 + 7 % Z)", "divmod(6, Z)[0]"]
USES = ["G % S", "G // S % 2", "G >> S & 1", "G & S", "S & G", "divmod(G, S)[1]"]

# These need a size that's the same at every crossing.
FIXED_USES = ["([1] * S + [0])[col % 2]", "col % 4 in range(S)", "col % len([0, 1, 2][:S])", "any(col % 4 == n for n in range(S))"]

# Each works out NAME as VALUE, and then gives USE where the GUARD holds.
PLACES = [
    "def pattern(row, col):\n  if GUARD:\n    NAME = VALUE\n    return USE\n  return col % 2",
    "def pattern(row, col):\n  NAME = VALUE\n  return USE if GUARD else col % 2",
    "def size(row, col): return VALUE\ndef pattern(row, col):\n  if not (GUARD): return col % 2\n  NAME = size(row, col)\n  return USE",
]
TOP_PLACES = [
    "NAME = VALUE\ndef pattern(row, col): return GUARD and USE",
    "OWN = VALUE\nNAME = OWN + 1\ndef pattern(row, col): return GUARD and USE",
    "def pattern(row, col, NAME=VALUE): return GUARD and USE",
    "TABLE = [0] * (VALUE)\nNAME = len(TABLE)\ndef pattern(row, col): return GUARD and USE",
]
ASIDES = ["def pattern(row, col):\n  if GUARD: print(USE)\n  return col % 2"]
GUARDS = ["True", "row % 3 < 2", "row % 3 == 2 and col % 4 == 3", "col % 2", "col % 2 == 2"]


def draw(rng, _):
    use = rng.choice(WRAPS + USES + FIXED_USES)
    place = rng.choice(PLACES + ASIDES if use in WRAPS else PLACES + TOP_PLACES)
    zeros = ZEROS if use in FIXED_USES or place in TOP_PLACES else ZEROS + CHOSEN_ZEROS * 2
    size = rng.choice(SIZES) if "S" in re.findall(r"\w+", use) else "1"
    if place in PLACES and rng.random() < 0.3:
        use, size = re.sub(r"\bS\b", f"({size})", use), "1"
    source = place.replace("USE", f"({use})").replace("VALUE", size).replace("GUARD", rng.choice(GUARDS))
    holes = {"Z": zeros, "G": GROWING, "S": ["n"], "NAME": ["n"]}
    return PRELUDE + re.sub(r"\b(Z|G|S|NAME)\b", lambda hole: rng.choice(holes[hole[0]]), source) + "\n"


def crossing_or_error(source, row, column):
    """The crossing, or else the place of the division that raises."""
    names = {"print": lambda _: None}
    try:
        exec(source, names)
        return bool(names["pattern"](row, column))
    except ZeroDivisionError as error:
        return traceback.extract_tb(error.__traceback__)[-1]


def messages(source, row, column):
    """Quotes the division that raises. If a later one on its line would raise there too, that may be quoted."""
    lines = source.splitlines()
    line = crossing_or_error(source, row, column).lineno
    while not isinstance(place := crossing_or_error("\n".join(lines), row, column), bool) and place.lineno == line:
        start, end = place.colno, place.end_colno
        code = source.splitlines()[line - 1][start:end]
        yield f"weave: line {line}: `{code if len(code) <= 60 else code[:59] + '…'}` divides by zero at row {row}, column {column}\n"
        harmless = "(1, 1)" if code.startswith("divmod") else "1"
        lines[line - 1] = lines[line - 1][:start] + harmless.ljust(end - start) + lines[line - 1][end:]


def check(source, _):
    run = reports.weave(source, {}, "--draft")
    failure = run.stdout + run.stderr
    cloth = {(row, column): crossing_or_error(source, row, column) for row in range(-6, 6) for column in range(-6, 6)}
    if not all(isinstance(outcome, bool) for outcome in cloth.values()):
        assert run.returncode == 2, failure
        assert run.stderr in messages(source, *reports.numbers(r"at row (\d+), column (\d+)", run.stderr)), failure
        return "raises"

    assert run.returncode == 0, failure
    in_python.check_crossings(run.stdout, lambda row, column: cloth[row, column], cloth)
    return "woven"


assert len(harness.search(draw, check, 300)) == 2

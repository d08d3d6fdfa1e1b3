#!/usr/bin/env python3
"""Adds random constants of fractions to a design, and checks that they matter only if they're read or raise."""
import re
import warnings

import harness
import reports

# Python remarks on the mistakes that are drawn on purpose.
warnings.simplefilter("ignore", SyntaxWarning)

# In a template, F is a fraction, N is any number, and T is a table with a fraction at [0].
# These round, cancel and overflow, so it takes Python's exact values to tell which divisors are zero.
WRITTEN = ["24.5", "0.5", "0.0", "2.0", "1e308", "5e-324", "1e999", "1 / 3", "0 / 7", "0.1 + 0.2 - 0.3", "0.5 + 0.25 - 0.75",
           "9007199254740993 / 3 - 3002399751580331", "9007199254740993 / 3 - 3002399751580330.5"]
FRACTIONS = ["F + N", "N + F", "F - N", "N - F", "F * N", "N * F", "N / N", "N / F", "F - F", "-F", "+F", "T[0]", "per_inch(N)"]
TABLES = ["[F, N]", "(F, 'wool', None)", "{0: F, 2: T}", "{'count': T}['count']", "[F, {F, 1}]", "[F] * 2 + [{F: T}]"]
MISTAKES = ["~F", "F & 1", "1 << F", "F + 'a'", "[1] * F", "None / F", "T / 2", "T[9]", "[1, 2][F]", "F[0]", "F * (1 // 0)", "F + missing"]

OPTIONS = {"frames": 4, "width": 24}, "--draft", "--max-crossings=5000", "--function=pattern"
PRELUDE = "def per_inch(ends, sett=12.5): return ends / sett\n"
DESIGNS = ["(row + col) % 4 < 2", "col % 7 == 0 or (row + col) % 6 < 3", "col < 4", "[1, 0][col % 3]", "col % 999 < row % 998"]

# Each reads the constant NAME, and would have a repeat if that held whole numbers.
READERS = [
    "def pattern(row, col): return [NAME, col % 2][1]",
    "def pattern(row, col):\n    unused = NAME\n    return col % 2",
    "def pattern(row, col): return col % 2 if row % 2 else len([NAME])",
    "def size(): return len([NAME])\ndef pattern(row, col): return col % size()",
    "def pattern(row, col, note=NAME): return col % len([note])",
    "def size(n=len([NAME])): return n\ndef pattern(row, col): return col % size()",
    "SIZE = len([NAME])\ndef pattern(row, col): return col % SIZE",
    "_, SIZE = 1, len([NAME])\nSIZE += 1\ndef pattern(row, col): return col % SIZE",
    "def pattern(row, col): return col % 2\npattern = [pattern, NAME][0]",
]


class Notes:
    """Lines of constants. `sources` has, for each name, the lines that it comes from, counting PRELUDE's as 1."""

    def __init__(self, rng):
        self.rng = rng
        self.names = {"F": [], "T": []}
        self.sources = {"per_inch": {1}}
        self.lines = []
        for number in range(rng.randint(1, 4)):
            self.add(f"NOTE_{number}")

    def __str__(self):
        return PRELUDE + "".join(line + "\n" for line in self.lines)

    def expression(self, kind, depth):
        if kind == "N":
            return self.rng.choice(["0", "1", "2", "1200", "True", *[self.expression("F", depth)] * 3])
        if self.names[kind] and self.rng.random() < 0.4:
            return self.rng.choice(self.names[kind])
        templates = TABLES if kind == "T" else FRACTIONS
        if depth <= 0:
            templates = ["[F]"] if kind == "T" else WRITTEN
        elif self.rng.random() < 0.04:
            templates = MISTAKES
        return "(" + re.sub(r"\b[FNT]\b", lambda hole: self.expression(hole[0], depth - 1), self.rng.choice(templates)) + ")"

    def add(self, name):
        kind = self.rng.choice("FFT")
        code = self.expression(kind, self.rng.randrange(3))
        forms = ["{} = {}", "{}: float = {}", "{} = SPARE = {}", "{}, ONE = {}, 1", "def unused_{0}(note={1}): return note\n{0} = {1}"]
        text = self.rng.choice(forms).format(name, code)
        if kind == "F" and self.rng.random() < 0.3:
            text += f"\n{name} {self.rng.choice('+-*/')}= {self.expression('N', 0)}"
        own = range(len(self.lines) + 2, len(self.lines) + 3 + text.count("\n"))
        self.sources[name] = set(own).union(*(lines for other, lines in self.sources.items() if other in text))
        self.lines += text.split("\n")
        self.names[kind].append(name)


def check(notes, rng):
    text = str(notes)
    try:
        exec(text, {})
    except (ZeroDivisionError, LookupError, TypeError, NameError):
        code, report, _ = reports.weave(f"{text}def pattern(row, col): return col % 2", *OPTIONS)
        assert (code, report.split("\n")[0]) in [(2, ""), (3, "Repeat: unknown")], report
        return "raises"

    # Blank lines stand in for the notes, so that not even the line numbers change.
    before, after = rng.choice([("{}", ""), ("", "{}")])
    source = f"ONE = 1\n{before}def pattern(row, col): return ONE and {rng.choice(DESIGNS)}\n{after}"
    blank = "\n" * text.count("\n")
    assert reports.weave(source.format(text), *OPTIONS) == reports.weave(source.format(blank), *OPTIONS), source

    name = rng.choice(notes.names["F"] + notes.names["T"])
    reader = rng.choice(READERS).replace("NAME", name)
    code, report, _ = reports.weave(text + reader, *OPTIONS)
    quoted = re.fullmatch(r"Repeat: unknown\n  line (\d+): `.*[./e].*`\n  The derivation can't follow arithmetic with fractions.\n", report)
    assert code == 3 and quoted and int(quoted[1]) in notes.sources[name], f"{reader}\n{report}"
    return "harmless"


assert len(harness.search(lambda rng, _: Notes(rng), check, 120)) == 2

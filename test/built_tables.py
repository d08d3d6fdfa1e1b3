#!/usr/bin/env python3
"""Writes random designs that build their tables, and compares each report with what Python gives, and
with the report on the same tables written out.
"""
import collections
import re
import sys

import harness
import in_python
import reports

ERRORS = (ZeroDivisionError, LookupError, ValueError)
PRELUDE = "def scaled(items, by=2, plus=0): return [by * n + plus for n in items]\n"

# In a template, N is a number, L is a list of numbers, I is anything that gives numbers to a loop, S is text,
# and B is a slice's bounds. Each x and y is a new name, which the holes in lower case may use.
TEMPLATES = {
    "N": [
        "N + N", "N - N", "N * N % 5", "N < N", "N if N else N", "len(L)", "sum(I)", "sum(I, N)", "any(I)", "all(I)",
        "max([0, *I])", "min(n for x in [1, *I])", "N in I", "N not in I", "(L + [1])[0]", "[N, *L][-1]", "len(S)", "L == L",
        "{x: n for x in range(3)}[N % 3]", "N in {n for x in I}", "S == S", "len([0 for x in I if n])",
    ],
    "L": [
        "[N, N]", "[N]", "[]", "L + L", "L[B]", "list(I)", "[*I, N]", "[n for x in I]", "[n for x in I if n]", "L if N else L",
        "[n for x in I if n for y in i if n]", "[n for x, y in zip(I, I)]", "[n for x, y in enumerate(I, N)]",
        "[n for _, (x, y) in enumerate(zip(I, L))]", "sum((l for x in I), [])", "[L, L][N % 2]", "scaled(L, plus=N)",
        "[len(part) for part in S.split(M)]", "[len(part) for part in S.splitlines()]", "[letter == 'a' for letter in S]",
    ],
    "I": [
        "L", "L", "tuple(I)", "range(4)[B]", "reversed(L)", "{2: 0, 0: 0, 2: 1}", "n for x in I", "n for x in I if n",
        "n for x in I for y in i", "I if N else I", "n for x, y in zip(I, I)",
    ],
    "S": ["S + S", "S[B]", "S.strip()", "S.strip('a ')", "S if N else S"],
}
RISKY = ["6 // N", "[1, 0, 2][N]", "L[1]"]
LEAVES = {
    "N": ["0", "1", "2", "3"], "L": ["[1, 0]", "[2]", "[0, 1, 3]"], "I": ["range(3)", "(1, 0)", "[2]"],
    "S": ["' a,b'", r"'a\n\r\n b,'", r"'é,,\x1c\xa0a '"],
}


class Writer:
    """`numbers` and `lists` are what an expression may read. No line shares a list, or changes one in a loop over it."""

    def __init__(self, rng, is_risky, numbers):
        self.rng = rng
        self.templates = {**TEMPLATES, "N": TEMPLATES["N"] + RISKY * is_risky}
        self.numbers = numbers
        self.lists = []
        self.name_count = 0

    def new_name(self):
        self.name_count += 1
        return f"v{self.name_count}"

    def expression(self, kind, depth, own=()):
        choice = self.rng.choice
        if kind == "B":
            bounds = ["", "", "None", *map(str, range(-5, 6))]
            return f"{choice(bounds)}:{choice(bounds)}:{choice(['', '1', '2', '-1', '-1', '-2'])}"
        if kind == "M":
            return choice(["", "','", "None, 1", "',', 1", "'a'", "None, 0"])
        if depth <= 0:
            return choice(LEAVES[kind] + {"N": [*self.numbers, *own * 3], "L": [f"{name}[:]" for name in self.lists]}.get(kind, []))

        template = choice(self.templates[kind])
        names = {hole: self.new_name() for hole in "xy" if re.search(rf"\b{hole}\b", template)}

        def filled(hole):
            if hole[0] in names:
                return names[hole[0]]
            # The item comes first and sees every name. A clause sees those before it.
            before = template[:hole.start()].removesuffix("y in ")
            seen = [name for letter, name in names.items() if " for " not in before or re.search(rf"\b{letter}\b", before)]
            return self.expression(hole[0].upper(), depth - choice([1, 1, 2]), own + tuple(seen) * hole[0].islower())

        return "(" + re.sub(r"\b[NLISBMnlixy]\b", filled, template) + ")"

    def statement(self, depth, exits):
        forms = ["T.append(N)", "T.extend(I)", "T += I", "T[0] = N", "T[-1] += N", "T = [N] + L", "T[0], total = total, T[0]"]
        forms += ["total += N", *(f"if N: {way}" for way in exits)] * 2
        if depth > 0 and self.rng.random() < 0.4:
            return self.loop(depth, exits)
        form = re.sub(r"\bT\b", self.lists[-1], self.rng.choice(forms))
        return [re.sub(r"\b[NLI]\b", lambda hole: self.expression(hole[0], self.rng.randrange(3)), form)]

    def loop(self, depth, exits):
        name = self.new_name()
        lines = [f"for {name} in {self.expression('I', self.rng.randrange(3))}:"]
        self.numbers.append(name)
        lines += self.block(depth - 1, sorted({*exits, "break", "continue"}))
        self.numbers.pop()
        return lines + (["else:", *self.block(depth - 1, exits)] if self.rng.random() < 0.3 else [])

    def block(self, depth, exits):
        return ["    " + line for _ in range(self.rng.randint(1, 2)) for line in self.statement(depth, exits)]


class Design(collections.namedtuple("Design", "top function")):
    def __str__(self):
        return PRELUDE + self.top + self.function


def draw(rng, number):
    writer = Writer(rng, is_risky=number % 2, numbers=["total"])
    top = ["total = 0", f"TOP = [1] + {writer.expression('L', 3)}"]
    writer.lists.append("TOP")
    top += writer.statement(0, []) + writer.loop(2, [])

    writer.numbers += ["(col % 3)", "(row % 2)", "(col % 2)"]
    body = ["    total = 0", f"    OWN = [1] + {writer.expression('L', 2)}"]
    writer.lists.append("OWN")
    body += writer.block(1, ["return total % 2"])
    body.append(f"    return (sum(n * k for k, n in enumerate(OWN, 1)) + TOP[col % len(TOP)] + total + {writer.expression('N', 3)}) % 3 == 0")
    return Design("\n".join(top) + "\n", "def pattern(row, col):\n" + "\n".join(body) + "\n")


class TooLong(Exception):
    pass


def bounded(source):
    """Runs the file, unless a list that's extended from itself keeps growing."""
    steps = iter(range(200_000))

    def count(*_):
        if next(steps, None) is None:
            raise TooLong
        return count

    names = {}
    sys.settrace(count)
    try:
        exec(source, names)
        for row in range(2):
            for col in range(6):
                names["pattern"](row, col)
    finally:
        sys.settrace(None)
    return names


def shown(report):
    return re.findall(r"^(?:Repeat|Frames): .*", report, re.M), reports.section(report, "Each column's frame")


def check(design, rng):
    source = str(design)
    run = reports.weave(source, {}, "--draft", "--function=pattern")
    if run.stdout.endswith("written out.\n"):
        return "too long"
    try:
        names = bounded(source)
    except TooLong:
        return "too long"
    except ERRORS:
        assert run.returncode == 2, run.stdout
        return "raises"

    assert run.returncode == 0, run.stdout + run.stderr
    places = [(row, col) for row in range(-2, 2) for col in range(reports.derived_tile(run.stdout)["column"])]
    in_python.check_crossings(run.stdout, names["pattern"], rng.sample(places, min(len(places), 200)))

    written = reports.weave(f"{PRELUDE}TOP = {names['TOP']}\n{design.function}", {}, "--draft", "--function=pattern")
    assert shown(written.stdout) == shown(run.stdout)
    return "woven"


if __name__ == "__main__":
    outcomes = harness.search(draw, check, 250)
    assert outcomes["raises"] and outcomes["too long"] < outcomes.total() / 10

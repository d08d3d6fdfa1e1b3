#!/usr/bin/env python3
"""Strews prints and asserts over random designs, and runs them in Python. One that raises must get no repeat,
and any other must get just the report that it gets with `pass` in place of each.
"""
import contextlib
import io
import re

import built_tables
import harness
import in_python
import reports

OPTIONS = {"frames": 2, "width": 4}, "--draft", "--function=pattern"

# A call raises only for one number, so it matters which calls are reached.
HELPERS = """
def sure(n, bad):
    assert n != bad, f"{n} is {1 // 0}"
    return n
def shown(n, bad):
    print(f"SECRET {6 // (n - bad)}")
    return n
"""
ASIDES = [
    "print('SECRET', N, L, S, sep=S0, end='')", "print(f'''SECRET {N} {L!r}''' if N else L)", "print([6 // (N + 1)])",
    "print([1, 0, 2, 3][N])", "assert N < 9, L[3]", "assert N or N or N", "assert 0 <= N < N + 9, f'''SECRET {N}'''",
]


class Writer(built_tables.Writer):
    def __init__(self, rng):
        super().__init__(rng, False, ["total"])
        calls = [f"{helper}(N, {bad})" for helper in ["sure", "shown"] for bad in [1, 2, 4, 99]]
        self.templates["N"] = self.templates["N"] + calls + ["N and N", "N or N", "N < N < N"]
        self.only_aside = []

    def statement(self, depth, exits):
        if self.rng.random() < 0.7:
            return super().statement(depth, exits)
        if self.rng.random() < 0.3:
            return [f"if {self.expression('N', 1)}:", *self.block(depth - 1, exits), "else:", *self.block(depth - 1, exits)]

        def filled(hole):
            code = self.expression(hole[0], self.rng.randrange(2), tuple(self.only_aside))
            return code if "\\" not in code else "len('a')" if hole[0] == "N" else "[1]"  # A field can't have one.

        return [re.sub(r"\b[NLS]\b", filled, self.rng.choice(ASIDES)).replace("S0", "', '")]


def draw(rng, _):
    writer = Writer(rng)
    writer.lists.append("TOP")
    top = ["total = 0", "TOP = [1, 0]", *writer.statement(1, [])]

    writer.numbers += ["(col % 3)", "(row % 2)", "(col % 2)"]
    writer.only_aside.append("(col % 5)")
    writer.lists.append("OWN")
    body = ["    total = 0", "    OWN = [1]", *writer.block(1, ["return total % 2"]), *writer.block(0, [])]
    body.append(f"    return (sum(OWN) + TOP[col % len(TOP)] + total + {writer.expression('N', 3)}) % 3 == 0")
    return built_tables.PRELUDE + HELPERS + "\n".join([*top, "def pattern(row, col):", *body]) + "\n"


def raises(source, crossings):
    try:
        pattern = in_python.function(source)
        with contextlib.redirect_stdout(io.StringIO()):
            for row, col in crossings:
                pattern(row, col)
    except (AssertionError, ZeroDivisionError, LookupError):
        return True
    return False


def check(source, _):
    plain = reports.weave(re.sub(r"^( *)(print\(|assert ).*", r"\1pass", source, flags=re.M), *OPTIONS)
    found = code, report, message = reports.weave(source, *OPTIONS)
    assert "SECRET" not in re.sub("`.*`", "", report + message)
    if plain.returncode > 1:
        assert code == plain.returncode
        return "no repeat anyway"
    if not raises(source, [(row, col) for row in range(2) for col in range(30)]):
        assert found == plain, found
        return "passed over"

    assert code == 2 and not report, found
    assert raises(source, [reports.numbers(r"at row (\d+), column (\d+)$", message)]), message
    return "raises"


outcomes = harness.search(draw, check, 200)
assert min(outcomes["raises"], outcomes["passed over"]) > outcomes.total() / 5

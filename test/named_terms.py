#!/usr/bin/env python3
"""Builds random designs out of terms whose cycles are known, and checks what's said about each term.

Python can give each of these terms a position of its own, and so see what the cloth owes to it.
"""
import collections
import itertools
import math

import harness
import reports

# `cycles` is the term's own along each axis, `inner` is the term inside it, and `view` is what the design takes from it.
Term = collections.namedtuple("Term", "code cycles inner view")

VIEWS = ["{} < 2", "{} < 3", "{} == 0", "{} == 1", "{} % 2 == 0", "{} % 3 == 1", "[1, 0, 0, 1][{} % 4] == 1", "{} > 99"]
JOINS = ["({} and {})", "({} or {})", "({} != {})", "({} if {} else {})", "({} + {} + {} >= 2)"]
MAX_CROSSINGS = 1500


def random_term(rng, earlier):
    size, stretch = rng.choice([2, 3, 4, 5, 6, 8, 12]), rng.choice([2, 3])
    choices = [
        (f"col % {size}", size, 1, None),
        (f"row % {size}", 1, size, None),
        (f"(col + row) % {size}", size, size, None),
        (f"(col * row) % {size}", size, size, None),
        (f"({stretch} * col - row) % {size * stretch}", size, size * stretch, None),
        (f"(col // {stretch} + row) % {size}", size * stretch, size, None),
        (f"col - col // {size} * {size}", size, 1, None),
        ("(col ^ row) & 6", 8, 8, None),
    ]
    if earlier:
        inner = rng.randrange(earlier)
        choices += [
            (f"(col + t{inner}) % {size}", size, 1, inner),
            (f"(col // {stretch} + t{inner}) % {size}", size * stretch, 1, inner),
            (f"(col + t{inner}) // {stretch} % {size}", size * stretch, 1, inner),
        ]
    code, columns, rows, inner = rng.choice(choices)
    return Term(code, {"column": columns, "row": rows}, inner, rng.choice(VIEWS))


class Design:
    """Term n is on line n + 2. A spare one is left out of the result, and only looked up in a table."""

    def __init__(self, rng):
        self.terms = [random_term(rng, earlier) for earlier in range(rng.randint(1, 4))]
        self.all = range(len(self.terms))
        self.viewed = [at for at in self.all if at == 0 or rng.random() < 0.85]
        self.used = set(self.viewed)
        for at in reversed(self.all):
            if at in self.used and self.terms[at].inner is not None:
                self.used.add(self.terms[at].inner)

        parts = [f"({self.terms[at].view.format(f't{at}')})" for at in self.viewed]
        while len(parts) > 1:
            rng.shuffle(parts)
            join = rng.choice([each for each in JOINS if each.count("{}") <= len(parts)])
            parts.append(join.format(*(parts.pop() for _ in range(join.count("{}")))))
        spares = "".join(f"    spare = [0][t{at} // 99]\n" for at in self.all if at not in self.viewed)
        ending = f"{spares}    return {parts[0]}\n"
        self.source = "def pattern(row, col):\n" + "".join(f"    t{at} = {self.terms[at].code}\n" for at in self.all) + ending

        own = lambda at: self.terms[at].code.replace("col", f"columns[{at}]").replace("row", f"rows[{at}]")
        names = {}
        exec("def crossing(rows, columns):\n" + "".join(f"    t{at} = {own(at)}\n" for at in self.all) + ending, names)
        self.crossing = names["crossing"]
        self.tile = {axis: math.lcm(*(term.cycles[axis] for term in self.terms)) for axis in ["column", "row"]}

    def __str__(self):
        return self.source

    def thread(self, axis, positions):
        """The crossings of one column or row, where each term has its own position along the axis."""
        if axis == "column":
            return tuple(bool(self.crossing([row] * len(positions), positions)) for row in range(self.tile["row"]))
        return tuple(bool(self.crossing(positions, [column] * len(positions))) for column in range(self.tile["column"]))

    def is_same_cloth(self, axis, move):
        """`move` gives a term's position from its number and the real position."""
        return all(
            self.thread(axis, [move(at, position) for at in self.all]) == self.thread(axis, [position] * len(self.terms))
            for position in range(self.tile[axis])
        )

    def can_cut(self, axis, cycles):
        return self.is_same_cloth(axis, lambda at, position: position % cycles[at])

    def can_shorten(self, axis, cycles, term, shorter):
        shifted = lambda at, position: (position + shorter * (at == term)) % cycles[at]
        return (self.can_cut(axis, [shorter if at == term else cycles[at] for at in self.all])
                and (shorter == 1 or self.is_same_cloth(axis, shifted)))

    def tightest_cycles(self, axis):
        """Each way to give the terms cycles that make the cloth, where none could be shorter or be held still."""
        choices = [divisors(self.terms[at].cycles[axis]) if at in self.used else [1] for at in self.all]
        for cycles in itertools.product(*choices):
            if self.can_cut(axis, cycles) and not any(
                self.can_shorten(axis, cycles, at, shorter) for at in self.all for shorter in divisors(cycles[at])[:-1]
            ):
                yield cycles

    def frames_for(self, moving, cycles):
        """The most different columns that these terms make, wherever the rest are held."""
        positions = lambda terms: range(math.lcm(*(cycles[at] for at in terms)))
        column_at = lambda column, held: self.thread("column", [(column if at in moving else held) % cycles[at] for at in self.all])
        return max(
            len({column_at(column, held) for column in positions(moving)})
            for held in positions(at for at in self.all if at not in moving)
        )


def draw(rng, _):
    while math.prod((design := Design(rng)).tile.values()) > MAX_CROSSINGS:
        pass
    return design


def divisors(number):
    return [each for each in range(1, number + 1) if number % each == 0]


def check_table(design, report):
    expected = [
        reports.Listed(at + 2, term.code, axis, cycle)
        for at, term in enumerate(design.terms) for axis, cycle in term.cycles.items() if cycle > 1
    ]
    assert reports.table(report) == expected
    assert reports.derived_tile(report) == design.tile


def explains_length(design, cycles, named, blame):
    sizes = [math.gcd(cycle, blame.needed) for cycle in cycles]
    return (all(sizes[at] == size and math.lcm(blame.others, size) > blame.limit for at, size in named.items())
            and math.lcm(*(sizes[at] for at in design.all if at not in named)) == blame.others)


def explains_frames(design, cycles, named, blame):
    rest = [at for at in design.all if at not in named]
    return design.frames_for(rest, cycles) == blame.others and all(
        design.frames_for([at], cycles) == size > 1 and design.frames_for(rest + [at], cycles) > blame.limit
        for at, size in named.items()
    )


def bounds_frames(design, cycles, named, blame):
    rest = [at for at in design.all if at not in named]
    return design.frames_for(rest, cycles) <= blame.others and all(
        design.frames_for([at], cycles) <= size for at, size in named.items()
    )


def check_cut_short(design, limit):
    """With few crossings to spare, a figure may be too high, but never too low."""
    for tiles in [1, 2, 4]:
        run = reports.weave(design.source, {"frames": limit}, f"--max-crossings={tiles * math.prod(design.tile.values())}")
        assert run.returncode in (0, 1) and not run.stderr, run.stderr
        if "Counting stopped" not in run.stdout:
            return
        blame = reports.blame(run.stdout, reports.COMPLAINTS["frames"])
        named = {term.line - 2: term.size for term in blame.named}
        assert named and blame.others <= limit
        assert any(bounds_frames(design, cycles, named, blame) for cycles in design.tightest_cycles("column")), run.stdout
        yield "cut short", "with others" if blame.others > 1 else "alone"


def check(design, rng):
    limits = {measure: rng.choice([1, 2, 3, 4, 6, 8, 12]) for measure in reports.AXES}
    run = reports.weave(design.source, limits)
    assert run.returncode in (0, 1) and not run.stderr, run.stderr
    assert "Counting stopped" not in run.stdout
    check_table(design, run.stdout)
    for limit in [2, 4]:
        yield from check_cut_short(design, limit)

    for measure, axis in reports.AXES.items():
        blame = reports.blame(run.stdout, reports.COMPLAINTS[measure])
        if blame is None:
            continue
        named = {term.line - 2: term.size for term in blame.named}
        assert named and [design.terms[at].code for at in named] == [term.code for term in blame.named]
        assert blame.others <= limits[measure]
        assert any(
            explains_frames(design, cycles, named, blame) if measure == "frames"
            else explains_length(design, cycles, named, blame)
            for cycles in design.tightest_cycles(axis)
        ), f"{measure}\n{run.stdout}"
        yield measure, "with others" if blame.others > 1 else "alone"


assert len(harness.search(draw, check, 150)) == 8

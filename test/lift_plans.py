#!/usr/bin/env python3
"""Writes one random dobby design in many ways, at full width and with a short threading.

At full width, each has to get Python's crossings within seconds, and the terms that the short one gets.
It takes a seed, for a longer search by hand.
"""
import random
import re
import sys

import harness
import in_python
import reports

ENDS, PICKS, SHAFTS = 2400, 1000, 16
LETTERS = "ABCDEFGHIJKLMNOP"
SECONDS = 15

# How a shaft is written in the threading, how a pick's lifted shafts are, and how the two meet.
number = lambda shaft: shaft
letter = lambda shaft: LETTERS[shaft]
flags = lambda lifted: [int(shaft in lifted) for shaft in range(SHAFTS)]
mask = lambda lifted: sum(1 << shaft for shaft in lifted)
WAYS = [
    (number, flags, "LIFT[SHAFT]"),
    (lambda shaft: shaft + 1, flags, "LIFT[SHAFT - 1] == 1"),
    (lambda shaft: shaft - SHAFTS, flags, "LIFT[SHAFT] if row % 2 else not 1 - LIFT[SHAFT]"),
    (number, flags, "LIFT[(SHAFT + row % 2 * 16) % 16]"),
    (number, lambda lifted: "".join(".#"[flag] for flag in flags(lifted)), "LIFT[SHAFT] == '#'"),
    (letter, lambda lifted: dict(zip(LETTERS, flags(lifted))), "LIFT[SHAFT]"),
    (number, list, "SHAFT in LIFT"),
    (number, tuple, "not SHAFT not in LIFT"),
    (number, set, "SHAFT in LIFT"),
    (letter, lambda lifted: "".join(map(letter, lifted)), "SHAFT in LIFT"),
    (lambda shaft: divmod(shaft, 4), lambda lifted: [divmod(shaft, 4) for shaft in lifted], "SHAFT in LIFT"),
    (number, mask, "LIFT >> SHAFT & 1"),
    (number, mask, "LIFT & 1 << SHAFT"),
    (number, mask, "1 << SHAFT & LIFT"),
    (number, mask, "LIFT // 2 ** SHAFT % 2"),
    (number, mask, "(LIFT + row % 2 * 65536) >> SHAFT & 1"),
    (number, list, "any(SHAFT == n for n in LIFT)"),
    (number, flags, "sum(up for n, up in enumerate(LIFT) if n == SHAFT)"),
    (number, tuple, "holds(LIFT, SHAFT)"),
]
HELPER = "def holds(items, wanted):\n  for item in reversed(items):\n    if item == wanted: return True\n"
BODIES = [
    "return {}",
    "lift = LIFT\n  shaft = SHAFT\n  if {}:\n    return True",
]


def design(threading, lifts, way, body):
    as_shaft, as_lift, crossing = way
    body = body.format(crossing if body.startswith("return") else crossing.lower())
    body = body.replace("LIFT", "LIFTS[row % len(LIFTS)]").replace("SHAFT", "THREADING[col % len(THREADING)]")
    tables = f"THREADING = {list(map(as_shaft, threading))}\nLIFTS = {list(map(as_lift, lifts))}\n"
    return f"{tables}{HELPER}def pattern(row, col):\n  {body}\n"


def failure(run):
    return run.stdout[:1000] + run.stderr


def check(threading, lifts, way, body, draft):
    limits = {"frames": 8, "width": 8, "height": 8}
    run = harness.timed(SECONDS, design(threading, lifts, way, body), limits, "--draft")
    assert run.returncode == 1 and "Frames: 16\n" in run.stdout, failure(run)
    assert reports.draft(run.stdout) == draft, failure(run)

    short = reports.weave(design(threading[:48], lifts, way, body), limits)
    without_drawing = re.sub(r"Each column's frame[^T]*", "", run.stdout)
    assert without_drawing == re.sub(r"\b48 columns", "2,400 columns", short.stdout), f"{failure(run)}\n{short.stdout}"


def main(seed=1):
    rng = random.Random(seed)
    threading = rng.sample(range(SHAFTS), SHAFTS) + rng.choices(range(SHAFTS), k=ENDS - SHAFTS)
    lifts = [rng.sample(range(SHAFTS), rng.randint(1, SHAFTS - 1)) for _ in range(PICKS)]
    draft = in_python.draft(lambda row, col: threading[col] in lifts[row], ENDS, PICKS)
    for at, way in enumerate(WAYS):
        check(threading, lifts, way, BODIES[(at + seed) % 2], draft)

    # A pick that's one shaft short is an error just where that shaft is threaded.
    short_pick = (number, lambda lifted: flags(lifted)[:SHAFTS - (lifted is lifts[700])], "LIFT[SHAFT]")
    run = harness.timed(SECONDS, design(threading, lifts, short_pick, BODIES[0]), {})
    assert run.stderr.endswith(f"looks outside its table at row 700, column {threading.index(SHAFTS - 1)}\n"), failure(run)
    run = harness.timed(SECONDS, design([shaft % (SHAFTS - 1) for shaft in threading], lifts, short_pick, BODIES[0]), {})
    assert "Frames: 15\n" in run.stdout, failure(run)

    # Other long lookups meet in the same way, such as the colours of the warp and the weft.
    colours = (letter, lambda lifted: letter(lifted[0]), "SHAFT == LIFT")
    draft = in_python.draft(lambda row, col: threading[col] == lifts[row][0], ENDS, PICKS)
    check(threading, lifts, colours, BODIES[0], draft)


main(*map(int, sys.argv[1:]))

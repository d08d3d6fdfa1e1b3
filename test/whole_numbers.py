#!/usr/bin/env python3
"""Gives `int` random text, and checks the number, or that there's none, against Python's own `int`."""
import harness
import reports

# Python's `strip` takes off all of these. Its `int` refuses four of them.
SPACES = [chr(code) for code in range(0x3001) if chr(code).isspace()]
SIGNS = ["", "", "", "+", "+", "-", "-", "--", "+-", "- ", "−"]
DIGITS = ["0", "7", "007", "120", str(2**63 - 1), str(2**63), "0" * 4299 + "1", "0" * 4300 + "1"]
OTHERS = ["", "1 2", "1.0", "1e3", "0x1", "1-", "a", "1\0", "\u200b1", "_1"]

# These are tried first.
EDGES = [f"{space}1{space}" for space in SPACES] + [sign + digits for sign in ["", "-"] for digits in DIGITS]


def padding(rng):
    return "".join(rng.choices(rng.choice([" \t\r\n", SPACES]), k=rng.randrange(3)))


def draw(rng, number):
    if number < len(EDGES):
        return EDGES[number]
    return padding(rng) + rng.choice(SIGNS) + rng.choice(DIGITS * 2 + OTHERS) + padding(rng)


def check(text, _):
    try:
        number = int(text)
    except ValueError:
        number = None
    is_followed = number is not None and -2**63 <= number < 2**63

    # The least number can't be written out, since the sign is applied to its digits.
    written = f"{number + 1} - 1" if is_followed and number < 0 else number if is_followed else 0
    design = "N = {}\ndef pattern(row, col): return col % (3 if N == {} else 2)\n"
    run = reports.weave(design.format(f"int({text!r})", written), {})
    failure = f"int({text[:80]!r}) is {number}\n{run.stdout}{run.stderr}"
    if is_followed:
        assert "\nRepeat: 3 columns" in run.stdout, failure
    else:
        assert run.returncode == 3 and run.stdout.startswith("Repeat: unknown\n  line 1: `int("), failure
    return "followed" if is_followed else "unknown"


assert len(harness.search(draw, check, len(EDGES) + 200)) == 2

"""Runs the built program, and takes its report apart. The scripts beside this file share it."""
import collections
import os
import re
import subprocess

COMPLAINTS = {"width": "Too wide", "height": "Too tall", "frames": "Too many frames"}
WARNINGS = {"width": "It may be too wide", "height": "It may be too tall", "frames": "It may need too many frames"}
AXES = {"width": "column", "height": "row", "frames": "column"}

Run = collections.namedtuple("Run", "returncode stdout stderr")
Listed = collections.namedtuple("Listed", "line code axis cycle")
Named = collections.namedtuple("Named", "line code size")
Blame = collections.namedtuple("Blame", "needed limit named others")


def weave(source, limits, *options):
    with open("design.py", "w") as file:
        file.write(source)
    options += tuple(f"--{measure}={limit}" for measure, limit in limits.items())
    done = subprocess.run([os.environ["PROGRAM"], "design.py", *options], capture_output=True, text=True, timeout=60)
    return Run(done.returncode, done.stdout, done.stderr)


def number(text):
    return int(text.replace(",", ""))


def numbers(expression, text):
    return [number(each) for each in re.search(expression, text).groups()]


def section(report, title):
    return next((part.splitlines() for part in report.split("\n\n") if part.startswith(title)), None)


def derived_tile(report):
    return dict(zip(["column", "row"], numbers(r"Derived tile: (\S+) columns? by (\S+) row", report)))


def table(report):
    """Has an entry for each cycle of each term."""
    listed = []
    for row in (section(report, "Line ") or [])[1:]:
        line, code, cycles = re.split(r"  +", row.strip())
        for cycle in cycles.split(", "):
            size, axis = cycle.split()
            listed.append(Listed(int(line), code, axis.removesuffix("s"), number(size)))
    return listed


def blame(report, title):
    """Returns None if the report has no such section."""
    lines = section(report, title)
    if lines is None:
        return None
    needed, limit = map(number, re.findall(r"\d+(?:,\d+)*", lines.pop(0)))
    if lines[-1].startswith("  Counting stopped at --max-crossings"):
        lines.pop()
    others = numbers(r"(\d[\d,]*)", lines.pop())[0] if lines and lines[-1].startswith("  The other terms") else 1
    named = [re.fullmatch(r"  line (\d+): `(.*)` (?:brings a cycle of|makes) (\S+) .*", line).groups() for line in lines]
    return Blame(needed, limit, [Named(int(line), code, number(size)) for line, code, size in named], others)


def threading(report):
    """Each column's frame."""
    return section(report, "Each column's frame")[1].split()


def draft(report):
    """The rows of the repeat, with True where the thread lies on top."""
    return [[mark == "#" for mark in line.split()] for line in section(report, "Each column's frame")[2:]]

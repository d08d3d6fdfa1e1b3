"""Runs a design in Python, and compares the crossings with a report's. The scripts beside this file share it."""
import contextlib
import io

import reports


def function(source, title="pattern"):
    """Runs the top of the file, and hides what that prints."""
    names = {}
    with contextlib.redirect_stdout(io.StringIO()):
        exec(source, names)
    return names[title]


def draft(pattern, width, height):
    """What reports.draft has to give, for a repeat of just this size."""
    return [[bool(pattern(row, col)) for col in range(width)] for row in range(height)]


def check_crossings(report, pattern, crossings):
    """Repeating the report's draft has to give each of these crossings, which may lie anywhere."""
    rows = reports.draft(report)
    for row, col in crossings:
        assert bool(pattern(row, col)) == rows[row % len(rows)][col % len(rows[0])], f"row {row}, column {col}\n{report}"

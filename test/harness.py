"""Runs a script's checks on random designs, or against the clock. The scripts beside this file share it."""
import collections
import inspect
import random
import sys
import time

import reports


def search(draw, check, count):
    """Checks `count` random designs, and returns how often each outcome came up.

    `draw(rng, number)` makes a design, which is printed if its check fails. `check(design, rng)` returns the name of
    its outcome, or yields several. For a longer search by hand, give the script a seed, and then a count.
    """
    given = [int(argument) for argument in sys.argv[1:]]
    rng = random.Random(given[0] if given else 1)
    outcomes = collections.Counter()
    for number in range(given[1] if given[1:] else count):
        design = draw(rng, number)
        try:
            found = check(design, rng)
            outcomes.update(found if inspect.isgenerator(found) else [found])
        except Exception:
            print(design)
            raise

    print(dict(outcomes))
    return outcomes


def timed(seconds, source, limits, *options):
    """Weaves the design, and prints how long that took. Allow several times what it needs, since the machine may be busy."""
    start = time.monotonic()
    run = reports.weave(source, limits, *options)
    taken = time.monotonic() - start
    print(f"{taken:.2f} s, exit {run.returncode}: {source[-110:]!r}", flush=True)
    assert taken < seconds, f"{taken:.1f} s for:\n{source[-2000:]}"
    return run

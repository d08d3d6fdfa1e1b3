#!/usr/bin/env python3
"""Puts each way of binding a name in each place around a main block, and imports the design in Python.

If the import gives the file's own `__name__` a value, the repeat has to be unknown. Otherwise it has to be Python's.
"""
import itertools
import sys
import types

import in_python
import reports

sys.modules["mill"] = types.SimpleNamespace(__name__="__main__", __spec__=None, MAIN="__main__")
sys.modules["__name__"] = types.SimpleNamespace(__spec__=None)

# The first line of each is the one that's quoted. The last three leave the file's name alone.
BINDINGS = [
    "__name__ = '__main__'", "__name__ = 'twill'", "OWN = __name__ = '__main__'", "__name__: str = '__main__'",
    "_, [__name__] = 0, ['__main__']", "__name__ += ''", "for __name__ in ['__main__']: pass",
    "for _, __name__ in enumerate(['__main__']): pass", "from mill import __name__", "from mill import MAIN as __name__",
    "import __name__", "import sys, mill as __name__", "def __name__(): pass",
    "OWN = [__name__ for __name__ in ['__main__']]", "from mill import __name__ as OWN", "def own(__name__): __name__ = '__main__'",
]
MAIN = "if __name__ == '__main__':\n  N = 6\n"
PLACES = [
    "{}\n" + MAIN, MAIN + "{}\n", MAIN + "  {}\n", MAIN + "else:\n  {}\n" + MAIN, "if N:\n  {}\n" + MAIN,
    "for _ in [0]:\n  if not N: pass\n  else:\n    {}\n" + MAIN, "if not N:\n  {}\n" + MAIN, "def unused():\n  {}\n" + MAIN,
]


class Names(dict):
    is_renamed = False

    def __setitem__(self, name, value):
        self.is_renamed |= name == "__name__"
        super().__setitem__(name, value)


for binding, place in itertools.product(BINDINGS, PLACES):
    source = f"N = 4\n{place.format(binding)}def pattern(row, col): return (row + col) % N < 2\n"
    names = Names(__name__="design")
    exec(source, names)
    run = reports.weave(source, {}, "--draft", "--function=pattern")
    failure = f"{source}\n{run.stdout}{run.stderr}"
    quoted = f"  line {place[:place.index('{}')].count(chr(10)) + 2}: `{binding}`\n"
    if names.is_renamed:
        assert run.returncode == 3 and quoted in run.stdout, failure
    elif run.returncode == 3:
        # A `def` or an import that's reached inside an `if` is never followed.
        assert binding.startswith(("def", "from")) and quoted + "  The derivation can't follow this kind of statement here" in run.stdout, failure
    else:
        assert reports.draft(run.stdout) == in_python.draft(names["pattern"], names["N"], names["N"]), failure

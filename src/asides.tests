// Prints and asserts are passed over, unless they would stop the design.
import server/scenarios { CommandResult }
import ./designs {
  cant_follow, function_of, pattern_of, refused, returning, row_of, unknown_at, unwrapped, weave,
}
import ./main { with_tool }

// A twill, after the lines of the function's body.
fn twill_after(lines: Str) -> Text { function_of("{lines}\nreturn (row + col) % 4 < 2") }

// The first eight columns, with an x where a print or an assert raises. Each is tried by itself,
// as a number that isn't known to be constant.
fn checks_of(source: Str) -> Text {
  var drawn = ""
  for column in 0..8 {
    found = pattern_of(source + "\ndef at(row, col): pattern(row, col % 1 + {column})", "at")
    drawn.add(if checks.first_problem(found.checks, 100) is none { "." } else { "x" })
  }

  drawn
}

test "a print and an assert at the top are passed over" with scenarios {
  source = """
    THREADING = [0, 1, 2, 3, 2, 1]
    print(len(THREADING), "ends")
    assert len(THREADING) == 6, "a point draft"


    def pattern(row, col):
        return (THREADING[col % len(THREADING)] + row) % 4 < 2
    """
  expected = """
    Function: pattern, with `row` as the row and `col` as the column
    Derived tile: 6 columns by 4 rows
    Repeat: 6 columns by 4 rows
    Frames: 4

    Line  Term                                         Cycle
       7  (THREADING[col % len(THREADING)] + row) % 4  4 rows
       7  col % len(THREADING)                         6 columns

    Each column's frame, and # where its thread lies on top:
     1 2 3 4 3 2
     # # . . . #
     # . . # . .
     . . # # # .
     . # # . # #

    It fits the loom.

    """
  with_tool(() => {
    expect weave(source, "--frames 4 --draft") == CommandResult { stdout: expected }
  })
}

test "a print in the function brings no term" with scenarios {
  source = """
    def pattern(row, col):
        up = (row + col) % 4 < 2
        print(row, col, up, sep=", ", end=";")
        print(col % 7)
        print()
        return up
    """
  expected = """
    Function: pattern, with `row` as the row and `col` as the column
    Derived tile: 4 columns by 4 rows
    Repeat: 4 columns by 4 rows
    Frames: 4

    Line  Term             Cycle
       2  (row + col) % 4  4 columns, 4 rows

    It fits the loom.

    """
  with_tool(() => {
    expect weave(source, "--width 4") == CommandResult { stdout: expected }
  })
}

test "a print that can't raise changes nothing in the report" with scenarios {
  with_tool(() => {
    options = "--draft --frames 3 --max-crossings 16"
    for line in [
      "print(col < 4, [row, None], pattern, 'text', end='', sep=', ' * 2)",
      "print(col * (12 // (col % 7 + 1)), 12 // (row % 11 + 1))",
      "print(col % 7 and 12 // (col % 7))",
      "print(any(n > 1 for n in range(3)))",
    ] {
      expect weave(twill_after(line), options) == weave(twill_after("pass"), options)
    }
  })
}

test "a print doesn't hide why a repeat is unknown" with scenarios {
  source = """
    def pattern(row, col):
        print("crossing", row, col)
        if col < 4:
            return (row + col) % 2
        return (row + col) % 4 < 2
    """
  with_tool(() => {
    expect weave(source) == unknown_at(3, "col < 4", unwrapped(:column))
  })
}

test "a print that would raise gives no repeat" with scenarios {
  with_tool(() => {
    expect weave(twill_after("print(row, 12 // (col % 7 - 5))"))
      == refused("line 2: `12 // (col % 7 - 5)` divides by zero at row 0, column 5")
    expect weave(twill_after("if row % 3: print([0][col % 2])"))
      == refused("line 2: `[0][col % 2]` looks outside its table at row 1, column 1")
    expect weave("print([][0])\n" + returning("1"))
      == refused("line 1: `[][0]` looks outside its table at row 0, column 0")
  })
}

test "a print that may raise, for all that can be told, is unknown" with scenarios {
  with_tool(() => {
    expect weave(twill_after("print([0, 1][col])"))
      == unknown_at(2, "[0, 1][col]", unwrapped(:column))
    expect weave(twill_after("print(1 // (col % 17))"), "--max-crossings 16") == unknown_at(
      2,
      "print(1 // (col % 17))",
      "Checking this for errors takes more crossings than --max-crossings allows.",
    )
  })
}

test "what can't be followed in a print is quoted itself" with scenarios {
  source = """
    RUN = [2, 0, 3, 1]
    print(sorted(RUN))


    def pattern(row, col):
        return RUN[col % 4] == row % 4
    """
  with_tool(() => {
    expect weave(source) == unknown_at(2, "sorted(RUN)", cant_follow("the built-in `sorted`"))
  })
}

test "only a print of its own, with constant text to separate and end it, is passed over" {
  line = each(
    "x = print(1)",
    "print(print(1))",
    "x = [print(n) for n in [1]]",
    "print(*[1])",
    "print(missing)",
    "print(1, flush=True)",
    "print(1, file='log')",
    "print(1, sep=1)",
    "print(1, end='ab'[col % 2])",
    "T = []\nprint(T.append(1))",
    "print(1)\nprint = 2",
  )
  expect pattern_of(function_of(line)) fails Unsupported { .. }
}

test "the file's own `print` is a helper like any other" {
  source = "def print(n): return 1 // n\ndef pattern(row, col): print(col)"
  expect pattern_of(source).checks.is_empty() and row_of(source) fails FaultAt { .. }
}

test "an assert that always holds changes nothing in the report" with scenarios {
  with_tool(() => {
    options = "--draft --frames 3 --max-crossings 16"
    for line in [
      "assert 'text', 1 // 0",
      "assert col % 7 != (col + 1) % 7, [row, col][col]",
      "assert col % 7 != (col + 1) % 7; assert row % 11 != (row + 1) % 11",
      "assert col + 1 > col",
    ] {
      expect weave(twill_after(line), options) == weave(twill_after("pass"), options)
    }

    // The condition and the assert have too many crossings together.
    guarded = "if row % 4:\n  "
    expect weave(twill_after(guarded + "assert col % 7 != (col + 1) % 7"), options)
      == weave(twill_after(guarded + "pass"), options)
  })
}

test "an assert in a helper is passed over" with scenarios {
  source = """
    THREADING = [0, 1, 2, 3, 0, 1, 2, 3, 2, 1]
    TIE = [[1, 1, 0, 0], [0, 1, 1, 0], [0, 0, 1, 1], [1, 0, 0, 1]]


    def shaft(end):
        n = THREADING[end % len(THREADING)]
        assert 0 <= n < 4, f"no shaft \{n}"
        return n


    def pattern(row, col):
        return TIE[row % 4][shaft(col)]
    """
  expected = """
    Function: pattern, with `row` as the row and `col` as the column
    Derived tile: 10 columns by 4 rows
    Repeat: 10 columns by 4 rows
    Frames: 4

    Line  Term                  Cycle
       6  end % len(THREADING)  10 columns
      12  row % 4               4 rows

    Too wide: 10 columns, and the loom allows 8.
      line 6: `end % len(THREADING)` brings a cycle of 10 columns.

    """
  with_tool(() => {
    expect weave(source, "--width 8") == CommandResult { exit_code: 1, stdout: expected }
  })
}

test "an assert that fails at some crossing gives no repeat" with scenarios {
  with_tool(() => {
    expect weave("TIE = [1]\nassert len(TIE) == 4, 'a ' + 'twill'\n" + returning("1"))
      == refused("line 2: `assert len(TIE) == 4, 'a ' + 'twill'` fails at row 0, column 0")
    expect weave(twill_after("assert col % 97 < 96"))
      == refused("line 2: `assert col % 97 < 96` fails at row 0, column 96")
    expect weave(twill_after("if row % 3 == 2:\n  assert col % 9 < 8\n  assert col % 2 < 1"))
      == refused("line 4: `assert col % 2 < 1` fails at row 2, column 1")
    expect weave(twill_after("assert [1][col % 2]"))
      == refused("line 2: `[1][col % 2]` looks outside its table at row 0, column 1")
  })
}

test "an assert in a helper fails at the first crossing that reaches it with a bad value"
    with scenarios {
  source = """
    def lifted(shaft, row):
        assert shaft < 4, f"no shaft \{shaft}"
        return (shaft + row) % 4 < 2


    def pattern(row, col):
        shaft = col % 6
        if row % 3 == 2:
            return lifted(shaft, row)
        return shaft < 4 and lifted(shaft, row)
    """
  with_tool(() => {
    expect weave(source)
      == refused("line 2: `assert shaft < 4, f\"no shaft \{shaft}\"` fails at row 2, column 4")
  })
}

test "an assert about an edge is unknown, since the cloth has none" with scenarios {
  with_tool(() => {
    for code in ["col >= 0", "col < 1000000"] {
      expect weave(twill_after("assert {code}")) == unknown_at(2, code, unwrapped(:column))
    }
  })
}

test "a design that has no repeat with `pass` keeps its report, though an assert fails"
    with scenarios {
  with_tool(() => {
    for expression in ["col < 4", "1 // (col % 2)", "(col + row) % 9999"] {
      expect weave("assert 0\n" + returning(expression)) == weave("pass\n" + returning(expression))
    }
  })
}

test "what can't be followed in an assert or its message is unsupported, though it holds" {
  line =
    each("assert sorted([1])", "assert 1, sorted([1])", "assert 0.5 > 0", "assert [] is not None")
  expect pattern_of(each(function_of(line), line + "\n" + returning("1"))) fails Unsupported { .. }
}

test "a print or an assert raises at just the crossings that reach it" {
  helper = "def g(n=1):\n  {each("print(1 // 0)", "assert 0")}\n  return n\n"
  body = each(
    "if col % 2: g()",
    "if col % 2 == 0: return\ng()",
    "x = col % 2 and g()",
    "x = col % 2 == 0 or g()",
    "x = g() if col % 2 else 0",
    "x = 0 if col % 2 == 0 else g()",
    "x = 0 < col % 2 < g()",
    "for n in [[1], [], []][-(col % 2) - 2]: g()",
    "for n in [g()] if col % 2 else []: pass",
    "x = [g() for n in [1] if col % 2]",
    "x = all(g() for n in [1] if col % 2)",
    "x = all(g() if n == 5 else n != 2 or col % 2 for n in range(7))",
    "x = any(col % 2 == 0 for n in range(4) if n < 3 or g(0))",
    "x = 0 in (g() if n else col % 2 for n in range(2))",
    "x = list(zip([[], [1]][col % 2], (g() for n in [1])))",
    "print(col % 2 and g())",
    `print(f'{g()}' if col % 2 else '')`,
    "assert col % 2 == 0 or g(), g()",
  )
  expect checks_of(helper + function_of(body)) == ".x.x.x.x"
}

test "a print or an assert that its ranges settle needs no tile" with scenarios {
  with_tool(() => {
    for line in [
      "assert 0 <= (row * col) % 1000003 < 1000003 and [1, 3, 2][row % 3]",
      "assert row % 9967 + col % 9973 <= 9966 + 9972",
      "print(col // (row % 9967 + col % 9973 + 1))",
      "print([0, 1, 2][col % 2 + 1] if col < 4 else 0)",
    ] {
      expect weave(twill_after(line), "--draft") == weave(twill_after("pass"), "--draft")
    }
  })
}

test "an f-string may be anywhere in a print or an assert, so long as it's only shown" {
  text = each(
    `f'{col} {[row, None]!r} {col % 7 = } {row:}' f''`,
    `f'{f"{col}"}'`,
    `'a' + f'{col}' * 2 + f'{row}'`,
    `f'{col}' if col % 2 else 'even'`,
    `[f'{n}' for k in range(3) for n in range(k)]`,
    `marked(f'{col}')`,
  )
  line = each("print({text})", "assert col % 8 < 8, {text}")
  expect checks_of("def marked(text): return '#' + text\n" + function_of(line)) == "........"
}

test "an f-string whose letters matter, or that a helper writes, is unsupported" {
  line = each(
    `assert f'{col}'`,
    `assert f'{col}' == '1'`,
    `print(f'{col}'[1])`,
    `print({f'{col}': 1}['0'])`,
    `print(f'{col}' + 1)`,
    `print(1, sep=f'{col}')`,
    `print(f'{col:{row}}')`,
    `print(f'{sorted([1])}')`,
    `print(label(col))`,
    "print = unread\nprint(f'\{col}')",
  )
  helpers = "def label(n): return f'\{n}'\ndef unread(text): pass\n"
  expect pattern_of(helpers + function_of(line)) fails Unsupported { .. }
}

test "an f-string with a format, or outside a print or an assert, is unknown" with scenarios {
  with_tool(() => {
    expect weave("SETT = 24.5\nprint(SETT, f'\{SETT:.1f}')\n" + returning("1"))
      == unknown_at(2, `f'{SETT:.1f}'`, cant_follow("this kind of expression"))
    expect weave(twill_after(`x = f'{col}'`))
      == unknown_at(2, `f'{col}'`, cant_follow("this kind of expression"))
  })
}

test "a field of an f-string is quoted itself, unless Python has misplaced it" with scenarios {
  with_tool(() => {
    expect weave(twill_after(`print('é', f'é {row} {1 // (col % 2)}')`))
      == refused("line 2: `1 // (col % 2)` divides by zero at row 0, column 0")
    expect weave("print(f\"\"\"éé\{'''a\né'''[9]}\"\"\")\n" + returning("1")) == refused(
      "line 1: `f\"\"\"éé\{'''a é'''[9]}\"\"\"` looks outside its table at row 0, column 0"
    )
  })
}

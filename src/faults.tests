// A design that would raise an error gets no repeat, and the code that raises is quoted.
import server/scenarios { CommandResult }
import ./designs { refused, returning, row_of, unknown_at, unwrapped, weave }
import ./formula { FaultAt }
import ./main { with_tool }

test "an error counts if Python would meet it, even in a value that isn't used" {
  expect row_of(returning("col and 4 // col")) == ".####..."
  expect row_of("def f(row, col):\n  x = 1 // (col - 3)\n  return 1") fails FaultAt { .. }
  expect row_of("def g(x): return 1\ndef pattern(row, col): return g(1 % col)") fails FaultAt { .. }
  expect row_of("N = 1 // 0\n" + returning("1")) fails FaultAt { .. }
}

test "each kind of fault is told with its own place" with scenarios {
  with_tool(() => {
    expect weave(returning("[1, 0][row % 3] + col % 2"))
      == refused("line 2: `[1, 0][row % 3]` looks outside its table at row 2, column 0")
    for (expression, part, reason) in [
      (
        "row % 2 + (1 << 1 - col % 3)",
        "1 << 1 - col % 3",
        "This has a negative power or shift at row 0, column 2.",
      ),
      (
        "col % 2 + row % 3 * 2**62",
        "row % 3 * 2**62",
        "This takes numbers past 64 bits at row 2, column 0.",
      ),
      (
        "col % 2**62 + col % 3",
        "col % 2**62 + col % 3",
        "Deriving this takes numbers past 64 bits.",
      ),
      ("col % 2 or row < 9", "row < 9", unwrapped(:row)),
    ] {
      expect weave(returning(expression)) == unknown_at(2, part, reason)
    }
  })
}

test "a lookup raises where Python's would" {
  expression = each(
    "[1, 0][col % 3]",
    "[[1, 0], [1]][col % 2][1]",
    `{0: 1}[col]`,
    "[1, 1 // col][0]",
    "1 // col in []",
    "[1 // col] == []",
  )
  expect row_of(returning(expression)) fails FaultAt { .. }
}

test "a lookup that fails is quoted itself, whatever is done with its value" with scenarios {
  ending = each("return ?", "return ? * 2 == 2", "spot = ?", "return abs(?)")
  source = "T = [1, 0]\ndef pattern(row, col):\n    {ending}\n"
  with_tool(() => {
    expect weave(source.replace("?", "T[col % 3]"))
      == refused("line 3: `T[col % 3]` looks outside its table at row 0, column 2")
    expect weave(source.replace("?", "T[col]")).stdout
      .starts_with("Repeat: unknown\n  line 3: `T[col]`\n")
  })
}

test "a division by zero is quoted itself, and not what it fails to wrap" with scenarios {
  with_tool(() => {
    empty = "THREADING = list(range(4, 0))\n\n\n"
    expect weave(empty + returning("THREADING[col % len(THREADING)] == row % 4"))
      == refused("line 5: `col % len(THREADING)` divides by zero at row 0, column 0")
    expect weave(returning("col % 0"))
      == refused("line 2: `col % 0` divides by zero at row 0, column 0")
    expect weave(returning("col // 0 % 2"))
      == refused("line 2: `col // 0` divides by zero at row 0, column 0")
    expect weave(returning("(col + 6 // (row % 2)) % 0"))
      == refused("line 2: `6 // (row % 2)` divides by zero at row 0, column 0")
    expect weave("BLOCKS = 0\nSIZE = 24 // BLOCKS\n\n\n" + returning("(row + col) % SIZE < 2"))
      == refused("line 2: `24 // BLOCKS` divides by zero at row 0, column 0")
  })
}

test "a division by zero that no crossing reaches is passed over" with scenarios {
  source = """
    BLOCKS = 0


    def pattern(row, col):
        if col % 2 == 2:
            size = 24 // BLOCKS
            return (row + col) % size < 2
        return (row + col) % 3 < 2
    """
  expected = """
    Function: pattern, with `row` as the row and `col` as the column
    Derived tile: 6 columns by 3 rows
    Repeat: 3 columns by 3 rows
    Frames: 3

    Line  Term             Cycle
       5  col % 2          2 columns
       8  (row + col) % 3  3 columns, 3 rows

    Each column's frame, and # where its thread lies on top:
     1 2 3
     # # .
     # . #
     . # #

    """
  with_tool(() => {
    expect weave(source, "--draft") == CommandResult { stdout: expected }
  })
}

test "an error in a loop at the top is quoted, and not the table that it cut short" with scenarios {
  source = "for n in range(4):\n    if 4 % n == 0: SIZE = n\n" + returning("col % SIZE")
  with_tool(() => {
    expect weave(source) == refused("line 2: `4 % n` divides by zero at row 0, column 0")
  })
}

test "an error in a comprehension at the top is quoted, and not the use of its table"
    with scenarios {
  source = "SIZES = [12 // n for n in range(4)]\n" + returning("col % SIZES[row % 4]")
  with_tool(() => {
    expect weave(source) == refused("line 1: `12 // n` divides by zero at row 0, column 0")
  })
}

// A fraction matters only if the function reads it, or if working it out raises.
import server/scenarios { CommandResult }
import ./designs { cant_follow, function_of, pattern_of, returning, row_of, unknown_at, weave }
import ./main { with_tool }

const sett_notes =
  "SETT = 24.5\nINCHES = 1200 / SETT\nYARN = \{\"count\": 2.5, \"fibre\": \"wool\"}\n"

const with_fractions = cant_follow("arithmetic with fractions")

test "a note of the sett doesn't matter to a twill that never reads it" with scenarios {
  expected = """
    Function: pattern, with `row` as the row and `col` as the column
    Derived tile: 4 columns by 4 rows
    Repeat: 4 columns by 4 rows
    Frames: 4

    Line  Term             Cycle
       5  (row + col) % 4  4 columns, 4 rows

    It fits the loom.

    """
  with_tool(() => {
    expect weave(sett_notes + returning("(row + col) % 4 < 2"), "--frames 4")
      == CommandResult { stdout: expected }
  })
}

test "a constant that's read is traced to its own fraction" with scenarios {
  with_tool(() => {
    expect weave(sett_notes + returning("int(col / INCHES) % 2"))
      == unknown_at(1, "24.5", with_fractions)
    expect weave(sett_notes + returning("col % len(YARN)")) == unknown_at(3, "2.5", with_fractions)
    expect weave(sett_notes + returning("row / 2.0 % 2"))
      == unknown_at(5, "row / 2.0", with_fractions)
  })
}

test "of two functions, only the one that reads what comes from a fraction is unknown"
    with scenarios {
  source = """
    SETT, ENDS = 24.5, 4
    for weight in [1.5, 2.5]:
        PICKS = 6


    def plain(row, col):
        return (row + col) % ENDS < 2


    def heavy(row, col):
        return (row + col) % PICKS < 2
    """
  expected = """
    Function: plain, with `row` as the row and `col` as the column
    Derived tile: 4 columns by 4 rows
    Repeat: 4 columns by 4 rows
    Frames: 4

    Line  Term                Cycle
       7  (row + col) % ENDS  4 columns, 4 rows

    """
  with_tool(() => {
    expect weave(source, "--function plain") == CommandResult { stdout: expected }
    expect weave(source, "--function heavy") == unknown_at(2, "1.5", with_fractions)
  })
}

test "in an assignment of several items at the top, each name comes from its own" with scenarios {
  notes = "A, B, (C, D) = 0.5, 3, (2, len([1.5]))\nfor _ in [2.5]: E, F = 3.5, A\n"
  with_tool(() => {
    expect weave(notes + returning("col % B")).exit_code == 0
    for (name, line, code) in [("A", 1, "0.5"), ("C", 1, "1.5"), ("E", 2, "2.5"), ("F", 1, "0.5")] {
      expect weave(notes + returning("len([{name}])")) == unknown_at(line, code, with_fractions)
    }
  })
}

test "a fraction in a loop at the top matters only to what comes from it" {
  notes = """
    ENDS = 0
    for n in range(3):
        for sett in [1.5, 2.5]: LAST = n
        HALF = n / 2
        ENDS += n

    """
  expect row_of(notes + returning("col % ENDS")) == ".##.##.#"
  expect pattern_of(notes + returning("len([{each("HALF", "LAST", "sett")}])")) fails Unsupported {
    what: "arithmetic with fractions",
    ..,
  }
}

test "a list that's given a fraction comes from it" {
  notes = "RUN, SETTS = [], []\nfor n in range(3):\n  SETTS.append(n / 2)\n  RUN += [n]\n"
  expect row_of(notes + returning("RUN[col % 3]")) == ".##.##.#"
  expect pattern_of(notes + returning("len(SETTS)")) fails Unsupported {
    what: "arithmetic with fractions",
    ..,
  }
}

test "an unread sum of fractions is added in Python's order" {
  expect row_of("TOTAL = sum(n / 2 for n in range(4))\n" + returning("1")) == "########"
  expect pattern_of("N = 1 / sum([1e16, 0, 1, 1, -1e16])\n" + returning("1")) fails Unsupported {
    ..,
  }
}

test "a fraction that can't be worked out gives no repeat, though it isn't read" with scenarios {
  with_tool(() => {
    for code in ["1200 / 0", "1200 / (SETT - 24.5)"] {
      expect weave("{sett_notes}PICKS = {code}\n" + returning("col % 2"))
        == unknown_at(4, code, with_fractions)
    }
  })
}

test "a fraction is blamed for what's refused after it, unless whole numbers would be refused too"
    with scenarios {
  with_tool(() => {
    for (line, expected) in [
      ("A, B = 0.5, missing", unknown_at(2, "0.5", with_fractions)),
      ("A = [0.5, 1.5, SETT, 2.5, missing]", unknown_at(1, "24.5", with_fractions)),
      ("if len([0.5]): print(missing)", unknown_at(2, "0.5", with_fractions)),
      (
        "print(0.5, missing)",
        unknown_at(2, "missing", cant_follow("a name that the file gives no value here")),
      ),
      ("A, B = 0.5, round(1)", unknown_at(2, "round(1)", cant_follow("the built-in `round`"))),
      ("A, B = 0.5, SETT / 0", unknown_at(2, "SETT / 0", with_fractions)),
    ] {
      expect weave("SETT = 24.5\n{line}\n" + returning("1")) == expected
    }
  })
}

test "a fraction and a growing list are printed at the top" with scenarios {
  source = """
    ENDS = 1200
    SETT = 24.5
    print(f"\{ENDS} ends make \{ENDS / SETT} inches")
    RUN = []
    for n in range(5):
        RUN.append(2 * n % 5)
        print(n, RUN)
        assert len(RUN) == n + 1


    def pattern(row, col):
        return RUN[col % 5] != row % 5
    """
  expected = """
    Function: pattern, with `row` as the row and `col` as the column
    Derived tile: 5 columns by 5 rows
    Repeat: 5 columns by 5 rows
    Frames: 5

    Line  Term     Cycle
      12  col % 5  5 columns
      12  row % 5  5 rows

    Each column's frame, and # where its thread lies on top:
     1 2 3 4 5
     . # # # #
     # # # . #
     # . # # #
     # # # # .
     # # . # #

    Too many frames: 5, and the loom has 4.
      line 12: `col % 5` makes 5 kinds of column.

    """
  with_tool(() => {
    expect weave(source, "--frames 4 --draft") == CommandResult { exit_code: 1, stdout: expected }
  })
}

test "a fraction that's printed counts as read only in the function" {
  top = "SETT = 24.5\nprint(1 / SETT)\ndef size():\n  print(SETT)\n  return 3\nn = size()\n"
  expect row_of(top + "def pattern(row, col): return col % n") == ".##.##.#"
  for line in [
    "def pattern(row, col): return col % size()",
    "print(1 / 0)\ndef pattern(row, col): pass",
  ] {
    expect pattern_of(top + line) fails Unsupported { what: "arithmetic with fractions", .. }
  }
}

test "a fraction in an assert counts as read only in the function" {
  size = "def size():\n  assert len([0.5]), 1 / 3\n  return 3\n"
  expect row_of(size + "n = size()\n" + function_of("return col % n")) == ".##.##.#"
  expect pattern_of(size + function_of("return col % size()")) fails Unsupported { .. }
}

test "whole numbers that are exact as floats divide as floats do" (top: i32, bottom: i32) {
  if bottom != 0 { expect rounded_once(top, bottom) == F64(top) / F64(bottom) }
}

// The answers are Python's.
test "larger ones are rounded only once" {
  expect rounded_once(9007199254740993, 3) == 3002399751580331.0
  expect rounded_once(9007199254740993, 1) == 9007199254740992.0
  expect rounded_once(-9007199254740995, 1) == -9007199254740996.0
  expect rounded_once(1, Int.max_value()) == 1.0842021724855044e-19
  expect rounded_once(Int.max_value(), -1) == -9.223372036854776e18
  expect rounded_once(Int.min_value(), Int.min_value()) == 1.0
  expect rounded_once(8655808914197340073, 635011456993396293) == 13.63094920394067
  expect rounded_once(4758913641385587932, 774810790085113033) == 6.142033258032998
}

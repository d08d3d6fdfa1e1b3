// Slices have to have constant bounds.
import server/scenarios { CommandResult }
import ./designs { expect_same, pattern_of, returning, row_of, weave }
import ./main { with_tool }

test "slices have Python's meaning" {
  (built, written) = each(
    ("[0, 1, 2, 3][-2:0:-1]", "[2, 1]"),
    ("(0, 1, 2, 3)[1::2]", "(1, 3)"),
    ("'aéc'[::-1]", "'céa'"),
    ("range(9)[2:None:3]", "range(2, 9, 3)"),
    ("[0, 1][-9:9] + [0, 1][9:-9:-1] + [0, 1][1:1] + [][::-1]", "[0, 1, 1, 0]"),
    ("[0, 1, 2][1::0x7fffffffffffffff] + [0, 1, 2][::-0x7fffffffffffffff - 1]", "[1, 2]"),
    ("['ab', 'cde'][row % 2][1:]", "['b', 'de'][row % 2]"),
    ("[col, row, 1][:len(['ab', 'cd'][row % 2])]", "[col, row]"),
    ("range(len(['ab', 'cd'][row % 2]))", "range(2)"),
  )
  expect_same(built, written)
}

test "a run is mirrored by a slice, and by `reversed`" with scenarios {
  source = """
    RUN = list(range(4))
    POINT = RUN + RUN[-2:0:-1]
    PICKS = [*RUN, *reversed(RUN)]
    def pattern(row, col):
        return (POINT[col % len(POINT)] + PICKS[row % len(PICKS)]) % 4 < 2
    """
  expected = """
    Function: pattern, with `row` as the row and `col` as the column
    Derived tile: 6 columns by 8 rows
    Repeat: 6 columns by 8 rows
    Frames: 4

    Line  Term              Cycle
       5  col % len(POINT)  6 columns
       5  row % len(PICKS)  8 rows

    Each column's frame, and # where its thread lies on top:
     1 2 3 4 3 2
     # # . . . #
     # . . # . .
     . . # # # .
     . # # . # #
     . # # . # #
     . . # # # .
     # . . # . .
     # # . . . #

    It fits the loom.

    """
  with_tool(() => {
    expect weave(source, "--frames 4 --draft") == CommandResult { stdout: expected }
  })
}

test "a slice keeps the errors of what it leaves out, and of its bounds" {
  expression = each("[1, 1 // col][:1]", "[1][:[1, 1][col]]", "range([1, 1][col])")
  expect row_of(returning(expression)) fails formula.FaultAt { .. }
}

test "a slice with changing bounds, or one that Python would refuse, is unsupported" {
  expression = each(
    "[1, 2][:col % 2]",
    "[1, 2][[0, 1][col % 2]:]",
    "[1][::0]",
    "[1]['a':]",
    `{1: 2}[:]`,
    `{1}[:]`,
    "col[:]",
    "[[1]][:, 0]",
  )
  expect pattern_of(returning(expression)) fails Unsupported { .. }
}

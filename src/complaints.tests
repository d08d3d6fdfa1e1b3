// Which terms the command names for each limit that a design passes, or may pass.
import server/scenarios { CommandResult }
import ./designs { returning, weave }
import ./main { with_tool }

const with_unused_spot = """
  T = [0, 1]
  def pattern(row, col):
      spot = T[col % 16 // 8]
      return (row + col) % 8 < 4
  """

test "a design fits at each limit, and not below it" with scenarios {
  (option, needed, complaint) = each(
    ("--width", 6, "Too wide: 6 columns, and the loom allows 5."),
    ("--height", 3, "Too tall: 3 rows, and the loom allows 2."),
    ("--frames", 3, "Too many frames: 3, and the loom has 2."),
  )
  source = returning("(col // 2 + row) % 3 == 0")
  with_tool(() => {
    at_limit = weave(source, "{option} {needed}")
    expect at_limit.exit_code == 0 and at_limit.stdout.ends_with("\nIt fits the loom.\n")
    past = weave(source, "{option} {needed - 1}")
    expect past.exit_code == 1
      and past.stdout.contains(complaint)
      and not past.stdout.contains("fits")
  })
}

test "each limit that's passed comes with its terms" with scenarios {
  source = """
    def pattern(row, col):
        twill = (col + row) % 12 < 6
        block = col // 10 % 2
        return twill or block or row % 5 == 0
    """
  expected = """
    Function: pattern, with `row` as the row and `col` as the column
    Derived tile: 60 columns by 60 rows
    Repeat: 60 columns by 60 rows
    Frames: 13

    Line  Term              Cycle
       2  (col + row) % 12  12 columns, 12 rows
       3  col // 10 % 2     20 columns
       4  row % 5           5 rows

    Too wide: 60 columns, and the loom allows 48.
      line 3: `col // 10 % 2` brings a cycle of 20 columns.
      The other terms come to 12 columns.

    Too tall: 60 rows, and the loom allows 10.
      line 2: `(col + row) % 12` brings a cycle of 12 rows.
      The other terms come to 5 rows.

    Too many frames: 13, and the loom has 8.
      line 2: `(col + row) % 12` makes 12 kinds of column.
      The other terms need at most 2 frames.

    """
  with_tool(() => {
    expect weave(source, "--width 48 --height 10 --frames 8")
      == CommandResult { exit_code: 1, stdout: expected }
  })
}

test "a term that's written twice on a line is listed once, and named once" with scenarios {
  with_tool(() => {
    expect weave(returning("col % 9 == 0 or col % 9 == 2"), "--width 8").stdout.count("col % 9")
      == 2
  })
}

test "a term whose value is never used lengthens the tile, and isn't named" with scenarios {
  expected = """
    Function: pattern, with `row` as the row and `col` as the column
    Derived tile: 16 columns by 8 rows
    Repeat: 8 columns by 8 rows
    Frames: 8

    Line  Term             Cycle
       3  col % 16         16 columns
       4  (row + col) % 8  8 columns, 8 rows

    Too wide: 8 columns, and the loom allows 4.
      line 4: `(row + col) % 8` brings a cycle of 8 columns.

    Too many frames: 8, and the loom has 4.
      line 4: `(row + col) % 8` makes 8 kinds of column.

    """
  with_tool(() => {
    expect weave(with_unused_spot, "--width 4 --frames 4")
      == CommandResult { exit_code: 1, stdout: expected }
  })
}

test "stripes that need two frames between them aren't blamed for a twill's" with scenarios {
  stripes = "col % 3 == 0 or col % 5 == 0 or col % 7 == 0"
  expected = """
    Too many frames: 9, and the loom has 4.
      line 2: `(row + col) % 8` makes 8 kinds of column.
      The other terms need at most 2 frames.

    """
  with_tool(() => {
    expect weave(returning("{stripes} or (row + col) % 8 < 4"), "--frames 4").stdout
      .ends_with(expected)
  })
}

test "a damask's blocks make two kinds of column, however wide they are" with scenarios {
  blocks = "(col // 16 + row // 16 + ((col + row) % 12 < 6)) % 2"
  twill = "  line 2: `(col + row) % 12` makes 12 kinds of column.\n"
  with_tool(() => {
    expect weave(returning(blocks), "--frames 8").stdout
      .ends_with("the loom has 8.\n{twill}  The other terms need at most 2 frames.\n")
    expect weave(returning(blocks), "--frames 1").stdout
      .ends_with("the loom has 1.\n  line 2: `{blocks}` makes 2 kinds of column.\n{twill}")
  })
}

test "a term is let off if it fits once another has been" with scenarios {
  source = """
    def pattern(row, col):
        a = (row * col) % 4 < 2
        b = (row + col) % 4 < 3
        c = (row + col) % 4 == 0
        return (a or c) and b
    """
  expected = """
    Function: pattern, with `row` as the row and `col` as the column
    Derived tile: 4 columns by 4 rows
    Repeat: 4 columns by 4 rows
    Frames: 4

    Line  Term             Cycle
       2  (row * col) % 4  4 columns, 4 rows
       3  (row + col) % 4  4 columns, 4 rows
       4  (row + col) % 4  4 columns, 4 rows

    Too many frames: 4, and the loom has 3.
      line 3: `(row + col) % 4` makes 4 kinds of column.
      The other terms need at most 3 frames.

    """
  with_tool(() => {
    expect weave(source, "--frames 3") == CommandResult { exit_code: 1, stdout: expected }
  })
}

test "the report says so if the frames of each term weren't all counted" with scenarios {
  source = returning("(col % 8 + col % 8 // 2 + (col + row) % 8) % 3 == 0")
  warning = "  Counting stopped at --max-crossings, so some of these may need fewer frames.\n"
  with_tool(() => {
    expect not weave(source, "--frames 2").stdout.contains(warning)
    answer = weave(source, "--frames 2 --max-crossings 64")
    expect answer.exit_code == 1
      and answer.stdout.contains("`(col + row) % 8` makes 8 kinds of column.")
      and answer.stdout.ends_with(warning)
  })
}

test "the other terms keep their figure when counting stops" with scenarios {
  source = """
    def pattern(row, col):
        a = (row + col) % 6 < 2
        b = (row * col) % 3 < 2
        return b and a
    """
  expected = """
    Function: pattern, with `row` as the row and `col` as the column
    Derived tile: 6 columns by 6 rows
    Repeat: 6 columns by 6 rows
    Frames: 6

    Line  Term             Cycle
       2  (row + col) % 6  6 columns, 6 rows
       3  (row * col) % 3  3 columns, 3 rows

    Too many frames: 6, and the loom has 3.
      line 2: `(row + col) % 6` makes 6 kinds of column.
      The other terms need at most 3 frames.
      Counting stopped at --max-crossings, so some of these may need fewer frames.

    """
  with_tool(() => {
    expect weave(source, "--frames 3 --max-crossings 36")
      == CommandResult { exit_code: 1, stdout: expected }
  })
}

test "a tile that's too large to evaluate still has its terms named" with scenarios {
  expected = """
    It may be too wide: up to 4,000,012, and the limit is 96.
      line 2: `col % 1000003` brings a cycle of 1,000,003 columns.
      The other terms come to 4 columns.

    """
  with_tool(() => {
    answer = weave(returning("(col + row) % 4 < 2 or col % 1000003 == 0"), "--width 96 --height 4")
    expect answer.exit_code == 3 and answer.stdout.ends_with(expected)
  })
}

test "a tile that's too large to evaluate is warned of only the limits that it may pass"
    with scenarios {
  source = """
    def twill(row, col):
        return (row + col) % 4 < 2


    def spotted(row, col):
        return twill(row, col) or (col % 1009 == 0 and row % 1013 == 0)
    """
  expected = """
    Function: spotted, with `row` as the row and `col` as the column
    Derived tile: 4,036 columns by 4,052 rows
    Repeat: not reduced, since the tile has more crossings than --max-crossings allows
    Frames: not counted

    Line  Term             Cycle
       2  (row + col) % 4  4 columns, 4 rows
       6  col % 1009       1,009 columns
       6  row % 1013       1,013 rows

    It may be too wide: up to 4,036, and the limit is 96.
      line 6: `col % 1009` brings a cycle of 1,009 columns.
      The other terms come to 4 columns.

    """
  with_tool(() => {
    expect weave(source, "--function spotted --width 96 --height 5000")
      == CommandResult { exit_code: 3, stdout: expected }
  })
}

test "a term whose value is never used brings no warning" with scenarios {
  expected = """

    It may be too wide: up to 8, and the limit is 4.
      line 4: `(row + col) % 8` brings a cycle of 8 columns.

    """
  with_tool(() => {
    expect weave(with_unused_spot, "--max-crossings 99 --width 4").stdout.ends_with(expected)
    at_limit = weave(with_unused_spot, "--max-crossings 99 --width 8")
    expect at_limit.exit_code == 3 and not at_limit.stdout.contains("It may")
  })
}

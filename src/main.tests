// These tests run the real main, and the real Python parser, on a simulated machine.
import server/scenarios { CommandResult, run_command }
import ./designs { cant_follow, refused, returning, unknown_at, unwrapped, weave }

pub fn with_tool(scene: fn()) { scenarios.run(main, autostart: false, scene) }

test "a design is reduced, threaded and drawn" with scenarios {
  expected = """
    Function: pattern, with `row` as the row and `col` as the column
    Derived tile: 8 columns by 2 rows
    Repeat: 4 columns by 2 rows
    Frames: 2

    Line  Term                      Cycle
       2  (col % 8 // 2 + row) % 2  2 rows
       2  col % 8                   8 columns

    Each column's frame, and # where its thread lies on top:
     1 1 2 2
     . . # #
     # # . .

    """
  with_tool(() => {
    expect weave(returning("(col % 8 // 2 + row) % 2"), "--draft")
      == CommandResult { stdout: expected }
  })
}

test "a formula with no derivable repeat is unknown, however regular it looks" with scenarios {
  with_tool(() => {
    expect weave(returning("(row + col) % 2 and col < 1000000"))
      == unknown_at(2, "col < 1000000", unwrapped(:column))
    for expression in [
      "math.cos(math.pi * col) > 0",
      "row / 2 % 2",
      "(col * col // 10**9 + 2**col) % 2",
      "col % 99 * 2**62",
    ] {
      answer = weave("import math\n" + returning(expression))
      expect answer.exit_code == 3 and answer.stdout.starts_with("Repeat: unknown\n  line 3: ")
    }
  })
}

test "a tile with too many crossings gets no verdict" with scenarios {
  source = returning("row % 5 < col % 7")
  with_tool(() => {
    expect weave(source, "--max-crossings 35").exit_code == 0
    answer = weave(source, "--max-crossings 34 --frames 99")
    expect answer.exit_code == 3
      and answer.stdout.contains("7 columns by 5 rows\nRepeat: not reduced")
  })
}

test "a file that's missing or broken is an error" with scenarios {
  with_tool(() => {
    expect run_command("x") == refused("\"x\": no such file or folder")
    expect weave("x = = 1") == refused("line 1: invalid syntax")
    expect weave("") == refused("the file defines no function")
    expect weave("def a(r, c): pass\ndef b(r, c): pass")
      == refused("choose one of these with --function: a, b")
    expect weave(returning("6 // (col % 3 - 2)"))
      == refused("line 2: `6 // (col % 3 - 2)` divides by zero at row 0, column 2")
    expect weave(returning("1"), "--frames 0").exit_code == 2
  })
}

test "quoted code is one short line, with no control characters" with scenarios {
  with_tool(() => {
    answer = weave(returning("('\u{1b}[2J'\n  '{"é".repeat(80)}').f()"))
    expect answer.stdout.lines()[1] == "  line 2: `('\u{fffd}[2J' '{"é".repeat(50)}…`"
  })
}

test "the warp is the column, though it comes first" with scenarios {
  expected = """
    Function: pattern, with `weft` as the row and `warp` as the column
    Derived tile: 6 columns by 2 rows
    Repeat: 6 columns by 2 rows
    Frames: 3

    Line  Term      Cycle
       2  warp % 6  6 columns
       2  weft % 2  2 rows

    Too many frames: 3, and the loom has 2.
      line 2: `warp % 6` makes 3 kinds of column.

    """
  with_tool(() => {
    expect weave("def pattern(warp, weft):\n    return warp % 6 == weft % 2\n", "--frames 2")
      == CommandResult { exit_code: 1, stdout: expected }
  })
}

test "two parameters that name the same axis are refused" with scenarios {
  with_tool(() => {
    expect weave("def pattern(row, y):\n    return row % 3 == y % 2\n")
      == refused("`row` and `y` both name the row")
    expect weave("def pattern(Warp_at, X): return 1")
      == refused("`Warp_at` and `X` both name the column")
  })
}

test "another built-in is named, whatever its arguments are" with scenarios {
  with_tool(() => {
    for code in ["pow(2, col, 5)", "round(col / 2)", "sorted([1], key=abs)", "map(int, '01')"] {
      expect weave(returning(code))
        == unknown_at(2, code, cant_follow("the built-in `{code.cut('(').0}`"))
    }

    expect weave("def f(row, col):\n  return print(col)")
      == unknown_at(2, "print(col)", cant_follow("the built-in `print`"))
    expect weave(returning("[pow][0]")) == unknown_at(2, "pow", cant_follow("the built-in `pow`"))
    expect weave(returning("[abs][0]"))
      == unknown_at(2, "abs", cant_follow("the built-in `abs` outside a call"))
    expect weave(returning("power(2)"))
      == unknown_at(2, "power(2)", cant_follow("a name that the file gives no value here"))
  })
}

test "a threading of 2,400 ends is built, and 200 bands are counted" with scenarios {
  source = """
    THREADING = []
    for end in range(2400):
        THREADING.append(end // 3 % 4 if end < 1200 else -end % 4)
    def pattern(row, col):
        at = col % len(THREADING)
        band = sum(1 for edge in range(0, 2400, 12) if at >= edge)
        return (THREADING[at] + band + row) % 4 < 2
    """
  expected = """
    Function: pattern, with `row` as the row and `col` as the column
    Derived tile: 2,400 columns by 4 rows
    Repeat: 2,400 columns by 4 rows
    Frames: 4

    Line  Term                              Cycle
       5  col % len(THREADING)              2,400 columns
       7  (THREADING[at] + band + row) % 4  4 rows

    It fits the loom.

    """
  with_tool(() => {
    expect weave(source, "--frames 4") == CommandResult { stdout: expected }
  })
}

test "a threading of 2,400 ends is woven by a lift plan of 1,000 picks" with scenarios {
  column = "   6  col % 2400  2,400 columns\n"
  row = "   6  row % 1000  1,000 rows\n"
  (lift, crossing, options, exit_code, ending) = each(
    (
      "[(p * p // 5 + s * (p % 3 * 2 + 1)) % 16 // 8 for s in range(16)]",
      "LIFTS[row % 1000][THREADING[col % 2400]]",
      "--frames 16",
      0,
      "{row}{column}\nIt fits the loom.\n",
    ),
    (
      "[(p * p // 5 + k * (p % 3 * 2 + 1)) % 16 for k in range(8)]",
      "THREADING[col % 2400] in LIFTS[row % 1000]",
      "--frames 16 --width 1200",
      1,
      "{column}{row}\nToo wide: 2,400 columns, and the loom allows 1,200.\n"
        + "  line 6: `col % 2400` brings a cycle of 2,400 columns.\n",
    ),
    (
      "(p * p * 2654435761 >> 9) % 65536",
      "LIFTS[row % 1000] >> THREADING[col % 2400] & 1",
      "--height 600",
      1,
      "{row}{column}\nToo tall: 1,000 rows, and the loom allows 600.\n"
        + "  line 6: `row % 1000` brings a cycle of 1,000 rows.\n",
    ),
  )
  source = "THREADING = [(n * n // 7 + n // 100) % 16 for n in range(2400)]\n"
    + "LIFTS = [{lift} for p in range(1000)]\n\n\n{returning(crossing)}"
  start = """
    Function: pattern, with `row` as the row and `col` as the column
    Derived tile: 2,400 columns by 1,000 rows
    Repeat: 2,400 columns by 1,000 rows
    Frames: 16

    Line  Term        Cycle

    """
  with_tool(() => {
    expect weave(source, options)
      == CommandResult { exit_code: u8(exit_code), stdout: start + ending }
  })
}

test "a loop over the lifted shafts is followed at full width" with scenarios {
  source = """
    THREADING = [(n * n // 7 + n // 100) % 16 for n in range(2400)]
    LIFTS = [[(p * p // 5 + 3 * k) % 16 for k in range(p % 7 + 2)] for p in range(1000)]


    def pattern(row, col):
        return any(shaft == THREADING[col % 2400] for shaft in LIFTS[row % 1000])
    """
  expected = """
    Function: pattern, with `row` as the row and `col` as the column
    Derived tile: 2,400 columns by 1,000 rows
    Repeat: 2,400 columns by 1,000 rows
    Frames: 16

    Line  Term        Cycle
       6  col % 2400  2,400 columns
       6  row % 1000  1,000 rows

    Too many frames: 16, and the loom has 12.
      line 6: `col % 2400` makes 16 kinds of column.

    """
  with_tool(() => {
    expect weave(source, "--frames 12") == CommandResult { exit_code: 1, stdout: expected }
  })
}

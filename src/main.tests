// These tests run the real main, and the real Python parser, on a simulated machine.
import server/scenarios { CommandResult, run_command }
import ./designs { refused, returning, unknown_at, unwrapped, weave }

pub fn with_tool(scene: fn()) { scenarios.run(main, autostart: false, scene) }

test "a design is reduced, threaded and drawn" with scenarios {
  expected = """
    Function: pattern, with `row` as the row and `col` as the column
    Derived tile: 8 columns by 2 rows
    Repeat: 4 columns by 2 rows
    Frames: 2

    Line  Term                      Cycle
       2  (col % 8 // 2 + row) % 2  2 rows
       2  col % 8                   8 columns

    Each column's frame, and # where its thread lies on top:
     1 1 2 2
     . . # #
     # # . .

    """
  with_tool(() => {
    expect weave(returning("(col % 8 // 2 + row) % 2"), "--draft")
      == CommandResult { stdout: expected }
  })
}

test "a formula with no derivable repeat is unknown, however regular it looks" with scenarios {
  with_tool(() => {
    expect weave(returning("(row + col) % 2 and col < 1000000"))
      == unknown_at(2, "col < 1000000", unwrapped(:column))
    for expression in [
      "math.cos(math.pi * col) > 0",
      "row / 2 % 2",
      "(col * col // 10**9 + 2**col) % 2",
      "col % 99 * 2**62",
    ] {
      answer = weave("import math\n" + returning(expression))
      expect answer.exit_code == 3 and answer.stdout.starts_with("Repeat: unknown\n  line 3: ")
    }
  })
}

test "a tile with too many crossings gets no verdict" with scenarios {
  source = returning("row % 5 < col % 7")
  with_tool(() => {
    expect weave(source, "--max-crossings 35").exit_code == 0
    answer = weave(source, "--max-crossings 34 --frames 99")
    expect answer.exit_code == 3
      and answer.stdout.contains("7 columns by 5 rows\nRepeat: not reduced")
  })
}

test "a file that's missing or broken is an error" with scenarios {
  with_tool(() => {
    expect run_command("x") == refused("\"x\": no such file or folder")
    expect weave("x = = 1") == refused("line 1: invalid syntax")
    expect weave("") == refused("the file defines no function")
    expect weave("def a(r, c): pass\ndef b(r, c): pass")
      == refused("choose one of these with --function: a, b")
    expect weave(returning("6 // (col % 3 - 2)"))
      == refused("line 2: `6 // (col % 3 - 2)` divides by zero at row 0, column 2")
    expect weave(returning("1"), "--frames 0").exit_code == 2
  })
}

test "quoted code is one short line, with no control characters" with scenarios {
  with_tool(() => {
    answer = weave(returning("('\u{1b}[2J'\n  '{"é".repeat(80)}').f()"))
    expect answer.stdout.lines()[1] == "  line 2: `('\u{fffd}[2J' '{"é".repeat(50)}…`"
  })
}

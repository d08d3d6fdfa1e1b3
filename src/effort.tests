// Large designs are followed, and those that are too long are unknown.
import server/scenarios { CommandResult }
import ./designs { pattern_of, returning, row_of, weave }
import ./main { with_tool }

test "a chain of 300 elifs is followed" {
  cases = List.filled_by(300, at => "  elif c == {299 - at}: return c % 3\n").join("")
  expect row_of("def f(row, col):\n  c = col % 300\n  if c < 0: return 0\n{cases}") == ".##.##.#"
}

test "a motif of 48 by 48 can be kept in a dictionary" {
  entries = List.filled_by(48 * 48, at => "({at / 48}, {at % 48}): {at % 3}").join(", ")
  expect row_of(returning("\{{entries}}[row % 48, col % 48]"), 47) == ".##.##.#"
}

test "two motifs of 48 by 48 can mask each other" {
  motifs = "A = [[1, 3, 0] * 16] * 48\nB = [[1, 2] * 24] * 48\n"
  expect row_of(motifs + returning("A[row % 48][col % 48] & B[row % 48][col % 48]")) == "##..#.##"
}

test "a motif of 8 by 8 can be kept in the bits of one number" {
  expect row_of(returning("0x0F1E3C78F0E1C387 >> (row % 8 * 8 + col % 8) & 1"), 7) == "####...."
}

test "a threading of 2,400 ends is built, and 200 bands are counted" with scenarios {
  source = """
    THREADING = []
    for end in range(2400):
        THREADING.append(end // 3 % 4 if end < 1200 else -end % 4)
    def pattern(row, col):
        at = col % len(THREADING)
        band = sum(1 for edge in range(0, 2400, 12) if at >= edge)
        return (THREADING[at] + band + row) % 4 < 2
    """
  expected = """
    Function: pattern, with `row` as the row and `col` as the column
    Derived tile: 2,400 columns by 4 rows
    Repeat: 2,400 columns by 4 rows
    Frames: 4

    Line  Term                              Cycle
       5  col % len(THREADING)              2,400 columns
       7  (THREADING[at] + band + row) % 4  4 rows

    It fits the loom.

    """
  with_tool(() => {
    expect weave(source, "--frames 4") == CommandResult { stdout: expected }
  })
}

test "a threading of 2,400 ends is woven by a lift plan of 1,000 picks" with scenarios {
  column = "   6  col % 2400  2,400 columns\n"
  row = "   6  row % 1000  1,000 rows\n"
  (lift, crossing, options, exit_code, ending) = each(
    (
      "[(p * p // 5 + s * (p % 3 * 2 + 1)) % 16 // 8 for s in range(16)]",
      "LIFTS[row % 1000][THREADING[col % 2400]]",
      "--frames 16",
      0,
      "{row}{column}\nIt fits the loom.\n",
    ),
    (
      "[(p * p // 5 + k * (p % 3 * 2 + 1)) % 16 for k in range(8)]",
      "THREADING[col % 2400] in LIFTS[row % 1000]",
      "--frames 16 --width 1200",
      1,
      "{column}{row}\nToo wide: 2,400 columns, and the loom allows 1,200.\n"
        + "  line 6: `col % 2400` brings a cycle of 2,400 columns.\n",
    ),
    (
      "(p * p * 2654435761 >> 9) % 65536",
      "LIFTS[row % 1000] >> THREADING[col % 2400] & 1",
      "--height 600",
      1,
      "{row}{column}\nToo tall: 1,000 rows, and the loom allows 600.\n"
        + "  line 6: `row % 1000` brings a cycle of 1,000 rows.\n",
    ),
  )
  source = "THREADING = [(n * n // 7 + n // 100) % 16 for n in range(2400)]\n"
    + "LIFTS = [{lift} for p in range(1000)]\n\n\n{returning(crossing)}"
  start = """
    Function: pattern, with `row` as the row and `col` as the column
    Derived tile: 2,400 columns by 1,000 rows
    Repeat: 2,400 columns by 1,000 rows
    Frames: 16

    Line  Term        Cycle

    """
  with_tool(() => {
    expect weave(source, options)
      == CommandResult { exit_code: u8(exit_code), stdout: start + ending }
  })
}

test "a loop over the lifted shafts is followed at full width" with scenarios {
  source = """
    THREADING = [(n * n // 7 + n // 100) % 16 for n in range(2400)]
    LIFTS = [[(p * p // 5 + 3 * k) % 16 for k in range(p % 7 + 2)] for p in range(1000)]


    def pattern(row, col):
        return any(shaft == THREADING[col % 2400] for shaft in LIFTS[row % 1000])
    """
  expected = """
    Function: pattern, with `row` as the row and `col` as the column
    Derived tile: 2,400 columns by 1,000 rows
    Repeat: 2,400 columns by 1,000 rows
    Frames: 16

    Line  Term        Cycle
       6  col % 2400  2,400 columns
       6  row % 1000  1,000 rows

    Too many frames: 16, and the loom has 12.
      line 6: `col % 2400` makes 16 kinds of column.

    """
  with_tool(() => {
    expect weave(source, "--frames 12") == CommandResult { exit_code: 1, stdout: expected }
  })
}

test "endless recursion and a flood of branches are unsupported" {
  expect pattern_of(returning("col == 0 or pattern(row, col - 1)")) fails Unsupported { .. }
  branches = "  if col % 7 == 1: row += 1\n".repeat(40)
  expect pattern_of("def f(row, col):\n{branches}  return row % 2") fails Unsupported { .. }
}

test "a loop can't nest a table deeper than a formula may be" {
  nesting = "T = 1\nfor _ in range(N): T = [T]\n" + returning("len(T)")
  expect row_of(nesting.replace("N", "2000")) == "########"
  expect pattern_of(nesting.replace("N", "2001")) fails Unsupported { .. }
}

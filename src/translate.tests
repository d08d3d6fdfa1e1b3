// Which function is read and which way round, and what its expressions, names and calls mean.
import server/scenarios { CommandResult }
import ./designs { pattern_of, refused, returning, row_of, weave }
import ./main { with_tool }

const column_words: List<Text> = ["col", "column", "c", "x", "end", "warp"]
const row_words: List<Text> = ["row", "r", "y", "pick", "weft"]
const other_words: List<Text> = ["i", "cols", "row2", "_col", "_row", "at_x", "at_y", "é"]

const with_steps = "def steps(n, /, up=2, down=2): return n % (up + down) < up\n"

test "the function is the one that's named, the only one, or `pattern`" {
  two = "def a(r, c): pass\ndef b(r, c): pass\n"
  expect pattern_of(two, "b").title == "b"
  expect pattern_of(two + "def pattern(r, c): pass").title == "pattern"
  expect pattern_of(two) fails NoPattern.several(_)
  expect pattern_of(two, "c") fails NoPattern.not_found(_)
  expect pattern_of("") fails NoPattern.no_functions
  expect pattern_of(
    each("def f(a): pass", "def f(a, b, c): pass")
  ) fails NoPattern.wrong_parameters(_)
}

test "the row comes first, unless the names say otherwise" {
  expect row_of("def f(i, j): return j % 2") == ".#.#.#.#"
  expect row_of("def f(x, y): return x % 2") == ".#.#.#.#"
  expect pattern_of("def f(col, row): return 1").row_name == "row"
}

test "each pair of names settles the axes or is refused, whatever their case and endings" {
  words = column_words + row_words + other_words
  (first, second) = (each(words), each(words))
  (a, b) = each(
    (first, second + "_"),
    (first.upper_ascii() + "_row", second + "_col_at"),
    (first + "_at", second.replace("o", "O").replace("e", "E")),
  )
  source = "def f({a}, {b}): return {a} % 2"
  if [column_words, row_words].any(same => same.has(first) and same.has(second)) {
    expect pattern_of(source) fails NoPattern.same_axis(_, _, _)
  } else if column_words.has(first) or row_words.has(second) {
    expect row_of(source) == ".#.#.#.#" and pattern_of(source).column_name == a
  } else {
    expect row_of(source, 1) == "########" and pattern_of(source).row_name == a
  }
}

test "the warp is the column, though it comes first" with scenarios {
  expected = """
    Function: pattern, with `weft` as the row and `warp` as the column
    Derived tile: 6 columns by 2 rows
    Repeat: 6 columns by 2 rows
    Frames: 3

    Line  Term      Cycle
       2  warp % 6  6 columns
       2  weft % 2  2 rows

    Too many frames: 3, and the loom has 2.
      line 2: `warp % 6` makes 3 kinds of column.

    """
  with_tool(() => {
    expect weave("def pattern(warp, weft):\n    return warp % 6 == weft % 2\n", "--frames 2")
      == CommandResult { exit_code: 1, stdout: expected }
  })
}

test "two parameters that name the same axis are refused" with scenarios {
  with_tool(() => {
    expect weave("def pattern(row, y):\n    return row % 3 == y % 2\n")
      == refused("`row` and `y` both name the row")
    expect weave("def pattern(Warp_at, X): return 1")
      == refused("`Warp_at` and `X` both name the column")
  })
}

test "expressions have Python's meaning" {
  expect row_of(returning("(col - row) % 4 < 2"), 1) == ".##..##."
  expect row_of(returning("2 <= col < 5 != col + 1")) == "..##...."
  expect row_of(returning("(col % 3 or 5) + (col > 5 and -1) == 5")) == "#..#...."
  expect row_of(returning("not ~col & 1 if col < 4 else -col // 2 == -3")) == ".#.#.##."
}

test "an operation that Python would refuse is unsupported" {
  source =
    returning(each("None * 2", "1 in 'a'", "1 in 2", "int(None)", "abs(1, 2)", "range(0, 1, 0)"))
  expect pattern_of(source) fails Unsupported { .. }
}

test "a local name hides the file's, even before it's assigned" {
  expect pattern_of("n = 2\ndef f(row, col):\n  n += 1\n  return col % n") fails Unsupported { .. }
}

test "helpers, defaults and the file's constants are followed" {
  source = """
    import math
    SIZE = 2
    def total(n, start=SIZE): return start if n == 0 else n + total(n - 1)
    SIZE = 0
    def pattern(row, col): return col % total(2) == SIZE
    """
  expect row_of(source) == "#....#.."
}

test "arguments may be passed by name" {
  call = each("steps(col, down=3, up=1)", "steps(col, 1, down=3)")
  expect row_of(with_steps + "def pattern(row, col): return {call}") == "#...#..."
  expect row_of(with_steps + "def pattern(row, col): return steps(col, down=1)") == "##.##.##"
  expect row_of("def g(a): pass\ndef pattern(row, col): g(a=1 // col)") fails FaultAt { .. }
}

test "a name that Python wouldn't take for an argument is unsupported" {
  call = each(
    "steps(n=col)",
    "steps(up=1)",
    "steps(col, 1, up=1)",
    "steps(col, side=1)",
    `steps(col, **{'up': 1})`,
    "max(1, 2, key=steps)",
  )
  expect pattern_of(with_steps + "def pattern(row, col): return {call}") fails Unsupported { .. }
}

test "a wrong call, or code that could change a name unseen, is unsupported" {
  source = each(
    "def g(a): return 1\ndef pattern(row, col): return g(row, col)",
    "def g(a, b): return 1\ndef pattern(row, col): return g(row)",
    "g = 1\n" + returning("g(row)"),
    "n = 2\nif n: del n\n" + returning("col % n"),
    "def f(row, col):\n  while col > 3: col -= 3\n  return col % 2",
  )
  expect pattern_of(source) fails Unsupported { .. }
}

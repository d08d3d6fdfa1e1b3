import ./designs { pattern_of, returning, row_of }

test "expressions have Python's meaning" {
  expect row_of(returning("(col - row) % 4 < 2"), 1) == ".##..##."
  expect row_of(returning("2 <= col < 5 != col + 1")) == "..##...."
  expect row_of(returning("(col % 3 or 5) + (col > 5 and -1) == 5")) == "#..#...."
  expect row_of(returning("not ~col & 1 if col < 4 else -col // 2 == -3")) == ".#.#.##."
}

test "helpers, defaults and the file's constants are followed" {
  source = """
    import math
    SIZE = 2
    def total(n, start=SIZE): return start if n == 0 else n + total(n - 1)
    SIZE = 0
    def pattern(row, col): return col % total(2) == SIZE
    """
  expect row_of(source) == "#....#.."
}

test "a local name hides the file's, even before it's assigned" {
  expect pattern_of("n = 2\ndef f(row, col):\n  n += 1\n  return col % n") fails Unsupported { .. }
}

test "the row comes first, unless the names say otherwise" {
  expect row_of("def f(i, j): return j % 2") == ".#.#.#.#"
  expect row_of("def f(x, y): return x % 2") == ".#.#.#.#"
  expect pattern_of("def f(col, row): return 1").row_name == "row"
}

const column_words: List<Text> = ["col", "column", "c", "x", "end", "warp"]

const row_words: List<Text> = ["row", "r", "y", "pick", "weft"]

const other_words: List<Text> = ["i", "cols", "row2", "_col", "_row", "at_x", "at_y", "é"]

test "each pair of names settles the axes or is refused, whatever their case and endings" {
  words = column_words + row_words + other_words
  (first, second) = (each(words), each(words))
  (a, b) = each(
    (first, second + "_"),
    (first.upper_ascii() + "_row", second + "_col_at"),
    (first + "_at", second.replace("o", "O").replace("e", "E")),
  )
  source = "def f({a}, {b}): return {a} % 2"
  if [column_words, row_words].any(same => same.has(first) and same.has(second)) {
    expect pattern_of(source) fails NoPattern.same_axis(_, _, _)
  } else if column_words.has(first) or row_words.has(second) {
    expect row_of(source) == ".#.#.#.#" and pattern_of(source).column_name == a
  } else {
    expect row_of(source, 1) == "########" and pattern_of(source).row_name == a
  }
}

test "the function is the one that's named, the only one, or `pattern`" {
  two = "def a(r, c): pass\ndef b(r, c): pass\n"
  expect pattern_of(two, "b").title == "b"
  expect pattern_of(two + "def pattern(r, c): pass").title == "pattern"
  expect pattern_of(two) fails NoPattern.several(_)
  expect pattern_of(two, "c") fails NoPattern.not_found(_)
  expect pattern_of("") fails NoPattern.no_functions
  expect pattern_of(
    each("def f(a): pass", "def f(a, b, c): pass")
  ) fails NoPattern.wrong_parameters(_)
}

test "endless recursion and a flood of branches are unsupported" {
  expect pattern_of(returning("col == 0 or pattern(row, col - 1)")) fails Unsupported { .. }
  branches = "  if col % 7 == 1: row += 1\n".repeat(40)
  expect pattern_of("def f(row, col):\n{branches}  return row % 2") fails Unsupported { .. }
}

test "the built-in functions have Python's meaning" {
  expect row_of(returning("abs(col - 4) < 2")) == "...###.."
  expect row_of(returning("min(col, 7 - col, 2) == max([1, row])")) == ".#....#."
  expect row_of(returning("int('0110'[col % len('0110')])")) == ".##..##."
  expect row_of(returning("divmod(col, 3)[0] == bool(col)")) == "#..###.."
  expect row_of(returning("col in range(2) or col in range(7, 2, -2)")) == "##.#.#.#"
  expect pattern_of(
    returning(each("min()", "max([])", "int('x')", "range(col)", "range(10**12)"))
  ) fails Unsupported { .. }
}

test "the file's own names hide the built-in functions" {
  expect row_of("def abs(n): return 0\ndef pattern(row, col): return abs(1)") == "........"
  expect pattern_of("from other import abs\n" + returning("abs(1)")) fails Unsupported { .. }
}

test "a wrong call, or code that could change a name unseen, is unsupported" {
  source = each(
    "def g(a): return 1\ndef pattern(row, col): return g(row, col)",
    "def g(a, b): return 1\ndef pattern(row, col): return g(row)",
    "g = 1\n" + returning("g(row)"),
    "n = 2\nif n: del n\n" + returning("col % n"),
    "def f(row, col):\n  while col > 3: col -= 3\n  return col % 2",
  )
  expect pattern_of(source) fails Unsupported { .. }
}

test "an operation that Python would refuse is unsupported" {
  source =
    returning(each("None * 2", "1 in 'a'", "1 in 2", "int(None)", "abs(1, 2)", "range(0, 1, 0)"))
  expect pattern_of(source) fails Unsupported { .. }
}

test "a chain of 300 elifs is followed" {
  cases = List.filled_by(300, at => "  elif c == {299 - at}: return c % 3\n").join("")
  expect row_of("def f(row, col):\n  c = col % 300\n  if c < 0: return 0\n{cases}") == ".##.##.#"
}

test "a motif of 48 by 48 can be kept in a dictionary" {
  entries = List.filled_by(48 * 48, at => "({at / 48}, {at % 48}): {at % 3}").join(", ")
  expect row_of(returning("\{{entries}}[row % 48, col % 48]"), 47) == ".##.##.#"
}

test "two motifs of 48 by 48 can mask each other" {
  motifs = "A = [[1, 3, 0] * 16] * 48\nB = [[1, 2] * 24] * 48\n"
  expect row_of(motifs + returning("A[row % 48][col % 48] & B[row % 48][col % 48]")) == "##..#.##"
}

test "a motif of 8 by 8 can be kept in the bits of one number" {
  expect row_of(returning("0x0F1E3C78F0E1C387 >> (row % 8 * 8 + col % 8) & 1"), 7) == "####...."
}

const with_steps = "def steps(n, /, up=2, down=2): return n % (up + down) < up\n"

test "arguments may be passed by name" {
  call = each("steps(col, down=3, up=1)", "steps(col, 1, down=3)")
  expect row_of(with_steps + "def pattern(row, col): return {call}") == "#...#..."
  expect row_of(with_steps + "def pattern(row, col): return steps(col, down=1)") == "##.##.##"
  expect row_of("def g(a): pass\ndef pattern(row, col): g(a=1 // col)") fails FaultAt { .. }
}

test "a name that Python wouldn't take for an argument is unsupported" {
  call = each(
    "steps(n=col)",
    "steps(up=1)",
    "steps(col, 1, up=1)",
    "steps(col, side=1)",
    `steps(col, **{'up': 1})`,
    "max(1, 2, key=steps)",
  )
  expect pattern_of(with_steps + "def pattern(row, col): return {call}") fails Unsupported { .. }
}

test "a loop can't nest a table deeper than a formula may be" {
  nesting = "T = 1\nfor _ in range(N): T = [T]\n" + returning("len(T)")
  expect row_of(nesting.replace("N", "2000")) == "########"
  expect pattern_of(nesting.replace("N", "2001")) fails Unsupported { .. }
}

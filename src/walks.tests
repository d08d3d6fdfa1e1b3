// Comprehensions, generators and iterators, and the built-ins that sum them up.
import server/scenarios { CommandResult }
import ./designs { expect_same, function_of, pattern_of, returning, row_of, weave }
import ./main { with_tool }

test "comprehensions, `list`, `tuple` and `*` build tables" {
  (built, written) = each(
    ("[n * k for n in range(4) if n if n != 2 for k in (n, 1) if k]", "[1, 1, 9, 3]"),
    ("[a + b + c for a, (b, c) in [(1, (2, 3)), [0, (col, 1)]]]", "[6, col + 1]"),
    ("[[n + k for k in range(n)] for n in range(3)]", "[[], [1], [2, 3]]"),
    ("[n for n in range(3) if col % 3 != n]", "[[1, 2], [0, 2], [0, 1]][col % 3]"),
    ("[k for n in (0, 1) for k in ['ab', 'c'][(row + n) % 2]]", "list(['abc', 'cab'][row % 2])"),
    ("tuple(n for n in (k + 1 for k in [1, 2]))", "(2, 3)"),
    ("list((n for n in 'ab') if row % 2 else 'c')", "['a', 'b'] if row % 2 else ['c']"),
    ("[0, *range(1, 3), col, *(n for n in 'a')]", "[0, 1, 2, col, 'a']"),
    (`(*{3: 0, 1: 0}, *[[], [2]][row % 2])`, "(3, 1, 2) if row % 2 else (3, 1)"),
    (`{n % 2: n for n in range(4)}[col % 2]`, "2 + col % 2"),
    (`len({n % 3 for n in range(9)})`, "3"),
    ("(list(), tuple())", "([], ())"),
  )
  expect_same(built, written)
}

test "a comprehension's names are its own, but for its first table" {
  expect_same("([col for col in [col + 1]], col)", "([col + 1], col)")
  expect_same("([n for n in [[1, 2], [3]] for n in n], n)", "([1, 2, 3], 7)", "n = 7")
  expect pattern_of("k = 1\n" + returning("[n for n in [1] if k for k in [1]]")) fails Unsupported {
    ..,
  }
}

test "a comprehension raises in just the rounds that are reached" {
  expect row_of(returning("[1 // n // col for n in (0, 1) if n if col]")) == ".#######"
  expect row_of(function_of("for n in (1 // k for k in (1, 0)): return n")) == "########"
  raising = each(
    "[1 // n for n in (1, 0)]",
    "[0 for _ in (1 // n for n in (1, 0))]",
    "[n for n in (1, 0) if 1 // n]",
    "[0 for n in (0, 1) for _ in [[]][n]]",
  )
  expect row_of(
    each(function_of("unread = {raising}"), "UNREAD = {raising}\n" + returning("1"))
  ) fails FaultAt { .. }
  expect row_of(function_of("for n in [1 // k for k in (1, 0)]: return n")) fails FaultAt { .. }
}

test "a generator sees its names as they are when it's asked for an item" {
  body = "n = 1\nfor k in (n * 2 for _ in range(3)): n = k\nreturn col % 9 == n - 5"
  expect row_of(function_of(body)) == "...#...."
}

test "a term in a generator is shown once, with each of its cycles" with scenarios {
  source = """
    def twill(row, col, up=2, down=2):
        return (row + col) % (up + down) < up
    def pattern(row, col):
        return twill(row, col, down=3, up=1) or any(col % n == 0 for n in (6, 7))
    """
  expected = """
    Function: pattern, with `row` as the row and `col` as the column
    Derived tile: 84 columns by 4 rows
    Repeat: 84 columns by 4 rows
    Frames: 5

    Line  Term                       Cycle
       2  (row + col) % (up + down)  4 columns, 4 rows
       4  col % n                    6 columns, 7 columns

    Too wide: 84 columns, and the loom allows 24.
      line 4: `col % n` brings a cycle of 7 columns.
      The other terms come to 12 columns.

    """
  with_tool(() => {
    expect weave(source, "--width 24") == CommandResult { exit_code: 1, stdout: expected }
  })
}

test "a generator that's kept, or that goes through a set, is unsupported" {
  body = each(
    "later = (n for n in [1])",
    "return (n for n in [1])",
    "return len(n for n in [1])",
    `return [n for n in {1}]`,
    `return list({1})`,
    `return [*{1}]`,
  )
  expect pattern_of(function_of(body)) fails Unsupported { .. }
}

test "`reversed`, `enumerate` and `zip` have Python's meaning" {
  (built, written) = each(
    (
      `[*reversed([1, 2]), *reversed('ab'), *reversed({3: 0, 4: 0, 3: 1})]`,
      "[2, 1, 'b', 'a', 4, 3]",
    ),
    ("list(reversed(range(3)) if row % 2 else range(3))", "[2, 1, 0] if row % 2 else [0, 1, 2]"),
    ("[*enumerate('ab'), *enumerate('c', col)]", "[(0, 'a'), (1, 'b'), (col, 'c')]"),
    ("list(enumerate(n for n in (1, 0) if n != col % 2))", "[(0, 1 - col % 2)]"),
    ("[*zip('abc', range(2), reversed((5, 6, 7))), *zip()]", "[('a', 0, 7), ('b', 1, 6)]"),
    (
      "len(list(zip(['a', 'bcd'][row % 2], ['ef', 'ghi'][col % 2])))",
      "2 + col % 2 if row % 2 else 1",
    ),
  )
  expect_same(built, written)
  expect row_of(function_of("a, b = reversed(divmod(col, 3))\nreturn a == b")) == "#...#..."
}

test "`zip` works out its arguments, and asks for items until the first one ends" {
  expect row_of(returning("list(zip([1], (1 // n for n in (1, 0))))")) == "########"
  raising = each(
    "zip((1 // n for n in (1, 0)), [1])",
    "zip([], [1 // 0])",
    "zip([], (n for n in [1 // 0]))",
    "zip([], [1 // 0] if col else [])",
    "enumerate([], 1 // 0)",
  )
  expect row_of(function_of("for _ in {raising}: pass")) fails FaultAt { .. }
}

test "an iterator that's kept, or that Python would refuse, is unsupported" {
  body = each(
    "later = reversed([1])",
    "later = [zip([1])]",
    "return enumerate([1])",
    "a = b, = zip([1])",
    "return list(reversed(zip([1])))",
    "return list(zip([], 1))",
    "return list(enumerate([], 'a'))",
    `return list(reversed({1}))`,
  )
  expect pattern_of(function_of(body)) fails Unsupported { .. }
}

test "a walk is summed up as Python does it" {
  (built, written) = each(
    ("sum([col, 1, 2]) + sum(()) + sum(range(3), row)", "col + 6 + row"),
    ("sum(n for n in range(9) if n <= col)", "col * (col + 1) // 2"),
    ("sum(k for n in (0, 1) for k in [[1, 2], [4]][row % 2 * n])", "6 + row % 2"),
    (
      "sum(([n] * n for n in range(3) if n != col % 3), [7])",
      "[[7, 1, 2, 2], [7, 2, 2], [7, 1]][col % 3]",
    ),
    ("(any([]), all([]), any(['', 'a']), all([2, 3]), all([[1], None]))", "(0, 1, 1, 1, 0)"),
    ("any(col == n for n in range(9) if n % 4 == row)", "col % 4 == row"),
    ("all(col != n for n in range(9) if n % 4 == row)", "col % 4 != row"),
    (
      "(max(-n for n in (9, 3, 0) if n >= col), min(reversed([col, 2])))",
      "([0, -3, -9][(col > 0) + (col > 3)], min(col, 2))",
    ),
    ("len([n for n in range(40) if n < col])", "col"),
    ("(col in reversed([1, 2]), (1, col) not in enumerate([0, 3]))", "(0 < col < 3, col != 3)"),
  )
  expect_same(built, written)
}

test "`any`, `all` and `in` stop at the first item that settles them" {
  safe = each(
    "any(1 // n for n in (1, 0))",
    "any(n or missing for n in (1, 0))",
    "not all(1 // n - 1 for n in (1, 0))",
    "any(col < 2 if n else 8 // col for n in (1, 0))",
    "1 in (1 // n for n in (1, 0))",
  )
  expect row_of(returning(safe)) == "########"

  raising = each(
    "any([1 // n for n in (1, 0)])",
    "all(1 // n for n in (1, 0))",
    "sum(0 for _ in [1 // col])",
    "len([1 // col for _ in 'a'])",
    "1 // col in (n for n in ())",
    "max(n for n in (1, 2) if n <= col)",
  )
  expect row_of(returning(raising)) fails FaultAt { .. }
}

test "a sum that Python would refuse, or one of a set, is unsupported" {
  expression = each(
    "sum(['a'], '')",
    "sum(['a'])",
    "sum([[1]])",
    "sum([(1,)], [])",
    "sum(n for n in ['a'] if col)",
    "sum()",
    "any([], [])",
    "max(n for n in ())",
    `sum({1})`,
    `any({1})`,
  )
  expect pattern_of(returning(expression)) fails Unsupported { .. }
}

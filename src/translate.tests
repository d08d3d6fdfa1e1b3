import ./designs { expect_same, function_of, pattern_of, returning, row_of }

test "expressions have Python's meaning" {
  expect row_of(returning("(col - row) % 4 < 2"), 1) == ".##..##."
  expect row_of(returning("2 <= col < 5 != col + 1")) == "..##...."
  expect row_of(returning("(col % 3 or 5) + (col > 5 and -1) == 5")) == "#..#...."
  expect row_of(returning("not ~col & 1 if col < 4 else -col // 2 == -3")) == ".#.#.##."
}

test "helpers, defaults and the file's constants are followed" {
  source = """
    import math
    SIZE = 2
    def total(n, start=SIZE): return start if n == 0 else n + total(n - 1)
    SIZE = 0
    def pattern(row, col): return col % total(2) == SIZE
    """
  expect row_of(source) == "#....#.."
}

test "a table of mixed kinds can be looked up, but not compared or added to" {
  table = "T = [1, None, 'a', 0]\n"
  expect row_of(table + returning("T[col % 4]")) == "#.#.#.#."
  expect pattern_of(
    table + returning(each("T[col % 4] == 1", "T[col % 4] + 1"))
  ) fails Unsupported { .. }
}

test "a local name hides the file's, even before it's assigned" {
  expect pattern_of("n = 2\ndef f(row, col):\n  n += 1\n  return col % n") fails Unsupported { .. }
}

test "the row comes first, unless the names say otherwise" {
  expect row_of("def f(i, j): return j % 2") == ".#.#.#.#"
  expect row_of("def f(x, y): return x % 2") == ".#.#.#.#"
  expect pattern_of("def f(col, row): return 1").row_name == "row"
}

const column_words: List<Text> = ["col", "column", "c", "x", "end", "warp"]

const row_words: List<Text> = ["row", "r", "y", "pick", "weft"]

const other_words: List<Text> = ["i", "cols", "row2", "_col", "_row", "at_x", "at_y", "é"]

test "each pair of names settles the axes or is refused, whatever their case and endings" {
  words = column_words + row_words + other_words
  (first, second) = (each(words), each(words))
  (a, b) = each(
    (first, second + "_"),
    (first.upper_ascii() + "_row", second + "_col_at"),
    (first + "_at", second.replace("o", "O").replace("e", "E")),
  )
  source = "def f({a}, {b}): return {a} % 2"
  if [column_words, row_words].any(same => same.has(first) and same.has(second)) {
    expect pattern_of(source) fails NoPattern.same_axis(_, _, _)
  } else if column_words.has(first) or row_words.has(second) {
    expect row_of(source) == ".#.#.#.#" and pattern_of(source).column_name == a
  } else {
    expect row_of(source, 1) == "########" and pattern_of(source).row_name == a
  }
}

test "the function is the one that's named, the only one, or `pattern`" {
  two = "def a(r, c): pass\ndef b(r, c): pass\n"
  expect pattern_of(two, "b").title == "b"
  expect pattern_of(two + "def pattern(r, c): pass").title == "pattern"
  expect pattern_of(two) fails NoPattern.several(_)
  expect pattern_of(two, "c") fails NoPattern.not_found(_)
  expect pattern_of("") fails NoPattern.no_functions
  expect pattern_of(
    each("def f(a): pass", "def f(a, b, c): pass")
  ) fails NoPattern.wrong_parameters(_)
}

test "endless recursion and a flood of branches are unsupported" {
  expect pattern_of(returning("col == 0 or pattern(row, col - 1)")) fails Unsupported { .. }
  branches = "  if col % 7 == 1: row += 1\n".repeat(40)
  expect pattern_of("def f(row, col):\n{branches}  return row % 2") fails Unsupported { .. }
}

test "lists, strings and dictionaries are looked up" {
  expect row_of(returning("([1] * 2 + 2 * [0])[col % 4 - 1]")) == ".##..##."
  expect row_of(returning("('é..', '.é')[row % 2][col % 2] == 'é'"), 1) == ".#.#.#.#"
  expect row_of(returning(`{0: 0, 1: 0, 2: 1, 0: 1}[col % 3]`)) == "#.##.##."
  expect row_of(returning(`{(0, 0): 'a', (0, 1): ''}[row, col % 2]`)) == "#.#.#.#."
  expect row_of(returning("'01'[col % 2]")) == "########"
}

test "`in` searches a table" {
  expect row_of(returning("col % 4 in (0, 3)")) == "#..##..#"
  expect row_of(returning(`(row, col % 4) not in {(0, 1), (1, 2), ()}`)) == "#.###.##"
  expect row_of(returning("'abc'[col % 3] in 'ac'")) == "#.##.##."
}

test "a table that's changed, huge or misused is unsupported" {
  expect pattern_of("a = [1]\nb = a\nb += [0]\n" + returning("a[-1]")) fails Unsupported { .. }
  expression =
    each("[0] * 10**12", "[1] + (1,)", `{1, 2}[0]`, `{[1]}`, "'a' < 'b'", "col[0]", "'a' * col")
  expect pattern_of(returning(expression)) fails Unsupported { .. }
}

test "the built-in functions have Python's meaning" {
  expect row_of(returning("abs(col - 4) < 2")) == "...###.."
  expect row_of(returning("min(col, 7 - col, 2) == max([1, row])")) == ".#....#."
  expect row_of(returning("int('0110'[col % len('0110')])")) == ".##..##."
  expect row_of(returning("divmod(col, 3)[0] == bool(col)")) == "#..###.."
  expect row_of(returning("col in range(2) or col in range(7, 2, -2)")) == "##.#.#.#"
  expect pattern_of(
    returning(each("min()", "max([])", "int('x')", "range(col)", "range(10**12)"))
  ) fails Unsupported { .. }
}

test "the file's own names hide the built-in functions" {
  expect row_of("def abs(n): return 0\ndef pattern(row, col): return abs(1)") == "........"
  expect pattern_of("from other import abs\n" + returning("abs(1)")) fails Unsupported { .. }
}

test "a wrong call, or code that could change a name unseen, is unsupported" {
  source = each(
    "def g(a): return 1\ndef pattern(row, col): return g(row, col)",
    "def g(a, b): return 1\ndef pattern(row, col): return g(row)",
    "g = 1\n" + returning("g(row)"),
    "n = 2\nif n: del n\n" + returning("col % n"),
    "def f(row, col):\n  while col > 3: col -= 3\n  return col % 2",
  )
  expect pattern_of(source) fails Unsupported { .. }
}

test "an operation that Python would refuse is unsupported" {
  source =
    returning(each("None * 2", "1 in 'a'", "1 in 2", "int(None)", "abs(1, 2)", "range(0, 1, 0)"))
  expect pattern_of(source) fails Unsupported { .. }
}

test "a chain of 300 elifs is followed" {
  cases = List.filled_by(300, at => "  elif c == {299 - at}: return c % 3\n").join("")
  expect row_of("def f(row, col):\n  c = col % 300\n  if c < 0: return 0\n{cases}") == ".##.##.#"
}

test "a motif of 48 by 48 can be kept in a dictionary" {
  entries = List.filled_by(48 * 48, at => "({at / 48}, {at % 48}): {at % 3}").join(", ")
  expect row_of(returning("\{{entries}}[row % 48, col % 48]"), 47) == ".##.##.#"
}

test "two motifs of 48 by 48 can mask each other" {
  motifs = "A = [[1, 3, 0] * 16] * 48\nB = [[1, 2] * 24] * 48\n"
  expect row_of(motifs + returning("A[row % 48][col % 48] & B[row % 48][col % 48]")) == "##..#.##"
}

test "a motif of 8 by 8 can be kept in the bits of one number" {
  expect row_of(returning("0x0F1E3C78F0E1C387 >> (row % 8 * 8 + col % 8) & 1"), 7) == "####...."
}

test "a dictionary's length can be its cycle" {
  expect row_of("D = \{0: 1, 1: 0, 2: 0}\n" + returning("D[col % len(D)]")) == "#..#..#."
}

const with_steps = "def steps(n, /, up=2, down=2): return n % (up + down) < up\n"

test "arguments may be passed by name" {
  call = each("steps(col, down=3, up=1)", "steps(col, 1, down=3)")
  expect row_of(with_steps + "def pattern(row, col): return {call}") == "#...#..."
  expect row_of(with_steps + "def pattern(row, col): return steps(col, down=1)") == "##.##.##"
  expect row_of("def g(a): pass\ndef pattern(row, col): g(a=1 // col)") fails FaultAt { .. }
}

test "a name that Python wouldn't take for an argument is unsupported" {
  call = each(
    "steps(n=col)",
    "steps(up=1)",
    "steps(col, 1, up=1)",
    "steps(col, side=1)",
    `steps(col, **{'up': 1})`,
    "max(1, 2, key=steps)",
  )
  expect pattern_of(with_steps + "def pattern(row, col): return {call}") fails Unsupported { .. }
}

test "slices have Python's meaning" {
  (built, written) = each(
    ("[0, 1, 2, 3][-2:0:-1]", "[2, 1]"),
    ("(0, 1, 2, 3)[1::2]", "(1, 3)"),
    ("'aéc'[::-1]", "'céa'"),
    ("range(9)[2:None:3]", "range(2, 9, 3)"),
    ("[0, 1][-9:9] + [0, 1][9:-9:-1] + [0, 1][1:1] + [][::-1]", "[0, 1, 1, 0]"),
    ("[0, 1, 2][1::0x7fffffffffffffff] + [0, 1, 2][::-0x7fffffffffffffff - 1]", "[1, 2]"),
    ("['ab', 'cde'][row % 2][1:]", "['b', 'de'][row % 2]"),
    ("[col, row, 1][:len(['ab', 'cd'][row % 2])]", "[col, row]"),
    ("range(len(['ab', 'cd'][row % 2]))", "range(2)"),
  )
  expect_same(built, written)
}

test "a slice keeps the errors of what it leaves out, and of its bounds" {
  expression = each("[1, 1 // col][:1]", "[1][:[1, 1][col]]", "range([1, 1][col])")
  expect row_of(returning(expression)) fails FaultAt { .. }
}

test "a slice with changing bounds, or one that Python would refuse, is unsupported" {
  expression = each(
    "[1, 2][:col % 2]",
    "[1, 2][[0, 1][col % 2]:]",
    "[1][::0]",
    "[1]['a':]",
    `{1: 2}[:]`,
    `{1}[:]`,
    "col[:]",
    "[[1]][:, 0]",
  )
  expect pattern_of(returning(expression)) fails Unsupported { .. }
}

// The answers are Python's.
test "text is split and stripped" {
  (built, written) = each(
    (`' a\u3000b\x1fc \n'.split()`, "['a', 'b', 'c']"),
    ("' a b  c '.split(None, 1) + ' a '.split(None, 0) + ' '.split()", "['a', 'b  c ', 'a ']"),
    ("'aéébé'.split('é') + ''.split(',')", "['a', '', 'b', '', '']"),
    ("'a--b---c'.split('--', 1)", "['a', 'b---c']"),
    (`'a\r\n\nb\rc\x0cd\u2028e\x1ff\n'.splitlines()`, `['a', '', 'b', 'c', 'd', 'e\x1ff']`),
    (`'a\r\nb'.splitlines(True) + ''.splitlines()`, `['a\r\n', 'b']`),
    (`'\xa0 a b\t'.strip() + '  '.strip(None) + 'é|c|é|'.strip('|é')`, "'a bc'"),
    ("[' a', 'b '][row % 2].strip()", "'ab'[row % 2]"),
  )
  expect_same(built, written)
}

test "a method that Python would refuse, or any other, is unsupported" {
  expression = each(
    "'a'.split('')",
    "'a'.split(1)",
    "'a'.split(',', col % 2)",
    "'a'.strip(1)",
    "['a'].strip()",
    "'a'.upper()",
  )
  expect pattern_of(returning(expression)) fails Unsupported { .. }
}

test "comprehensions, `list`, `tuple` and `*` build tables" {
  (built, written) = each(
    ("[n * k for n in range(4) if n if n != 2 for k in (n, 1) if k]", "[1, 1, 9, 3]"),
    ("[a + b + c for a, (b, c) in [(1, (2, 3)), [0, (col, 1)]]]", "[6, col + 1]"),
    ("[[n + k for k in range(n)] for n in range(3)]", "[[], [1], [2, 3]]"),
    ("[n for n in range(3) if col % 3 != n]", "[[1, 2], [0, 2], [0, 1]][col % 3]"),
    ("[k for n in (0, 1) for k in ['ab', 'c'][(row + n) % 2]]", "list(['abc', 'cab'][row % 2])"),
    ("tuple(n for n in (k + 1 for k in [1, 2]))", "(2, 3)"),
    ("list((n for n in 'ab') if row % 2 else 'c')", "['a', 'b'] if row % 2 else ['c']"),
    ("[0, *range(1, 3), col, *(n for n in 'a')]", "[0, 1, 2, col, 'a']"),
    (`(*{3: 0, 1: 0}, *[[], [2]][row % 2])`, "(3, 1, 2) if row % 2 else (3, 1)"),
    (`{n % 2: n for n in range(4)}[col % 2]`, "2 + col % 2"),
    (`len({n % 3 for n in range(9)})`, "3"),
    ("(list(), tuple())", "([], ())"),
  )
  expect_same(built, written)
}

test "a comprehension's names are its own, but for its first table" {
  expect_same("([col for col in [col + 1]], col)", "([col + 1], col)")
  expect_same("([n for n in [[1, 2], [3]] for n in n], n)", "([1, 2, 3], 7)", "n = 7")
  expect pattern_of("k = 1\n" + returning("[n for n in [1] if k for k in [1]]")) fails Unsupported {
    ..,
  }
}

test "a generator sees its names as they are when it's asked for an item" {
  body = "n = 1\nfor k in (n * 2 for _ in range(3)): n = k\nreturn col % 9 == n - 5"
  expect row_of(function_of(body)) == "...#...."
}

test "a comprehension raises in just the rounds that are reached" {
  expect row_of(returning("[1 // n // col for n in (0, 1) if n if col]")) == ".#######"
  expect row_of(function_of("for n in (1 // k for k in (1, 0)): return n")) == "########"
  raising = each(
    "[1 // n for n in (1, 0)]",
    "[0 for _ in (1 // n for n in (1, 0))]",
    "[n for n in (1, 0) if 1 // n]",
    "[0 for n in (0, 1) for _ in [[]][n]]",
  )
  expect row_of(
    each(function_of("unread = {raising}"), "UNREAD = {raising}\n" + returning("1"))
  ) fails FaultAt { .. }
  expect row_of(function_of("for n in [1 // k for k in (1, 0)]: return n")) fails FaultAt { .. }
}

test "a generator that's kept, or that goes through a set, is unsupported" {
  body = each(
    "later = (n for n in [1])",
    "return (n for n in [1])",
    "return len(n for n in [1])",
    `return [n for n in {1}]`,
    `return list({1})`,
    `return [*{1}]`,
  )
  expect pattern_of(function_of(body)) fails Unsupported { .. }
}

test "`reversed`, `enumerate` and `zip` have Python's meaning" {
  (built, written) = each(
    (
      `[*reversed([1, 2]), *reversed('ab'), *reversed({3: 0, 4: 0, 3: 1})]`,
      "[2, 1, 'b', 'a', 4, 3]",
    ),
    ("list(reversed(range(3)) if row % 2 else range(3))", "[2, 1, 0] if row % 2 else [0, 1, 2]"),
    ("[*enumerate('ab'), *enumerate('c', col)]", "[(0, 'a'), (1, 'b'), (col, 'c')]"),
    ("list(enumerate(n for n in (1, 0) if n != col % 2))", "[(0, 1 - col % 2)]"),
    ("[*zip('abc', range(2), reversed((5, 6, 7))), *zip()]", "[('a', 0, 7), ('b', 1, 6)]"),
    (
      "len(list(zip(['a', 'bcd'][row % 2], ['ef', 'ghi'][col % 2])))",
      "2 + col % 2 if row % 2 else 1",
    ),
  )
  expect_same(built, written)
  expect row_of(function_of("a, b = reversed(divmod(col, 3))\nreturn a == b")) == "#...#..."
}

test "`zip` works out its arguments, and asks for items until the first one ends" {
  expect row_of(returning("list(zip([1], (1 // n for n in (1, 0))))")) == "########"
  raising = each(
    "zip((1 // n for n in (1, 0)), [1])",
    "zip([], [1 // 0])",
    "zip([], (n for n in [1 // 0]))",
    "zip([], [1 // 0] if col else [])",
    "enumerate([], 1 // 0)",
  )
  expect row_of(function_of("for _ in {raising}: pass")) fails FaultAt { .. }
}

test "an iterator that's kept, or that Python would refuse, is unsupported" {
  body = each(
    "later = reversed([1])",
    "later = [zip([1])]",
    "return enumerate([1])",
    "a = b, = zip([1])",
    "return list(reversed(zip([1])))",
    "return list(zip([], 1))",
    "return list(enumerate([], 'a'))",
    `return list(reversed({1}))`,
  )
  expect pattern_of(function_of(body)) fails Unsupported { .. }
}

test "a walk is summed up as Python does it" {
  (built, written) = each(
    ("sum([col, 1, 2]) + sum(()) + sum(range(3), row)", "col + 6 + row"),
    ("sum(n for n in range(9) if n <= col)", "col * (col + 1) // 2"),
    ("sum(k for n in (0, 1) for k in [[1, 2], [4]][row % 2 * n])", "6 + row % 2"),
    (
      "sum(([n] * n for n in range(3) if n != col % 3), [7])",
      "[[7, 1, 2, 2], [7, 2, 2], [7, 1]][col % 3]",
    ),
    ("(any([]), all([]), any(['', 'a']), all([2, 3]), all([[1], None]))", "(0, 1, 1, 1, 0)"),
    ("any(col == n for n in range(9) if n % 4 == row)", "col % 4 == row"),
    ("all(col != n for n in range(9) if n % 4 == row)", "col % 4 != row"),
    (
      "(max(-n for n in (9, 3, 0) if n >= col), min(reversed([col, 2])))",
      "([0, -3, -9][(col > 0) + (col > 3)], min(col, 2))",
    ),
    ("len([n for n in range(40) if n < col])", "col"),
    ("(col in reversed([1, 2]), (1, col) not in enumerate([0, 3]))", "(0 < col < 3, col != 3)"),
  )
  expect_same(built, written)
}

test "`any`, `all` and `in` stop at the first item that settles them" {
  safe = each(
    "any(1 // n for n in (1, 0))",
    "any(n or missing for n in (1, 0))",
    "not all(1 // n - 1 for n in (1, 0))",
    "any(col < 2 if n else 8 // col for n in (1, 0))",
    "1 in (1 // n for n in (1, 0))",
  )
  expect row_of(returning(safe)) == "########"

  raising = each(
    "any([1 // n for n in (1, 0)])",
    "all(1 // n for n in (1, 0))",
    "sum(0 for _ in [1 // col])",
    "len([1 // col for _ in 'a'])",
    "1 // col in (n for n in ())",
    "max(n for n in (1, 2) if n <= col)",
  )
  expect row_of(returning(raising)) fails FaultAt { .. }
}

test "a sum that Python would refuse, or one of a set, is unsupported" {
  expression = each(
    "sum(['a'], '')",
    "sum(['a'])",
    "sum([[1]])",
    "sum([(1,)], [])",
    "sum(n for n in ['a'] if col)",
    "sum()",
    "any([], [])",
    "max(n for n in ())",
    `sum({1})`,
    `any({1})`,
  )
  expect pattern_of(returning(expression)) fails Unsupported { .. }
}

test "a loop can't nest a table deeper than a formula may be" {
  nesting = "T = 1\nfor _ in range(N): T = [T]\n" + returning("len(T)")
  expect row_of(nesting.replace("N", "2000")) == "########"
  expect pattern_of(nesting.replace("N", "2001")) fails Unsupported { .. }
}

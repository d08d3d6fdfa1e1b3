// Assignments, `if`s and loops, in a function and at the top of the file.
import server/scenarios { CommandResult }
import ./designs { cant_follow, function_of, pattern_of, returning, row_of, unknown_at, weave }
import ./main { with_tool }

test "names are unpacked, each from the old values" {
  expect row_of("def f(row, col):\n  row, col = col, row\n  return row % 4 == col") == "#...#..."
  expect pattern_of("def f(row, col):\n  a, b = 1, 2, 3") fails Unsupported { .. }
}

test "each branch carries its own assignments on, and a missing return is false" {
  source = """
    def f(row, col):
        c = col % 8
        if c >= 4:
            c = 7 - c
        c += 1
        if c == 1: return True
        elif c == 4: return 2
    """
  expect row_of(source) == "#..##..#"
}

test "what a constant condition skips isn't followed, and doesn't raise" {
  source = """
    WIDE = False
    def f(row, col):
        if WIDE: return math.sin(col)
        elif not WIDE: col //= 2
        return (WIDE and 1 // 0) or (col % 2 if 1 or math.pi else 1 // 0)
    """
  expect row_of(source) == "..##..##"
}

test "an `if` at the top is followed, and what it skips isn't" {
  lines = each(
    "n = 2\nif n: n = 3",
    "if 0: n = sorted([1 // 0])\nelif 'a': n = 3\nelse: import pdb",
    "T = [0]\nif T:\n  for k in T[:]: T += [k, k]\n  if len(T) > 1: n = len(T)",
    "n = 3\nif len([0.5]): NOTE = 1",
    "if __name__ == '__main__': n = 2\nelse: n = 3",
  )
  expect row_of(lines + "\n" + returning("col % n")) == ".##.##.#"
}

test "an `if` at the top raises, and is refused, just as it is in a loop" {
  around = each("", "for _ in [0]:\n ")
  use = "\n" + returning("col % n")
  expect row_of(around + "if [1][1]: n = 2" + use) fails FaultAt { .. }
  for line in ["if len([0.5]): n = 2", "if 1: import n", "if __name__ != '__main__': n = 2"] {
    expect pattern_of(around + line + use) fails Unsupported { .. }
  }
}

test "a run is mirrored and printed under `if`s at the top" with scenarios {
  source = """
    DEBUG = True
    MIRROR = True
    RUN = [0, 1, 2, 3]
    if MIRROR:
        RUN += RUN[-2:0:-1]
    else:
        RUN += [0, 1]
    if DEBUG:
        print(RUN)


    def pattern(row, col):
        return RUN[col % len(RUN)] == row % 4


    if __name__ == "__main__":
        RUN.append(0)
    """
  expected = """
    Function: pattern, with `row` as the row and `col` as the column
    Derived tile: 6 columns by 4 rows
    Repeat: 6 columns by 4 rows
    Frames: 4

    Line  Term            Cycle
      13  col % len(RUN)  6 columns
      13  row % 4         4 rows

    Each column's frame, and # where its thread lies on top:
     1 2 3 4 3 2
     # . . . . .
     . # . . . #
     . . # . # .
     . . . # . .

    """
  with_tool(() => {
    expect weave(source, "--draft") == CommandResult { stdout: expected }
  })
}

test "imports and annotations are taken to work, and the main block doesn't count" {
  source = """
    import nosuch
    SIZE: Nosuch = 2
    def f(row: Nosuch, col): return col % SIZE
    if __name__ == "__main__": SIZE = 3
    """
  expect row_of(source) == ".#.#.#.#"
}

test "a file that has a main block and sets its own `__name__` is unknown" with scenarios {
  source = """
    __name__ = "__main__"
    N = 4
    if __name__ == "__main__":
        N = 6
    def pattern(row, col):
        return (row + col) % N < 2
    """
  with_tool(() => {
    expect weave(source) == unknown_at(
      1,
      `__name__ = "__main__"`,
      cant_follow("a file that has a main block and sets its own `__name__`"),
    )
  })
}

test "a loop goes through each kind of table, or a choice of them" {
  source = each(
    "[1, 2, 3]",
    "(1, 2, 3)",
    "'123'",
    "range(1, 4)",
    `{1: 0, 2: 0, True: 0, 3: 0}`,
    "[[4], '123', ()][row % 3]",
    "[1, 2, 3 // row]",
  )
  body = "n = 0\nfor digit in {source}: n = 10 * n + int(digit)\nreturn col % 4 == n - 122"
  expect row_of(function_of(body), 1) == ".#...#.."
}

test "a loop may break, continue, return and have an else" {
  body = """
    for n, (low, high) in [(2, (0, 3)), (3, (2, 6))]:
        if not low <= col < high: continue
        for k in range(n):
            if col == 2 * k + n: break
        else:
            if col == 4: return True
            continue
        break
    else:
        return col == 7
    return k == 0
    """
  expect row_of(function_of(body)) == "..###..#"
}

test "a loop at the top keeps its names, and its helpers see them" {
  source = """
    def doubled(): return 2 * n
    for n in [3, 2, 1]:
        SIZE = doubled()
        if SIZE < 5: break
    def pattern(row, col): return col % SIZE < n
    """
  expect row_of(source) == "##..##.."
  expect row_of("n = 2\nfor n in [3]: pass\n" + returning("col % n")) == ".##.##.#"
}

test "a term in a loop is shown once, with each of its cycles" with scenarios {
  source = """
    STRIPES = [(8, 2), (12, 4)]
    def pattern(row, col):
        at = col % sum(width for width, _ in STRIPES)
        for width, step in STRIPES:
            if at < width:
                return (row + col) % step < step // 2
            at -= width
    """
  expected = """
    Function: pattern, with `row` as the row and `col` as the column
    Derived tile: 20 columns by 4 rows
    Repeat: 20 columns by 4 rows
    Frames: 6

    Line  Term                                      Cycle
       3  col % sum(width for width, _ in STRIPES)  20 columns
       6  (row + col) % step                        2 columns, 4 columns, 2 rows, 4 rows

    Too wide: 20 columns, and the loom allows 16.
      line 3: `col % sum(width for width, _ in STRIPES)` brings a cycle of 20 columns.
      The other terms come to 4 columns.

    """
  with_tool(() => {
    expect weave(source, "--width 16 --frames 6")
      == CommandResult { exit_code: 1, stdout: expected }
  })
}

test "a round raises only if it's reached" {
  for skip in ["break", "continue", "return 1"] {
    body = "for n in [1, 0]:\n  if col * n == 0: {skip}\n  x = 1 // col // n\nreturn 1"
    expect row_of(function_of(body)) == "########"
  }

  raising = each(
    "for n in [1, 0]: x = 1 // n",
    "for n in [1, 1 // 0]: break",
    "for n in [[1]][1]: pass",
    "for n in range(3000): x = 1 // (n % 2)",
    "for n in [1, 0]:\n  if 1 // n: SIZE = 2",
  )
  expect row_of(each(function_of(raising), raising + "\n" + returning("1"))) fails FaultAt { .. }
}

test "a loop over a set, or one that Python would refuse, is unsupported" {
  body = each(
    `for n in {1}: pass`,
    `for n in {col % 2: 0, 1: 0}: pass`,
    "for n in 3: pass",
    "for a, b in [(1, 2, 3)]: pass",
    "for n in range(col % 4): pass",
    "for n in []: pass\nreturn n",
  )
  expect pattern_of(function_of(body)) fails Unsupported { .. }
}

test "a `while` loop is unknown" with scenarios {
  expected = unknown_at(2, "while n: n -= 1", cant_follow("a `while` loop"))
  with_tool(() => {
    expect weave("def f(row, n):\n  while n: n -= 1") == expected
    expect weave("n = 3\nwhile n: n -= 1\n" + returning("1")) == expected
  })
}

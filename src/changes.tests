// A change to a list is followed, unless the list is shared.
import server/scenarios { CommandResult }
import ./designs {
  cant_follow, expect_same, function_of, pattern_of, returning, row_of, unknown_at, weave,
}
import ./main { with_tool }

const changes: List<Text> = [
  "L.append(1)", "L.extend([])", "L += [1]", "L[0] = 1", "L[0] += 1", "n, L[0] = 1, 2",
]

// Runs the lines at the top of the file and then in the function, and compares T with a value.
fn expect_built(lines: Str, written: Str) {
  expect_same("T", written, lines)
  expect_same(
    "built()",
    written,
    function_of(lines + "\nreturn T").replace("pattern(row, col)", "built()"),
  )
}

fn expect_shared(source: Str, change: Str) {
  _ = pattern_of(source) catch Unsupported(problem) {
    expect problem.what == "a change to a shared list"
    expect source[problem.span.start..problem.span.end] == change
    return
  }

  panic("the change was followed")
}

test "a list is changed in its place" {
  (lines, written) = each(
    ("T = []\nT.append(1)\nT.extend((2, 3))\nT += range(2)", "[1, 2, 3, 0, 1]"),
    (
      "T = [[0] * 2 for _ in 'ab']\nT[1][-2] = 1\nT[0][1] -= 2\nT[0] += [3]",
      "[[0, -2, 3], [1, 0]]",
    ),
    ("T = [[1], [2]]\nT[0], T[1] = T[1], T[0]\nT[0].append(3)", "[[2, 3], [1]]"),
    (`D = {'a': ([1],)}` + "\nD['a'][0].append(2)\nT = D['a']", "([1, 2],)"),
    ("T = [1, 2]\nT += T\nT.extend(reversed(T))", "[1, 2, 1, 2, 2, 1, 2, 1]"),
    ("T = [1]\nT.extend(T[-1] * 2 for _ in range(3))", "[1, 2, 4, 8]"),
    ("T = ['a', (1,)]\nU = T[:]\nT[0] += 'b'\nT[1] += (2,)\nT += U", "['ab', (1, 2), 'a', (1,)]"),
    ("T = 2\nT *= [0]\nT[0] = 1", "[1, 0]"),
  )
  expect_built(lines, written)
}

test "a list that depends on the crossing is changed in each case" {
  body = """
    T = [1] if col % 2 else [2, 3]
    T.append(row)
    if col % 4 == 0: T[0] = 4
    T += (n for n in [5] if col > 5)
    return sum(T) == [7, 1, 5, 1, 7, 1, 10, 6][col]
    """
  expect row_of(function_of(body)) == "########"
}

test "a threading and a tie-up are built in loops" with scenarios {
  source = """
    THREADING = []
    for shaft, units in zip((2, 3), (2, 1)):
        for _ in range(units):
            THREADING += [0, shaft, 1, shaft]
    TIE = [[0] * 4 for _ in range(4)]
    for treadle, (a, b) in enumerate([(0, 2), (0, 1), (1, 2), (2, 3)]):
        TIE[treadle][a] = 1
        TIE[treadle][b] = 1
    def pattern(row, col):
        return TIE[row % 4][THREADING[col % len(THREADING)]]
    """
  expected = """
    Function: pattern, with `row` as the row and `col` as the column
    Derived tile: 12 columns by 4 rows
    Repeat: 12 columns by 4 rows
    Frames: 4

    Line  Term                  Cycle
      10  row % 4               4 rows
      10  col % len(THREADING)  12 columns

    Each column's frame, and # where its thread lies on top:
     1 2 3 2 1 2 3 2 1 4 3 4
     # # . # # # . # # . . .
     # . # . # . # . # . # .
     . # # # . # # # . . # .
     . # . # . # . # . # . #

    Too wide: 12 columns, and the loom allows 8.
      line 10: `col % len(THREADING)` brings a cycle of 12 columns.

    """
  with_tool(() => {
    expect weave(source, "--width 8 --draft") == CommandResult { exit_code: 1, stdout: expected }
  })
}

test "a list may be changed once it's no longer shared" {
  lines = each(
    "T = [1]\nU = T\nU = 0",
    "T = [1]\nfor n in T: pass",
    "T = [1]\nU = [T[:], list(T), T + [], T * 1, [*T]]",
    "T = [0]\nfor n in T[:]: T[n] = 1",
    "T = [0]\nfor n in T: pass\nelse: T[0] = 1",
  )
  expect_built(lines + "\nT.append(2)", "[1, 2]")
  expect_same("T", "[1, 2]", "def same(t): return t\nT = same([1])\nsame(T)\nT.append(2)")
}

test "a change to a shared list is refused, and is the statement that's quoted" {
  (lines, list) = each(
    ("T = [0]\nU = T\nCHANGE", "T"),
    ("T = U = [0]\nCHANGE", "U"),
    ("T = [0]\nU = \{1: (T,)}\nCHANGE", "T"),
    ("T = [[0]] * 2\nCHANGE", "T[1]"),
    ("T = [[0]]\nU = T\nCHANGE", "T[0]"),
    ("T = [[0]]\nU = T[:]\nCHANGE", "U[0]"),
    ("T = [0]\nU = [[]]\nU[0].append(T)\nCHANGE", "T"),
    ("T = [0]\nU = sum([], T)\nCHANGE", "T"),
    ("T = [0]\nfor n in T: CHANGE", "T"),
    ("T = [0]\nfor n in enumerate(reversed(T)): CHANGE", "T"),
    ("T = [0]\nfor n in (k for _ in 'a' for k in T): CHANGE", "T"),
    ("T = [0]\nfor n in [0, *[T]]: CHANGE", "T"),
    ("T = [[0]]\nfor t in T: CHANGE", "t"),
  )
  change = each(changes).replace("L", list)
  code = lines.replace("CHANGE", change)
  expect_shared(each(function_of(code), code + "\n" + returning("1")), change)
}

test "a list that came into a function is shared, and so is one that a default holds" {
  source = each(
    "def g(L): CHANGE\ndef pattern(row, col): g([0])",
    "def g(L=[0]): CHANGE\ndef pattern(row, col): g()",
    "T = [[0]]\ndef pattern(row, col):\n  L = T[0]\n  CHANGE",
    "L = [0]\ndef g(t=L): pass\nCHANGE\ndef pattern(row, col): pass",
    "def pattern(row, col):\n  L = [0]\n  U = L if col % 2 else None\n  CHANGE",
    "L = [0.5]\nU = L\nCHANGE\ndef pattern(row, col): pass",
  )
  change = each(changes)
  expect_shared(source.replace("CHANGE", change), change)
}

test "a statement may itself share the list that it changes" {
  change =
    each("T.append(T)", "T[0] = [T]", "T[0], U = 1, T", "T += (n for n in T)", "T.extend(zip(T))")
  expect_shared(function_of("T = [0]\n" + change), change)
}

test "rows that are all one list can't be changed" with scenarios {
  source = """
    GRID = [[0] * 4] * 4
    for i in range(4):
        GRID[i][i] = 1
    def pattern(row, col):
        return GRID[row % 4][col % 4]
    """
  with_tool(() => {
    expect weave(source)
      == unknown_at(3, "GRID[i][i] = 1", cant_follow("a change to a shared list"))
  })
}

test "one crossing never affects another" with scenarios {
  source = """
    SEEN = []
    def pattern(row, col):
        SEEN.append(0)
        return (len(SEEN) + row) % 2
    """
  with_tool(() => {
    expect weave(source)
      == unknown_at(3, "SEEN.append(0)", cant_follow("a change to a shared list"))
  })
}

test "a change raises where Python's would, though the list is never read" {
  lines = "T = [[0]]\n" + each(
    "T[1] = 1",
    "T[1][0] = 1",
    "T[0][-2] += 1",
    "T.append(1 // 0)",
    "T[0] = 1 // 0\nT[0] = 1",
    "T += (1 // n for n in [0])",
  )
  expect row_of(each(function_of(lines), lines + "\n" + returning("1"))) fails FaultAt { .. }
}

test "any other change is unsupported" {
  body = "T = [[0], (1, [2]), \{0: 0}]\n" + each(
    "T[col % 2] = 1",
    "T = [[], []]\nT[col % 2].append(1)",
    "T[1][0] = 1",
    "T[1][1] += [1]",
    "T[1] += [1]",
    "T[2][0] = 1",
    "T[0] *= 2",
    "T[:].append(1)",
    "T.extend(1)",
    "n = T.append(1)",
  )
  expect pattern_of(function_of(body)) fails Unsupported { .. }
}

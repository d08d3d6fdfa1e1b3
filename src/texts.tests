// Motifs and threadings that are pasted as text.
import server/scenarios { CommandResult }
import ./designs { expect_same, pattern_of, returning, weave }
import ./main { with_tool }

// The answers are Python's.
test "text is split and stripped" {
  (built, written) = each(
    (`' a\u3000b\x1fc \n'.split()`, "['a', 'b', 'c']"),
    ("' a b  c '.split(None, 1) + ' a '.split(None, 0) + ' '.split()", "['a', 'b  c ', 'a ']"),
    ("'aéébé'.split('é') + ''.split(',')", "['a', '', 'b', '', '']"),
    ("'a--b---c'.split('--', 1)", "['a', 'b---c']"),
    (`'a\r\n\nb\rc\x0cd\u2028e\x1ff\n'.splitlines()`, `['a', '', 'b', 'c', 'd', 'e\x1ff']`),
    (`'a\r\nb'.splitlines(True) + ''.splitlines()`, `['a\r\n', 'b']`),
    (`'\xa0 a b\t'.strip() + '  '.strip(None) + 'é|c|é|'.strip('|é')`, "'a bc'"),
    ("[' a', 'b '][row % 2].strip()", "'ab'[row % 2]"),
  )
  expect_same(built, written)
}

test "a motif is pasted as text" with scenarios {
  source = """
    HALF = \"\"\"
        #..
        .#.

        .##
    \"\"\".strip().splitlines()
    MOTIF = [line.strip() + line.split()[0][::-1] for line in HALF if line]
    SETTS = [n / 2 for n in range(4)]
    def pattern(row, col):
        return MOTIF[row % 3][col % 6] == "#"
    """
  expected = """
    Function: pattern, with `row` as the row and `col` as the column
    Derived tile: 6 columns by 3 rows
    Repeat: 6 columns by 3 rows
    Frames: 3

    Line  Term     Cycle
      10  row % 3  3 rows
      10  col % 6  6 columns

    Each column's frame, and # where its thread lies on top:
     1 2 3 3 2 1
     # . . . . #
     . # . . # .
     . # # # # .

    """
  with_tool(() => {
    expect weave(source, "--draft") == CommandResult { stdout: expected }
  })
}

test "a threading is pasted with spaces and signs" with scenarios {
  source = """
    THREADING = [int(n) for n in "1, 2, 3 ,\\t4, +3, 2\\n".split(",")]
    STEP = int("-1")


    def pattern(row, col):
        return (THREADING[col % len(THREADING)] + STEP * row) % 4 < 2
    """
  expected = """
    Function: pattern, with `row` as the row and `col` as the column
    Derived tile: 6 columns by 4 rows
    Repeat: 6 columns by 4 rows
    Frames: 4

    Line  Term                                                Cycle
       6  (THREADING[col % len(THREADING)] + STEP * row) % 4  4 rows
       6  col % len(THREADING)                                6 columns

    Each column's frame, and # where its thread lies on top:
     1 2 3 4 3 2
     # . . # . .
     # # . . . #
     . # # . # #
     . . # # # .

    It fits the loom.

    """
  with_tool(() => {
    expect weave(source, "--frames 4 --draft") == CommandResult { stdout: expected }
  })
}

test "a method that Python would refuse, or any other, is unsupported" {
  expression = each(
    "'a'.split('')",
    "'a'.split(1)",
    "'a'.split(',', col % 2)",
    "'a'.strip(1)",
    "['a'].strip()",
    "'a'.upper()",
  )
  expect pattern_of(returning(expression)) fails Unsupported { .. }
}

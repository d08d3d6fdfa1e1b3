// A divisor, a mask or a shift has to be a constant, or a choice among constants.
import server/scenarios { CommandResult }
import ./designs { cant_follow, pattern_of, returning, row_of, unknown_at, unwrapped, weave }
import ./main { with_tool }
import ./period

const worked_out =
  cant_follow("a divisor, mask or shift that isn't a constant or a choice among constants")

test "a divisor that's chosen in two steps has each of its cycles" with scenarios {
  source = """
    def pattern(row, col):
        n = 2 if row % 3 == 0 else 3 if row % 3 == 1 else 4
        return col % n == 0
    """
  expected = """
    Function: pattern, with `row` as the row and `col` as the column
    Derived tile: 12 columns by 3 rows
    Repeat: 12 columns by 3 rows
    Frames: 6

    Line  Term     Cycle
       2  row % 3  3 rows
       3  col % n  2 columns, 3 columns, 4 columns

    """
  with_tool(() => { expect weave(source) == CommandResult { stdout: expected } })
}

test "a chosen mask may come before the column" with scenarios {
  source = "MASKS = [1, 2]\ndef pattern(Col_at, n):\n    return MASKS[n % 2] & Col_at\n"
  expected = """
    Function: pattern, with `n` as the row and `Col_at` as the column
    Derived tile: 4 columns by 2 rows
    Repeat: 4 columns by 2 rows
    Frames: 4

    Line  Term                   Cycle
       3  MASKS[n % 2] & Col_at  2 columns, 4 columns
       3  n % 2                  2 rows

    Each column's frame, and # where its thread lies on top:
     1 2 3 4
     . # . #
     . . # #

    """
  with_tool(() => {
    expect weave(source, "--draft") == CommandResult { stdout: expected }
  })
}

test "a few cases of constants are summed up to a choice, which may be a divisor" {
  divisor = each("sum(N)", "2 * len([N])", "max(N) + 1")
  source = returning("col % ({divisor.replace("N", "n for n in (1, 2, 3) if n != 2 or row % 2")})")
  expect row_of(source) == ".###.###"
  expect 12 % period.derive(pattern_of(source).formula, :column) == 0
}

test "a shift that's worked out is unknown for that reason" with scenarios {
  with_tool(() => {
    expect weave(returning("col >> row % 3 & 1")) == unknown_at(2, "col >> row % 3", worked_out)
  })
}

test "a worked-out divisor, mask or shift is blamed just for what it has to wrap" with scenarios {
  operator = each("%", "//", ">>", "&")
  amount = each(
    "(row % 3 + 1)",
    "row",
    "(2 if row % 2 else row % 3 + 1)",
    "([1, 2][row % 2] & [3, 7][row % 2])",
  )
  with_tool(() => {
    for (operand, part, reason) in [
      ("col", "col {operator} {amount}", worked_out),
      ("(col // 2 + row)", "(col // 2 + row) {operator} {amount}", worked_out),
      ("(3 * (col * col) + 1)", "col * col", worked_out),
      ("(col ^ row)", "col ^ row", worked_out),
      ("((col ^ row) // 3)", "col ^ row", worked_out),
      ("(col if row % 2 else 0)", "col if row % 2 else 0", worked_out),
      ("(col < 4)", "col < 4", unwrapped(:column)),
      ("[1, 0][col * col]", "col * col", unwrapped(:column)),
      ("((col ^ row) % 3)", "col ^ row", unwrapped(:column)),
    ] {
      expect weave(returning("({operand} {operator} {amount}) % 3")) == unknown_at(2, part, reason)
    }
  })
}

test "a constant divisor, mask or shift isn't called worked out" with scenarios {
  code =
    each("col // 2", "col & -2", "-2 & col", "col >> 70", "col >> -1", "col & [-1, 2][row % 2]")
  with_tool(() => {
    expect weave(returning(code)).stdout.ends_with("{unwrapped(:column)}\n")
  })
}

// The few of Python's own functions that are followed, and the rest.
import server/scenarios
import ./designs { cant_follow, pattern_of, returning, row_of, unknown_at, weave }
import ./main { with_tool }

test "the built-in functions have Python's meaning" {
  expect row_of(returning("abs(col - 4) < 2")) == "...###.."
  expect row_of(returning("min(col, 7 - col, 2) == max([1, row])")) == ".#....#."
  expect row_of(returning("int('0110'[col % len('0110')])")) == ".##..##."
  expect row_of(returning("divmod(col, 3)[0] == bool(col)")) == "#..###.."
  expect row_of(returning("col in range(2) or col in range(7, 2, -2)")) == "##.#.#.#"
  expect pattern_of(
    returning(each("min()", "max([])", "int('x')", "range(col)", "range(10**12)"))
  ) fails Unsupported { .. }
}

test "the file's own names hide the built-in functions" {
  expect row_of("def abs(n): return 0\ndef pattern(row, col): return abs(1)") == "........"
  expect pattern_of("from other import abs\n" + returning("abs(1)")) fails Unsupported { .. }
}

test "another built-in is named, whatever its arguments are" with scenarios {
  with_tool(() => {
    for code in ["pow(2, col, 5)", "round(col / 2)", "sorted([1], key=abs)", "map(int, '01')"] {
      expect weave(returning(code))
        == unknown_at(2, code, cant_follow("the built-in `{code.cut('(').0}`"))
    }

    expect weave("def f(row, col):\n  return print(col)")
      == unknown_at(2, "print(col)", cant_follow("the built-in `print`"))
    expect weave(returning("[pow][0]")) == unknown_at(2, "pow", cant_follow("the built-in `pow`"))
    expect weave(returning("[abs][0]"))
      == unknown_at(2, "abs", cant_follow("the built-in `abs` outside a call"))
    expect weave(returning("power(2)"))
      == unknown_at(2, "power(2)", cant_follow("a name that the file gives no value here"))
  })
}

import ./syntax { Parser }
import ./translate

// Each term as its code and its period.
fn terms_of(expression: Str, axis: Axis = :column) -> List<Text> {
  script = Parser.parse("def wrap(x, n): return x % n\ndef pattern(row, col): return {expression}")
  along(translate.pattern(script, none).formula, axis)
    .map(term => "{script.source[term.span.start..term.span.end]}: {term.period}")
}

test "each axis has its own terms" {
  expression = "(col + row) % 4 < 2 or col // 5 % 3 == 0"
  expect terms_of(expression) == ["(col + row) % 4: 4", "col // 5 % 3: 15"]
  expect terms_of(expression, :row) == ["(col + row) % 4: 4"]
}

test "a term isn't charged for the terms inside it" {
  expect terms_of("(col + [0, 2, 1][col % 3]) % 4")
    == ["(col + [0, 2, 1][col % 3]) % 4: 4", "col % 3: 3"]
  expect terms_of("(col % 9 + row) % 4") == ["col % 9: 9"]
}

test "a mask and a difference are terms too" {
  expect terms_of("col & 4 or col // 3 * 3 == col") == ["col & 4: 8", "col // 3 * 3 == col: 3"]
}

test "a helper's term is listed once for each of its periods" {
  expect terms_of("wrap(col, 7) + wrap(col + 1, 7) + wrap(col, 2)") == ["x % n: 2", "x % n: 7"]
}

test "a value that's only kept for its errors is a term, since it lengthens the tile" {
  expect terms_of("[1, [0, 1][row % 3] + col // 7][0]") == ["[1, [0, 1][row % 3] + col // 7]: 7"]
}

// The first eight crossings of row 0, once the term at `at` is cut.
fn row_after_cut(expression: Str, at: Size, cycle: Period) -> Text {
  formula = translate.pattern(Parser.parse("def f(row, col): return {expression}"), none).formula
  cut = along(formula, :column)[at].cut(formula, :column, cycle)
  List.filled_by(8, column => if cut.evaluate(0, column) != 0 { "#" } else { "." }).join("")
}

test "a cut shortens one term, and leaves the others alone" {
  expression = "col % 4 == 3 or col * col % 8 == 4"
  expect row_after_cut(expression, 0, 4) == "..##..##"
  expect row_after_cut(expression, 0, 1) == "..#...#."
  expect row_after_cut(expression, 1, 2) == "...#...#"
}

test "a cut tells a term from the terms inside it" {
  expression = "(col + [0, 2][col % 2] + col) % 8 == 0"
  expect row_after_cut(expression, 0, 1) == "#.#.#.#."
  expect row_after_cut(expression, 1, 1) == "#...#..."
}

test "a cut reaches each place where the term is used" {
  expect row_after_cut("divmod(col % 8, 2) in [(1, 1), (2, 0)]", 0, 4) == "...#...#"
}

// Each use costs a reading of the tile when frames are blamed.
test "a term has one use for each thing that's taken from it, however often that's written" {
  times = each(1, 2, 6)
  (step, ending) = each(
    ("  if row % 7 == 1: up += 1\n", "up + col % 2 + (t < 4)"),
    ("  up += (t < 4) + col % 2\n", "up"),
    ("  up += up + (t < 4) * (col % 2)\n", "up"),
    ("  up += (t < 4, col % 2) in [(1, 0), (1, 1)]\n", "up"),
  )
  source = "def f(row, col):\n  t = col % 8\n  up = row % 2\n{step.repeat(times)}  return {ending}"
  expect along(translate.pattern(Parser.parse(source), none).formula, :column)[0]
      .distinct_uses().size
    == 1
}

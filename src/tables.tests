// Looking tables up, and searching them.
import ./designs { pattern_of, returning, row_of }
import ./formula { FaultAt, Formula, position_in }

fn formula_of(expression: Str) -> Formula { pattern_of(returning(expression)).formula }

// How many parts of the formula are worked out at a crossing of row 0.
fn work_at(formula: Formula, column: Int) -> Int {
  match formula.shape {
    :number(_) | :position(_) => 1
    :binary(_, left, right) => 1 + work_at(left.value, column) + work_at(right.value, column)
    :pick(index, options) => {
      at = position_in(index.evaluate(0, column), options.size) else panic("expected no error")
      1 + work_at(index.value, column) + work_at(options.value[at], column)
    }
  }
}

// Ways to write a key that's made from a number.
const key_forms: List<Text> = ["N", "(N,)", "(N // 5, N % 5)", "(N % 3, 7, -N)"]

test "lists, strings and dictionaries are looked up" {
  expect row_of(returning("([1] * 2 + 2 * [0])[col % 4 - 1]")) == ".##..##."
  expect row_of(returning("('é..', '.é')[row % 2][col % 2] == 'é'"), 1) == ".#.#.#.#"
  expect row_of(returning(`{0: 0, 1: 0, 2: 1, 0: 1}[col % 3]`)) == "#.##.##."
  expect row_of(returning(`{(0, 0): 'a', (0, 1): ''}[row, col % 2]`)) == "#.#.#.#."
  expect row_of(returning("'01'[col % 2]")) == "########"
}

test "`in` searches a table" {
  expect row_of(returning("col % 4 in (0, 3)")) == "#..##..#"
  expect row_of(returning(`(row, col % 4) not in {(0, 1), (1, 2), ()}`)) == "#.###.##"
  expect row_of(returning("'abc'[col % 3] in 'ac'")) == "#.##.##."
}

test "a table of mixed kinds can be looked up, but not compared or added to" {
  table = "T = [1, None, 'a', 0]\n"
  expect row_of(table + returning("T[col % 4]")) == "#.#.#.#."
  expect pattern_of(
    table + returning(each("T[col % 4] == 1", "T[col % 4] + 1"))
  ) fails Unsupported { .. }
}

test "a dictionary's length can be its cycle" {
  expect row_of("D = \{0: 1, 1: 0, 2: 0}\n" + returning("D[col % len(D)]")) == "#..#..#."
}

test "a table that's changed, huge or misused is unsupported" {
  expect pattern_of("a = [1]\nb = a\nb += [0]\n" + returning("a[-1]")) fails Unsupported { .. }
  expression =
    each("[0] * 10**12", "[1] + (1,)", `{1, 2}[0]`, `{[1]}`, "'a' < 'b'", "col[0]", "'a' * col")
  expect pattern_of(returning(expression)) fails Unsupported { .. }
}

test "a search among thousands of constants takes little work at each crossing" {
  form = each(key_forms)
  (search, entry) = each(
    ("K in [E]", "K"),
    ("K not in (E)", "K"),
    (`K in {E}`, "K"),
    (`K in {E}`, "K: 1"),
    (`{E}[K]`, "K: 1"),
  )
  entries = List.filled_by(3_000, at => entry.replace("K", form.replace("N", "{at * 7 % 3_000}")))
  formula =
    formula_of(search.replace("K", form.replace("N", "col")).replace("E", entries.join(", ")))
  expect [0, 1_500, 2_999].all(column => work_at(formula, column) < 500)
}

test "a search finds just the keys that are there, and the last of equal ones" (more: List<i8>) {
  form = each(key_forms)
  keys = List.filled_by(20, at => at * 7 % 15) + more.map(key => Int(key))
  entries = List.filled_by(keys.size, at => "{form.replace("N", "({keys[at]})")}: {at}").join(", ")
  wanted = form.replace("N", "col")
  has_key = formula_of("{wanted} in \{{entries}}")
  is_found = formula_of("\{{entries}}[{wanted}] == row")
  for column in -130..130 {
    if keys.find_last_where(key => key == column) is some(at) {
      expect has_key.evaluate(0, column) == 1 and is_found.evaluate(at, column) == 1
    } else {
      expect has_key.evaluate(0, column) == 0
      expect is_found.evaluate(0, column) fails FaultAt { fault: :bad_index, .. }
    }
  }
}

test "len, min and max work on each kind of table" (first: i8, more: List<i8>) {
  numbers = [Int(first) / 16] + more.map(number => Int(number) / 16)
  (form, entry, size) = each(
    ("[E]", "N", numbers.size),
    ("(E,)", "N", numbers.size),
    (`{E}`, "N", Set.of(numbers).size),
    (`{E}`, "N: 99", Set.of(numbers).size),
  )
  table = form.replace("E", numbers.map(number => entry.replace("N", "{number}")).join(", "))
  for (builtin, expected) in [("len", some(size)), ("min", numbers.min()), ("max", numbers.max())] {
    expect formula_of("{builtin}({table}) == col").evaluate(0, expected else panic("empty")) == 1
  }
}

test "keys that Python counts as equal are counted once, and keys that change aren't counted" {
  keys = `1, True, '1', (1,), (True,), ('1',), (), None, ('a', 'b'), ('a,b',), (('a',), 'b'), ''`
  expect formula_of("len(\{{keys}}) == 10").evaluate(0, 0) == 1
  expect formula_of(each(`len({col % 2, 1})`, `len({(col % 2,): 0, (1,): 0})`)) fails Unsupported {
    ..,
  }
}

test "a constant finds the last of equal keys, or none" (more: List<i8>, wanted: i8) {
  form = each(key_forms + ["'N'"])
  keys = [0] + more.map(key => Int(key) / 16)
  entries = List.filled_by(keys.size, at => "{form.replace("N", "({keys[at]})")}: {at}").join(", ")
  key = form.replace("N", "({wanted / 16})")
  last = keys.find_last_where(own => own == wanted / 16)
  expect (formula_of("{key} in \{{entries}}").evaluate(0, 0) == 1) == (last is not none)
  is_found = formula_of("\{{entries}}[{key}] == row")
  if last is some(at) {
    expect is_found.evaluate(at, 0) == 1
  } else {
    expect is_found.evaluate(0, 0) fails FaultAt { fault: :bad_index, .. }
  }
}

test "a constant index counts letters, from either end" {
  expect formula_of("'aéc'[1] + 'aéc'[2] + 'aéc'[-3] == 'éca'").evaluate(0, 0) == 1
  expect formula_of("'aéc'[{each(3, -4)}]").evaluate(0, 0) fails FaultAt { fault: :bad_index, .. }
}

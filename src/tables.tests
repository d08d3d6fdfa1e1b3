import ./formula { FaultAt, Formula, position_in }
import ./syntax { Parser }
import ./translate

fn formula_of(expression: Str) -> Formula {
  translate.pattern(Parser.parse("def f(row, col): return {expression}"), none).formula
}

// How many parts of the formula are worked out at a crossing of row 0.
fn work_at(formula: Formula, column: Int) -> Int {
  match formula.shape {
    :number(_) | :position(_) => 1
    :binary(_, left, right) => 1 + work_at(left.value, column) + work_at(right.value, column)
    :pick(index, options) => {
      at = position_in(index.evaluate(0, column), options.size) else panic("expected no error")
      1 + work_at(index.value, column) + work_at(options.value[at], column)
    }
  }
}

// Ways to write a key that's made from a number.
const key_forms: List<Text> = ["N", "(N,)", "(N // 5, N % 5)", "(N % 3, 7, -N)"]

test "a search among thousands of constants takes little work at each crossing" {
  form = each(key_forms)
  (search, entry) = each(
    ("K in [E]", "K"),
    ("K not in (E)", "K"),
    (`K in {E}`, "K"),
    (`K in {E}`, "K: 1"),
    (`{E}[K]`, "K: 1"),
  )
  entries = List.filled_by(3_000, at => entry.replace("K", form.replace("N", "{at * 7 % 3_000}")))
  formula =
    formula_of(search.replace("K", form.replace("N", "col")).replace("E", entries.join(", ")))
  expect [0, 1_500, 2_999].all(column => work_at(formula, column) < 500)
}

test "a search finds just the keys that are there, and the last of equal ones" (more: List<i8>) {
  form = each(key_forms)
  keys = List.filled_by(20, at => at * 7 % 15) + more.map(key => Int(key))
  entries = List.filled_by(keys.size, at => "{form.replace("N", "({keys[at]})")}: {at}").join(", ")
  wanted = form.replace("N", "col")
  has_key = formula_of("{wanted} in \{{entries}}")
  is_found = formula_of("\{{entries}}[{wanted}] == row")
  for column in -130..130 {
    if keys.find_last_where(key => key == column) is some(at) {
      expect has_key.evaluate(0, column) == 1 and is_found.evaluate(at, column) == 1
    } else {
      expect has_key.evaluate(0, column) == 0
      expect is_found.evaluate(0, column) fails FaultAt { fault: :bad_index, .. }
    }
  }
}

test "len, min and max work on each kind of table" (first: i8, more: List<i8>) {
  numbers = [Int(first) / 16] + more.map(number => Int(number) / 16)
  (form, entry, size) = each(
    ("[E]", "N", numbers.size),
    ("(E,)", "N", numbers.size),
    (`{E}`, "N", Set.of(numbers).size),
    (`{E}`, "N: 99", Set.of(numbers).size),
  )
  table = form.replace("E", numbers.map(number => entry.replace("N", "{number}")).join(", "))
  for (builtin, expected) in [("len", some(size)), ("min", numbers.min()), ("max", numbers.max())] {
    expect formula_of("{builtin}({table}) == col").evaluate(0, expected else panic("empty")) == 1
  }
}

test "keys that Python counts as equal are counted once, and keys that change aren't counted" {
  keys = `1, True, '1', (1,), (True,), ('1',), (), None, ('a', 'b'), ('a,b',), (('a',), 'b'), ''`
  expect formula_of("len(\{{keys}}) == 10").evaluate(0, 0) == 1
  expect formula_of(each(`len({col % 2, 1})`, `len({(col % 2,): 0, (1,): 0})`)) fails Unsupported {
    ..,
  }
}

test "a constant finds the last of equal keys, or none" (more: List<i8>, wanted: i8) {
  form = each(key_forms + ["'N'"])
  keys = [0] + more.map(key => Int(key) / 16)
  entries = List.filled_by(keys.size, at => "{form.replace("N", "({keys[at]})")}: {at}").join(", ")
  key = form.replace("N", "({wanted / 16})")
  last = keys.find_last_where(own => own == wanted / 16)
  expect (formula_of("{key} in \{{entries}}").evaluate(0, 0) == 1) == (last is not none)
  is_found = formula_of("\{{entries}}[{key}] == row")
  if last is some(at) {
    expect is_found.evaluate(at, 0) == 1
  } else {
    expect is_found.evaluate(0, 0) fails FaultAt { fault: :bad_index, .. }
  }
}

test "a constant index counts letters, from either end" {
  expect formula_of("'aéc'[1] + 'aéc'[2] + 'aéc'[-3] == 'éca'").evaluate(0, 0) == 1
  expect formula_of("'aéc'[{each(3, -4)}]").evaluate(0, 0) fails FaultAt { fault: :bad_index, .. }
}

fn only_action(source: Str) -> Action {
  script = Parser.parse(source)
  [statement] = script.blocks[script.top_level] else panic("expected one statement")
  statement.action
}

test "a function comes with its parameters and its local names" {
  :define(function) = only_action("def f(row, col, n=4):\n  'Doc.'\n  x = row\n  return x\n")
    else panic("expected a function")
  expect function.parameters.map(parameter => parameter.title) == ["row", "col", "n"]
  expect function.locals == ["row", "col", "n", "x"]
  expect function.defaults.size == 1
}

test "spans count bytes, whatever the file's encoding and line endings" {
  script = Parser.parse(concat(["# coding: latin-1\r\n", [0xe9], " = 1 + 2\r\n"]))
  :assign(_, sum) = script.blocks[script.top_level][0].action else panic("expected an assignment")
  span = script.expressions[sum].span
  expect span.line == 2 and script.source[span.start..span.end] == "1 + 2"
}

test "the file isn't run, and its main block is left out" {
  expect only_action("while True: pass\nif __name__ == '__main__': print(1)")
    == :unsupported("a `while` loop")
}

test "what could change a table or a function unseen is unsupported" {
  source = each(
    "t[:1] = [1]",
    "t.reverse()",
    "del t[0]",
    "for t[0] in [1]: pass",
    "from tables import *",
    "x: t.pop() = 1",
    "@flip\ndef f(): pass",
    "def f():\n  return 1\n  yield",
    "def f():\n  global t",
  )
  expect only_action(source) is :unsupported(_)
}

test "a file that isn't Python is refused" {
  expect Parser.parse("x = 1\ndef f(:\n") fails InvalidPython { line: some(2), .. }
  expect Parser.parse("return 1") fails InvalidPython { line: some(1), .. }
  expect Parser.parse([0xff, 0xfe]) fails InvalidPython { .. }
  expect Parser.parse([0]) fails InvalidPython { .. }
}

// Python itself stops at just under 3,000 levels.
test "code is read if it's no deeper than Python allows, and otherwise refused" {
  size = each(10, 100, 130, 200, 300, 450, 1_100, 2_800, 100_000)
  (start, step, end) = each(
    ("x = 1", " + 1", ""),
    ("x = ", "-", "1"),
    ("x = t", "[0]", ""),
    ("x = ", "1 if c else ", "0"),
    ("if 1", " + 1", ": pass"),
    ("def f(c=1", " + 1", "): pass"),
    ("def f(c):\n  if c: pass", "\n  elif c: pass", ""),
  )
  source = start + step.repeat(size) + end
  if size < 3_000 {
    _ = Parser.parse(source)
  } else {
    expect Parser.parse(source) fails InvalidPython { message: "the code is nested too deeply", .. }
  }
}

test "a run of `or`s is read, however long it is" {
  _ = Parser.parse("x = 1" + " or 1".repeat(each(10, 1_100, 20_000)))
}

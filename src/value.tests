import ./period

const here = Span { line: 1, start: 0, end: 0 }

fn constant(n: Int) -> Value { number(n, here) }
fn column() -> Value { :number(node.position(:column, here)) }
fn modulo(left: Value, divisor: Value) -> Value { arithmetic(left, :remainder, divisor, here) }
fn at_column(value: Value, at: Int) -> Int { value.as_node(here).formula.evaluate(0, at) }

test "`and` and `or` give an operand" (x: i8) {
  expect at_column(both(column(), constant(7), here), x) == if x == 0 { 0 } else { 7 }
  expect at_column(either(column(), constant(7), here), x) == if x == 0 { 7 } else { Int(x) }
}

test "None is false, and isn't a number" {
  maybe = either(column(), :nothing, here)
  expect maybe.truth(here).formula.evaluate(0, 0) == 0
    and maybe.truth(here).formula.evaluate(0, 5) == 1
  expect arithmetic(maybe, :add, constant(1), here) fails Unsupported { .. }
}

test "a divisor that's chosen from constants has a period" {
  odd_row = modulo(:number(node.position(:row, here)), constant(2)).truth(here)
  divisor =
    arithmetic(choose(odd_row, [constant(2), constant(3)], here), :multiply, constant(2), here)
  expect period.derive(modulo(column(), divisor).as_node(here).formula.value, :column) == 12
}

fn nested(levels: Int) -> Value {
  var choice = constant(0)
  for _ in 0..levels {
    choice = choose(node.position(:column, here), [constant(1), choice], here)
  }

  choice
}

test "a choice is refused as soon as it nests deeper than a formula may" {
  expect at_column(nested(1_999), 1) == 0
  expect nested(2_000) fails Unsupported { .. }
}

test "a value that's dropped still raises" {
  checked = after([modulo(constant(1), column())], each(constant(5), column()), here)
  expect at_column(checked, 5) == 5
  expect at_column(checked, 0) fails formula.FaultAt { fault: :zero_divisor, .. }
}

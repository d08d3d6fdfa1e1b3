test "division and remainder round down, as Python's do" {
  expect Operator.divide.apply(-7, 2) == -4 and Operator.remainder.apply(-7, 2) == 1
  expect Operator.divide.apply(7, -2) == -4 and Operator.remainder.apply(7, -2) == -1
  expect Operator.remainder.apply(Int.min_value(), -1) == 0
}

test "a number that doesn't fit is refused, and never wraps" {
  expect Operator.add.apply(Int.max_value(), 1) fails :too_large
  expect Operator.divide.apply(Int.min_value(), -1) fails :too_large
  expect Operator.power.apply(2, 63) fails :too_large
}

test "what gives no integer in Python is a fault" {
  expect Operator.remainder.apply(1, 0) fails :zero_divisor
  expect Operator.power.apply(2, -1) fails :negative_power
}

fn at_line(line: Int, take shape: Shape) -> Formula {
  Formula { span: Span { line, start: 0, end: 0 }, shape }
}

test "a lookup counts from either end, and says where it fails" {
  options: List<Formula> = [at_line(1, :number(5)), at_line(1, :position(:row))]
  lookup = at_line(2, :pick(Frozen.of(at_line(1, :position(:column))), Frozen.of(options)))
  expect lookup.evaluate(9, 0) == 5 and lookup.evaluate(9, 1) == 9 and lookup.evaluate(9, -2) == 5
  expect lookup.evaluate(9, each(2, -3)) fails FaultAt {
    fault: :bad_index,
    span: Span { line: 2, .. },
  }
}

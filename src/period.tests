import ./samples { binary, column, lookup, modulo, number, row }

fn over(take left: Formula, divisor: Int) -> Formula { binary(left, :divide, number(divisor)) }

test "a remainder repeats at its divisor, along the axes that it reads" {
  expect derive(modulo(column(), each(7, -7)), :column) == 7
  expect derive(modulo(column(), 7), :row) == 1
}

test "a factor shortens the repeat, and a division stretches it" {
  expect derive(modulo(binary(number(6), :multiply, column()), 8), :column) == 4
  expect derive(modulo(over(column(), each(3, -3)), 4), :column) == 12
  expect derive(modulo(over(binary(column(), :multiply, number(2)), 6), 4), :column) == 12
}

test "two cycles repeat together at their least common multiple" {
  expect derive(binary(modulo(row(), 4), :less, modulo(row(), 6)), :row) == 12
}

test "a lookup repeats with its index" {
  expect derive(lookup([1, 0, 0], modulo(column(), 3)), :column) == 3
  expect derive(lookup([1, 0, 0], column()), :column) fails :unwrapped(_)
}

test "a product repeats only inside a remainder" {
  square = binary(column(), :multiply, column())
  expect derive(modulo(square, 5), :column) == 5
  expect derive(square, :column) fails :unwrapped(_)
}

test "bit operators repeat only modulo a power of two" {
  mixed = binary(row(), :bits(:differ), column())
  expect derive(modulo(mixed, 4), :column) == 4
  expect derive(modulo(mixed, 3), :column) fails :unwrapped(_)
}

test "steps that cancel leave a repeat" {
  rounded = binary(over(column(), 4), :multiply, number(4))
  expect derive(binary(column(), :subtract, rounded), :column) == 4
}

test "a formula that changes only far away has no repeat" {
  expect derive(over(column(), 1_000_000_000), :column) fails :unwrapped(_)
}

test "a period that doesn't fit is refused" {
  both = binary(modulo(column(), 1 << 62), :add, modulo(column(), 3))
  expect derive(both, :column) fails :too_large(_)
}

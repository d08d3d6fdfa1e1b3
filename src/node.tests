import ./period

const here = Span { line: 1, start: 0, end: 0 }

fn column() -> Node { position(:column, here) }

fn of_column(operator: Arithmetic, n: Int) -> Node {
  arithmetic(column(), operator, number(n, here), here)
}

test "masks, shifts and powers keep their values" (x: i16, mask: i16) {
  places = each(0, 1, 3)
  expect of_column(:bit_and, mask).formula.evaluate(0, x) == Int(x & mask)
  expect of_column(:shift_right, places).formula.evaluate(0, x) == Int(x) >> places
  expect of_column(:shift_left, places).formula.evaluate(0, x) == Int(x) * (1 << places)
  expect of_column(:power, places).formula.evaluate(0, x) == Int(x).pow(places)
}

test "a mask repeats at the next power of two" {
  expect period.derive(of_column(:bit_and, each(4, 6, 7)).formula.value, :column) == 8
}

test "a comparison repeats if the difference does" {
  rounded = arithmetic(of_column(:divide, 3), :multiply, number(3, here), here)
  expect period.derive(compare(rounded, :equal, column(), here).formula.value, :column) == 3
}

test "constants are worked out, unless they raise" {
  expect arithmetic(number(2, here), :power, number(5, here), here).constant() == 32
  expect arithmetic(number(2, here), :divide, number(0, here), here).may_raise
  expect arithmetic(number(2, here), :power, number(70, here), here) fails Unsupported { .. }
}

test "a lookup may raise unless its index is known to fit" {
  options = [number(5, here), number(6, here)]
  expect not pick(of_column(:remainder, 2), options, here).may_raise
  expect pick(of_column(:remainder, each(3, -2)), options, here).may_raise
}

fn doubled(times: Int) -> Node {
  var sum = column()
  for _ in 0..times { sum = binary(sum, :add, sum, here) }
  sum
}

test "a formula that keeps doubling is refused" { expect doubled(60) fails Unsupported { .. } }

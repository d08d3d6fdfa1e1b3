import ./samples { binary, column, lookup, modulo, number, row }

test "a remainder bounds what's worked out from it" {
  shaft = lookup([3, 0, 2, 9], modulo(column(), 3))
  expect of(shaft) == Range.between(0, 3)
  expect of(binary(shaft, :less, number(4))) == Range.between(1, 1)
  expect of(binary(shaft, :less, number(3))) == Range.between(0, 1)
  expect of(binary(row(), :divide, binary(shaft, :add, number(1)))) == Range.anything
}

test "a formula that may raise has no range" {
  expect of(binary(number(1), each(Operator.divide, Operator.remainder), modulo(row(), 3))) is none
  expect of(binary(number(2), :power, column())) is none
  expect of(lookup([1, 2], each(column(), modulo(column(), 3), number(-3)))) is none
}

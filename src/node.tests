import ./period

const here = Span { line: 1, start: 0, end: 0 }

fn column() -> Node { position(:column, here) }

fn of_column(operator: Arithmetic, n: Int) -> Node {
  arithmetic(column(), operator, number(n, here), here)
}

test "masks, shifts and powers keep their values" (x: i16, mask: i16) {
  places = each(0, 1, 3)
  expect of_column(:bit_and, mask).formula.evaluate(0, x) == Int(x & mask)
  expect of_column(:shift_right, places).formula.evaluate(0, x) == Int(x) >> places
  expect of_column(:shift_left, places).formula.evaluate(0, x) == Int(x) * (1 << places)
  expect of_column(:power, places).formula.evaluate(0, x) == Int(x).pow(places)
}

test "a mask repeats at the next power of two" {
  expect period.derive(of_column(:bit_and, each(4, 6, 7)).formula.value, :column) == 8
}

test "a comparison repeats if the difference does" {
  rounded = arithmetic(of_column(:divide, 3), :multiply, number(3, here), here)
  expect period.derive(compare(rounded, :equal, column(), here).formula.value, :column) == 3
}

test "constants are worked out, unless they raise" {
  expect arithmetic(number(2, here), :power, number(5, here), here).constant() == 32
  expect arithmetic(number(2, here), :divide, number(0, here), here).may_raise
  expect arithmetic(number(2, here), :power, number(70, here), here) fails Unsupported { .. }
}

test "a lookup may raise unless its index is known to fit" {
  options = [number(5, here), number(6, here)]
  expect not pick(of_column(:remainder, 2), options, here).may_raise
  expect pick(of_column(:remainder, each(3, -2)), options, here).may_raise
}

fn doubled(times: Int) -> Node {
  var sum = column()
  for _ in 0..times { sum = binary(sum, :add, sum, here) }
  sum
}

test "a formula that keeps doubling is refused" { expect doubled(60) fails Unsupported { .. } }

// `in_python`'s integers have no limit, so this says when the program's limit may get in the way.
test "an operator is worked out wherever its operands and its answer fit in 64 bits" {
  a = each(Int.min_value(), -3, -1, 0, 1, 2, Int.max_value())
  b = each(0, 1, 2, 62, 63, 64, 200)
  operator = each(Arithmetic.all)

  // A shift this far to the left is past 64 bits for any number but 0 and -1, so it's refused.
  if operator is :shift_left and b >= 63 { return }
  expected = Int.of(in_128_bits(a, operator, b) else return) else return
  left = each(position(:row, here), number(a, here))
  right = each(column(), number(b, here))
  expect arithmetic(left, operator, right, here).formula.evaluate(a, b) == expected
}

// Goes a step at a time, and returns none once the answer can't fit in 64 bits.
fn in_128_bits(a: Int, operator: Arithmetic, b: Int) -> i128? {
  match operator {
    :add => i128(a) + b
    :subtract => i128(a) - b
    :multiply => i128(a) * b
    :divide => if b == 0 { none } else { i128(a.floor_div(b)) }
    :remainder => if b == 0 { none } else { i128(a.floor_mod(b)) }
    :bit_and => i128(a & b)
    :bit_or => i128(a | b)
    :bit_xor => i128(a ^ b)
    :power | :shift_left | :shift_right => {
      var n = if operator is :power { 1 } else { a }
      for _ in 0..b {
        n = match operator {
          :power => try n.checked_mul(a)
          :shift_left => try n.checked_mul(2)
          else => n.floor_div(2)
        }
      }

      i128(n)
    }
  }
}

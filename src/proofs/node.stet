// Why a constant mask may be taken from either side, and after a remainder.
part of node

proof fn swap_rule(left: Node, right: Node) {
  claim every point: Point {
    in_python(left.at(point), :bit_and, right.at(point))
      == in_python(right.at(point), :bit_and, left.at(point))
  } by {
    if left.at(point) is some(a) and right.at(point) is some(b) { either_order(a, b) }
  }
}

proof fn mask_rule(operand: Node, mask: Int, size: Int) {
  require 0 <= mask < 1 << 62, size == 1 << mask.bit_width()
  claim (mask + 1).is_power_of_two() == (mask + 1 == size)
  claim every point: Point { is_masked_by_remainder(operand.at(point), mask, size) } by {
    shift_is_power(mask.bit_width())
    if operand.at(point) is some(number) { mask_sees_low_bits(number, mask, mask.bit_width()) }
  }
}

spec fn is_masked_by_remainder(number: Int?, mask: Int, size: Int) -> Bool {
  low_bits = applied(number, :remainder, size)
  in_python(number, :bit_and, mask)
    == if mask + 1 == size { low_bits } else { applied(low_bits, :bits(:both), mask) }
}

proof fn either_order(a: Int, b: Int) {
  decreases max(a, -a - 1) + max(b, -b - 1)
  claim bitwise(:both, a, b) == bitwise(:both, b, a)

  if -1 <= a <= 0 and -1 <= b <= 0 { return }
  either_order(quotient(a, 2), quotient(b, 2))
}

// The number's lowest `width` bits.
spec fn low_part(number: Int, width: Int) -> Int {
  size = Int(2).power(width)
  number - size * quotient(number, size)
}

spec fn is_masked_alike(number: Int, mask: Int, width: Int) -> Bool {
  bitwise(:both, number, mask) == bitwise(:both, low_part(number, width), mask)
    and (mask + 1 != Int(2).power(width) or bitwise(:both, number, mask) == low_part(number, width))
}

proof fn nothing_is_masked(number: Int) {
  decreases max(number, -number - 1)
  claim bitwise(:both, number, 0) == 0

  if not (-1 <= number <= 0) { nothing_is_masked(quotient(number, 2)) }
}

proof fn mask_sees_low_bits(number: Int, mask: Int, width: Int) {
  require width >= 0, 0 <= mask < Int(2).power(width)
  decreases width
  claim is_masked_alike(number, mask, width)

  if width == 0 {
    nothing_is_masked(number)
    return
  }

  mask_sees_low_bits(quotient(number, 2), quotient(mask, 2), width - 1)
}

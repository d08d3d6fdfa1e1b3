// A pattern function as one tree of integer arithmetic, and what that tree means.
//
// True and False are 1 and 0, as they are in Python.

// A piece of the designer's file. `start` and `end` count bytes from the top of it.
pub data Span { line: Int, start: Size, end: Size }

pub type Axis = row | column

// Each has Python's meaning. `then` works out both of its operands and gives the right one, which
// keeps the error of a value that the function computes and may not use.
pub type Operator =
  | add
  | subtract
  | multiply
  | divide
  | remainder
  | power
  | shift_right
  | bits(BitOperator)
  | less
  | equal
  | minimum
  | maximum
  | then

pub type BitOperator = both | either | differ

pub type Shape =
  | number(Int)
  | position(Axis)
  | binary(Operator, Frozen<Formula>, Frozen<Formula>)
  // Works out only the option at the index, which counts from the end if it's negative. This is
  // both a table lookup and an `if`.
  | pick(Frozen<Formula>, Frozen<List<Formula>>)

pub data Formula { span: Span, shape: Shape }

// Why a formula has no value at a crossing. The last is this program's limit, and not Python's.
pub type Fault = zero_divisor | negative_power | bad_index | too_large
pub data FaultAt { fault: Fault, span: Span }

// A crossing of the endless cloth.
pub spec data Point { row: Int, column: Int }

// What Python's integers give, with no limit on their size, or none where Python gives no integer.
pub spec fn value(formula: Formula, point: Point) -> Int? {
  match formula.shape {
    :number(number) => number
    :position(axis) => if axis is :row { point.row } else { point.column }
    :binary(operator, left, right) =>
      operation(operator, try value(left.value, point), try value(right.value, point))
    :pick(index, options) => {
      at = try place(try value(index.value, point), options.value.size)
      value(options.value[at], point)
    }
  }
}

// The value, or none where working it out meets a fault. Unlike Python, that includes a number past
// 64 bits.
pub spec fn machine_value(formula: Formula, point: Point) -> Int? {
  claim result is none or result == value(formula, point)

  match formula.shape {
    :number(_) | :position(_) => value(formula, point)
    :binary(operator, left, right) => machine_operation(
      operator,
      try machine_value(left.value, point),
      try machine_value(right.value, point),
    )
    :pick(index, options) => {
      at = try place(try machine_value(index.value, point), options.value.size)
      machine_value(options.value[at], point)
    }
  }
}

pub spec fn machine_operation(operator: Operator, a: Int, b: Int) -> Int? {
  n = try operation(operator, a, b)
  if -(1 << 63) <= n < 1 << 63 { n } else { none }
}

pub spec fn place(index: Int, size: Int) -> Int? {
  claim if result is some(at) { 0 <= at < size }

  if 0 <= index < size { index } else if -size <= index < 0 { index + size } else { none }
}

pub spec fn operation(operator: Operator, a: Int, b: Int) -> Int? {
  match operator {
    :add => a + b
    :subtract => a - b
    :multiply => a * b
    :divide => if b == 0 { none } else { quotient(a, b) }
    :remainder => if b == 0 { none } else { a - b * quotient(a, b) }
    :power => if b < 0 { none } else { a.power(b) }
    :shift_right => if b < 0 { none } else { quotient(a, Int(2).power(b)) }
    :bits(bit_operator) => bitwise(bit_operator, a, b)
    :less => if a < b { 1 } else { 0 }
    :equal => if a == b { 1 } else { 0 }
    :minimum => min(a, b)
    :maximum => max(a, b)
    :then => b
  }
}

// `a / b`, rounded down.
pub spec fn quotient(a: Int, b: Int) -> Int {
  claim if b > 0 { 0 <= a - b * result < b }
  claim if b < 0 { b < a - b * result <= 0 }

  if b == 0 { 0 } else if a % b != 0 and (a < 0) != (b < 0) { a / b - 1 } else { a / b }
}

// Works a bit at a time. Only 0s or only 1s are left once a number is 0 or -1.
pub spec fn bitwise(operator: BitOperator, a: Int, b: Int) -> Int {
  decreases max(a, -a - 1) + max(b, -b - 1)

  is_set = match operator {
    :both => a % 2 != 0 and b % 2 != 0
    :either => a % 2 != 0 or b % 2 != 0
    :differ => (a % 2 != 0) != (b % 2 != 0)
  }

  lowest = if is_set { 1 } else { 0 }
  if -1 <= a <= 0 and -1 <= b <= 0 { return -lowest }
  2 * bitwise(operator, quotient(a, 2), quotient(b, 2)) + lowest
}

// Working the formula out from left to right reaches the part at the cause's span, and that part
// has the cause's fault.
pub spec fn meets_fault(formula: Formula, point: Point, cause: FaultAt) -> Bool {
  match formula.shape {
    :number(_) | :position(_) => false
    :binary(operator, left, right) => {
      if meets_fault(left.value, point, cause) { return true }
      a = value(left.value, point) else return false
      if meets_fault(right.value, point, cause) { return true }
      b = value(right.value, point) else return false
      cause.span == formula.span and has_fault(operator, a, b, cause.fault)
    }
    :pick(index, options) => {
      if meets_fault(index.value, point, cause) { return true }
      number = value(index.value, point) else return false
      at = place(number, options.value.size)
        else return cause.span == formula.span and cause.fault is :bad_index
      meets_fault(options.value[at], point, cause)
    }
  }
}

pub spec fn has_fault(operator: Operator, a: Int, b: Int, fault: Fault) -> Bool {
  match fault {
    :zero_divisor => operator is :divide | :remainder and b == 0
    :negative_power => operator is :power | :shift_right and b < 0
    :bad_index => false
    :too_large => operation(operator, a, b) is some(n) and not (-(1 << 63) <= n < 1 << 63)
  }
}

pub fn Formula.evaluate(self, row: Int, column: Int) -> Int {
  claim if succeeds { value(self, Point { row, column }) == result }
  claim if succeeds { machine_value(self, Point { row, column }) == result }
  claim if fails { machine_value(self, Point { row, column }) is none }
  claim if fails cause { meets_fault(self, Point { row, column }, cause) }
  claim if fails FaultAt { fault, .. } {
    fault is :too_large or value(self, Point { row, column }) is none
  }

  match @shape {
    :number(number) => number
    :position(axis) => if axis is :row { row } else { column }
    :binary(operator, left, right) => {
      a = left.evaluate(row, column)
      b = right.evaluate(row, column)
      operator.apply(a, b) catch fault { fail FaultAt { fault, span: @span } }
    }
    :pick(index, options) => {
      at = position_in(index.evaluate(row, column), options.size)
        else fail FaultAt { fault: :bad_index, span: @span }
      options.value[at].evaluate(row, column)
    }
  }
}

pub fn position_in(index: Int, size: Size) -> Size? {
  claim result == place(index, size)

  if not (-size <= index < size) { return none }
  if index < 0 { index + size } else { index }
}

pub inline fn Operator.apply(self, a: Int, b: Int) -> Int {
  claim if succeeds { operation(self, a, b) == result }
  claim if fails fault { has_fault(self, a, b, fault) }
  claim if fails fault { fault is :too_large or operation(self, a, b) is none }

  match self {
    :add => a.checked_add(b) else fail Fault.too_large
    :subtract => a.checked_sub(b) else fail Fault.too_large
    :multiply => a.checked_mul(b) else fail Fault.too_large
    :divide | :remainder if b == 0 => fail Fault.zero_divisor
    :divide if b == -1 => a.checked_mul(-1) else fail Fault.too_large
    :divide => a.floor_div(b)
    :remainder => a.floor_mod(b)
    :power | :shift_right if b < 0 => fail Fault.negative_power
    :power => a.checked_pow(b) else fail Fault.too_large
    :shift_right => shifted_right(a, b)
    :bits(operator) => {
      proof machine_bits_are_exact(operator, a, b)
      operator.apply(a, b)
    }
    :less => if a < b { 1 } else { 0 }
    :equal => if a == b { 1 } else { 0 }
    :minimum => min(a, b)
    :maximum => max(a, b)
    :then => b
  }
}

fn shifted_right(number: Int, places: Int) -> Int {
  proved require places >= 0
  claim result == quotient(number, Int(2).power(places))

  proof shift_is_power(places)
  if places < 63 { return number.floor_div(1 << places) }

  // Only the sign is left.
  proof power_grows_with_exponent(2, 63, places)
  if number < 0 { -1 } else { 0 }
}

fn BitOperator.apply(self, a: Int, b: Int) -> Int {
  match self {
    :both => a & b
    :either => a | b
    :differ => a ^ b
  }
}

proof fn machine_bits_are_exact(operator: BitOperator, a: Int, b: Int) {
  require Int.min_value() <= a <= Int.max_value(), Int.min_value() <= b <= Int.max_value()
  decreases max(a, -a - 1) + max(b, -b - 1)
  claim operator.apply(a, b) == bitwise(operator, a, b)

  if -1 <= a <= 0 and -1 <= b <= 0 { return }
  machine_bits_are_exact(operator, a >> 1, b >> 1)
  prove operator.apply(a, b)
    == 2 * operator.apply(a >> 1, b >> 1) + operator.apply(a & 1, b & 1) by bits
  prove (a & 1) == (if a % 2 != 0 { 1 } else { 0 }) and (b & 1) == (if b % 2 != 0 { 1 } else { 0 })
}

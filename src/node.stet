// Builds Python's operations on integers out of a formula's operators, in the forms that the
// derivation has rules for. Constants are worked out on the way.
import ./formula {
  Axis, Formula, Operator, Point, Shape, Span, bitwise, operation, place, quotient, value,
}
import ./syntax { Arithmetic }

part proofs/node

// Code that has no formula. `what` completes "the command can't follow …".
pub data Unsupported { span: Span, what: Text, is_too_long: Bool = false }

// A name stands for a copy of its formula, so a few lines can double it many times over. These
// limits keep such a file from using up the stack, or days of time.
pub const max_size = 2_000_000
pub const max_height = 2_000

// Powers up to this are written out as products. A higher power of 2 or more doesn't fit in 64
// bits.
const max_exponent = 63

// A formula, with what's known of it.
pub type Node {
  pub readonly formula: Frozen<Formula>,
  pub readonly size: Int,
  pub readonly may_raise: Bool,
  pub readonly height: Int,
  bound: Int?,
}
  // An unused value's errors are dropped on the strength of these.
  claim @may_raise or never_raises(@formula.value)
  claim is_bounded(@formula.value, @bound)

pub spec fn never_raises(formula: Formula) -> Bool {
  every point: Point { value(formula, point) is not none }
}

// If there's a bound, every value is from 0 up to it.
spec fn is_bounded(formula: Formula, bound: Int?) -> Bool {
  most = bound else return true
  every point: Point { value(formula, point) is not some(n) or 0 <= n <= most }
}

// The node's value at a crossing, or none if it raises there.
pub spec fn Node.at(self, point: Point) -> Int? { value(@formula.value, point) }

// An operator on two values, either of which may have raised.
pub spec fn applied(left: Int?, operator: Operator, right: Int?) -> Int? {
  operation(operator, try left, try right)
}

pub spec fn picked(index: Node, options: [Node], point: Point) -> Int? {
  options[try place(try index.at(point), options.size)].at(point)
}

// What Python's own operator gives, before any rewriting, or none where it gives no integer.
pub spec fn in_python(left: Int?, operator: Arithmetic, right: Int?) -> Int? {
  a = try left
  b = try right
  match operator {
    :add => a + b
    :subtract => a - b
    :multiply => a * b
    :divide => if b == 0 { none } else { quotient(a, b) }
    :remainder => if b == 0 { none } else { a - b * quotient(a, b) }
    :power => if b < 0 { none } else { a.power(b) }
    :shift_left => if b < 0 { none } else { a * Int(2).power(b) }
    :shift_right => if b < 0 { none } else { quotient(a, Int(2).power(b)) }
    :bit_and => bitwise(:both, a, b)
    :bit_or => bitwise(:either, a, b)
    :bit_xor => bitwise(:differ, a, b)
  }
}

// 1 for a number that Python counts as true, and 0 for one that it doesn't.
pub spec fn truth_of(number: Int?) -> Int? {
  if (try number) != 0 { 1 } else { 0 }
}

pub fn too_long(span: Span) -> Unsupported {
  Unsupported { span, what: "a formula that's this long once it's written out", is_too_long: true }
}

fn leaf(take shape: Shape, bound: Int?, span: Span) -> Node {
  proved require shape is :number(_) | :position(_), is_bounded(Formula { span, shape }, bound)

  Node { formula: Frozen.of(Formula { span, shape }), size: 1, may_raise: false, height: 1, bound }
}

fn parent(take shape: Shape, children: [Node], may_raise: Bool, bound: Int?, span: Span) -> Node {
  proved require may_raise
    or children.any(child => child.may_raise)
    or never_raises(Formula { span, shape })
  proved require is_bounded(Formula { span, shape }, bound)

  size = 1 + children.sum(child => child.size)
  height = 1 + (children.map(child => child.height).max() else 0)
  if size > max_size or height > max_height { fail too_long(span) }

  Node {
    formula: Frozen.of(Formula { span, shape }),
    size,
    may_raise: may_raise or children.any(child => child.may_raise),
    height,
    bound,
  }
}

pub fn number(n: Int, span: Span) -> Node {
  claim every point: Point { result.at(point) == n }

  leaf(:number(n), if n >= 0 { n } else { none }, span)
}

pub fn flag(is_true: Bool, span: Span) -> Node {
  number(if is_true { 1 } else { 0 }, span)
}

pub fn position(axis: Axis, span: Span) -> Node { leaf(:position(axis), none, span) }

pub fn Node.constant(self) -> Int? {
  claim if result is some(n) {
    every point: Point { @at(point) == n }
  }

  if @formula.shape is :number(n) { n } else { none }
}

pub fn Node.is_index_below(self, size: Int) -> Bool {
  claim if result {
    every point: Point { @at(point) is not some(n) or 0 <= n < size }
  }

  @bound is some(bound) and bound < size
}

pub fn binary(left: Node, operator: Operator, right: Node, span: Span) -> Node {
  claim if succeeds {
    every point: Point {
      result.at(point) == applied(left.at(point), operator, right.at(point))
    }
  }

  if folded(left, operator, right, span) is some(n) { return number(n, span) }

  may_raise = match operator {
    :divide | :remainder => right.constant() is none | some(0)
    :power | :shift_right => right.bound is none
    else => false
  }

  bound: Int? = match operator {
    :less | :equal => 1
    :remainder if right.constant() is some(divisor) and divisor > 0 => divisor - 1
    :then => right.bound
    else => none
  }

  parent(:binary(operator, left.formula, right.formula), [left, right], may_raise, bound, span)
}

// A constant that raises stays as it is, since no crossing may reach it.
fn folded(left: Node, operator: Operator, right: Node, span: Span) -> Int? {
  operator.apply(try left.constant(), try right.constant()) catch fault {
    if fault is :too_large { fail Unsupported { span, what: "a number past 64 bits" } }
    return none
  }
}

pub fn pick(index: Node, options: [Node], span: Span) -> Node {
  claim if succeeds {
    every point: Point { result.at(point) == picked(index, options, point) }
  }

  shape = Shape.pick(index.formula, Frozen.of(options.map(option => option.formula.value)))
  bounds = options.filter_map(option => option.bound)
  bound = if bounds.size == options.size { bounds.max() } else { none }
  parent(shape, [index] + options, not index.is_index_below(options.size), bound, span)
}

// 1 where the node is true, and 0 elsewhere.
pub fn Node.truth(self) -> Node {
  claim if succeeds {
    every point: Point { result.at(point) == truth_of(@at(point)) }
  }

  if @is_index_below(2) { self } else { @logical_not(@formula.span).logical_not(@formula.span) }
}

pub fn Node.logical_not(self, span: Span) -> Node {
  claim if succeeds {
    every point: Point {
      result.at(point) == applied(1, :subtract, truth_of(@at(point)))
    }
  }

  binary(self, :equal, number(0, span), span)
}

// Compares the difference with 0, since that can repeat when neither side does.
pub fn compare(left: Node, operator: Operator, right: Node, span: Span) -> Node {
  require operator is :less | :equal
  claim if succeeds {
    every point: Point {
      result.at(point) == applied(left.at(point), operator, right.at(point))
    }
  }

  if left.constant() is not none or right.constant() is not none {
    return binary(left, operator, right, span)
  }

  binary(binary(left, :subtract, right, span), operator, number(0, span), span)
}

pub fn arithmetic(left: Node, operator: Arithmetic, right: Node, span: Span) -> Node {
  claim if succeeds {
    every point: Point {
      result.at(point) == in_python(left.at(point), operator, right.at(point))
    }
  }

  match operator {
    :add => binary(left, :add, right, span)
    :subtract => binary(left, :subtract, right, span)
    :multiply => binary(left, :multiply, right, span)
    :divide => binary(left, :divide, right, span)
    :remainder => binary(left, :remainder, right, span)
    :power => power(left, right, span)
    :shift_left => binary(left, :multiply, power(number(2, span), right, span), span)
    // The derivation can follow a division by a constant, but that has to fit in 64 bits.
    :shift_right if right.constant() is some(places) and 0 <= places < 63 =>
      binary(left, :divide, power(number(2, span), right, span), span)
    :shift_right => binary(left, :shift_right, right, span)
    :bit_and if left.constant() is not none => {
      proof swap_rule(left, right)
      masked(right, left, span)
    }
    :bit_and => masked(left, right, span)
    :bit_or => binary(left, :bits(:either), right, span)
    :bit_xor => binary(left, :bits(:differ), right, span)
  }
}

fn power(base: Node, exponent: Node, span: Span) -> Node {
  claim if succeeds {
    every point: Point {
      result.at(point) == in_python(base.at(point), :power, exponent.at(point))
    }
  }

  if exponent.constant() is some(times) and 1 <= times <= max_exponent {
    var product = base
    for done in 1..times {
      invariant every point: Point { product.at(point) == in_python(base.at(point), :power, done) }

      product = binary(product, :multiply, base, span)
    }

    return product
  }

  binary(base, :power, exponent, span)
}

// A constant mask sees only the low bits, so `x & 6` is `x % 8 & 6`.
fn masked(operand: Node, mask: Node, span: Span) -> Node {
  claim if succeeds {
    every point: Point {
      result.at(point) == in_python(operand.at(point), :bit_and, mask.at(point))
    }
  }

  if mask.constant() is some(bits) and 0 <= bits < 1 << 62 {
    proof mask_rule(operand, bits, 1 << bits.bit_width())
    low_bits = binary(operand, :remainder, number(1 << bits.bit_width(), span), span)
    return if (bits + 1).is_power_of_two() {
      low_bits
    } else {
      binary(low_bits, :bits(:both), mask, span)
    }
  }

  binary(operand, :bits(:both), mask, span)
}

// Splits the operands in halves, so that a long table doesn't make a deep formula.
pub fn combined(operands: [Node], operator: Operator, span: Span) -> Node {
  require not operands.is_empty()
  claim if succeeds and operator is :then {
    every point: Point {
      (result.at(point) is none) == any operand in operands { operand.at(point) is none }
    }
  }

  if operands.size == 1 { return operands[0] }
  half = operands.size / 2
  binary(
    combined(operands[..half], operator, span),
    operator,
    combined(operands[half..], operator, span),
    span,
  )
}

// Works out constants that have fractions, which is the only way to tell if a divisor is zero.
// Python's floats are F64s, and overflow to infinity with no error. No formula ever holds one.
import ./formula { Span }
import ./node { Unsupported }
import ./syntax { Arithmetic }
import ./value { Value }

pub fn unsupported(span: Span) -> Unsupported {
  Unsupported { span, what: "arithmetic with fractions" }
}

// For a fraction and another constant, in either order.
pub fn arithmetic(left: Value, operator: Arithmetic, right: Value, span: Span) -> Value {
  (a, b) = (as_fraction(left, span), as_fraction(right, span))
  :fraction(match operator {
    :add => a + b
    :subtract => a - b
    :multiply => a * b
    else => fail unsupported(span)
  })
}

// `left / right`, or none if it divides by zero.
pub fn ratio(left: Value, right: Value, span: Span) -> Value? {
  (a, b) = (as_fraction(left, span), as_fraction(right, span))
  if b == 0.0 { return none }
  (some(top), some(bottom)) = (left.constant(), right.constant()) else return Value.fraction(a / b)
  Value.fraction(rounded_once(top, bottom))
}

fn as_fraction(constant: Value, span: Span) -> F64 {
  if constant is :fraction(own) {
    own
  } else {
    F64(constant.constant() else fail unsupported(span))
  }
}

// Python divides whole numbers exactly, and rounds just the answer. That differs past 53 bits.
fn rounded_once(top: Int, bottom: Int) -> F64 {
  if top == 0 { return 0.0 }
  places = 126 - F64(top).frexp().1
  scaled = i128(top).abs() << places
  divisor = i128(bottom).abs()

  // The quotient has bits to spare, so its lowest can stand for the remainder.
  quotient = (scaled / divisor) | (if scaled % divisor == 0 { 0 } else { 1 })
  F64(quotient * top.sign() * bottom.sign()).ldexp(-places)
}

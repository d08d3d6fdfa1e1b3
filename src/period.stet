// Derives from a formula's arithmetic, and never from its values, a shift that changes nothing.
import ./formula { Axis, Formula, Operator, Span }

pub type Period = Int where it > 0

// Why no period follows from the arithmetic.
pub type Obstacle =
  | unwrapped(Span)  // This operation needs a value that repeats, and gets one that keeps growing.
  | too_large(Span)

// Values that differ by a multiple of the modulus count as the same. At 0, they have to be equal.
type Modulus = Int where it >= 0

const exactly: Modulus = 0

// Each shift by `period` adds `step` to the value. `column // 3` has a period of 3 and a step of 1.
data Drift { period: Period, step: Int }

// Returns a shift along the axis that leaves the formula's value as it is. It needn't be the least.
pub fn derive(formula: Formula, axis: Axis) -> Period {
  period_of(formula, axis, exactly, formula.span)
}

// Returns a shift whose steps add up to a multiple of the modulus. `user` is what needs it.
fn period_of(formula: Formula, axis: Axis, modulus: Modulus, user: Span) -> Period {
  drift = drift_of(formula, axis, modulus)
  if drift.step == 0 { return drift.period }
  if modulus == exactly { fail Obstacle.unwrapped(user) }

  product(drift.period, steps_to_multiple(drift.step, modulus), user)
}

// The modulus says how much of the value the operations around this one can see. Inside `… % 5`,
// `column * column` repeats, though its exact value doesn't.
fn drift_of(formula: Formula, axis: Axis, modulus: Modulus) -> Drift {
  span = formula.span
  match formula.shape {
    :number(_) => Drift { period: 1, step: 0 }
    :position(moving) => Drift { period: 1, step: if moving == axis { 1 } else { 0 } }
    :binary(operator, left, right) =>
      binary_drift(operator, left.value, right.value, axis, modulus, span)
    :pick(index, options) => {
      var period = period_of(index.value, axis, exactly, span)
      for option in options.value {
        period = common_multiple(period, period_of(option, axis, modulus, span), span)
      }

      Drift { period, step: 0 }
    }
  }
}

fn binary_drift(
  operator: Operator,
  left: Formula,
  right: Formula,
  axis: Axis,
  modulus: Modulus,
  span: Span,
) -> Drift {
  match (operator, left.shape, right.shape) {
    (:add, _, _) => sum(drift_of(left, axis, modulus), drift_of(right, axis, modulus), span)
    (:subtract, _, _) =>
      sum(drift_of(left, axis, modulus), scaled(drift_of(right, axis, modulus), -1, span), span)
    // Modulo 1 all values are the same, so only the left operand's errors have to repeat.
    (:then, _, _) =>
      sum(scaled(drift_of(left, axis, 1), 0, span), drift_of(right, axis, modulus), span)
    (:multiply, _, :number(factor)) => scaled(drift_of(left, axis, modulus), factor, span)
    (:multiply, :number(factor), _) => scaled(drift_of(right, axis, modulus), factor, span)
    (:divide, _, :number(divisor)) if divisor != 0 => {
      size = magnitude(divisor, span)
      divided(drift_of(left, axis, product(modulus, size, span)), divisor, span)
    }
    (:remainder, _, :number(divisor)) if divisor != 0 => Drift {
      period: period_of(left, axis, magnitude(divisor, span), span),
      step: 0,
    }
    else => {
      seen = operand_modulus(operator, modulus)
      left_period = period_of(left, axis, seen, span)
      right_period = period_of(right, axis, seen, span)
      Drift { period: common_multiple(left_period, right_period, span), step: 0 }
    }
  }
}

// How much of its operands an operator needs, to give its result up to the modulus.
fn operand_modulus(operator: Operator, modulus: Modulus) -> Modulus {
  match operator {
    :multiply => modulus
    :bits(_) if modulus.is_power_of_two() => modulus
    else => exactly
  }
}

fn sum(a: Drift, b: Drift, span: Span) -> Drift {
  period = common_multiple(a.period, b.period, span)
  a_step = product(a.step, period / a.period, span)
  b_step = product(b.step, period / b.period, span)
  Drift { period, step: a_step.checked_add(b_step) else fail Obstacle.too_large(span) }
}

fn scaled(drift: Drift, factor: Int, span: Span) -> Drift {
  Drift { period: drift.period, step: product(drift.step, factor, span) }
}

// A quotient moves evenly once the dividend has moved by a whole number of divisors.
fn divided(drift: Drift, divisor: Int, span: Span) -> Drift {
  require divisor != 0

  times = steps_to_multiple(drift.step, magnitude(divisor, span))
  step = product(drift.step, times, span).checked_div(divisor) else fail Obstacle.too_large(span)
  Drift { period: product(drift.period, times, span), step }
}

// The fewest steps that add up to a multiple of `size`.
fn steps_to_multiple(step: Int, size: Period) -> Period { size / size.gcd(step % size) }

fn common_multiple(a: Period, b: Period, span: Span) -> Period {
  product(a, steps_to_multiple(a, b), span)
}

fn product(a: Int, b: Int, span: Span) -> Int {
  a.checked_mul(b) else fail Obstacle.too_large(span)
}

fn magnitude(number: Int, span: Span) -> Int {
  if number < 0 { product(number, -1, span) } else { number }
}

// Derives from a formula's arithmetic, and never from its values, a shift that changes nothing.
import ./formula {
  Axis, BitOperator, Formula, Operator, Point, Span, bitwise, operation, quotient, value,
}

part proofs/period

pub type Period = Int where it > 0

// Why no period follows from the arithmetic.
pub type Obstacle =
  | unwrapped(Span)   // This operation needs a value that repeats, and gets one that keeps growing.
  | worked_out(Span)  // The same, where the need comes from a divisor, mask or shift that varies.
  | too_large(Span)

// Values that differ by a multiple of the modulus count as the same. At 0, they have to be equal.
type Modulus = Int where it >= 0

const exactly: Modulus = 0

// What calls for an exact value, where one is needed.
type Need = own | varying_divisor

// Each shift by `period` adds `step` to the value. `column // 3` has a period of 3 and a step of 1.
data Drift { period: Period, step: Int }

pub spec fn shifted(point: Point, axis: Axis, distance: Int) -> Point {
  match axis {
    :row => Point { row: point.row + distance, column: point.column }
    :column => Point { row: point.row, column: point.column + distance }
  }
}

// A crossing, and a number of shifts in either direction.
pub spec data Probe { point: Point, times: Int }

// No number of shifts changes the value anywhere, or whether there is one.
pub spec fn repeats(formula: Formula, axis: Axis, period: Int) -> Bool {
  every probe: Probe {
    value(formula, shifted(probe.point, axis, probe.times * period)) == value(formula, probe.point)
  }
}

// Returns a shift along the axis that leaves the formula's value as it is. It needn't be the least.
pub fn derive(formula: Formula, axis: Axis) -> Period {
  claim if succeeds { repeats(formula, axis, result) }

  period_of(formula, axis, exactly, :own, formula.span)
}

pub fn has_periods(formula: Formula) -> Bool {
  for axis in Axis.all {
    _ = derive(formula, axis) catch _ { return false }
  }

  true
}

// Returns a shift whose steps add up to a multiple of the modulus. `user` is what needs it.
fn period_of(formula: Formula, axis: Axis, modulus: Modulus, need: Need, user: Span) -> Period {
  claim if succeeds { drifts(formula, axis, modulus, result, 0) }

  drift = drift_of(formula, axis, modulus, need)
  if drift.step == 0 { return drift.period }
  if modulus == exactly {
    fail if need is :own { Obstacle.unwrapped(user) } else { Obstacle.worked_out(user) }
  }

  times = steps_to_multiple(drift.step, modulus)
  proof stretch(formula, axis, modulus, drift.period, drift.step, times)
  proof drop_step(formula, axis, modulus, drift.period * times, drift.step * times)
  product(drift.period, times, user)
}

// The modulus says how much of the value the operations around this one can see. Inside `… % 5`,
// `column * column` repeats, though its exact value doesn't.
fn drift_of(formula: Formula, axis: Axis, modulus: Modulus, need: Need) -> Drift {
  claim if succeeds { drifts(formula, axis, modulus, result.period, result.step) }

  span = formula.span
  match formula.shape {
    :number(_) => Drift { period: 1, step: 0 }
    :position(moving) => Drift { period: 1, step: if moving == axis { 1 } else { 0 } }
    :binary(operator, left, right) =>
      binary_drift(formula, operator, left.value, right.value, axis, modulus, need)
    :pick(index, options) => {
      var period = period_of(index.value, axis, exactly, :own, span)
      for at, option in options.value {
        // The period so far suits the index, and each option before this one.
        invariant drifts(index.value, axis, 0, period, 0)
          and every i in 0..at { drifts(options.value[i], axis, modulus, period, 0) }

        own = period_of(option, axis, modulus, need, span)
        longer = common_multiple(period, own, span)
        proof lengthen(index.value, axis, 0, period, 0, longer)
        proof lengthen(option, axis, modulus, own, 0, longer)
        prove every i in 0..at { drifts(options.value[i], axis, modulus, longer, 0) } by {
          lengthen(options.value[i], axis, modulus, period, 0, longer)
        }

        period = longer
      }

      proof pick_rule(formula, axis, modulus, period)
      Drift { period, step: 0 }
    }
  }
}

fn binary_drift(
  formula: Formula,
  operator: Operator,
  left: Formula,
  right: Formula,
  axis: Axis,
  modulus: Modulus,
  need: Need,
) -> Drift {
  proved require applies(formula, operator, left, right)
  claim if succeeds { drifts(formula, axis, modulus, result.period, result.step) }

  span = formula.span
  match (operator, left.shape, right.shape) {
    (:add | :subtract | :then, _, _) => {
      // Modulo 1 all values are the same, so only the errors of an unused value have to repeat.
      left_modulus = if operator is :then { 1 } else { modulus }
      a = drift_of(left, axis, left_modulus, need)
      b = drift_of(right, axis, modulus, need)
      period = common_multiple(a.period, b.period, span)
      a_step = product(a.step, period / a.period, span)
      b_step = product(b.step, period / b.period, span)
      step = operator.apply(a_step, b_step) catch _ { fail Obstacle.too_large(span) }
      proof lengthen(left, axis, left_modulus, a.period, a.step, period)
      proof lengthen(right, axis, modulus, b.period, b.step, period)
      proof sum_rule(formula, operator, left, right, axis, modulus, period, a_step, b_step, step)
      Drift { period, step }
    }
    (:multiply, _, :number(factor)) => {
      drift = drift_of(left, axis, modulus, need)
      proof factor_rule(formula, left, factor, axis, modulus, drift.period, drift.step)
      Drift { period: drift.period, step: product(drift.step, factor, span) }
    }
    (:multiply, :number(factor), _) => {
      drift = drift_of(right, axis, modulus, need)
      proof factor_rule(formula, right, factor, axis, modulus, drift.period, drift.step)
      Drift { period: drift.period, step: product(drift.step, factor, span) }
    }
    (:divide, _, :number(divisor)) if divisor != 0 => {
      // A quotient moves evenly once the dividend has moved by a whole number of divisors.
      size = magnitude(divisor, span)
      wider = product(modulus, size, span)
      drift = drift_of(left, axis, wider, need)
      times = steps_to_multiple(drift.step, size)
      period = product(drift.period, times, span)
      moved = product(drift.step, times, span)
      step = moved.checked_div(divisor) else fail Obstacle.too_large(span)
      proof stretch(left, axis, wider, drift.period, drift.step, times)
      proof exact_division(moved, divisor, size)
      proof quotient_rule(formula, left, right, divisor, axis, modulus, wider, period, step)
      Drift { period, step }
    }
    (:remainder, _, :number(divisor)) if divisor != 0 => {
      size = magnitude(divisor, span)
      period = period_of(left, axis, size, :own, span)
      proof remainder_rule(formula, left, right, divisor, axis, modulus, size, period)
      Drift { period, step: 0 }
    }
    else => {
      seen = operand_modulus(operator, modulus)
      inner = operand_need(operator, left, right, if modulus == exactly { need } else { :own })
      left_period = period_of(left, axis, seen, inner, span)
      right_period = period_of(right, axis, seen, inner, span)
      period = common_multiple(left_period, right_period, span)
      proof lengthen(left, axis, seen, left_period, 0, period)
      proof lengthen(right, axis, seen, right_period, 0, period)
      proof operands_rule(formula, operator, left, right, axis, modulus, seen, period)
      Drift { period, step: 0 }
    }
  }
}

// How much of its operands an operator needs, to give its result up to the modulus.
fn operand_modulus(operator: Operator, modulus: Modulus) -> Modulus {
  claim is_enough(operator, modulus, result)

  proof machine_power_of_two(modulus)
  match operator {
    :multiply => modulus
    :bits(_) if modulus.is_power_of_two() => modulus
    else => exactly
  }
}

// An operator that would hand on a modulus hands on the need too.
fn operand_need(operator: Operator, left: Formula, right: Formula, outer: Need) -> Need {
  match (operator, left.shape, right.shape) {
    (:divide | :remainder | :shift_right, _, :number(_)) => :own
    (:bits(:both), :number(_), _) | (:bits(:both), _, :number(_)) => outer
    (:divide | :remainder | :shift_right | :bits(:both), _, _) => :varying_divisor
    (:multiply | :bits(_), _, _) => outer
    else => :own
  }
}

// The fewest steps that add up to a multiple of `size`.
fn steps_to_multiple(step: Int, size: Period) -> Period {
  claim divides(size, step * result)

  shared_factor = size.gcd(step % size)
  proof steps_reach_multiple(step, size, shared_factor)
  size / shared_factor
}

fn common_multiple(a: Period, b: Period, span: Span) -> Period {
  claim if succeeds { divides(a, result) and divides(b, result) }

  times = steps_to_multiple(a, b)
  product(a, times, span)
}

fn product(a: Int, b: Int, span: Span) -> Int {
  a.checked_mul(b) else fail Obstacle.too_large(span)
}

fn magnitude(number: Int, span: Span) -> Int {
  if number < 0 { product(number, -1, span) } else { number }
}

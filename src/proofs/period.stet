// Why each rule of the derivation holds. A rule's lemma shows it for any one probe.
part of period

spec fn cofactor(divisor: Int, number: Int) -> Int {
  if divisor == 0 { 0 } else { number / divisor }
}

// 0 divides only 0.
spec fn divides(divisor: Int, number: Int) -> Bool {
  opaque
  number == divisor * cofactor(divisor, number)
}

// Neither has a value, or `after` is `before + step`, give or take a multiple of the modulus.
spec fn differs_by(before: Int?, after: Int?, step: Int, modulus: Int) -> Bool {
  a = before else return after is none
  b = after else return false
  divides(modulus, b - a - step)
}

spec fn landing(probe: Probe, axis: Axis, period: Int) -> Point {
  shifted(probe.point, axis, probe.times * period)
}

spec fn drifts_at(
  f: Formula,
  axis: Axis,
  modulus: Int,
  period: Int,
  step: Int,
  probe: Probe,
) -> Bool {
  differs_by(
    value(f, probe.point),
    value(f, landing(probe, axis, period)),
    probe.times * step,
    modulus,
  )
}

// What a Drift says of a formula.
spec fn drifts(f: Formula, axis: Axis, modulus: Int, period: Int, step: Int) -> Bool {
  every probe: Probe { drifts_at(f, axis, modulus, period, step, probe) }
}

spec fn applies(f: Formula, operator: Operator, left: Formula, right: Formula) -> Bool {
  f.shape is :binary(own, a, b)
    and own == operator
    and identical(a.value, left)
    and identical(b.value, right)
}

spec fn is_two_power(n: Int) -> Bool {
  decreases n

  if n <= 1 { n == 1 } else { n % 2 == 0 and is_two_power(n / 2) }
}

// The operands modulo `seen` settle the result modulo `modulus`.
spec fn is_enough(operator: Operator, modulus: Int, seen: Int) -> Bool {
  seen == 0
    or (seen == modulus
      and (operator is :multiply or (operator is :bits(_) and is_two_power(seen))))
}

// Arithmetic

proof fn multiple(divisor: Int, times: Int) { claim divides(divisor, divisor * times) }

proof fn combination(modulus: Int, x: Int, y: Int, a: Int, b: Int) {
  require divides(modulus, x), divides(modulus, y)
  claim divides(modulus, a * x + b * y)

  multiple(modulus, a * cofactor(modulus, x) + b * cofactor(modulus, y))
}

proof fn steps_reach_multiple(step: Int, size: Int, factor: Int) {
  require size > 0, factor > 0, size % factor == 0, step % size % factor == 0
  claim divides(size, step * (size / factor))

  spec times = size / factor
  spec rest = step % size / factor
  prove step * times == size * (step / size * times + rest)
}

proof fn exact_division(number: Int, divisor: Int, size: Int) {
  require divisor != 0, size == max(divisor, -divisor), divides(size, number)
  claim number == number / divisor * divisor
}

proof fn quotient_moves(a: Int, divisor: Int, times: Int) {
  require divisor != 0
  claim quotient(a + divisor * times, divisor) == quotient(a, divisor) + times
}

proof fn machine_power_of_two(n: Int) {
  require 0 <= n <= Int.max_value()
  decreases n
  claim if n.is_power_of_two() { is_two_power(n) }

  if n > 1 and n.is_power_of_two() {
    prove n % 2 == 0 and (n / 2).is_power_of_two() by bits
    machine_power_of_two(n / 2)
  }
}

proof fn low_bits_agree(operator: BitOperator, a: Int, b: Int, i: Int, j: Int, modulus: Int) {
  require is_two_power(modulus)
  decreases modulus
  claim divides(
    modulus,
    bitwise(operator, a + modulus * i, b + modulus * j) - bitwise(operator, a, b),
  )

  spec change = bitwise(operator, a + modulus * i, b + modulus * j) - bitwise(operator, a, b)
  if modulus == 1 { return }

  spec half = modulus / 2
  spec x = quotient(a, 2)
  spec y = quotient(b, 2)
  spec upper = bitwise(operator, x + half * i, y + half * j) - bitwise(operator, x, y)
  low_bits_agree(operator, x, y, i, j, half)
  prove change == modulus * cofactor(half, upper)
}

proof fn operands_settle(
  operator: Operator,
  a: Int,
  b: Int,
  a2: Int,
  b2: Int,
  modulus: Int,
  seen: Int,
) {
  require is_enough(operator, modulus, seen), divides(seen, a2 - a), divides(seen, b2 - b)
  claim differs_by(operation(operator, a, b), operation(operator, a2, b2), 0, modulus)

  if seen == 0 { return }
  if operator is :bits(bit_operator) {
    low_bits_agree(bit_operator, a, b, cofactor(seen, a2 - a), cofactor(seen, b2 - b), seen)
  } else {
    combination(modulus, a2 - a, b2 - b, b2, a)
  }
}

// Restating a drift

proof fn stretch(f: Formula, axis: Axis, modulus: Int, period: Int, step: Int, times: Int) {
  require drifts(f, axis, modulus, period, step)
  claim drifts(f, axis, modulus, period * times, step * times)

  prove every probe: Probe {
    drifts_at(f, axis, modulus, period * times, step * times, probe)
  } by {
    prove drifts_at(f, axis, modulus, period, step, Probe {
      point: probe.point,
      times: probe.times * times,
    })
  }
}

proof fn lengthen(f: Formula, axis: Axis, modulus: Int, period: Int, step: Int, longer: Int) {
  require drifts(f, axis, modulus, period, step), period > 0, divides(period, longer)
  claim drifts(f, axis, modulus, longer, step * (longer / period))

  stretch(f, axis, modulus, period, step, longer / period)
}

proof fn drop_step(f: Formula, axis: Axis, modulus: Int, period: Int, step: Int) {
  require drifts(f, axis, modulus, period, step), divides(modulus, step)
  claim drifts(f, axis, modulus, period, 0)

  prove every probe: Probe { drifts_at(f, axis, modulus, period, 0, probe) } by {
    if value(f, probe.point) is some(a) and value(f, landing(probe, axis, period)) is some(b) {
      combination(modulus, b - a - probe.times * step, step, 1, probe.times)
    }
  }
}

// The rules

proof fn pick_rule(f: Formula, axis: Axis, modulus: Int, period: Int) {
  require f.shape is :pick(index, options)
    and drifts(index.value, axis, 0, period, 0)
    and every option in options.value { drifts(option, axis, modulus, period, 0) }
  claim drifts(f, axis, modulus, period, 0)
}

proof fn sum_rule(
  f: Formula,
  operator: Operator,
  left: Formula,
  right: Formula,
  axis: Axis,
  modulus: Int,
  period: Int,
  left_step: Int,
  right_step: Int,
  step: Int,
) {
  require applies(f, operator, left, right), operator is :add | :subtract | :then
  require drifts(left, axis, if operator is :then { 1 } else { modulus }, period, left_step)
  require drifts(right, axis, modulus, period, right_step)
  require operation(operator, left_step, right_step) == step
  claim drifts(f, axis, modulus, period, step)

  prove every probe: Probe { drifts_at(f, axis, modulus, period, step, probe) } by {
    spec far = landing(probe, axis, period)
    if operator is not :then
        and value(left, probe.point) is some(a)
        and value(left, far) is some(a2)
        and value(right, probe.point) is some(b)
        and value(right, far) is some(b2) {
      combination(
        modulus,
        a2 - a - probe.times * left_step,
        b2 - b - probe.times * right_step,
        1,
        if operator is :add { 1 } else { -1 },
      )
    }
  }
}

proof fn factor_rule(
  f: Formula,
  operand: Formula,
  factor: Int,
  axis: Axis,
  modulus: Int,
  period: Int,
  step: Int,
) {
  require f.shape is :binary(:multiply, left, right)
    and ((identical(left.value, operand) and right.shape is :number(n) and n == factor)
      or (identical(right.value, operand) and left.shape is :number(m) and m == factor))
  require drifts(operand, axis, modulus, period, step)
  claim drifts(f, axis, modulus, period, step * factor)

  prove every probe: Probe { drifts_at(f, axis, modulus, period, step * factor, probe) } by {
    if value(operand, probe.point) is some(a)
        and value(operand, landing(probe, axis, period)) is some(b) {
      combination(modulus, b - a - probe.times * step, b - a - probe.times * step, factor, 0)
    }
  }
}

proof fn quotient_rule(
  f: Formula,
  left: Formula,
  right: Formula,
  divisor: Int,
  axis: Axis,
  modulus: Int,
  wider: Int,
  period: Int,
  step: Int,
) {
  require applies(f, :divide, left, right), right.shape is :number(n) and n == divisor, divisor != 0
  require wider == modulus * max(divisor, -divisor),
    drifts(left, axis, wider, period, step * divisor)
  claim drifts(f, axis, modulus, period, step)

  prove every probe: Probe { drifts_at(f, axis, modulus, period, step, probe) } by {
    prove drifts_at(left, axis, wider, period, step * divisor, probe)
    if value(left, probe.point) is some(a)
        and value(left, landing(probe, axis, period)) is some(b) {
      spec excess = b - a - probe.times * (step * divisor)
      spec laps = if divisor > 0 { cofactor(wider, excess) } else { -cofactor(wider, excess) }

      // The dividend has moved by a whole number of divisors.
      prove b == a + divisor * (probe.times * step + modulus * laps)
      quotient_moves(a, divisor, probe.times * step + modulus * laps)
      multiple(modulus, laps)
    }
  }
}

proof fn remainder_rule(
  f: Formula,
  left: Formula,
  right: Formula,
  divisor: Int,
  axis: Axis,
  modulus: Int,
  size: Int,
  period: Int,
) {
  require applies(f, :remainder, left, right),
    right.shape is :number(n) and n == divisor,
    divisor != 0
  require size == max(divisor, -divisor), drifts(left, axis, size, period, 0)
  claim drifts(f, axis, modulus, period, 0)

  multiple(modulus, 0)
  prove every probe: Probe { drifts_at(f, axis, modulus, period, 0, probe) } by {
    prove drifts_at(left, axis, size, period, 0, probe)
    if value(left, probe.point) is some(a)
        and value(left, landing(probe, axis, period)) is some(b) {
      quotient_moves(a, divisor, (b - a) / divisor)
    }
  }
}

proof fn operands_rule(
  f: Formula,
  operator: Operator,
  left: Formula,
  right: Formula,
  axis: Axis,
  modulus: Int,
  seen: Int,
  period: Int,
) {
  require applies(f, operator, left, right), is_enough(operator, modulus, seen)
  require drifts(left, axis, seen, period, 0), drifts(right, axis, seen, period, 0)
  claim drifts(f, axis, modulus, period, 0)

  prove every probe: Probe { drifts_at(f, axis, modulus, period, 0, probe) } by {
    spec far = landing(probe, axis, period)
    if value(left, probe.point) is some(a)
        and value(left, far) is some(a2)
        and value(right, probe.point) is some(b)
        and value(right, far) is some(b2) {
      operands_settle(operator, a, b, a2, b2, modulus, seen)
    }
  }
}

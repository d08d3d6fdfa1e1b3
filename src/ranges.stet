// Tells from a formula's arithmetic that it never raises, which takes no tile however long its
// cycles are.
import ./formula { Formula, Operator, Point, operation, value }

pub type Range = between(low: Int, high: Int) | anything

pub spec fn Range.has(self, number: Int?) -> Bool {
  n = number else return false
  self is not :between(low, high) or low <= n <= high
}

// Returns none if the formula may raise, for all that the ranges of its parts show.
pub fn of(formula: Formula) -> Range? {
  claim if result is some(range) {
    every point: Point { range.has(value(formula, point)) }
  }

  match formula.shape {
    :number(n) => Range.between(n, n)
    :position(_) => Range.anything
    :binary(operator, left, right) => applied(try of(left.value), operator, try of(right.value))
    :pick(index, options) => {
      :between(low, high) = try of(index.value) else return none
      if not (-options.size <= low <= high < options.size) { return none }
      if low < 0 { of_any(options.value) } else { of_any(options.value[low..=high]) }
    }
  }
}

fn of_any(options: [Formula]) -> Range? {
  claim if result is some(range) {
    every point: Point {
      every option in options { range.has(value(option, point)) }
    }
  }

  var range = try of(try options.first())
  for at in 1..options.size { range = either(range, try of(options[at])) }

  range
}

fn either(first: Range, second: Range) -> Range {
  (:between(a, b), :between(c, d)) = (first, second) else return :anything
  :between(min(a, c), max(b, d))
}

fn applied(left: Range, operator: Operator, right: Range) -> Range? {
  claim if result is some(range) {
    every a: Int {
      every b: Int {
        if left.has(a) and right.has(b) { range.has(operation(operator, a, b)) }
      }
    }
  }

  match (left, operator, right) {
    (_, :then, _) => right
    (:between(a, b), :add, :between(c, d)) => if_in_64_bits(a.checked_add(c), b.checked_add(d))
    (:between(a, b), :subtract, :between(c, d)) => if_in_64_bits(a.checked_sub(d), b.checked_sub(c))
    (:between(a, b), :multiply, :between(c, d)) if a >= 0 and c >= 0 =>
      if_in_64_bits(a.checked_mul(c), b.checked_mul(d))
    (:between(a, b), :divide, :between(c, _)) if a >= 0 and c > 0 => Range.between(0, b / c)
    (_, :remainder, :between(c, d)) if 0 < c <= d => Range.between(0, d - 1)
    (_, :divide | :remainder, :between(c, d)) if c > 0 or d < 0 => Range.anything
    (_, :power | :shift_right, :between(c, _)) if c >= 0 => Range.anything
    (_, :divide | :remainder | :power | :shift_right, _) => none
    (:between(_, b), :less, :between(c, _)) if b < c => Range.between(1, 1)
    (:between(a, _), :less, :between(_, d)) if a >= d => Range.between(0, 0)
    (:between(a, b), :equal, :between(c, d)) if a == b == c == d => Range.between(1, 1)
    (:between(a, b), :equal, :between(c, d)) if b < c or d < a => Range.between(0, 0)
    (_, :less | :equal, _) => Range.between(0, 1)
    (:between(a, b), :minimum, :between(c, d)) => Range.between(min(a, c), min(b, d))
    (:between(a, b), :maximum, :between(c, d)) => Range.between(max(a, c), max(b, d))
    (_, :add | :subtract | :multiply | :bits(_) | :minimum | :maximum, _) => Range.anything
  }
}

fn if_in_64_bits(low: Int?, high: Int?) -> Range {
  (some(least), some(most)) = (low, high) else return :anything
  :between(least, most)
}

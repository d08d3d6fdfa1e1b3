// Takes out of a formula what never shows in the cloth, so that it gets no blame.
import ./formula { Formula, Point, value }

// Wherever the formula has a value, the trimmed one has the same.
pub spec fn keeps_values(formula: Formula, trimmed: Formula) -> Bool {
  every point: Point {
    value(formula, point) is none or value(trimmed, point) == value(formula, point)
  }
}

// Leaves out the values that the function works out and doesn't use. They could only raise.
pub fn without_unused(formula: Formula) -> Formula {
  claim keeps_values(formula, result)

  match formula.shape {
    :number(_) | :position(_) => formula
    :binary(:then, _, wanted) => without_unused(wanted.value)
    :binary(operator, left, right) => Formula {
      span: formula.span,
      shape: :binary(
        operator,
        Frozen.of(without_unused(left.value)),
        Frozen.of(without_unused(right.value)),
      ),
    }
    :pick(index, options) => {
      trimmed = options.value.map(option => without_unused(option))
      prove every at, option in options.value { keeps_values(option, trimmed[at]) }
      Formula {
        span: formula.span,
        shape: :pick(Frozen.of(without_unused(index.value)), Frozen.of(trimmed)),
      }
    }
  }
}

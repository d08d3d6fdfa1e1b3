// Builds formulas for the tests of the modules that work on them.
import ./formula { Formula, Operator, Shape, Span }

fn of_shape(take shape: Shape) -> Formula {
  Formula { span: Span { line: 1, start: 0, end: 0 }, shape }
}

pub fn number(n: Int) -> Formula { of_shape(:number(n)) }
pub fn row() -> Formula { of_shape(:position(:row)) }
pub fn column() -> Formula { of_shape(:position(:column)) }

pub fn binary(take left: Formula, operator: Operator, take right: Formula) -> Formula {
  of_shape(:binary(operator, Frozen.of(left), Frozen.of(right)))
}

pub fn modulo(take left: Formula, divisor: Int) -> Formula {
  binary(left, :remainder, number(divisor))
}

pub fn lookup(items: [Int], take index: Formula) -> Formula {
  of_shape(:pick(Frozen.of(index), Frozen.of(items.map(item => number(item)))))
}

// Compares a changed formula with the cloth that the designer's own formula makes.
import ./draft { Draft, Tile, crossing, drawn }
import ./evaluator { Evaluator }
import ./formula { Axis, FaultAt, Formula, Point, meets_fault }

// The change is along the axis. It's compared on the whole derived tile, since it may uncover a
// cycle that the smallest repeat doesn't have.
pub data Cloth { design: read Draft, derived: Tile, axis: Axis }

pub data Crossing { row: Int, column: Int }

pub const origin = Crossing { row: 0, column: 0 }

spec fn Cloth.agrees(self, formula: Formula, point: Point) -> Bool {
  crossing(formula, point) == drawn(@design, point)
}

pub spec fn Cloth.is_drawn_by(self, formula: Formula) -> Bool {
  every row in 0..@derived.height {
    every column in 0..@derived.width { @agrees(formula, Point { row, column }) }
  }
}

// The formula's crossing isn't the cloth's, or can't be worked out.
spec fn Cloth.is_flaw(self, formula: Formula, at: Crossing) -> Bool {
  point = Point { row: at.row, column: at.column }
  not @agrees(formula, point) or any cause: FaultAt { meets_fault(formula, point, cause) }
}

pub spec fn Cloth.is_spoiled_by(self, formula: Formula) -> Bool {
  any at: Crossing { @is_flaw(formula, at) }
}

pub fn Cloth.has_flaw_at(self, edit changed: Evaluator, at: Crossing) -> Bool {
  claim if result { @is_flaw(changed.formula, at) }
  claim if not result {
    @agrees(changed.formula, Point { row: at.row, column: at.column })
  }

  number = changed.evaluate(at.row, at.column) catch _ { return true }
  (number != 0) != @design.is_on_top(at.row, at.column)
}

// Searches onward from `suspect`, and leaves the flaw there. The next one is often at or near it.
pub fn Cloth.has_flaw(self, formula: Formula, edit suspect: Crossing) -> Bool {
  claim if result { @is_spoiled_by(formula) } else { @is_drawn_by(formula) }

  var changed = Evaluator(formula)
  if @has_flaw_at(edit changed, suspect) { return true }
  start = if @axis is :row { suspect.row } else { suspect.column }
  suspect = @find_flaw(edit changed, start, @derived.along(@axis))
    else @find_flaw(edit changed, 0, start)
    else return false
  true
}

spec fn Cloth.agrees_across(self, formula: Formula, position: Int) -> Bool {
  match @axis {
    :column => every row in 0..@derived.height { @agrees(formula, Point { row, column: position }) }
    :row => every column in 0..@derived.width { @agrees(formula, Point { row: position, column }) }
  }
}

// Searches the columns, or the rows, from `first` up to `end`.
fn Cloth.find_flaw(self, edit changed: Evaluator, first: Int, end: Int) -> Crossing? {
  claim if result is some(at) { @is_flaw(changed.formula, at) }
  claim if result is none {
    every position in first..end { @agrees_across(changed.formula, position) }
  }

  for position in first..end {
    for across in 0..(if @axis is :row { @derived.width } else { @derived.height }) {
      at = if @axis is :row {
        Crossing { row: position, column: across }
      } else {
        Crossing { row: across, column: position }
      }

      if @has_flaw_at(edit changed, at) { return at }
    }
  }

  none
}

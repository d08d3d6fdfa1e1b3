// Why one tile says everything about the endless cloth.
part of draft

spec fn is_column(lift: [Bool], formula: Formula, column: Int) -> Bool {
  every row in 0..lift.size { crossing(formula, Point { row, column }) == lift[row] }
}

spec fn fills_tile(draft: Draft, formula: Formula) -> Bool {
  every column in 0..draft.tile.width {
    is_column(draft.lifts[draft.threading[column]], formula, column)
  }
}

// Where a shift by less than the size takes a position, on a tile whose edges are joined.
spec fn turned(position: Int, shift: Int, size: Int) -> Int {
  if position + shift < size { position + shift } else { position + shift - size }
}

spec fn rotates(draft: Draft, axis: Axis, shift: Int) -> Bool {
  if not (0 < shift < draft.tile.along(axis)) { return false }
  match axis {
    :column => every column in 0..draft.tile.width {
      draft.threading[turned(column, shift, draft.tile.width)] == draft.threading[column]
    }
    :row => every lift in draft.lifts {
      every row in 0..draft.tile.height { lift[turned(row, shift, draft.tile.height)] == lift[row] }
    }
  }
}

proof fn repeat_survives(formula: Formula, axis: Axis, distance: Int) {
  require repeats(formula, axis, distance)
  claim survives(formula, axis, distance)

  prove every point: Point {
    value(formula, shifted(point, axis, distance)) == value(formula, point)
  } by {
    spec probe = Probe { point, times: 1 }
    prove value(formula, shifted(probe.point, axis, probe.times * distance))
      == value(formula, probe.point)
  }
}

proof fn many_shifts(formula: Formula, axis: Axis, distance: Int, point: Point, times: Int) {
  require survives(formula, axis, distance)
  decreases max(times, -times)
  claim crossing(formula, shifted(point, axis, distance * times)) == crossing(formula, point)

  if times > 0 {
    many_shifts(formula, axis, distance, point, times - 1)
  } else if times < 0 {
    many_shifts(formula, axis, distance, point, times + 1)
  }
}

proof fn remainder_survives(formula: Formula, axis: Axis, size: Int, shift: Int) {
  require survives(formula, axis, size), 0 < shift < size
  claim if survives(formula, axis, shift) { survives(formula, axis, size % shift) }

  if not survives(formula, axis, shift) { return }
  prove every point: Point {
    crossing(formula, shifted(point, axis, size % shift)) == crossing(formula, point)
  } by {
    many_shifts(formula, axis, shift, shifted(point, axis, size % shift), size / shift)
  }
}

proof fn tile_covers_cloth(draft: Draft, formula: Formula) {
  require fills_tile(draft, formula)
  require survives(formula, :column, draft.tile.width), survives(formula, :row, draft.tile.height)
  claim weaves(draft, formula)

  spec width = draft.tile.width
  spec height = draft.tile.height
  prove every point: Point {
    crossing(formula, point)
      == draft.lifts[draft.threading[wrapped(point.column, width)]][wrapped(point.row, height)]
  } by {
    spec row = wrapped(point.row, height)
    spec column = wrapped(point.column, width)
    many_shifts(formula, :column, width, Point { row, column }, quotient(point.column, width))
    many_shifts(
      formula,
      :row,
      height,
      Point { row, column: point.column },
      quotient(point.row, height),
    )
  }
}

proof fn wrapping(position: Int, shift: Int, size: Int) {
  require 0 <= shift < size
  claim wrapped(position + shift, size) == turned(wrapped(position, size), shift, size)
  claim if 0 <= position < size { wrapped(position, size) == position }
}

proof fn same_frame(draft: Draft, formula: Formula, a: Int, b: Int) {
  require weaves(draft, formula)
  claim (draft.threading[wrapped(a, draft.tile.width)]
      == draft.threading[wrapped(b, draft.tile.width)])
    == columns_match(formula, a, b)

  spec first = draft.threading[wrapped(a, draft.tile.width)]
  spec second = draft.threading[wrapped(b, draft.tile.width)]
  if columns_match(formula, a, b) {
    prove every row in 0..draft.tile.height {
      draft.lifts[first][row] == draft.lifts[second][row]
    } by {
      wrapping(row, 0, draft.tile.height)
      spec point = Point { row, column: a }
      prove crossing(formula, point) == crossing(formula, Point { row: point.row, column: b })
    }

    prove draft.lifts[first] == draft.lifts[second]
  }
}

proof fn frames_follow_columns(draft: Draft, formula: Formula) {
  require weaves(draft, formula)
  claim shares_frames_rightly(draft, formula)

  prove every a in 0..draft.tile.width {
    every b in 0..draft.tile.width {
      (draft.threading[a] == draft.threading[b]) == columns_match(formula, a, b)
    }
  } by {
    same_frame(draft, formula, a, b)
  }
}

proof fn rotation_is_shift(draft: Draft, formula: Formula, axis: Axis, shift: Int) {
  require weaves(draft, formula), 0 < shift < draft.tile.along(axis)
  claim rotates(draft, axis, shift) == survives(formula, axis, shift)

  spec width = draft.tile.width
  spec height = draft.tile.height
  if rotates(draft, axis, shift) {
    prove every point: Point {
      crossing(formula, shifted(point, axis, shift)) == crossing(formula, point)
    }
  } else if survives(formula, axis, shift) and axis is :column {
    prove every column in 0..width {
      draft.threading[turned(column, shift, width)] == draft.threading[column]
    } by {
      same_frame(draft, formula, column, column + shift)
    }
  } else if survives(formula, axis, shift) {
    prove every column in 0..width {
      every row in 0..height {
        draft.lifts[draft.threading[column]][turned(row, shift, height)]
          == draft.lifts[draft.threading[column]][row]
      }
    } by {
      prove crossing(formula, shifted(Point { row, column }, axis, shift))
        == crossing(formula, Point { row, column })
    }
  }
}

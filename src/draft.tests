import ./period
import ./samples { binary, column, lookup, modulo, number, row }

fn draft_of(formula: Formula) -> Draft {
  width = period.derive(formula, :column)
  height = period.derive(formula, :row)
  smallest(formula, Tile { width, height })
}

test "a twill needs a frame for each column" {
  draft = draft_of(lookup([1, 1, 0], modulo(binary(row(), :add, column()), 3)))
  expect draft.tile == Tile { width: 3, height: 3 } and draft.threading == [0, 1, 2]
  expect draft.lifts == [[true, true, false], [true, false, true], [false, true, true]]
}

test "a tile is reduced along both axes" {
  plain = modulo(binary(modulo(row(), 6), :add, modulo(column(), 10)), 2)
  expect draft_of(plain).tile == Tile { width: 2, height: 2 }
}

test "a tile that almost repeats isn't reduced" {
  expect draft_of(lookup([1, 0, 1, 0, 1], modulo(column(), 5))).tile.width == 5
  expect draft_of(lookup([1, 0, 1, 0, 1, 1], modulo(row(), 6))).tile.height == 6
}

test "columns that match share a frame, whatever numbers made them true" {
  draft = draft_of(lookup([1, 0, 7, -2, 0], modulo(column(), 5)))
  expect draft.threading == [0, 1, 0, 0, 1] and draft.lifts == [[true], [false]]
}

test "columns that differ only in the last row don't share a frame" {
  corner = binary(binary(modulo(row(), 50), :add, modulo(column(), 2)), :equal, number(50))
  expect draft_of(corner).threading == [0, 1]
}

test "a fault is reported with its crossing" {
  expect draft_of(lookup([1, 0], modulo(row(), 3))) fails BadCrossing { row: 2, column: 0, .. }
}

// Evaluates a derived tile, reduces it to the smallest repeat, and gives each distinct column a
// frame.
import ./evaluator { Evaluator }
import ./formula { Axis, FaultAt, Formula, Point, meets_fault, quotient, value }
import ./period { Period, Probe, repeats, shifted }

part proofs/draft

pub data Tile { width: Period, height: Period }

pub fn Tile.along(self, axis: Axis) -> Period {
  if axis is :row { @height } else { @width }
}

// How to set up the loom for one tile.
pub type Draft {
  pub readonly tile: Tile,
  pub readonly threading: List<Size>,    // The frame of each column.
  pub readonly lifts: List<List<Bool>>,  // For each frame, whether it's raised in each row.
}
  claim @threading.size == @tile.width
  claim every frame in @threading { frame < @lifts.size }
  claim every lift in @lifts { lift.size == @tile.height }
  // No two frames do the same job, and none is idle.
  claim every a in 0..@lifts.size {
    every b in 0..a { @lifts[a] != @lifts[b] }
  }
  claim every frame in 0..@lifts.size { @threading.has(frame) }

pub data BadCrossing { row: Int, column: Int, cause: FaultAt }

// Whether the lengthwise thread lies on top, or none if the formula has no value there.
pub spec fn crossing(formula: Formula, point: Point) -> Bool? { (try value(formula, point)) != 0 }

// The formula has that fault there. Unless it's a number past 64 bits, Python gives no integer.
pub spec fn is_real(bad: BadCrossing, formula: Formula) -> Bool {
  point = Point { row: bad.row, column: bad.column }
  meets_fault(formula, point, bad.cause)
    and (bad.cause.fault is :too_large or value(formula, point) is none)
}

// The shift changes no crossing of the endless cloth.
pub spec fn survives(formula: Formula, axis: Axis, distance: Int) -> Bool {
  every point: Point {
    crossing(formula, shifted(point, axis, distance)) == crossing(formula, point)
  }
}

pub spec fn is_least_shift(formula: Formula, axis: Axis, distance: Int) -> Bool {
  survives(formula, axis, distance)
    and every less in 1..distance { not survives(formula, axis, less) }
}

pub spec fn wrapped(position: Int, size: Int) -> Int {
  claim if size > 0 { 0 <= result < size }

  position - size * quotient(position, size)
}

// What a loom that's set up by the draft, and repeats it, makes at a crossing.
pub spec fn drawn(draft: Draft, point: Point) -> Bool {
  frame = draft.threading[wrapped(point.column, draft.tile.width)]
  draft.lifts[frame][wrapped(point.row, draft.tile.height)]
}

pub fn Draft.is_on_top(self, row: Int, column: Int) -> Bool {
  claim result == drawn(self, Point { row, column })

  @lifts[@threading[column.floor_mod(@tile.width)]][row.floor_mod(@tile.height)]
}

// The draft makes every crossing of the endless cloth.
pub spec fn weaves(draft: Draft, formula: Formula) -> Bool {
  every point: Point { crossing(formula, point) == drawn(draft, point) }
}

pub spec fn columns_match(formula: Formula, a: Int, b: Int) -> Bool {
  every point: Point {
    crossing(formula, Point { row: point.row, column: a })
      == crossing(formula, Point { row: point.row, column: b })
  }
}

// Columns share a frame if they match in every row, and only then.
pub spec fn shares_frames_rightly(draft: Draft, formula: Formula) -> Bool {
  every a in 0..draft.tile.width {
    every b in 0..draft.tile.width {
      (draft.threading[a] == draft.threading[b]) == columns_match(formula, a, b)
    }
  }
}

pub fn smallest(formula: Formula, derived: Tile) -> Draft {
  proved require repeats(formula, :column, derived.width), repeats(formula, :row, derived.height)
  claim if succeeds { is_least_shift(formula, :column, result.tile.width) }
  claim if succeeds { is_least_shift(formula, :row, result.tile.height) }
  claim if succeeds {
    weaves(result, formula) and shares_frames_rightly(result, formula)
  }

  claim if fails bad { is_real(bad, formula) }

  // Equal values make equal crossings.
  proof repeat_survives(formula, :column, derived.width)

  // The same goes for the rows.
  proof repeat_survives(formula, :row, derived.height)
  whole = thread(formula, derived)
  proof tile_covers_cloth(whole, formula)
  tile = Tile {
    width: whole.least_shift(:column, proof_only(formula)),
    height: whole.least_shift(:row, proof_only(formula)),
  }

  reduced = if tile == derived { whole } else { thread(formula, tile) }

  // The smaller tile covers the cloth for the same reason as the whole one.
  proof tile_covers_cloth(reduced, formula)
  proof frames_follow_columns(reduced, formula)
  reduced
}

// Evaluates the tile a column at a time. Frames are numbered in the order that they're first used.
fn thread(formula: Formula, tile: Tile) -> Draft {
  claim if succeeds { result.tile == tile and fills_tile(result, formula) }
  claim if fails bad { is_real(bad, formula) }

  var threading = List<Size>(), lifts = List<List<Bool>>(), frames = Map<List<Bool>, Size>()
  var evaluator = Evaluator(formula)
  for column in 0..tile.width {
    invariant threading.size == column
    invariant every lift, frame in frames { frame < lifts.size and lifts[frame] == lift }
    invariant every frame in 0..lifts.size { frames.get(lifts[frame]) == frame }
    invariant every done in 0..column {
      threading[done] < lifts.size and is_column(lifts[threading[done]], formula, done)
    }

    lift = evaluate_column(edit evaluator, column, tile.height)
    if frames.get(lift) is some(frame) {
      threading.push(frame)
    } else {
      threading.push(lifts.size)
      frames[lift] = lifts.size
      lifts.push(lift)
    }
  }

  Draft { tile, threading, lifts }
}

fn evaluate_column(edit evaluator: Evaluator, column: Int, height: Period) -> List<Bool> {
  claim if succeeds {
    result.size == height and is_column(result, evaluator.formula, column)
  }

  claim if fails bad { is_real(bad, evaluator.formula) }

  var lift = List<Bool>()
  for row in 0..height {
    number = evaluator.evaluate(row, column) catch cause { fail BadCrossing { row, column, cause } }
    lift.push(number != 0)
  }

  lift
}

// The least shift divides every other, so only the divisors of the tile's size are tried.
fn Draft.least_shift(self, axis: Axis, formula: ProofOnly<Formula>) -> Period {
  proved require weaves(self, formula), survives(formula, axis, @tile.along(axis))
  claim is_least_shift(formula, axis, result)

  size = @tile.along(axis)
  for shift in 1..size {
    // If this shift worked without dividing the size, the remainder would be a smaller one.
    invariant every less in 1..shift { not survives(formula, axis, less) }

    proof rotation_is_shift(self, formula, axis, shift)
    proof remainder_survives(formula, axis, size, shift)
    if size % shift == 0 and @is_same_rotated(axis, shift) { return shift }
  }

  size
}

fn Draft.is_same_rotated(self, axis: Axis, shift: Period) -> Bool {
  require shift < @tile.along(axis)
  claim result == rotates(self, axis, shift)

  match axis {
    :column => is_same_rotated(@threading, shift)
    :row => @lifts.all(lift => is_same_rotated(lift, shift))
  }
}

fn is_same_rotated<T: Equal>(items: [T], shift: Period) -> Bool {
  require shift < items.size

  rest = items.size - shift
  items[shift..] == items[..rest] and items[..shift] == items[rest..]
}

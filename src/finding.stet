// Takes a formula from its arithmetic to a draft, and judges that against the loom.
import ./draft { BadCrossing, Draft, Tile, is_least_shift, is_real, shares_frames_rightly, weaves }
import ./formula { Axis, Formula }
import ./period { Obstacle, repeats }

pub type Limit = Int where it >= 1

// A limit that isn't given isn't checked.
pub data Loom { width: Limit?, height: Limit?, frames: Limit? }

pub type Measure = width | height | frames

// Frames are counted along the columns.
pub fn Measure.axis(self) -> Axis {
  if self is :height { :row } else { :column }
}

pub type Finding =
  | woven(derived: Tile, Draft)
  | unevaluated(Tile)  // It has too many crossings.
  | underived(Axis, Obstacle)
  | faulty(BadCrossing)

pub fn examine(formula: Formula, max_crossings: Limit) -> Finding {
  claim if result is :woven(_, found) {
    is_least_shift(formula, :column, found.tile.width)
      and is_least_shift(formula, :row, found.tile.height)
      and weaves(found, formula)
      and shares_frames_rightly(found, formula)
  }

  // Values are only looked at once the arithmetic has given a repeat.
  claim if result is :woven(tile, _) | :unevaluated(tile) {
    repeats(formula, :column, tile.width) and repeats(formula, :row, tile.height)
  }

  claim if result is :faulty(bad) { is_real(bad, formula) }

  // It gives up only where the derivation does, or on a tile that's too large.
  claim (result is :underived(_, _))
    == (period.derive(formula, :column) fails _ or period.derive(formula, :row) fails _)
  claim if result is :unevaluated(tile) { tile.width * tile.height > max_crossings }
  claim if result is :woven(tile, _) { tile.width * tile.height <= max_crossings }

  width = period.derive(formula, :column) catch obstacle { return :underived(:column, obstacle) }
  height = period.derive(formula, :row) catch obstacle { return :underived(:row, obstacle) }
  derived = Tile { width, height }
  if width > max_crossings / height { return :unevaluated(derived) }

  found = draft.smallest(formula, derived) catch bad { return :faulty(bad) }
  :woven(derived, found)
}

pub fn Loom.limit(self, measure: Measure) -> Limit? {
  match measure {
    :width => @width
    :height => @height
    :frames => @frames
  }
}

// How much a design needs of something that the loom has less of.
pub data Excess { measure: Measure, needed: Int, limit: Limit }

pub spec fn is_within(loom: Loom, found: Draft) -> Bool {
  (loom.width is not some(width) or found.tile.width <= width)
    and (loom.height is not some(height) or found.tile.height <= height)
    and (loom.frames is not some(frames) or found.lifts.size <= frames)
}

// The list has the measure once, with both figures, if its limit is passed, and otherwise not at
// all.
spec fn accounts_for(excesses: [Excess], measure: Measure, needed: Int, limit: Int?) -> Bool {
  is_passed = limit is some(most) and needed > most
  excesses.count(excess => excess.measure == measure) == (if is_passed { 1 } else { 0 })
    and every excess in excesses {
      if excess.measure == measure { excess.needed == needed and limit == excess.limit }
    }
}

pub fn Loom.excesses(self, found: Draft) -> List<Excess> {
  claim result.is_empty() == is_within(self, found)
  claim accounts_for(result, :width, found.tile.width, @width)
  claim accounts_for(result, :height, found.tile.height, @height)
  claim accounts_for(result, :frames, found.lifts.size, @frames)

  @excess(:width, found.tile.width)
    + @excess(:height, found.tile.height)
    + @excess(:frames, found.lifts.size)
}

fn Loom.excess(self, measure: Measure, needed: Int) -> List<Excess> {
  if @limit(measure) is some(limit) and needed > limit {
    [Excess { measure, needed, limit }]
  } else {
    []
  }
}

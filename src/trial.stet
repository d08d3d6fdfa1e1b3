// Counts the frames that some of a design's terms need, by weaving it with the rest held still.
import ./draft { Tile }
import ./formula { Formula }
import ./kinds { Kinds, all_alike }
import ./period { Period }
import ./terms { Term }
import ./trim { Trimmed }

pub type Trials {
  pub readonly found: read Trimmed,
  derived: Tile,
  // A column for each kind that the terms tell apart between them. It stands for the rest.
  pub readonly samples: List<Size>,
  pub readonly sortings: List<Kinds>,  // How each term sorts the samples.
  crossings_left: Int,
  pub readonly is_cut_short: Bool = false,
}
  claim @samples.size > 0
  claim every sorted in @sortings { sorted.of_column.size == @samples.size }
  // A term that's held still tells no columns apart.
  claim every term, sorted in @sortings { @found.cycles.get(term) != 1 or sorted.count == 1 }

// All the trials together evaluate no more than `max_crossings`.
pub fn Trials.new(found: Trimmed, derived: Tile, max_crossings: Int) -> Trials {
  claim identical(result.found, found)

  own = List.filled_by(
    found.terms.size,
    term => kinds_by(found.terms[term], found.cycles[term], derived.height),
  )
  var joint = all_alike(derived.width)
  for sorted in own { joint = joint.refined(column => sorted.of_repeated(column)) }

  samples = joint.first_columns()
  sortings =
    own.map(sorted => all_alike(samples.size).refined(at => sorted.of_repeated(samples[at])))
  Trials { found, derived, samples, sortings, crossings_left: max_crossings }
}

// Sorts the columns of one cycle.
fn kinds_by(term: Term, cycle: Period, height: Period) -> Kinds {
  claim if cycle == 1 { result.count == 1 }

  var sorted = all_alike(cycle)
  for use in term.distinct_uses() {
    if sorted.count == cycle { break }
    sorted = sorted.refined(column => List.filled_by(height, row => value_at(use, row, column)))
  }

  sorted
}

// The most different columns that the moving terms make, wherever the rest are held. It stops
// counting at `enough`, and returns none if the crossings run out first.
pub fn Trials.frames_for(edit self, moving: Set<Size>, enough: Period) -> Period? {
  claim if result is some(frames) { frames <= enough }

  columns = @columns_told_apart(term => moving.has(term))
  ceiling = min(enough, columns.size)
  held_terms =
    List.filled_by(@sortings.size, term => Size(term)).filter(term => not moving.has(term))
  paired = terms.paired(@found.formula, held_terms.map(term => @found.terms[term]), @derived.width)

  var most: Period = 1
  for held in @columns_told_apart(term => not moving.has(term)) {
    var lifts = Set<List<Bool?>>()
    for column in columns {
      if most == ceiling { return most }
      lifts.add(try @lift(paired, held * @derived.width + column))
      most = max(most, lifts.size)
    }
  }

  most
}

// A column for each kind that these terms tell apart. They treat the others like one of those.
fn Trials.columns_told_apart(self, is_counted: fn(Size) -> Bool) -> List<Size> {
  var joint = all_alike(@samples.size)
  for term, sorted in @sortings {
    if is_counted(term) { joint = joint.refined(at => sorted.of_column[at]) }
  }

  joint.first_columns().map(at => @samples[at])
}

fn Trials.lift(edit self, formula: Formula, column: Int) -> List<Bool?>? {
  if @crossings_left < @derived.height {
    @is_cut_short = true
    return none
  }

  @crossings_left -= @derived.height
  List.filled_by(@derived.height, row => value_at(formula, row, column).map(n => n != 0))
}

// The designer's formula has a value everywhere. But a part of it may have none where a condition
// skips it, or where the condition is held still.
fn value_at(formula: Formula, row: Int, column: Int) -> Int? {
  formula.evaluate(row, column) catch _ { none }
}

// Counts the frames that some of a design's terms need, by weaving it with the rest held still.
import ./draft { Tile }
import ./evaluator { Evaluator }
import ./formula { Formula, Point, machine_value }
import ./kinds { Kinds, all_alike }
import ./period { Period }
import ./instructions { Instructions }
import ./terms { Term }
import ./trim { Trimmed }

pub type Trials {
  pub readonly found: read Trimmed,
  derived: Tile,
  // A column for each kind that the terms tell apart between them. It stands for the rest.
  pub readonly samples: List<Size>,
  pub readonly sortings: List<Kinds>,  // How each term sorts the samples.
  crossings_left: Int,
  pub readonly is_cut_short: Bool = false,
}
  claim @samples.size > 0
  claim every sorted in @sortings { sorted.of_column.size == @samples.size }
  // A term that's held still tells no columns apart.
  claim every term, sorted in @sortings { @found.cycles.get(term) != 1 or sorted.count == 1 }

// All the trials together evaluate no more than `max_crossings`.
pub fn Trials.new(found: Trimmed, derived: Tile, max_crossings: Int) -> Trials {
  claim identical(result.found, found)

  own = List.filled_by(
    found.terms.size,
    term => kinds_by(found.terms[term], found.cycles[term], derived.height),
  )
  var joint = all_alike(derived.width)
  for sorted in own { joint = joint.refined(column => sorted.of_repeated(column)) }

  samples = joint.first_columns()
  sortings =
    own.map(sorted => all_alike(samples.size).refined(at => sorted.of_repeated(samples[at])))
  Trials { found, derived, samples, sortings, crossings_left: max_crossings }
}

// Sorts the columns of one cycle.
fn kinds_by(term: Term, cycle: Period, height: Period) -> Kinds {
  claim if cycle == 1 { result.count == 1 }

  // Uses are worked out together, since each may build on the one before. The batches double,
  // since the first few uses often tell all the columns apart.
  uses = term.distinct_uses()
  var sorted = all_alike(cycle), done: Size = 0
  while done < uses.size and sorted.count < cycle {
    batch = uses[done..].first_items(done + 1)
    sorted = refined_by(sorted, batch, height)
    done += batch.size
  }

  sorted
}

// The designer's formula has a value everywhere. But a use may have none where a condition skips
// it.
fn refined_by(take sorted: Kinds, uses: [Formula], height: Period) -> Kinds {
  var instructions =
    Instructions.of(uses, Int.max_value()) else panic("there's no limit on the instructions")

  // The rows are taken a band at a time, so that a column's values are about as many as its rows.
  band = height.ceil_div(uses.size)
  for top in 0..height by band {
    if sorted.count == sorted.of_column.size { break }
    sorted = sorted.refined(column => {
      var values = List<Int?>()
      for row in top..min(top + band, height) {
        for use in 0..uses.size { values.push(instructions.value_at(use, row, column)) }
      }

      values
    })
  }

  sorted
}

// The design with some terms moving through `columns`, and the rest held at each of `holds` in
// turn.
data Trial { paired: Formula, derived: Tile, columns: List<Size>, holds: List<Size> }

spec fn Trial.crossing(self, held: Size, row: Int, column: Size) -> Bool? {
  (try machine_value(@paired, Point { row, column: held * @derived.width + column })) != 0
}

spec fn Trial.weave_alike(self, held: Size, a: Size, b: Size) -> Bool {
  every row in 0..@derived.height { @crossing(held, row, a) == @crossing(held, row, b) }
}

// How many of these columns are different.
spec fn Trial.frames(self, held: Size, columns: [Size]) -> Int {
  claim 0 <= result <= columns.size
  claim every size in 0..columns.size { @frames(held, columns[..size]) <= result }

  last = columns.last() else return 0
  earlier = columns[..columns.size - 1]
  @frames(held, earlier)
    + if any other in earlier { @weave_alike(held, other, last) } { 0 } else { 1 }
}

spec fn Trial.fits(self, frames: Int) -> Bool {
  every held in @holds { @frames(held, @columns) <= frames }
}

// The moving terms need no more frames than this, in a trial that's woven to its end.
pub spec fn Trials.fit(self, is_moving: [Bool], frames: Int) -> Bool {
  trial_of(@found, @derived, @samples, @sortings, is_moving).fits(frames)
}

// The most different columns that the moving terms make, wherever the rest are held. It stops
// counting at `enough`, and returns none if the crossings run out first.
pub fn Trials.frames_for(edit self, is_moving: [Bool], enough: Period) -> Period? {
  claim if result is some(frames) { frames <= enough }
  claim if result is some(frames) and frames < enough { @fit(is_moving, frames) }
  claim if result is some(frames) and frames > 1 { not @fit(is_moving, frames - 1) }
  claim @is_cut_short == (old @is_cut_short or result is none)

  trial = trial_of(@found, @derived, @samples, @sortings, is_moving)
  ceiling = min(enough, trial.columns.size)
  var most: Period = 1, paired = Evaluator(trial.paired)
  for done, held in trial.holds {
    invariant most <= ceiling and (most == 1 or not trial.fits(most - 1))
    invariant every earlier in trial.holds[..done] { trial.frames(earlier, trial.columns) <= most }

    var lifts = Set<List<Bool?>>()
    for at, column in trial.columns {
      invariant lifts.size <= most <= ceiling and (most == 1 or not trial.fits(most - 1))
      invariant every earlier in trial.holds[..done] {
        trial.frames(earlier, trial.columns) <= most
      }

      invariant lifts.size == trial.frames(held, trial.columns[..at])
      invariant every lift: List<Bool?> {
        lifts.has(lift) == any other in trial.columns[..at] { trial.is_lift(held, other, lift) }
      }

      if most == ceiling { return most }
      lifts.add(try @lift(trial, edit paired, held, column))
      most = max(most, lifts.size)
    }
  }

  most
}

spec fn Trial.is_lift(self, held: Size, column: Size, lift: [Bool?]) -> Bool {
  lift.size == @derived.height
    and every row in 0..@derived.height { lift[row] == @crossing(held, row, column) }
}

fn trial_of(
  found: Trimmed,
  derived: Tile,
  samples: [Size],
  sortings: [Kinds],
  is_moving: [Bool],
) -> Trial {
  claim not result.columns.is_empty()

  held_terms = List.filled_by(sortings.size, term => Size(term)).filter(term => not is_moving[term])
  Trial {
    paired: terms.paired(found.formula, held_terms.map(term => found.terms[term]), derived.width),
    derived,
    columns: columns_told_apart(samples, sortings, is_moving),
    holds: columns_told_apart(samples, sortings, is_moving.map(moves => not moves)),
  }
}

// A column for each kind that these terms tell apart. They treat the others like one of those.
fn columns_told_apart(samples: [Size], sortings: [Kinds], is_counted: [Bool]) -> List<Size> {
  var joint = all_alike(samples.size)
  for term, sorted in sortings {
    if is_counted[term] { joint = joint.refined(at => sorted.of_column[at]) }
  }

  joint.first_columns().map(at => samples[at])
}

fn Trials.lift(
  edit self,
  trial: Trial,
  edit paired: Evaluator,
  held: Size,
  column: Size,
) -> List<Bool?>? {
  proved require identical(paired.formula, trial.paired)
  claim if result is some(lift) { trial.is_lift(held, column, lift) }
  claim @is_cut_short == (old @is_cut_short or result is none)

  if @crossings_left < trial.derived.height {
    @is_cut_short = true
    return none
  }

  @crossings_left -= trial.derived.height
  var lift = List<Bool?>()
  for row in 0..trial.derived.height {
    lift.push(paired.value_at(row, held * trial.derived.width + column).map(n => n != 0))
  }

  lift
}

// Chooses the terms that push a design past one of the loom's limits.
//
// The terms that aren't named are within the limit together, and each one that's named would take
// them past it.
import ./draft { Tile }
import ./formula { Formula, Span }
import ./period { Period }
import ./terms { Term }

// `size` is the term's cycle, or how many kinds of column it makes.
pub data Culprit { span: Span, size: Int }

// `others` is the most that the rest of the terms need together.
pub data Blame { culprits: List<Culprit>, others: Int }

// For a repeat of `length` threads. A term only answers for the part of its cycle that's left in
// it.
pub fn for_length(found: [Term], cycles: [Period], length: Period, limit: Int) -> Blame {
  left = cycles.map(cycle => cycle.gcd(length))
  assign(found, left, 1, limit, cycle => cycle, (a, b) => a / a.gcd(b) * b)
}

// Columns that no term tells apart share a frame. So a wide stripe costs less than a narrow twill.
pub fn for_frames(found: [Term], cycles: [Period], repeat: Tile, limit: Int) -> Blame {
  kinds = List.filled_by(found.size, at => kinds_by(found[at], cycles[at], repeat))
  assign(
    found,
    kinds,
    all_alike(repeat.width),
    limit,
    sorted => sorted.count,
    (a, b) => refined(a, column => b.of_column[column]),
  )
}

// Each term in turn is kept first, and then whichever others fit, from the smallest up. The best
// try names the fewest different sizes, and in a tie it's the one that kept the smallest term.
fn assign<T: Copy + Owned>(
  found: [Term],
  shares: [T],
  neutral: T,
  limit: Int,
  size_of: fn(T) -> Int,
  join: fn(T, T) -> T,
) -> Blame {
  order = List.filled_by(shares.size, at => at).sorted_by(at => size_of(shares[at]))
  tries = order.map(first => {
    var kept = neutral, named = List<Int>()
    for at in [first] + order.filter(other => other != first) {
      joined = join(kept, shares[at])
      if size_of(joined) <= limit { kept = joined } else { named.push(at) }
    }

    culprits = named.sorted().map(at => Culprit { span: found[at].span, size: size_of(shares[at]) })
    Blame { culprits, others: size_of(kept) }
  })

  tries.min_by(blame => Set.of(blame.culprits.map(culprit => culprit.size)).size)
    else panic("a design with no terms has one crossing, which fits any loom")
}

// The columns of a repeat, sorted into kinds that are numbered from 0.
data Kinds { of_column: List<Int>, count: Int }

fn all_alike(width: Period) -> Kinds { Kinds { of_column: List.filled(width, 0), count: 1 } }

// Splits each kind by a further trait of its columns.
fn refined<T: Key + Owned + Copy>(kinds: Kinds, trait_of: fn(Int) -> T) -> Kinds {
  var numbers = Map<(Int, T), Int>(), of_column = List<Int>()
  for column, kind in kinds.of_column {
    next = numbers.size
    of_column.push(numbers.get_or_insert((kind, trait_of(column)), next))
  }

  Kinds { of_column, count: numbers.size }
}

fn kinds_by(term: Term, cycle: Period, repeat: Tile) -> Kinds {
  var kinds = all_alike(min(cycle, repeat.width))
  for use in term.uses {
    kinds =
      refined(kinds, column => List.filled_by(repeat.height, row => value_at(use, row, column)))
  }

  Kinds {
    ..kinds,
    of_column: List.filled_by(repeat.width, column => kinds.of_column[column % cycle]),
  }
}

// The whole formula has a value everywhere, so a part with none is one that a condition skips here.
fn value_at(use: Formula, row: Int, column: Int) -> Int? {
  use.evaluate(row, column) catch _ { none }
}

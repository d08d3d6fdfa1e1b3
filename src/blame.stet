// Chooses the terms that push a design past one of the loom's limits.
//
// The terms that aren't named are within the limit together, and each one that's named would take
// them past it.
import ./draft { Tile }
import ./finding { Limit }
import ./formula { Formula }
import ./period { Period }
import ./terms { Term }

part proofs/blame

// `term` is a position in the list of terms. `size` is its cycle, or how many kinds of column it
// makes.
pub data Culprit { term: Size, size: Int }

// `others` is the most that the rest of the terms need together.
pub data Blame { culprits: List<Culprit>, others: Int }

spec fn Blame.names(self, term: Int) -> Bool {
  any culprit in @culprits { culprit.term == term }
}

// The terms that aren't named all repeat after this many threads.
spec fn suits_the_rest(length: Int, blame: Blame, sizes: [Period]) -> Bool {
  every term, size in sizes { blame.names(term) or length % size == 0 }
}

spec fn is_fair_by_length(blame: Blame, sizes: [Period], limit: Int) -> Bool {
  1 <= blame.others <= limit
    and suits_the_rest(blame.others, blame, sizes)
    and every less in 1..blame.others { not suits_the_rest(less, blame, sizes) }
    and every culprit in blame.culprits {
      culprit.term < sizes.size
        and culprit.size == sizes[culprit.term]
        and culprit.size > 1
        and clash(blame.others, culprit.size, limit)
    }
}

// No repeat within the limit holds both cycles.
spec fn clash(a: Int, b: Int, limit: Int) -> Bool {
  a > 0 and b > 0 and every length in 1..=limit { length % a != 0 or length % b != 0 }
}

// For a repeat of `length` threads. A term only answers for the part of its cycle that's left in
// it.
pub fn for_length(cycles: [Period], length: Period, limit: Limit) -> Blame {
  claim is_fair_by_length(result, cycles.map(cycle => Period(cycle.gcd(length))), limit)

  // So a term that's held still is never named.
  claim every culprit in result.culprits { cycles[culprit.term] > 1 }

  sizes = cycles.map(cycle => Period(cycle.gcd(length)))
  best(orders(sizes).map(order => keep_cycles(sizes, order, limit)))
}

fn keep_cycles(sizes: [Period], order: [Size], limit: Limit) -> Blame {
  proved require is_order(order, sizes.size)
  claim is_fair_by_length(result, sizes, limit)

  var others: Period = 1
  for at, term in order {
    invariant others <= limit
    invariant every tried in order[..at] { is_settled(others, sizes[tried], limit) }
    invariant is_least_for(others, sizes)

    joined = least_common_multiple(others, sizes[term])
    proof keeping_step(others, sizes, term, joined, limit)
    if joined <= limit { others = joined }
  }

  named = List
    .filled_by(sizes.size, term => Culprit { term, size: sizes[term] })
    .filter(culprit => others % culprit.size != 0)
  blame = Blame { culprits: named, others }
  proof nothing_shorter_suits(blame, others, sizes)
  blame
}

fn least_common_multiple(a: Period, b: Period) -> Period {
  claim is_least_multiple(result, a, b)

  proof gcd_gives_least_multiple(a, b, a.gcd(b))
  a / a.gcd(b) * b
}

// Columns that no term tells apart share a frame. So a wide stripe costs less than a narrow twill.
pub fn for_frames(found: [Term], cycles: [Period], repeat: Tile, limit: Limit) -> Blame {
  kinds = List.filled_by(found.size, at => kinds_by(found[at], cycles[at], repeat))
  best(
    orders(kinds.map(sorted => Period(sorted.count)))
      .map(order => keep_kinds(kinds, order, repeat.width, limit))
  )
}

fn keep_kinds(kinds: [Kinds], order: [Size], width: Period, limit: Limit) -> Blame {
  var kept = all_alike(width), culprits = List<Culprit>()
  for term in order {
    joined = refined(kept, column => kinds[term].of_column[column])
    if joined.count <= limit {
      kept = joined
    } else {
      culprits.push(Culprit { term, size: kinds[term].count })
    }
  }

  Blame { culprits: culprits.sorted_by(culprit => culprit.term), others: kept.count }
}

// The orders in which to try keeping the terms: each in turn first, and then all from the smallest
// up.
fn orders(sizes: [Period]) -> List<List<Size>> {
  claim every order in result { is_order(order, sizes.size) }

  rising = List.filled_by(sizes.size, term => Size(term)).sorted_by(term => sizes[term])
  rising.map(first => [first] + rising.filter(other => other != first))
}

// The best try names the fewest different sizes, and in a tie it's the one that kept the smallest
// term first.
fn best(tries: [Blame]) -> Blame {
  claim tries.has(result) and not result.culprits.is_empty()

  chosen = tries.min_by(blame => Set.of(blame.culprits.map(culprit => culprit.size)).size)
    else panic("a design with no terms has one crossing, which fits any loom")
  if chosen.culprits.is_empty() { panic("a design that's past a limit has a term to blame") }
  chosen
}

// The columns of a repeat, sorted into kinds that are numbered from 0.
data Kinds { of_column: List<Int>, count: Int }

fn all_alike(width: Period) -> Kinds { Kinds { of_column: List.filled(width, 0), count: 1 } }

// Splits each kind by a further trait of its columns.
fn refined<T: Key + Owned + Copy>(kinds: Kinds, trait_of: fn(Int) -> T) -> Kinds {
  var numbers = Map<(Int, T), Int>(), of_column = List<Int>()
  for column, kind in kinds.of_column {
    next = numbers.size
    of_column.push(numbers.get_or_insert((kind, trait_of(column)), next))
  }

  Kinds { of_column, count: numbers.size }
}

fn kinds_by(term: Term, cycle: Period, repeat: Tile) -> Kinds {
  var kinds = all_alike(min(cycle, repeat.width))
  for use in term.uses {
    kinds =
      refined(kinds, column => List.filled_by(repeat.height, row => value_at(use, row, column)))
  }

  Kinds {
    ..kinds,
    of_column: List.filled_by(repeat.width, column => kinds.of_column[column % cycle]),
  }
}

// The whole formula has a value everywhere, so a part with none is one that a condition skips here.
fn value_at(use: Formula, row: Int, column: Int) -> Int? {
  use.evaluate(row, column) catch _ { none }
}

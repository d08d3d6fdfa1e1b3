// Chooses the terms that push a design past one of the loom's limits.
//
// The terms that aren't named are within the limit together, and each one that's named would take
// them past it. For frames, that takes trials that weren't cut short.
import ./finding { Limit }
import ./kinds { Kinds, all_alike }
import ./period { Period }
import ./trial { Trials }

part proofs/blame

// `term` is a position in the list of terms. `size` is its cycle, or how many kinds of column it
// makes.
pub data Culprit { term: Size, size: Int }

// `others` is the most that the rest of the terms need together.
pub data Blame { culprits: List<Culprit>, others: Int }

spec fn Blame.names(self, term: Int) -> Bool {
  any culprit in @culprits { culprit.term == term }
}

// The terms that aren't named all repeat after this many threads.
spec fn suits_the_rest(length: Int, blame: Blame, sizes: [Period]) -> Bool {
  every term, size in sizes { blame.names(term) or length % size == 0 }
}

spec fn is_fair_by_length(blame: Blame, sizes: [Period], limit: Int) -> Bool {
  1 <= blame.others <= limit
    and suits_the_rest(blame.others, blame, sizes)
    and every less in 1..blame.others { not suits_the_rest(less, blame, sizes) }
    and every culprit in blame.culprits {
      culprit.term < sizes.size
        and culprit.size == sizes[culprit.term]
        and culprit.size > 1
        and clash(blame.others, culprit.size, limit)
    }
}

// No repeat within the limit holds both cycles.
spec fn clash(a: Int, b: Int, limit: Int) -> Bool {
  a > 0 and b > 0 and every length in 1..=limit { length % a != 0 or length % b != 0 }
}

// For a repeat of `length` threads. A term only answers for the part of its cycle that's left in
// it.
pub fn for_length(cycles: [Period], length: Period, limit: Limit) -> Blame {
  claim is_fair_by_length(result, cycles.map(cycle => Period(cycle.gcd(length))), limit)

  // So a term that's held still is never named.
  claim every culprit in result.culprits { cycles[culprit.term] > 1 }

  sizes = cycles.map(cycle => Period(cycle.gcd(length)))
  best(orders(sizes).map(order => keep_cycles(sizes, order, limit)))
}

fn keep_cycles(sizes: [Period], order: [Size], limit: Limit) -> Blame {
  proved require is_order(order, sizes.size)
  claim is_fair_by_length(result, sizes, limit)

  var others: Period = 1
  for at, term in order {
    invariant others <= limit
    invariant every tried in order[..at] { is_settled(others, sizes[tried], limit) }

    // The repeat so far is no longer than the kept cycles need.
    invariant is_least_for(others, sizes)

    joined = least_common_multiple(others, sizes[term])
    proof keeping_step(others, sizes, term, joined, limit)
    if joined <= limit { others = joined }
  }

  named = List
    .filled_by(sizes.size, term => Culprit { term, size: sizes[term] })
    .filter(culprit => others % culprit.size != 0)
  blame = Blame { culprits: named, others }
  proof nothing_shorter_suits(blame, others, sizes)
  blame
}

fn least_common_multiple(a: Period, b: Period) -> Period {
  claim is_least_multiple(result, a, b)

  proof gcd_gives_least_multiple(a, b, a.gcd(b))
  a / a.gcd(b) * b
}

// Two columns are of one kind exactly if no term that isn't named tells them apart.
spec fn sorts_by_the_rest(kept: Kinds, blame: Blame, sortings: [Kinds]) -> Bool {
  every a in 0..kept.of_column.size {
    every b in 0..kept.of_column.size {
      kept.is_alike(a, b)
        == every term, sorted in sortings { blame.names(term) or sorted.is_alike(a, b) }
    }
  }
}

// Between them, the two tell apart all the kinds of `joint`.
spec fn tell_apart(first: Kinds, second: Kinds, joint: Kinds) -> Bool {
  joint.of_column.size == first.of_column.size and every a in 0..first.of_column.size {
    every b in 0..first.of_column.size {
      if first.is_alike(a, b) and second.is_alike(a, b) { joint.is_alike(a, b) }
    }
  }
}

spec fn need_more_frames(first: Kinds, second: Kinds, limit: Int) -> Bool {
  any joint: Kinds { joint.count > limit and tell_apart(first, second, joint) }
}

spec fn is_fair_with(kept: Kinds, blame: Blame, sortings: [Kinds], limit: Int) -> Bool {
  blame.others == kept.count <= limit
    and sorts_by_the_rest(kept, blame, sortings)
    and every culprit in blame.culprits {
      culprit.term < sortings.size
        and culprit.size == sortings[culprit.term].count
        and culprit.size > 1
        and need_more_frames(kept, sortings[culprit.term], limit)
    }
}

spec fn is_fair_by_frames(blame: Blame, sortings: [Kinds], width: Int, limit: Int) -> Bool {
  any kept: Kinds {
    kept.of_column.size == width and is_fair_with(kept, blame, sortings, limit)
  }
}

spec fn Blame.unnamed(self, count: Int) -> [Bool] {
  range_list(0, count).map(term => not @names(term))
}

// The terms that aren't named tell apart no more kinds than this.
spec fn have_kinds_within(is_unnamed: [Bool], sortings: [Kinds], width: Int, frames: Int) -> Bool {
  any kept: Kinds {
    kept.of_column.size == width and sorts_by(kept, is_unnamed, sortings) and kept.count <= frames
  }
}

// The figure for the others is never too low. It has a frame for each kind of column that they tell
// apart, or for each different column that they weave in a whole trial.
spec fn covers_the_rest(blame: Blame, trials: Trials) -> Bool {
  rest = blame.unnamed(trials.sortings.size)
  have_kinds_within(rest, trials.sortings, trials.samples.size, blame.others)
    or trials.fit(rest, blame.others)
}

spec fn Blame.unnamed_or(self, term: Int, count: Int) -> [Bool] {
  range_list(0, count).map(other => other == term or not @names(other))
}

// The term would take the others past the limit. If no other is named, that's the whole design.
spec fn is_too_much(term: Size, blame: Blame, trials: Trials, limit: Int) -> Bool {
  (every culprit in blame.culprits { culprit.term == term })
    or not trials.fit(blame.unnamed_or(term, trials.sortings.size), limit)
}

spec fn names_none_that_fits(blame: Blame, trials: Trials, limit: Int) -> Bool {
  every culprit in blame.culprits { is_too_much(culprit.term, blame, trials, limit) }
}

// Several kinds of column may weave alike, as where stripes cross. So the kinds only pick out the
// suspects, and each that fits beside the others in a trial is let off.
pub fn for_frames(edit trials: Trials, limit: Limit) -> Blame {
  claim result.others <= limit and not result.culprits.is_empty()
  claim covers_the_rest(result, trials)
  claim trials.is_cut_short or names_none_that_fits(result, trials, limit)

  // So a term that's held still is never named.
  claim every culprit in result.culprits { (old trials).found.cycles.get(culprit.term) != 1 }

  var blame = by_kinds(trials.sortings, trials.samples.size, limit)
  count = trials.sortings.size
  proof fair_kinds_are_within(blame, trials.sortings, trials.samples.size, limit)

  // Terms can cancel, so letting one off may make room for another.
  loop {
    invariant blame.others <= limit and not blame.culprits.is_empty()
    invariant every culprit in blame.culprits { (old trials).found.cycles.get(culprit.term) != 1 }

    // The figure only ever changes to that of a whole trial.
    invariant covers_the_rest(blame, trials)

    suspects = blame.culprits.sorted_by(culprit => culprit.size).map(culprit => culprit.term)
    blame = let_off(edit trials, blame, suspects, limit)
    if blame.culprits.size == suspects.size { break }
  }

  // Where a trial is cut short, the kinds are still a bound.
  others = trials.frames_for(blame.rest(count), blame.others) else blame.others
  var culprits = List<Culprit>()
  for at, culprit in blame.culprits {
    invariant trials.is_cut_short or names_none_that_fits(blame, trials, limit)
    invariant culprits.size == at
      and every done in 0..at { culprits[done].term == blame.culprits[done].term }

    alone = List.filled_by(count, term => term == culprit.term)
    culprits.push(Culprit {
      ..culprit,
      size: trials.frames_for(alone, culprit.size) else culprit.size,
    })
  }

  proof only_the_terms_count(blame, Blame { culprits, others }, trials, limit)
  Blame { culprits, others }
}

// Tries the suspects together and then by halves, so that many stripes take a single trial.
fn let_off(edit trials: Trials, take blame: Blame, suspects: [Size], limit: Limit) -> Blame {
  proved require covers_the_rest(blame, trials)
  claim covers_the_rest(result, trials)
  claim result.others <= max((old blame).others, limit)
  claim (old blame).culprits.is_empty() or not result.culprits.is_empty()
  claim every culprit in result.culprits { (old blame).culprits.has(culprit) }
  claim trials.is_cut_short or not (old trials).is_cut_short

  // If nobody is let off, each suspect has been tried alone.
  claim result.culprits.size <= (old blame).culprits.size
  claim if result.culprits.size == (old blame).culprits.size {
    result.culprits == (old blame).culprits
      and (trials.is_cut_short or every term in suspects {
        if result.names(term) { is_too_much(term, result, trials, limit) }
      })
  }

  fewer = Blame {
    ..blame,
    culprits: blame.culprits.filter(culprit => not suspects.has(culprit.term)),
  }

  // With no term named, it would be the whole design, which is past the limit.
  if not fewer.culprits.is_empty()
      and trials.frames_for(fewer.rest(trials.sortings.size), limit + 1) is some(frames)
      and frames <= limit {
    return Blame { ..fewer, others: frames }
  }

  if suspects.size <= 1 { return blame }
  half = suspects.size / 2
  halfway = let_off(edit trials, blame, suspects[..half], limit)
  let_off(edit trials, halfway, suspects[half..], limit)
}

// True for each term that isn't named.
fn Blame.rest(self, count: Size) -> List<Bool> {
  claim result == @unnamed(count)

  named = Set.of(@culprits.map(culprit => Int(culprit.term)))
  List.filled_by(count, term => not named.has(term))
}

// Columns that no term tells apart share a frame. So a wide stripe costs less than a narrow twill.
fn by_kinds(sortings: [Kinds], width: Period, limit: Limit) -> Blame {
  proved require every sorted in sortings { sorted.of_column.size == width }
  claim is_fair_by_frames(result, sortings, width, limit)

  best(
    orders(sortings.map(sorted => sorted.count))
      .map(order => keep_kinds(sortings, order, width, limit))
  )
}

fn keep_kinds(sortings: [Kinds], order: [Size], width: Period, limit: Limit) -> Blame {
  proved require is_order(order, sortings.size),
    every sorted in sortings { sorted.of_column.size == width }
  claim is_fair_by_frames(result, sortings, width, limit)

  var kept = all_alike(width), is_kept = List.filled(sortings.size, false)
  for at, term in order {
    invariant kept.count <= limit and kept.of_column.size == width and is_kept.size == sortings.size
    invariant sorts_by(kept, is_kept, sortings)
    invariant every tried in order[..at] {
      is_kept[tried]
        or (sortings[tried].count > 1 and need_more_frames(kept, sortings[tried], limit))
    }

    joined = kept.refined(column => sortings[term].of_column[column])
    proof joining_step(kept, sortings, term, joined, limit)
    if joined.count <= limit {
      kept = joined
      is_kept[term] = true
    }
  }

  named = List
    .filled_by(sortings.size, term => Culprit { term, size: sortings[term].count })
    .filter(culprit => not is_kept[culprit.term])
  blame = Blame { culprits: named, others: kept.count }
  prove every term in 0..sortings.size { blame.names(term) == not is_kept[term] }
  prove is_fair_with(kept, blame, sortings, limit)
  blame
}

// The orders in which to try keeping the terms: each in turn first, and then all from the smallest
// up.
fn orders(sizes: [Period]) -> List<List<Size>> {
  claim every order in result { is_order(order, sizes.size) }

  rising = List.filled_by(sizes.size, term => Size(term)).sorted_by(term => sizes[term])
  rising.map(first => [first] + rising.filter(other => other != first))
}

// The best try names the fewest different sizes, and in a tie it's the one that kept the smallest
// term first.
fn best(tries: [Blame]) -> Blame {
  claim tries.has(result) and not result.culprits.is_empty()

  chosen = tries.min_by(blame => Set.of(blame.culprits.map(culprit => culprit.size)).size)
    else panic("a design with no terms has one crossing, which fits any loom")
  if chosen.culprits.is_empty() { panic("a design that's past a limit has a term to blame") }
  chosen
}

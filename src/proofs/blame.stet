// Why keeping whichever terms fit, one at a time, gives a fair blame.
part of blame

spec fn is_order(order: [Size], count: Int) -> Bool {
  every term in order { term < count } and every term in 0..count {
    any listed in order { listed == term }
  }
}

// Multiples

spec fn is_least_multiple(least: Int, a: Int, b: Int) -> Bool {
  least > 0 and a > 0 and b > 0 and least % a == 0 and least % b == 0 and every length: Period {
    if length % a == 0 and length % b == 0 { length % least == 0 }
  }
}

spec fn euclid(a: Int, b: Int) -> Int {
  decreases b

  if b <= 0 { a } else { euclid(b, a % b) }
}

proof fn multiple_of(divisor: Int, times: Int, number: Int) {
  require divisor > 0, number == divisor * times
  claim number % divisor == 0
}

// Euclid's number divides both, and whatever divides the same multiple of both divides that
// multiple of it.
proof fn euclid_rule(a: Int, b: Int, times: Int, divisor: Int) {
  require a > 0, b >= 0, divisor > 0, times * a % divisor == 0, times * b % divisor == 0
  decreases b
  claim euclid(a, b) > 0 and a % euclid(a, b) == 0 and b % euclid(a, b) == 0
  claim times * euclid(a, b) % divisor == 0

  if b == 0 { return }
  euclid_rule(b, a % b, times, divisor)
}

proof fn divides_common_multiple(a: Period, b: Period, length: Int) {
  require length > 0, length % a == 0, length % b == 0
  claim length % (a / a.gcd(b) * b) == 0

  euclid_rule(a, b, length, a * b)
  spec common = euclid(a, b)
  spec greatest = a.gcd(b)
  spec times = length * common / (a * b) * (greatest / common)
  prove length * greatest == a / greatest * b * times * greatest
  multiple_of(a / greatest * b, times, length)
}

proof fn gcd_gives_least_multiple(a: Period, b: Period, greatest: Int) {
  require greatest == a.gcd(b)
  claim is_least_multiple(a / greatest * b, a, b)

  prove every length: Period {
    if length % a == 0 and length % b == 0 { length % (a / greatest * b) == 0 }
  } by {
    divides_common_multiple(a, b, length)
  }
}

// Keeping cycles

// The size is in the repeat already, or can't be added to it.
spec fn is_settled(others: Period, size: Period, limit: Int) -> Bool {
  others % size == 0 or clash(others, size, limit)
}

// A length that holds all the sizes that `others` holds is a multiple of it.
spec fn is_least_for(others: Period, sizes: [Period]) -> Bool {
  every length: Period {
    if holds_same(length, others, sizes) { length % others == 0 }
  }
}

spec fn holds_same(length: Period, others: Period, sizes: [Period]) -> Bool {
  every size in sizes { others % size != 0 or length % size == 0 }
}

proof fn keeping_step(others: Period, sizes: [Period], term: Size, joined: Period, limit: Limit) {
  require term < sizes.size,
    is_least_multiple(joined, others, sizes[term]),
    is_least_for(others, sizes)
  claim if joined > limit { clash(others, sizes[term], limit) }
  claim is_least_for(joined, sizes)
  claim every size in sizes {
    if is_settled(others, size, limit) { is_settled(joined, size, limit) }
  }

  prove every size in sizes {
    if others % size == 0 { joined % size == 0 }
  }
}

proof fn nothing_shorter_suits(blame: Blame, others: Period, sizes: [Period]) {
  require is_least_for(others, sizes)
  require every culprit in blame.culprits {
    culprit.term < sizes.size and others % sizes[culprit.term] != 0
  }

  claim every less in 1..others { not suits_the_rest(less, blame, sizes) } by {
    prove not holds_same(less, others, sizes)
  }
}

// Keeping kinds

spec fn sorts_by(kept: Kinds, is_kept: [Bool], sortings: [Kinds]) -> Bool {
  every a in 0..kept.of_column.size {
    every b in 0..kept.of_column.size {
      kept.is_alike(a, b)
        == every term, sorted in sortings { is_kept.get(term) != true or sorted.is_alike(a, b) }
    }
  }
}

proof fn joining_step(kept: Kinds, sortings: [Kinds], term: Size, joined: Kinds, limit: Limit) {
  require term < sortings.size, kept.count <= limit
  require joined.of_column.size == kept.of_column.size,
    sortings[term].of_column.size == kept.of_column.size
  require every a in 0..kept.of_column.size {
    every b in 0..kept.of_column.size {
      joined.is_alike(a, b) == (kept.is_alike(a, b) and sortings[term].is_alike(a, b))
    }
  }

  claim if joined.count > limit { need_more_frames(kept, sortings[term], limit) }
  claim if sortings[term].count == 1 { joined.count <= kept.count }
  claim every sorted in sortings {
    if need_more_frames(kept, sorted, limit) { need_more_frames(joined, sorted, limit) }
  }

  if sortings[term].count == 1 { fewer_kinds(joined, kept) }
}

// If each kind of `fine` lies within one of `coarse`, it has at least as many.
proof fn fewer_kinds(coarse: Kinds, fine: Kinds) {
  require coarse.of_column.size == fine.of_column.size
  require every a in 0..fine.of_column.size {
    every b in 0..fine.of_column.size {
      if fine.is_alike(a, b) { coarse.is_alike(a, b) }
    }
  }

  claim coarse.count <= fine.count

  pigeonhole_in_range(
    range_list(0, coarse.count),
    kind => fine.of_column.get(coarse.of_column.find_where(own => own == kind) else 0) else 0,
    0,
    fine.count,
  )
}

// Trials

proof fn fair_kinds_are_within(blame: Blame, sortings: [Kinds], width: Int, limit: Int) {
  require is_fair_by_frames(blame, sortings, width, limit)
  claim have_kinds_within(blame.unnamed(sortings.size), sortings, width, blame.others)
}

proof fn only_the_terms_count(first: Blame, second: Blame, trials: Trials, limit: Int) {
  require first.culprits.size == second.culprits.size
  require every at, culprit in first.culprits { culprit.term == second.culprits[at].term }
  claim first.unnamed(trials.sortings.size) == second.unnamed(trials.sortings.size)
  claim if names_none_that_fits(first, trials, limit) {
    names_none_that_fits(second, trials, limit)
  }
}

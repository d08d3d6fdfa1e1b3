// Takes out of a formula what never shows in the cloth, so that it gets no blame.
import ./cloth { Cloth, Crossing, origin }
import ./draft { weaves }
import ./evaluator { Evaluator }
import ./formula { Formula, Point, value }
import ./period { Period }
import ./terms { Term }

// Wherever the formula has a value, the trimmed one has the same.
pub spec fn keeps_values(formula: Formula, trimmed: Formula) -> Bool {
  every point: Point {
    value(formula, point) is none or value(trimmed, point) == value(formula, point)
  }
}

// Leaves out the values that the function works out and doesn't use. They could only raise.
pub fn without_unused(formula: Formula) -> Formula {
  claim keeps_values(formula, result)

  match formula.shape {
    :number(_) | :position(_) => formula
    :binary(:then, _, wanted) => without_unused(wanted.value)
    :binary(operator, left, right) => Formula {
      span: formula.span,
      shape: :binary(
        operator,
        Frozen.of(without_unused(left.value)),
        Frozen.of(without_unused(right.value)),
      ),
    }
    :pick(index, options) => {
      trimmed = options.value.map(option => without_unused(option))
      prove every at, option in options.value { keeps_values(option, trimmed[at]) }
      Formula {
        span: formula.span,
        shape: :pick(Frozen.of(without_unused(index.value)), Frozen.of(trimmed)),
      }
    }
  }
}

// A formula's terms along one axis, and the cycle that each one needs to make the cloth.
pub data Trimmed {
  terms: List<Term>,
  cycles: List<Period>,
  formula: Formula,  // With each term cut to its cycle.
}

// No shorter cycle will do. So if the cycle is over 1, holding the term still spoils the cloth.
pub spec fn needs_cycle(term: Term, cycle: Period, formula: Formula, cloth: Cloth) -> Bool {
  every shorter in 1..cycle {
    if cycle % shorter == 0 { is_too_short(term, shorter, formula, cloth) }
  }
}

spec fn is_too_short(term: Term, cycle: Period, formula: Formula, cloth: Cloth) -> Bool {
  cloth.is_spoiled_by(term.cut(formula, cloth.axis, cycle))
    or (cycle > 1 and cloth.is_spoiled_by(term.shifted(formula, cloth.axis, cycle)))
}

// Cuts each term to the shortest cycle that leaves the cloth as it is. Each cut is tried on top of
// the earlier ones, since two terms that stand in for each other can't both go.
pub fn trimmed(formula: Formula, cloth: Cloth) -> Trimmed {
  proved require weaves(cloth.design, formula)
  claim result.cycles.size == result.terms.size
  claim cloth.is_drawn_by(result.formula)
  claim every at, term in result.terms {
    needs_cycle(term, result.cycles[at], result.formula, cloth)
  }

  used = without_unused(formula)
  found = terms.along(used, cloth.axis)
  (held, needed_at) = hold_idle_terms(used, found, cloth)
  var current = held
  var cycles: List<Period> =
    List.filled_by(found.size, at => if needed_at[at] is none { 1 } else { found[at].period })
  var suspects = needed_at.map(suspect => suspect else origin)

  // One cut can make way for another, so this goes on until a whole round finds none.
  loop {
    // Only cuts that leave the cloth as it is are kept.
    invariant cloth.is_drawn_by(current)

    var is_settled = true
    for at, term in found {
      invariant if is_settled {
        every done in 0..at { needs_cycle(found[done], cycles[done], current, cloth) }
      }

      if shortest_cut(term, cycles[at], current, cloth, edit suspects[at]) is some((cycle, cut)) {
        cycles[at] = cycle
        current = cut
        is_settled = false
      }
    }

    if is_settled { return Trimmed { terms: found, cycles, formula: current } }
  }
}

// Holds all the terms still, and at each flaw lets go of those that it takes to mend it. Returns
// the formula with the rest held, and the crossing where each term was let go. This reads the tile
// about twice, where trying the terms one by one could read it once for each.
fn hold_idle_terms(formula: Formula, found: [Term], cloth: Cloth) -> (Formula, List<Crossing?>) {
  proved require cloth.is_drawn_by(formula)
  claim cloth.is_drawn_by(result.0)

  var needed_at: List<Crossing?> = List.filled(found.size, none), suspect = origin
  loop {
    var held = formula
    for at, term in found {
      if needed_at[at] is not none { continue }
      var cut = Evaluator(term.cut(held, cloth.axis, 1))
      if cloth.has_flaw_at(edit cut, suspect) {
        needed_at[at] = suspect
      } else {
        held = cut.formula
      }
    }

    if not needed_at.has(none) { return (formula, needed_at) }
    if not cloth.has_flaw(held, edit suspect) { return (held, needed_at) }
  }
}

fn shortest_cut(
  term: Term,
  cycle: Period,
  formula: Formula,
  cloth: Cloth,
  edit suspect: Crossing,
) -> (Period, Formula)? {
  claim if result is some((_, cut)) { cloth.is_drawn_by(cut) }
  claim if result is none { needs_cycle(term, cycle, formula, cloth) }

  for shorter in 1..cycle {
    invariant every tried in 1..shorter {
      if cycle % tried == 0 { is_too_short(term, tried, formula, cloth) }
    }

    if cycle % shorter != 0 { continue }

    // In `col % 9 < 2 and MOTIF[col % 9]`, the lookup could be cut to 3, but only because the
    // condition hides the rest of its cycle. A shift brings that part out.
    if shorter > 1 and cloth.has_flaw(term.shifted(formula, cloth.axis, shorter), edit suspect) {
      continue
    }

    cut = term.cut(formula, cloth.axis, shorter)
    if not cloth.has_flaw(cut, edit suspect) { return (shorter, cut) }
  }

  none
}

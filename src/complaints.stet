// Finds what there is to say about each limit that a design passes, or may pass. It trims the
// formula, runs the trials and has the blame chosen.
import ./blame { Blame }
import ./cloth { Cloth }
import ./draft { Draft, Tile, weaves }
import ./finding { Excess, Finding, Limit, Loom, Measure, is_within }
import ./formula { Axis, Formula, Span }
import ./period { Period }
import ./terms { Term }
import ./trial { Trials }
import ./trim { Trimmed }

// Its figures are frames if a woven design needs too many of those, and cycles otherwise.
pub data Complaint {
  excess: Excess,
  named: List<NamedTerm>,
  others: Int,                 // The most that the rest of the terms need together.
  is_cut_short: Bool = false,  // The trials ran out of crossings.
}

pub data NamedTerm { span: Span, size: Int }

pub fn about(
  found: Finding,
  formula: Formula,
  loom: Loom,
  max_crossings: Limit,
) -> List<Complaint> {
  proved require if found is :woven(_, design) { weaves(design, formula) }
  claim if found is :woven(_, design) { result.is_empty() == is_within(loom, design) }

  match found {
    :woven(derived, design) => of_woven(formula, derived, design, loom, max_crossings)
    :unevaluated(_) => of_unevaluated(formula, loom)
    :underived(_, _) | :faulty(_) => []
  }
}

fn of_woven(
  formula: Formula,
  derived: Tile,
  design: Draft,
  loom: Loom,
  max_crossings: Limit,
) -> List<Complaint> {
  proved require weaves(design, formula)
  claim result.is_empty() == is_within(loom, design)

  var by_axis = Map<Axis, Trimmed>(), all = List<Complaint>()
  for excess in loom.excesses(design) {
    axis = excess.measure.axis()
    if not by_axis.has(axis) {
      by_axis[axis] = trim.trimmed(formula, Cloth { design, derived, axis })
    }

    shown = by_axis[axis]
    all.push(match excess.measure {
      :width | :height => by_cycles(excess, shown.terms, shown.cycles)
      :frames => by_trials(excess, shown, derived, max_crossings)
    })
  }

  all
}

// A tile that wasn't evaluated only bounds the repeat. It needs at most a frame for each column.
fn of_unevaluated(formula: Formula, loom: Loom) -> List<Complaint> {
  used = trim.without_unused(formula)
  bound = Tile { width: shorter_period(used, :column), height: shorter_period(used, :row) }
  Measure.all.filter_map(measure => {
    limit = try loom.limit(measure)
    needed = bound.along(measure.axis())
    if needed <= limit { return none }
    found = terms.along(used, measure.axis())
    by_cycles(Excess { measure, needed, limit }, found, found.map(term => term.period))
  })
}

fn shorter_period(used: Formula, axis: Axis) -> Period {
  period.derive(used, axis) catch _ { panic("leaving out unused values can only shorten a period") }
}

fn by_cycles(excess: Excess, all: [Term], cycles: [Period]) -> Complaint {
  complaint(excess, all, blame.for_length(cycles, excess.needed, excess.limit))
}

fn by_trials(excess: Excess, shown: Trimmed, derived: Tile, max_crossings: Limit) -> Complaint {
  var trials = Trials(shown, derived, max_crossings)
  chosen = blame.for_frames(edit trials, excess.limit)
  Complaint { ..complaint(excess, shown.terms, chosen), is_cut_short: trials.is_cut_short }
}

fn complaint(excess: Excess, all: [Term], chosen: Blame) -> Complaint {
  named =
    chosen.culprits.map(culprit => NamedTerm { span: all[culprit.term].span, size: culprit.size })
  Complaint { excess, named, others: chosen.others }
}

// Finds a formula's terms: the places where a position that keeps growing turns into a cycle.
import ./formula { Axis, Formula, Shape, Span }
import ./period { Period }

pub data Term {
  span: Span,
  // This leaves out the cycles of any terms inside it. In `(col + T[col % 13]) % 4` it's 4.
  period: Period,
  // All that the formula takes from this term. Of `col % 100` it may use only `col % 100 < 50`.
  uses: List<Formula>,
}

// A name or a helper puts a term in many places, and a helper may give it several periods.
type TermId = (Span, Period)

type Sources = nothing | only(TermId) | several

// `rest` is there while a formula still grows along the axis. It has its terms held still.
type Reach { sources: Sources, rest: Formula? }

type Search { axis: Axis, uses: Map<TermId, List<Formula>> = Map() }

// The terms are in the file's order. The formula has to have a period along the axis.
pub fn along(formula: Formula, axis: Axis) -> List<Term> {
  var search = Search { axis }
  reach = search.visit(formula)
  if reach.rest is not none { panic("a formula with a period grows only inside its terms") }
  search.note_use(formula, reach)

  terms = search.uses.map((id, uses) => Term { span: id.0, period: id.1, uses })
  terms
    .filter(term => term.period > 1)
    .sorted_by(term => (term.span.start, term.span.end, term.period))
}

fn Search.visit(edit self, formula: Formula) -> Reach {
  match formula.shape {
    :number(_) => Reach { sources: :nothing, rest: none }
    :position(axis) => Reach { sources: :nothing, rest: if axis == @axis { formula } else { none } }
    :binary(:then, unused, wanted) => {
      _ = @join(formula, [unused.value, Formula { span: formula.span, shape: :number(0) }])
      @visit(wanted.value)
    }
    :binary(_, left, right) => @join(formula, [left.value, right.value])
    :pick(index, options) => @join(formula, [index.value] + options.value)
  }
}

fn Search.join(edit self, formula: Formula, operands: [Formula]) -> Reach {
  reaches = operands.map(operand => @visit(operand))
  var sources = Sources.nothing
  for reach in reaches { sources = merged(sources, reach.sources) }

  is_growing = reaches.any(reach => reach.rest is not none)
  if is_growing or sources is :several {
    for at, reach in reaches { @note_use(operands[at], reach) }
  }

  if not is_growing { return Reach { sources, rest: none } }

  held = List.filled_by(operands.size, at => reaches[at].rest else @held_still(operands[at]))
  rest = with_operands(formula, held)
  has_inner_terms = sources is not :nothing
  own = period.derive(rest, @axis) catch _ {
    return Reach { sources: if has_inner_terms { :several } else { :nothing }, rest }
  }

  id = (formula.span, own)
  edit uses = @uses.get_or_insert(id, [])
  if not has_inner_terms { return Reach { sources: :only(id), rest: none } }

  // Its values mix with those of the terms inside it, so its own part is its place in its cycle.
  uses.push(place_in_cycle(@axis, own, formula.span))
  Reach { sources: :several, rest: none }
}

fn merged(a: Sources, b: Sources) -> Sources {
  if a is :nothing { b } else if b is :nothing or a == b { a } else { :several }
}

fn Search.note_use(edit self, formula: Formula, reach: Reach) {
  if reach.sources is :only(id) { @uses.get_or_insert(id, []).push(formula) }
}

// The position on the other axis stands for any value that doesn't move along this one.
fn Search.held_still(self, formula: Formula) -> Formula {
  if formula.shape is :number(_) { return formula }
  Formula { span: formula.span, shape: :position(if @axis is :row { :column } else { :row }) }
}

fn with_operands(formula: Formula, operands: [Formula]) -> Formula {
  shape: Shape = match formula.shape {
    :binary(operator, _, _) => :binary(operator, Frozen.of(operands[0]), Frozen.of(operands[1]))
    :pick(_, _) => :pick(Frozen.of(operands[0]), Frozen.of(copy operands[1..]))
    :number(_) | :position(_) => formula.shape
  }

  Formula { span: formula.span, shape }
}

fn place_in_cycle(axis: Axis, size: Period, span: Span) -> Formula {
  position = Frozen.of(Formula { span, shape: :position(axis) })
  Formula {
    span,
    shape: :binary(:remainder, position, Frozen.of(Formula { span, shape: :number(size) })),
  }
}

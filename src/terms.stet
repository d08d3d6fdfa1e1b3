// Finds a formula's terms: the places where a position that keeps growing turns into a cycle.
import ./formula { Axis, Formula, Operator, Shape, Span }
import ./period { Period }

pub data Term {
  span: Span,
  // This leaves out the cycles of any terms inside it. In `(col + T[col % 13]) % 4` it's 4.
  period: Period,
  // All that the formula takes from this term. Of `col % 100` it may use only `col % 100 < 50`.
  uses: List<Formula>,
  // The mentions of the position that this term wraps around. They count from the formula's left.
  mentions: Set<Int>,
}

// A name or a helper puts a term in many places, and a helper may give it several periods.
type TermId = (Span, Period)

type Sources = nothing | only(TermId) | several

// `rest` is there while a formula still grows along the axis. It has its terms held still.
type Reach { sources: Sources, rest: Formula? }

type Search {
  axis: Axis,
  found: Map<TermId, Term> = Map(),
  mention_count: Int = 0,
  unwrapped: List<Int> = [],    // The mentions that no term has wrapped yet.
  growing: List<Formula> = [],  // The parts that hold those, where they're mixed with a term.
}

// The terms are in the file's order. The formula has to have a period along the axis.
pub fn along(formula: Formula, axis: Axis) -> List<Term> {
  var search = Search { axis }
  reach = search.visit(formula)
  if reach.rest is not none { panic("a formula with a period grows only inside its terms") }
  search.note_use(formula, reach)

  search.found.values()
    .filter(term => term.period > 1)
    .sorted_by(term => (term.span.start, term.span.end, term.period))
}

fn Search.visit(edit self, formula: Formula) -> Reach {
  match formula.shape {
    :position(axis) if axis == @axis => {
      @unwrapped.push(@mention_count)
      @mention_count += 1
      Reach { sources: :nothing, rest: formula }
    }
    :number(_) | :position(_) => Reach { sources: :nothing, rest: none }
    :binary(:then, unused, wanted) => {
      _ = @join(formula, [unused.value, Formula { span: formula.span, shape: :number(0) }])
      @visit(wanted.value)
    }
    :binary(_, left, right) => @join(formula, [left.value, right.value])
    :pick(index, options) => @join(formula, [index.value] + options.value)
  }
}

fn Search.join(edit self, formula: Formula, operands: [Formula]) -> Reach {
  outside = @unwrapped.size
  growing_outside = @growing.size
  reaches = operands.map(operand => @visit(operand))
  var sources = Sources.nothing
  for reach in reaches { sources = merged(sources, reach.sources) }

  is_growing = reaches.any(reach => reach.rest is not none)
  if is_growing or sources is :several {
    for at, reach in reaches { @note_use(operands[at], reach) }
  }

  if not is_growing { return Reach { sources, rest: none } }

  held = List.filled_by(operands.size, at => reaches[at].rest else @held_still(operands[at]))
  rest = with_operands(formula, held)
  has_inner_terms = sources is not :nothing
  for at, reach in reaches {
    if has_inner_terms and reach.rest is not none and reach.sources is :nothing {
      @growing.push(operands[at])
    }
  }

  own = period.derive(rest, @axis) catch _ {
    return Reach { sources: if has_inner_terms { :several } else { :nothing }, rest }
  }

  id = (formula.span, own)
  edit term =
    @found.get_or_insert(id, Term { span: formula.span, period: own, uses: [], mentions: Set() })
  term.mentions.extend(@unwrapped.split_off(outside))
  if not has_inner_terms { return Reach { sources: :only(id), rest: none } }

  // Its values mix with those of the terms inside it, so it only answers for the parts that grow.
  term.uses.extend(@growing.split_off(growing_outside))
  Reach { sources: :several, rest: none }
}

fn merged(a: Sources, b: Sources) -> Sources {
  if a is :nothing { b } else if b is :nothing or a == b { a } else { :several }
}

fn Search.note_use(edit self, formula: Formula, reach: Reach) {
  if reach.sources is :only(id) { @found[id].uses.push(formula) }
}

// The position on the other axis stands for any value that doesn't move along this one.
fn Search.held_still(self, formula: Formula) -> Formula {
  if formula.shape is :number(_) { return formula }
  Formula { span: formula.span, shape: :position(if @axis is :row { :column } else { :row }) }
}

fn with_operands(formula: Formula, operands: [Formula]) -> Formula {
  shape: Shape = match formula.shape {
    :binary(operator, _, _) => :binary(operator, Frozen.of(operands[0]), Frozen.of(operands[1]))
    :pick(_, _) => :pick(Frozen.of(operands[0]), Frozen.of(copy operands[1..]))
    :number(_) | :position(_) => formula.shape
  }

  Formula { span: formula.span, shape }
}

fn on_position(axis: Axis, operator: Operator, number: Int, span: Span) -> Formula {
  position = Frozen.of(Formula { span, shape: :position(axis) })
  Formula {
    span,
    shape: :binary(operator, position, Frozen.of(Formula { span, shape: :number(number) })),
  }
}

// Branches and names copy a use many times over. Copies differ at most in their spans.
pub fn Term.distinct_uses(self) -> List<Formula> {
  if @uses.size <= 1 { return @uses }
  Set.of(@uses.map(use => placed_at(use, @span))).keys()
}

fn placed_at(formula: Formula, span: Span) -> Formula {
  shape: Shape = match formula.shape {
    :number(_) | :position(_) => formula.shape
    :binary(operator, left, right) => :binary(
      operator,
      Frozen.of(placed_at(left.value, span)),
      Frozen.of(placed_at(right.value, span)),
    )
    :pick(index, options) => :pick(
      Frozen.of(placed_at(index.value, span)),
      Frozen.of(options.value.map(option => placed_at(option, span))),
    )
  }

  Formula { span, shape }
}

// The formula, with this term going round just its first `cycle` positions. At 1 it's held still.
// The formula has to be the one that the term was found in, or a cut of that one.
pub fn Term.cut(self, formula: Formula, axis: Axis, cycle: Period) -> Formula {
  @reading(formula, axis, on_position(axis, :remainder, cycle, @span))
}

// The formula, with this term alone shifted along the axis.
pub fn Term.shifted(self, formula: Formula, axis: Axis, distance: Int) -> Formula {
  @reading(formula, axis, on_position(axis, :add, distance, @span))
}

fn Term.reading(self, formula: Formula, axis: Axis, stand_in: Formula) -> Formula {
  with_stand_ins(formula, axis, mention => if @mentions.has(mention) { stand_in } else { none })
}

// Column `a * width + b` of the result has the held terms at column a, and the others at column b.
pub fn paired(formula: Formula, held: [Term], width: Period) -> Formula {
  var mentions = Set<Int>()
  for term in held { mentions.add_all(term.mentions) }

  with_stand_ins(formula, :column, mention => {
    on_position(
      :column,
      if mentions.has(mention) { :divide } else { :remainder },
      width,
      formula.span,
    )
  })
}

// A stand-in mentions the position once, so the mentions keep their numbers.
fn with_stand_ins(formula: Formula, axis: Axis, stand_in: fn(Int) -> Formula?) -> Formula {
  var done = Replaced {}
  replace_in(formula, axis, stand_in, edit done) else formula
}

// A part with fewer mentions than this isn't worth looking for among the earlier ones.
const min_shared_mentions = 32

// `parts` has the first changed part for each place in the file and number of mentions.
type Replaced { mention_count: Int = 0, parts: Map<(Span, Int), Formula> = Map() }

// The copies of a name's formula share their memory. Keeping that so makes them quicker to read.
fn Replaced.shared(edit self, take part: Formula, mentions: Int) -> Formula {
  if mentions < min_shared_mentions { return part }
  earlier = @parts.get_or_insert((part.span, mentions), part)
  if earlier == part { earlier } else { part }
}

// Returns none if the part doesn't change. What doesn't change is shared, since a table may be
// long.
fn replace_in(
  part: Formula,
  axis: Axis,
  stand_in: fn(Int) -> Formula?,
  edit done: Replaced,
) -> Formula? {
  before = done.mention_count
  shape: Shape = match part.shape {
    :position(moving) if moving == axis => {
      done.mention_count += 1
      return stand_in(before)
    }
    :number(_) | :position(_) => return none
    :binary(operator, left, right) => {
      a = replace_in(left.value, axis, stand_in, edit done)
      b = replace_in(right.value, axis, stand_in, edit done)
      if a is none and b is none { return none }
      :binary(operator, frozen_or(a, left), frozen_or(b, right))
    }
    :pick(index, options) => {
      new_index = replace_in(index.value, axis, stand_in, edit done)
      var new_options = options, is_changed = new_index is not none
      for at, option in options.value {
        changed = replace_in(option, axis, stand_in, edit done) else continue
        new_options.edit_value(all => all[at] = changed)
        is_changed = true
      }

      if not is_changed { return none }
      :pick(frozen_or(new_index, index), new_options)
    }
  }

  done.shared(Formula { span: part.span, shape }, done.mention_count - before)
}

fn frozen_or(take changed: Formula?, original: Frozen<Formula>) -> Frozen<Formula> {
  if take changed is some(formula) { Frozen.of(formula) } else { original }
}

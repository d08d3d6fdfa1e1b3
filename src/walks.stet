// Goes through a table a step at a time, as Python's iterators do.
part of translate

// What's left to go through, with the source that comes next at the end.
data Walk { sources: List<Source> = [] }

type Source = table(items: Frozen<List<Value>>, at: Size) | ready(Frozen<List<Step>>, at: Size)

// Whoever takes a step has to keep its errors.
type Step =
  | item(Value)
  | check(Value)  // This is worked out on the way, and matters only for its errors.
  | branch(Node, List<Walk>, Span)  // The walk at the index comes next, and then the rest.

fn Walk.of(take source: Source) -> Walk { Walk { sources: [source] } }

fn Walk.of_steps(take steps: List<Step>) -> Walk { Walk.of(:ready(Frozen.of(steps), 0)) }

fn Walk.then(self, rest: Walk) -> Walk { Walk { sources: rest.sources + @sources } }

// Starts to go through an expression. The errors of working it out are kept in `risks`.
fn Translator.opened(edit self, id: ExpressionId, scope: Scope, edit risks: Risks) -> Walk {
  span = @script.expressions[id].span
  table = @value_of(id, scope)
  risks.keep(table, span)
  through(table, span)
}

fn through(table: Value, span: Span) -> Walk {
  match table {
    // A choice of one only stands for errors, which have been kept.
    :choice(_, options, _) if options.size == 1 => through(options.value[0], span)
    :choice(index, options, made_at) =>
      Walk.of_steps([:branch(index, options.value.map(option => through(option, span)), made_at)])
    else => Walk.of(:table(tables.in_order(table, span), 0))
  }
}

// Returns none once the walk has ended.
fn Translator.next(edit self, edit walk: Walk, span: Span) -> Step? {
  while edit walk.sources.last() is some(source) {
    if @step_of(edit source, span) is some(step) { return step }
    _ = walk.sources.pop()
  }

  none
}

fn Translator.step_of(edit self, edit source: Source, span: Span) -> Step? {
  @count_step(span)
  match edit source {
    :table(items, at) => {
      item = try items.value.get(at)
      at += 1
      Step.item(item)
    }
    :ready(steps, at) => {
      step = try steps.value.get(at)
      at += 1
      step
    }
  }
}

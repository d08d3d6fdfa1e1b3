// Goes through a table or a generator an item at a time, as Python's iterators do.
part of translate

// What's left to go through, with the source that comes next at the end.
data Walk { sources: List<Source> = [] }

type Source =
  | table(whole: Value, items: Frozen<List<Value>>, at: Size)
  | ready(Frozen<List<Event>>, at: Size)
  | generator(Generator)
  | zip(Zip)
  | counter(start: Value, count: Int)  // It never ends.

// What a walk comes to next. Whoever takes it has to keep its errors.
type Event =
  | item(Value)
  | risk(Value)  // This is worked out on the way, and matters only for its errors.
  | branch(Node, List<Walk>, Span)  // The walk at the index comes next, and then the rest.

fn Walk.of(take source: Source) -> Walk { Walk { sources: [source] } }

fn Walk.of_events(take events: List<Event>) -> Walk { Walk.of(:ready(Frozen.of(events), 0)) }

fn Walk.then(self, rest: Walk) -> Walk { Walk { sources: rest.sources + @sources } }

fn Walk.finished_events(self) -> [Event] {
  [:ready(events, _)] = @sources else panic("a finished walk has its events ready")
  events.value
}

fn kept_for_later(span: Span) -> Unsupported {
  Unsupported { span, what: "a generator or iterator that isn't gone through on the spot" }
}

// Starts to go through an expression, with the errors of working it out as its first event.
fn Translator.walk_of(edit self, id: ExpressionId, scope: Scope) -> Walk {
  var risks = Risks()
  var walk = @opened(id, scope, edit risks)
  errors = risks.before(:nothing)
  if errors.may_raise() { walk.sources.extend(Walk.of_events([:risk(errors)]).sources) }
  walk
}

// The errors that Python would meet before it asks for the first item are kept in `risks`.
fn Translator.opened(edit self, id: ExpressionId, scope: Scope, edit risks: Risks) -> Walk {
  max_depth 1_000

  expression = @script.expressions[id]
  span = expression.span
  if @called_builtin(expression.form, scope) is some(builtin)
      and expression.form is :call(_, arguments, _)
      and @opened_call(builtin, arguments, scope, edit risks, span) is some(walk) {
    return walk
  }

  match expression.form {
    :generator(_, clauses) => @generator(id, clauses, scope, edit risks)
    :gathered(:list | :tuple, sources) =>
      Walk.of_events(@all_events(sources, scope, edit risks, span))
    :conditional(condition, yes, no) => {
      truth = @value_of(condition, scope).truth(span)
      if truth.constant() is some(known) {
        return @opened(if known == 0 { no } else { yes }, scope, edit risks)
      }

      arms = [no, yes]
      Walk.of_events([
        @branch(
          truth,
          2,
          edit risks,
          span,
          (edit translator, at, edit own) => translator.opened(arms[at], scope, edit own),
        ),
      ])
    }
    else => @opened_table(id, :forward, scope, edit risks)
  }
}

fn Translator.opened_table(
  edit self,
  id: ExpressionId,
  direction: Direction,
  scope: Scope,
  edit risks: Risks,
) -> Walk {
  span = @script.expressions[id].span
  table = @value_of(id, scope)
  risks.keep(table, span)
  if direction is :backward or not is_indexed(table) { @count_parts(table.size(), scope, span) }
  if merges.has_many_tables(table) {
    @detours_met.add(:long_values)
    if @route is :by_detours { return through_by_length(table, direction, span) }
  }

  through(table, direction, span)
}

// The errors of making each option count only where it's chosen.
fn Translator.branch<E>(
  edit self,
  index: Node,
  count: Size,
  edit risks: Risks,
  span: Span,
  option: fn(edit Translator, Size, edit Risks) -> Walk fails E,
) -> Event {
  var walks = List<Walk>(), errors = List<Value>()
  for at in 0..count {
    var own = Risks()
    walks.push(@only_where(index, at, count, (edit inner) => option(edit inner, at, edit own)))
    errors.push(own.before(:nothing))
  }

  risks.keep(value.choose(index, errors, span), span)
  :branch(index, walks, span)
}

type Direction = forward | backward

// The table's errors have to be kept already.
fn through(found: Value, direction: Direction, span: Span) -> Walk {
  table = without_risks(found)
  match table {
    :choice(index, options, made_at) => Walk.of_events([
      :branch(index, options.value.map(option => through(option, direction, span)), made_at),
    ])
    else => through_items(table, tables.in_order(table, span), direction)
  }
}

// What comes after this is followed once for each length, and not for each table.
fn through_by_length(choice: Value, direction: Direction, span: Span) -> Walk {
  (index, options) = merges.by_length(choice, span)
  walks = options.map(items => through_items(choice, Frozen.of(items), direction))
  Walk.of_events([:branch(index, walks, span)])
}

fn through_items(table: Value, take items: Frozen<List<Value>>, direction: Direction) -> Walk {
  if direction is :backward { items.edit_value(all => all.reverse()) }
  Walk.of(:table(table, items, 0))
}

// A choice of one only stands for errors.
fn without_risks(found: Value) -> Value {
  if found is :choice(_, options, _) and options.size == 1 {
    without_risks(options.value[0])
  } else {
    found
  }
}

// Returns none once the walk has ended.
fn Translator.next(edit self, edit walk: Walk, scope: Scope, span: Span) -> Event? {
  max_depth 1_000

  while edit walk.sources.last() is some(source) {
    if @event_of(edit source, scope, span) is some(event) { return event }
    _ = walk.sources.pop()
  }

  none
}

fn Translator.event_of(edit self, edit source: Source, scope: Scope, span: Span) -> Event? {
  match edit source {
    :table(_, items, at) => {
      item = try items.value.get(at)
      @count_step(span)
      at += 1
      Event.item(item)
    }
    :ready(events, at) => {
      event = try events.value.get(at)
      @count_step(span)
      at += 1
      event
    }
    :generator(state) => @generate(edit state, scope)
    :zip(state) => @zip_event(edit state, scope, span)
    :counter(start, count) => {
      count += 1
      Event.item(value.arithmetic(start, :add, value.number(count - 1, span), span))
    }
  }
}

// Goes through each source to its end. All the errors are kept, so no event is a risk.
fn Translator.all_events(
  edit self,
  sources: [ExpressionId],
  scope: Scope,
  edit risks: Risks,
  span: Span,
) -> List<Event> {
  sources.flat_map(source => {
    walk = @opened(source, scope, edit risks)
    @finished(walk, scope, edit risks, span)
  })
}

fn Translator.finished(
  edit self,
  take walk: Walk,
  scope: Scope,
  edit risks: Risks,
  span: Span,
) -> List<Event> {
  max_depth 1_000

  var events = List<Event>(), size = 0
  while @next(edit walk, scope, span) is some(event) {
    match event {
      :risk(found) => risks.keep(found, span)
      :item(item) => {
        risks.keep(item, span)
        size += item.size()
        if size > node.max_size { fail node.too_long(span) }
        events.push(event)
      }
      :branch(index, options, made_at) => events.push(
        @branch(index, options.size, edit risks, made_at, (edit translator, at, edit own) => {
          Walk.of_events(translator.finished(options[at], scope, edit own, span))
        })
      )
    }
  }

  events
}

// A list or a tuple of the items of each source.
fn Translator.gathered(
  edit self,
  kind: Collection,
  sources: [ExpressionId],
  scope: Scope,
  span: Span,
) -> Value {
  var risks = Risks()
  events = @all_events(sources, scope, edit risks, span)
  risks.before(as_table(kind, events, span))
}

// Each branch multiplies the cases that the table has.
fn as_table(kind: Collection, events: [Event], span: Span) -> Value {
  var table = tables.of_items(kind, [], span), items = List<Value>()
  for event in events {
    match event {
      :item(item) => items.push(item)
      :branch(index, options, made_at) => {
        table =
          value.arithmetic(table, :add, tables.of_items(kind, replace(edit items, []), span), span)
        cases = options.map(option => as_table(kind, option.finished_events(), span))
        table = value.arithmetic(table, :add, value.choose(index, cases, made_at), span)
      }
      :risk(_) => panic("a finished walk has no risks")
    }
  }

  value.arithmetic(table, :add, tables.of_items(kind, items, span), span)
}

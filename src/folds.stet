// Sums up a walk in one value. Each item is written once, whatever the `if`s before it, and the
// items are joined by halves, so a long walk makes a formula that's neither huge nor deep.
part of translate

type Fold = sum | count | any | all | max | min | has(Value)

// What it gives for no items, which changes nothing that it's joined to.
fn Fold.of_nothing(self, span: Span) -> Value {
  n = match self {
    :sum | :count | :any | :has(_) => 0
    :all => 1
    :max => Int.min_value()
    :min => Int.max_value()
  }

  value.number(n, span)
}

fn Fold.of_item(self, item: Value, span: Span) -> Value {
  match self {
    :sum => item
    :count => value.number(1, span)  // It's only given finished events, whose errors are kept.
    :any | :all => :number(item.truth(span))
    :max | :min => :number(item.as_node(span))
    :has(wanted) => value.compare(wanted, :equal, item, span)
  }
}

// Whether Python asks for no more items after this part.
fn Fold.is_settled_by(self, part: Value) -> Bool {
  match self {
    :any | :has(_) => part.fixed() == 1
    :all => part.fixed() == 0
    :sum | :count | :max | :min => false
  }
}

fn Fold.joined(self, parts: [Value], span: Span) -> Value {
  if parts.is_empty() { return @of_nothing(span) }
  match self {
    :any | :has(_) => value.in_turn(parts, :either, span)
    :all => value.in_turn(parts, :both, span)
    :sum | :count => total(parts, span)
    :max => builtins.extreme(parts, :maximum, span)
    :min => builtins.extreme(parts, :minimum, span)
  }
}

fn total(parts: [Value], span: Span) -> Value {
  // Fractions are rounded at each step, so their order matters.
  if parts.size > 2 and not parts.any(part => part is :fraction(_)) {
    half = parts.size / 2
    return value.arithmetic(total(parts[..half], span), :add, total(parts[half..], span), span)
  }

  var sum = parts[0]
  for part in parts[1..] { sum = value.arithmetic(sum, :add, part, span) }
  sum
}

// The parts that are given come before the walk's own.
fn Translator.folded(
  edit self,
  fold: Fold,
  take walk: Walk,
  scope: Scope,
  span: Span,
  take parts: List<Value> = [],
) -> Value {
  max_depth 1_000

  var size = 0, made = List.filled(parts.size, List<Check>()), is_settled = false
  loop {
    // Finding that there are no more items may make checks too.
    (next, own) = @with_checks((edit inner) => {
      if is_settled { return none }
      inner.next_part(fold, edit walk, scope, span)
    })

    made.push(own)
    part = next else break
    size += part.size()
    if size > node.max_size { fail node.too_long(span) }
    is_settled = fold.is_settled_by(part)
    parts.push(part)
  }

  @checks.append(fold.until_settled(parts, made, span))
  fold.joined(parts, span)
}

// Returns none once the walk has ended.
fn Translator.next_part(
  edit self,
  fold: Fold,
  edit walk: Walk,
  scope: Scope,
  span: Span,
) -> Value? {
  match try @next(edit walk, scope, span) {
    :item(item) => fold.of_item(item, span)
    :risk(found) => value.after([found], fold.of_nothing(span), span)
    :branch(index, options, made_at) => {
      cases = List.filled_by(
        options.size,
        at => @only_where(index, at, options.size, (edit inner) => {
          inner.folded(fold, copy options[at], scope, span)
        }),
      )
      value.choose(index, cases, made_at)
    }
  }
}

// `made` has the checks of each part, which count only until an earlier one has settled the fold.
fn Fold.until_settled(self, parts: [Value], made: [List<Check>], span: Span) -> List<Check> {
  if made.all(own => own.is_empty()) { return [] }
  if made.size == 1 { return made[0] }

  half = made.size / 2
  var kept = @until_settled(parts[..half], made[..half], span)
  var later = @until_settled(parts[half..], made[half..], span)
  if self is :any | :all | :has(_) {
    so_far = @joined(parts[..half], span).truth(span)
    later = checks.in_option(later, so_far, if self is :all { 1 } else { 0 }, 2)
  }

  kept.append(later)
  kept
}

// A few cases of constants are summed up one by one. That gives a choice among constants, as the
// tables would if they were written out, so it may be a divisor.
fn Translator.folded_events(
  edit self,
  fold: Fold,
  events: [Event],
  scope: Scope,
  span: Span,
  start: [Value] = [],
) -> Value {
  if constant_cases(events) is none {
    return @folded(fold, Walk.of_events(copy events), scope, span, copy start)
  }

  as_table(:tuple, events, span).for_each_case(span, case => {
    fold.joined(start + tables.items_of(case, span).map(item => fold.of_item(item, span)), span)
  })
}

const max_cases = 64

// How many tables the events may give. It's none if there are many, or if an item isn't constant.
fn constant_cases(events: [Event]) -> Int? {
  var cases = 1
  for event in events {
    if event is :item(item) { _ = try item.constant() }
    :branch(_, options, _) = event else continue
    var own = 0
    for option in options { own += try constant_cases(option.finished_events()) }
    cases *= own
    if cases > max_cases { return none }
  }

  cases
}

fn Translator.length(edit self, source: ExpressionId, scope: Scope, span: Span) -> Value {
  var risks = Risks()
  events = @all_events([source], scope, edit risks, span)
  risks.before(@folded_events(:count, events, scope, span))
}

fn Translator.sum(edit self, arguments: [ExpressionId], scope: Scope, span: Span) -> Value {
  var risks = Risks()
  walk = @opened(arguments[0], scope, edit risks)
  start = if arguments is [_, given] { @value_of(given, scope) } else { value.number(0, span) }
  risks.keep(start, span)
  events = @finished(walk, scope, edit risks, span)
  if start.is_numeric() {
    return risks.before(@folded_events(:sum, events, scope, span, [start]))
  }

  // Tables are joined, as in `sum(BLOCKS, [])`.
  risks.before(value.for_each_pair(start, as_table(:tuple, events, span), span, (first, rest) => {
    if first is not :collection(_, _, _) | :fraction(_) { fail value.misused(span) }
    total([first] + tables.items_of(rest, span), span)
  }))
}

// `max` or `min`, which raises where there's no item.
fn Translator.extreme(
  edit self,
  fold: Fold,
  source: ExpressionId,
  scope: Scope,
  span: Span,
) -> Value {
  var risks = Risks()
  events = @all_events([source], scope, edit risks, span)
  if events.is_empty() { fail value.misused(span) }
  best = @folded_events(fold, events, scope, span)
  if events.any(event => event is :item(_)) { return risks.before(best) }

  is_empty = @folded_events(:count, events, scope, span).truth(span).logical_not(span)
  risks.before(value.choose(is_empty, [best], span))
}

// `wanted in source`, for a generator or an iterator.
fn Translator.search(
  edit self,
  wanted: Value,
  source: ExpressionId,
  scope: Scope,
  span: Span,
) -> Value {
  walk = @walk_of(source, scope)
  value.after([wanted], @folded(:has(wanted), walk, scope, span), span)
}

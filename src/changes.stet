// Follows a change to a list, unless the list is shared.
part of translate

// Where a list is held, as in `TIE[i]`. It may be a different list in each case of a choice.
data Holder { name: Text, keys: List<Value>, lists: List<Identity> }

// `held` is what the statement itself holds, such as the item that's added.
fn Translator.holder_of(
  edit self,
  id: ExpressionId,
  held: Value,
  span: Span,
  edit path: Path,
) -> Holder {
  found = @value_of(id, path.scope)
  path.risks.keep(found, span)
  identities = lists.identities(found, span)
  @refuse_shared(identities, held, path, span)

  var keys = List<Value>(), table = id
  loop {
    match @script.expressions[table].form {
      :variable(name) => return Holder { name, keys: keys.reversed(), lists: identities }
      :subscript(outer, index) => {
        keys.push(@value_of(index, path.scope))
        table = outer
      }
      else => fail Unsupported { span, what: "a change to a list that isn't reached from a name" }
    }
  }
}

// Calls can't change the caller's lists, and no expression can change any. So only the names and
// the loops of this call can hold a list that it made.
fn Translator.refuse_shared(
  edit self,
  identities: [Identity],
  held: Value,
  path: Path,
  span: Span,
) {
  for wanted in identities {
    var census = Census { wanted }
    census.add(held)
    count_names(if path.scope.is_top { @globals } else { path.scope.names }, edit census)
    for waiting in path.pending {
      match waiting.task {
        :rounds(_, walk, _) => count_walk(walk, edit census)
        :extension(_, walk, _) => count_extension(walk, edit census)
        :lines(_, _, _) => {}
      }
    }

    @spend(census.visits / visits_per_part, span)
    if wanted < path.scope.first_own or census.places > 1 {
      // It would be refused for whole numbers too, so no fraction is to blame.
      fail Outright { problem: Unsupported { span, what: "a change to a shared list" } }
    }
  }
}

fn count_names(names: Names, edit census: Census) {
  for _, bound in names {
    if bound is some(binding) { census.add(binding.value) }
  }
}

fn count_walk(walk: Walk, edit census: Census) {
  for source in walk.sources { count_source(source, edit census) }
}

fn count_source(source: Source, edit census: Census) {
  match source {
    :table(whole, _, _) => census.add(whole)
    :ready(events, _) => for event in events.value {
      match event {
        :item(item) => census.add(item)
        :branch(_, options, _) => for option in options { count_walk(option, edit census) }
        :risk(_) => {}
      }
    }
    :generator(state) => {
      count_names(state.names, edit census)
      for (_, own) in state.loops { count_walk(own, edit census) }
    }
    :zip(state) => {
      for item in state.row { census.add(item) }
      for own in state.walks { count_walk(own, edit census) }
    }
    :counter(_, _) => {}
  }
}

// In `RUN += RUN` and `RUN += reversed(RUN)`, Python adds just the items that were there before.
fn count_extension(walk: Walk, edit census: Census) {
  for source in walk.sources {
    if source is :table(whole, _, _) {
      census.add_items(whole)
    } else {
      count_source(source, edit census)
    }
  }
}

fn Translator.change(edit self, holder: Holder, wanted: Change, span: Span, edit scope: Scope) {
  if holder.lists.is_empty() { return }  // Looking it up has raised.
  edit names = if scope.is_top { @globals } else { scope.names }
  edit bound = names[holder.name]
  edit binding = bound else panic("the list was found under this name")
  lists.change(edit binding.value, holder.keys, wanted, span)
  tables.require_size(binding.value, span)
  if scope.is_top { binding.fraction = @trace.fraction() }
}

// `table[index] = item`, where `held` is the whole of what the statement assigns.
fn Translator.assign_item(
  edit self,
  id: ExpressionId,
  item: Value,
  held: Value,
  span: Span,
  edit path: Path,
) {
  :subscript(table, index) = @script.expressions[id].form else panic("expected a subscript")
  holder = @holder_of(table, held, span, edit path)
  at = @value_of(index, path.scope).fixed() else fail lists.varying_index(span)

  // It raises wherever reading the item would.
  path.risks.keep(@value_of(id, path.scope), span)
  @change(holder, :assign(at, item), span, edit path.scope)
}

fn Translator.append(
  edit self,
  table: ExpressionId,
  source: ExpressionId,
  span: Span,
  edit path: Path,
) {
  holder = @holder_of(table, :nothing, span, edit path)
  @add_item(holder, @value_of(source, path.scope), span, edit path)
}

fn Translator.add_item(edit self, holder: Holder, item: Value, span: Span, edit path: Path) {
  path.risks.keep(item, span)
  @refuse_shared(holder.lists, item, path, span)
  @change(holder, :append(item), span, edit path.scope)
}

// The items are added one at a time, since a generator may read the list as it grows.
fn Translator.extend(
  edit self,
  table: ExpressionId,
  source: ExpressionId,
  span: Span,
  edit path: Path,
) {
  holder = @holder_of(table, :nothing, span, edit path)
  walk = @opened(source, path.scope, edit path.risks)
  @schedule(:extension(holder, walk, span), edit path)
}

fn Translator.extend_by_one(
  edit self,
  holder: Holder,
  take walk: Walk,
  span: Span,
  edit path: Path,
) -> Turn {
  event = @next(edit walk, path.scope, span) else return :go_on
  if event is :branch(index, options, made_at) {
    return :fork(
      index,
      options.map(option => Task.extension(holder, option.then(walk), span)),
      made_at,
    )
  }

  @schedule(:extension(holder, walk, span), edit path)
  if event is :risk(found) { path.risks.keep(found, span) }
  if event is :item(item) { @add_item(holder, item, span, edit path) }
  :go_on
}

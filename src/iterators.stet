// Python's `reversed`, `enumerate` and `zip`, which give their items only as they're asked for.
part of translate

// `row` has the items of the first walks, while those of the others are waited for.
data Zip { walks: List<Walk>, row: List<Value> = [] }

// The built-in that an expression calls, if it's one that's followed.
fn Translator.called_builtin(self, form: Form, scope: Scope) -> Builtin? {
  :call(name, _, []) = form else return none
  if @is_builtin(name, scope) { Builtin.from_name(name) } else { none }
}

// Whether the expression may give a generator or an iterator, and so has no value of its own.
fn Translator.is_lazy(self, id: ExpressionId, scope: Scope) -> Bool {
  form = @script.expressions[id].form
  match form {
    :generator(_, _) => true
    :conditional(_, yes, no) => @is_lazy(yes, scope) or @is_lazy(no, scope)
    else => @called_builtin(form, scope) is some(:reversed | :enumerate | :zip)
  }
}

// Returns none for a call that gives a value like any other.
fn Translator.opened_call(
  edit self,
  builtin: Builtin,
  arguments: [ExpressionId],
  scope: Scope,
  edit risks: Risks,
  span: Span,
) -> Walk? {
  match (builtin, arguments) {
    (:list | :tuple, [_]) => Walk.of_events(@all_events(arguments, scope, edit risks, span))
    (:reversed, [source]) => @opened_table(source, :backward, scope, edit risks)
    (:enumerate, [source] | [source, _]) => {
      walk = @opened(source, scope, edit risks)
      start = if arguments is [_, given] { @value_of(given, scope) } else { value.number(0, span) }
      if not start.is_numeric() { fail value.misused(span) }
      risks.keep(start, span)
      Walk.of(:zip(Zip { walks: [Walk.of(:counter(start, 0)), walk] }))
    }
    (:zip, _) =>
      Walk.of(:zip(Zip { walks: arguments.map(source => @opened(source, scope, edit risks)) }))
    (:reversed | :enumerate, _) => fail value.misused(span)
    else => none
  }
}

fn Translator.zip_event(edit self, edit zip: Zip, scope: Scope, span: Span) -> Event? {
  if zip.walks.is_empty() { return none }
  while zip.row.size < zip.walks.size {
    at = zip.row.size
    match try @next(edit zip.walks[at], scope, span) {
      :risk(found) => return Event.risk(found)
      :item(item) => {
        // It's been worked out, even if a later walk ends.
        zip.row.push(item)
        if item.may_raise() { return Event.risk(item) }
      }
      :branch(index, options, made_at) => {
        // Which items meet from here on depends on the option, so each gets all that's left.
        walks = options.map(option => {
          var own = copy zip
          own.walks[at] = option.then(zip.walks[at])
          Walk.of(:zip(own))
        })

        zip.walks.clear()
        return Event.branch(index, walks, made_at)
      }
    }
  }

  Event.item(tables.of_items(:tuple, replace(edit zip.row, []), span))
}

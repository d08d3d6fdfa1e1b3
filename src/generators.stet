// Follows a generator only as far as it's asked for items, so a round that's skipped raises
// nothing.
part of translate

data Generator {
  id: ExpressionId,
  names: Names,
  loops: List<(Size, Walk)>,  // The clauses that are going through something, outermost first.
  clause: Size?,              // The next one, in the middle of a round. The item follows the last.
}

// Python works out the first table at once, and outside the generator's own names.
fn Translator.generator(
  edit self,
  id: ExpressionId,
  clauses: [Clause],
  scope: Scope,
  edit risks: Risks,
) -> Walk {
  :over(_, source) = clauses[0] else panic("a generator begins with a `for`")
  var names: Names = Map()
  unbind(clauses, edit names)
  first = @opened(source, scope, edit risks)
  Walk.of(:generator(Generator { id, names, loops: [(0, first)], clause: none }))
}

fn unbind(clauses: [Clause], edit names: Names) {
  for clause in clauses {
    if clause is :over(target, _) {
      for name in names_in(target) { names[name] = none }
    }
  }
}

fn names_in(target: Target) -> List<Text> {
  match target {
    :variable(name) => [name]
    :item(_) => []
    :unpack(parts) => parts.flat_map(part => names_in(part))
  }
}

fn name_parts(target: Target, item: Value, edit names: Names, span: Span) {
  match target {
    :item(_) => panic("a loop assigns only to names")
    :variable(name) => names[name] = Binding { value: item }
    :unpack(parts) => {
      for at, part in parts {
        name_parts(part, tables.unpacked(item, at, parts.size, span), edit names, span)
      }
    }
  }
}

fn Translator.generate(edit self, edit state: Generator, outer: Scope) -> Event? {
  var scope = Scope {
    names: replace(edit state.names, Map()),
    outer,
    is_aside: outer.is_aside,
    loops: outer.loops + 1,
  }

  event = @advance(edit state, edit scope, outer)
  state.names = take scope.names
  event
}

fn Translator.advance(edit self, edit state: Generator, edit scope: Scope, outer: Scope) -> Event? {
  from constants

  expression = @script.expressions[state.id]
  span = expression.span
  :generator(element, clauses) = expression.form else panic("expected a generator")

  loop {
    if state.clause.take() is some(at) {
      match clauses.get(at) {
        none => return Event.item(@value_of(element, scope))
        some(:over(_, source)) => state.loops.push((at, @walk_of(source, scope)))
        some(:only_if(condition)) => {
          truth = @value_of(condition, scope).truth(span)
          known = truth.constant() else {
            passed = Generator { id: state.id, names: scope.names, loops: [], clause: at + 1 }
            unbind(clauses[at..], edit scope.names)
            return Event.branch(truth, [Walk {}, Walk.of(:generator(passed))], span)
          }

          if known != 0 { state.clause = at + 1 }
        }
      }

      continue
    }

    edit innermost = state.loops.last() else return none
    at = innermost.0
    event = if at == 0 {
      @next(edit innermost.1, outer, span)
    } else {
      @next(edit innermost.1, scope, span)
    }

    match event {
      none => _ = state.loops.pop()
      some(:risk(_)) => return event
      some(:item(item)) => {
        if clauses[at] is :over(target, _) { name_parts(target, item, edit scope.names, span) }
        state.clause = at + 1
        if item.may_raise() { return Event.risk(item) }
      }
      some(:branch(index, options, made_at)) => {
        walks = options.map(option => Walk.of(:generator(Generator {
          id: state.id,
          names: scope.names,
          loops: [(at, option)],
          clause: none,
        })))

        // What these names are left with depends on the crossing.
        unbind(clauses[at..], edit scope.names)
        return Event.branch(index, walks, made_at)
      }
    }
  }
}

// Follows statements. Where the crossing decides what comes next, as at an `if`, all that's left of
// the function is followed once for each way.
part of translate

type Task =
  | lines(BlockId, at: Size, end: Size)
  | rounds(Loop, Walk, Span)
  | extension(Holder, Walk, Span)

// At the top, the trace has what the `for`s and `if`s around the task have met.
data Pending { task: Task, trace: Trace = :clear }

// One way through a function, or through a statement at the top. The next task is the last.
data Path { pending: List<Pending>, scope: Scope, risks: Risks }

type Turn = go_on | give(Value) | fork(Node, List<Task>, Span)

fn Translator.whole_block(self, block: BlockId) -> Task {
  :lines(block, 0, @script.blocks[block].size)
}

fn Translator.run(edit self, take task: Task, take scope: Scope) -> Value {
  @follow(Path { pending: [Pending { task }], scope, risks: Risks() })
}

// Returns what the function gives from here on.
fn Translator.follow(edit self, take path: Path) -> Value {
  max_depth 1_000

  while path.pending.pop() is some(next) {
    if path.scope.is_top { @resume(next.trace) }
    match take @perform(take next.task, edit path) {
      :go_on => {}
      :give(answer) => return path.risks.before(answer)
      :fork(index, tasks, span) => {
        // No crossing is known at the top, so the index raises, and nothing after it is reached.
        var answers = List.filled(tasks.size, Value.nothing)
        if not path.scope.is_top {
          for at, task in reverse tasks {
            @count_fork(path.scope, span)
            answers[at] = @only_where(index, at, tasks.size, (edit inner) => {
              pending = path.pending + [Pending { task }]
              inner.follow(Path { pending, scope: copy path.scope, risks: Risks() })
            })
          }
        }

        return path.risks.before(value.choose(index, answers, span))
      }
    }
  }

  path.risks.before(:nothing)
}

fn Translator.schedule(self, take task: Task, edit path: Path) {
  path.pending.push(Pending { task, trace: @trace })
}

fn Translator.perform(edit self, take task: Task, edit path: Path) -> Turn {
  match take task {
    :lines(block, at, end) => {
      if at == end { return :go_on }
      if at + 1 < end { @schedule(:lines(block, at + 1, end), edit path) }
      @execute(@script.blocks[block][at], edit path)
    }
    :rounds(header, walk, span) => @round(header, walk, span, edit path)
    :extension(holder, walk, span) => @extend_by_one(holder, walk, span, edit path)
  }
}

fn Translator.execute(edit self, statement: Statement, edit path: Path) -> Turn {
  span = statement.span
  match statement.action {
    :give(source) => return :give(@value_of(source, path.scope))
    :branch(condition, yes, no) => {
      truth = @value_of(condition, path.scope).truth(span)
      known = truth.constant() else return :fork(truth, [@whole_block(no), @whole_block(yes)], span)
      @schedule(@whole_block(if known == 0 { no } else { yes }), edit path)
    }
    :repeat(header) => {
      walk = @opened(header.source, path.scope, edit path.risks)
      path.scope.loops += 1
      @schedule(:rounds(header, walk, span), edit path)
    }
    :leave_round | :leave_loop => {
      while path.pending.last()?.task is some(:lines(_, _, _)) { _ = path.pending.pop() }
      if statement.action is :leave_loop {
        _ = path.pending.pop()
        path.scope.loops -= 1
      }
    }
    :assign([], call) if @is_print(call, path.scope) => @pass_over(statement, path.scope)
    :insist(_, _) => @pass_over(statement, path.scope)
    :assign(targets, source) => @assign(targets, source, span, edit path)
    :update(target, current, operator, source) =>
      @update(target, current, operator, source, span, edit path)
    :append(table, source) => @append(table, source, span, edit path)
    :extend(table, source) => @extend(table, source, span, edit path)
    :define(_) | :imports(_) => fail misplaced(span)
    :unsupported(what) => fail Unsupported { span, what }
  }

  :go_on
}

fn misplaced(span: Span) -> Unsupported {
  Unsupported { span, what: "this kind of statement here" }
}

// Takes the next event of a `for` loop.
fn Translator.round(edit self, header: Loop, take walk: Walk, span: Span, edit path: Path) -> Turn {
  event = @next(edit walk, path.scope, span) else {
    path.scope.loops -= 1
    @schedule(@whole_block(header.otherwise), edit path)
    return :go_on
  }

  match event {
    :branch(index, options, made_at) => return :fork(
      index,
      options.map(option => Task.rounds(header, option.then(walk), span)),
      made_at,
    )
    :risk(found) => {
      path.risks.keep(found, span)
      @schedule(:rounds(header, walk, span), edit path)
    }
    :item(item) => {
      path.risks.keep(item, span)
      @bind(header.target, item, item, span, edit path)
      @schedule(:rounds(header, walk, span), edit path)
      @schedule(@whole_block(header.body), edit path)
    }
  }

  :go_on
}

fn Translator.assign(
  edit self,
  targets: [Target],
  source: ExpressionId,
  span: Span,
  edit path: Path,
) {
  if path.scope.is_top
      and targets is [:unpack(parts)]
      and @script.expressions[source].form is :collection(:list | :tuple, items)
      and items.size == parts.size {
    return @assign_in_pairs(parts, source, span, edit path)
  }

  var assigned = if targets is [:unpack(_)] and @is_lazy(source, path.scope) {
    @gathered(:tuple, [source], path.scope, span)
  } else {
    @value_of(source, path.scope)
  }

  path.risks.keep(assigned, span)

  // Otherwise each lookup in a comprehension's list would copy the errors of all its rounds.
  if @is_gathered(source, path.scope) { assigned = without_risks(assigned) }
  for target in targets { @bind(target, assigned, assigned, span, edit path) }
}

// In `SETT, ENDS = 24.5, 4` at the top, each name comes from its own item.
fn Translator.assign_in_pairs(
  edit self,
  parts: [Target],
  source: ExpressionId,
  span: Span,
  edit path: Path,
) {
  (assigned, traces) = @traced_items(source, path.scope)
  path.risks.keep(assigned, span)
  has_fractions = traces.any(own => own is not :clear)
  for at, part in parts {
    if has_fractions { @resume(traces[at]) }
    @bind(part, tables.unpacked(assigned, at, parts.size, span), assigned, span, edit path)
  }
}

fn Translator.update(
  edit self,
  target: Target,
  current: ExpressionId,
  operator: Arithmetic,
  source: ExpressionId,
  span: Span,
  edit path: Path,
) {
  before = if target is :variable(name) {
    @look_up(name, path.scope, span)
  } else {
    @value_of(current, path.scope)
  }

  if operator is :add and before.may_be(:list) {
    // Python assigns the list back to its holder, and a tuple refuses that.
    if @script.expressions[current].form is :subscript(table, _)
        and @value_of(table, path.scope).may_be(:tuple) {
      fail lists.not_a_list(span)
    }

    return @extend(current, source, span, edit path)
  }

  if operator is not :add and not before.is_numeric() and before is not :fraction(_) {
    fail value.not_a_number(span)
  }

  operand = @value_of(source, path.scope)
  assigned = @identified(@counted_arithmetic(before, operator, operand, path.scope, span))
  @count_whole(assigned, path.scope, span)
  path.risks.keep(assigned, span)
  @bind(target, assigned, assigned, span, edit path)
}

// `held` is the whole of what the statement assigns.
fn Translator.bind(
  edit self,
  target: Target,
  assigned: Value,
  held: Value,
  span: Span,
  edit path: Path,
) {
  match target {
    :variable(name) => @store(name, assigned, edit path.scope)
    :item(id) => @assign_item(id, assigned, held, span, edit path)
    :unpack(parts) => {
      for at, part in parts {
        @bind(part, tables.unpacked(assigned, at, parts.size, span), held, span, edit path)
      }
    }
  }
}

// At the top, a fraction that was met stays with the name until that's read.
fn Translator.store(edit self, name: Str, take assigned: Value, edit scope: Scope) {
  if scope.is_top {
    @globals[name] = Binding { value: assigned, fraction: @trace.fraction() }
  } else {
    scope.names[name] = Binding { value: assigned }
  }
}

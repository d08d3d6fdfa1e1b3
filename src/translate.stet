// Follows a pattern function with the row and the column left open, which gives its formula.
// Names and helper functions are written out, and an `if` is followed both ways.
import ./builtins { Builtin }
import ./checks { Check }
import ./facts { Identity }
import ./formula { Axis, FaultAt, Formula, Span }
import ./fractions
import ./lists { Census, Change }
import ./merges
import ./node { Node, Unsupported }
import ./period
import ./risks { Risks }
import ./slices
import ./syntax {
  Arithmetic, BlockId, Clause, Collection, Comparison, ExpressionId, Form, Function, Loop, Script,
  Statement, Target,
}
import ./value { Binding, Routine, Value }
import ./tables
import ./texts

part asides, changes, detours, effort, folds, generators, iterators, statements, traces, walks

// The formula is the one that the design would have without its prints and asserts.
pub data Pattern {
  title: Text,
  row_name: Text,
  column_name: Text,
  formula: Formula,
  checks: List<Check>,
}

pub type NoPattern =
  | no_functions
  | not_found(Text)
  | several(List<Text>)
  | wrong_parameters(Text)
  | same_axis(first: Text, second: Text, Axis)

// A name with no value is a local that isn't assigned yet, or an import.
type Names = Map<Text, Binding?>

// The names that hide the file's own. At the top of the file there are none.
data Scope {
  names: Names = Map(),
  outer: read Scope? = none,  // The scope around a generator, a print or an assert.
  is_top: Bool = false,
  is_aside: Bool = false,   // The code is written inside a print or an assert.
  loops: Int = 0,           // How many are under way, here and in the callers.
  first_own: Identity = 0,  // Older lists came in as parameters, or from the top of the file.
}

fn Scope.find(self, name: Str) -> Binding?? {
  if @names.has(name) { @names.get(name) } else { (try @outer).find(name) }
}

type Translator {
  script: read Script,
  globals: Names = Map(),
  effort: Int = 0,
  next_identity: Identity = 0,
  trace: Trace = :clear,     // traces.stet says what this holds.
  is_weaving: Bool = false,  // The top of the file is done, and the function is being followed.
  checks: List<Check> = [],
  open_asides: Int = 0,  // How many prints and asserts are under way.
  aside_effort: Int = 0,
  route: Route,
  detours_met: Set<Detour> = Set(),  // Whether or not the route took them.
}

// What a try comes to, unless it fails for an error at the top or for want of a pattern function.
type Answer = followed(Pattern) | refused(Unsupported)

pub fn pattern(script: Script, wanted: Str?) -> Pattern {
  (title, span) = find_function(script, wanted)
  var direct = Translator { script, route: :direct }
  var answer = direct.attempt(title, span)
  if needed_detour(answer, direct.detours_met) is some(detour) {
    var roundabout = Translator { script, route: :by_detours }
    second = roundabout.attempt(title, span)
    if second_try_wins(detour, second) { answer = second }
  }

  match take answer {
    :followed(found) => found
    :refused(problem) => fail problem
  }
}

fn Translator.attempt(edit self, title: Str, span: Span) -> Answer {
  found = @translated(title, span) catch e {
    if e is not Outright(_) and @refused_fraction() is some(problem) { return :refused(problem) }
    return match e {
      TooDeep(_) =>
        :refused(Unsupported { span, what: "code that recurses or branches this deeply" })
      Unsupported(problem) | Outright { problem } => :refused(problem)
      NoPattern(problem) => fail problem
      FaultAt(cause) => fail cause
    }
  }

  :followed(found)
}

// Without a name, it's the file's only function, or else the one called `pattern`.
fn find_function(script: Script, wanted: Str?) -> (Text, Span) {
  var defined = Map<Text, Span>()
  for statement in script.blocks[script.top_level] {
    match statement.action {
      :define(function) => defined[function.title] = statement.span
      :unsupported(what) => fail Unsupported { span: statement.span, what }
      else => {}
    }
  }

  titles = defined.keys()
  title: Text = match (wanted, titles.size) {
    (some(given), _) => given
    (none, 0) => fail NoPattern.no_functions
    (none, 1) => titles[0]
    (none, _) => if defined.has("pattern") { "pattern" } else { fail NoPattern.several(titles) }
  }

  (title, defined.get(title) else fail NoPattern.not_found(title))
}

fn Translator.translated(edit self, title: Str, span: Span) -> Pattern {
  // A parameter that names an axis is never read as the other.
  claim if succeeds {
    named_axis(result.row_name) != :column and named_axis(result.column_name) != :row
  }

  // An error at the top stops the import, so nothing after it is followed.
  for at, statement in @script.blocks[@script.top_level] {
    for found in @declare(statement, at) {
      if found.may_raise() { _ = found.numbers_only(span).formula.evaluate(0, 0) }
    }
  }

  some(some(Binding { value: :routine(routine), fraction })) =
    copy @globals.get(title) else fail NoPattern.not_found(title)
  parameters = routine.function.parameters
  if not (parameters.size - routine.defaults.size <= 2 <= parameters.size) {
    fail NoPattern.wrong_parameters(title)
  }

  first = parameters[0]
  second = parameters[1]
  if named_axis(first.title) is some(axis) and named_axis(second.title) == axis {
    fail NoPattern.same_axis(first.title, second.title, axis)
  }

  is_swapped = named_axis(first.title) == :column or named_axis(second.title) == :row
  (row, column) = if is_swapped { (second, first) } else { (first, second) }
  var arguments: List<Value> = [
    :number(node.position(:row, row.span)),
    :number(node.position(:column, column.span)),
  ]
  if is_swapped { arguments.reverse() }

  @meet_name(fraction)
  @is_weaving = true
  returned = @call(routine.value, arguments, [], 0, span)
  if @refused_fraction() is some(problem) { fail problem }
  Pattern {
    title,
    row_name: row.title,
    column_name: column.title,
    formula: returned.truth(span).formula.value,
    checks: replace(edit @checks, []),
  }
}

// The row comes first, unless the parameters' names say otherwise.
fn named_axis(parameter: Str) -> Axis? {
  match parameter.cut('_').0.lower_ascii() {
    "row" | "r" | "y" | "pick" | "weft" => :row
    "column" | "col" | "c" | "x" | "end" | "warp" => :column
    else => none
  }
}

// Follows a statement at the top of the file, and returns the values that it worked out.
fn Translator.declare(edit self, statement: Statement, at: Size) -> List<Value> {
  match statement.action {
    :define(function) => {
      defaults = function.defaults.map(id => @default_of(id))
      @globals[function.title] = Binding {
        value: :routine(Frozen.of(Routine { function, defaults })),
      }

      defaults.map(given => given.value)
    }
    :imports(names) => {
      for name in names { @globals[name] = none }
      []
    }
    else => {
      line = Task.lines(@script.top_level, at, at + 1)
      (errors, _) = @traced((edit inner) => inner.run(line, Scope { is_top: true }))
      [errors]
    }
  }
}

fn Translator.default_of(edit self, id: ExpressionId) -> Binding {
  (found, own) = @traced((edit inner) => inner.value_of(id, Scope { is_top: true }))
  Binding { value: found, fraction: own.fraction() }
}

fn Translator.look_up(edit self, name: Str, scope: Scope, span: Span) -> Value {
  if @is_builtin(name, scope) { fail refused_builtin(name, span) }
  own = scope.find(name)
  binding = if own is none { @globals.get(name) } else { own }
  some(some(found)) = binding
    else fail Unsupported { span, what: "a name that the file gives no value here" }
  @meet_name(found.fraction)
  found.value
}

// The file's own names hide Python's.
fn Translator.is_builtin(self, name: Str, scope: Scope) -> Bool {
  scope.find(name) is none and not @globals.has(name) and @script.builtins.any(own => own == name)
}

// It would be refused for whole numbers too, so no fraction is to blame.
fn refused_builtin(name: Str, span: Span) -> Outright {
  use = if Builtin.from_name(name) is none { "" } else { " outside a call" }
  Outright { problem: Unsupported { span, what: "the built-in `{name}`{use}" } }
}

fn Translator.call_by_name(
  edit self,
  name: Str,
  arguments: [ExpressionId],
  named: [(Text, ExpressionId)],
  scope: Scope,
  span: Span,
) -> Value {
  if @is_builtin(name, scope) {
    if Builtin.from_name(name) is some(builtin) {
      if not named.is_empty() {
        fail Unsupported { span, what: "a call with named arguments" }
      }

      found = @call_builtin(builtin, arguments, scope, span)
      @count_whole(found, scope, span)
      return found
    }

    fail refused_builtin(name, span)
  }

  given = @values_of(arguments + named.map(argument => argument.1), scope)
  :routine(routine) = @look_up(name, scope, span)
    else fail Unsupported { span, what: "a call to something that may not be a function" }
  @call(routine.value, given, named.map(argument => argument.0), scope.loops, span)
}

fn Translator.call_builtin(
  edit self,
  builtin: Builtin,
  arguments: [ExpressionId],
  scope: Scope,
  span: Span,
) -> Value {
  match (builtin, arguments) {
    (:list, [_]) => @gathered(:list, arguments, scope, span)
    (:tuple, [_]) => @gathered(:tuple, arguments, scope, span)
    (:any, [source]) => @folded(:any, @walk_of(source, scope), scope, span)
    (:all, [source]) => @folded(:all, @walk_of(source, scope), scope, span)
    (:sum, [_] | [_, _]) => @sum(arguments, scope, span)
    (:max, [source]) if @is_lazy(source, scope) or @is_gathered(source, scope) =>
      @extreme(:max, source, scope, span)
    (:min, [source]) if @is_lazy(source, scope) or @is_gathered(source, scope) =>
      @extreme(:min, source, scope, span)
    (:len, [source]) if @is_gathered(source, scope) => @length(source, scope, span)
    (:reversed | :enumerate | :zip, _) => fail kept_for_later(span)
    else => {
      given = @values_of(arguments, scope)
      for argument in given {
        if builtin is not :len or not is_indexed(argument) { @count_whole(argument, scope, span) }
      }

      if builtin is :divmod and given is [a, b] {
        parts = [
          @arithmetic_or_detour(a, :divide, b, span),
          @arithmetic_or_detour(a, :remainder, b, span),
        ]
        return tables.collection(:tuple, parts, span)
      }

      builtin.call(given, span)
    }
  }
}

// Such a list needn't be built to be summed up, which matters if its `if`s depend on the crossing.
fn Translator.is_gathered(self, id: ExpressionId, scope: Scope) -> Bool {
  form = @script.expressions[id].form
  form is :gathered(:list | :tuple, _) or @called_builtin(form, scope) is some(:list | :tuple)
}

// The last arguments are passed by the names.
fn Translator.call(
  edit self,
  routine: Routine,
  arguments: [Value],
  names: [Text],
  loops: Int,
  span: Span,
) -> Value {
  scope = Scope {
    names: starting_names(routine, arguments, names, span),
    loops,
    first_own: @next_identity,
  }

  @count_parts(scope.names.size, scope, span)
  value.after(arguments, @run(@whole_block(routine.function.body), scope), span)
}

fn starting_names(routine: Routine, arguments: [Value], names: [Text], span: Span) -> Names {
  parameters = routine.function.parameters
  in_order = arguments.size - names.size
  wrong_number = "a call with the wrong number of arguments"
  if in_order > parameters.size { fail Unsupported { span, what: wrong_number } }
  if not names.all(
    name => parameters[in_order..].any(own => own.may_be_named and own.title == name)
  ) {
    fail Unsupported { span, what: "a call with these named arguments" }
  }

  var locals: Names = Map()
  for name in routine.function.locals { locals[name] = none }
  for at, parameter in parameters {
    locals[parameter.title] = if at < in_order {
      Binding { value: arguments[at] }
    } else if names.find(parameter.title) is some(place) {
      Binding { value: arguments[in_order + place] }
    } else {
      routine.defaults.get(at + routine.defaults.size - parameters.size)
        else fail Unsupported { span, what: wrong_number }
    }
  }

  locals
}

fn Translator.values_of(edit self, ids: [ExpressionId], scope: Scope) -> List<Value> {
  ids.map(id => @value_of(id, scope))
}

fn Translator.value_of(edit self, id: ExpressionId, scope: Scope) -> Value {
  @counted_value(id, scope, (edit inner, form, span) => inner.work_out(form, scope, span))
}

// Counts the steps of working an expression out, and identifies the list if it makes one.
fn Translator.counted_value<E>(
  edit self,
  id: ExpressionId,
  scope: Scope,
  work: fn(edit Translator, Form, Span) -> Value fails E,
) -> Value {
  max_depth 1_000

  expression = @script.expressions[id]
  @count_step(expression.span)
  found = work(edit self, expression.form, expression.span)
  @count_result(expression.form, found, scope, expression.span)
  @identified(found)
}

fn Translator.identified(edit self, take found: Value) -> Value {
  if lists.is_new(found) {
    lists.identify(edit found, @next_identity)
    @next_identity += 1
  }

  found
}

// What a constant condition skips isn't followed, which lets a recursion on constants end.
fn Translator.work_out(edit self, form: Form, scope: Scope, span: Span) -> Value {
  match form {
    :number(n) => value.number(n, span)
    :fraction(fraction) => {
      @meet_fraction(span)
      :fraction(fraction)
    }
    :nothing => :nothing
    :variable(name) => @look_up(name, scope, span)
    :unary(operator, operand) => value.unary(operator, @value_of(operand, scope), span)
    :arithmetic(operator, left, right) => {
      first = @value_of(left, scope)
      @counted_arithmetic(first, operator, @value_of(right, scope), scope, span)
    }
    :ratio(left, right) => {
      @meet_fraction(span)
      first = @value_of(left, scope)
      fractions.ratio(first, @value_of(right, scope), span)
        else fail Outright { problem: fractions.unsupported(span) }  // It divides by zero.
    }
    :comparison(first, rest) => {
      left = @value_of(first, scope)
      @chain(left, rest, scope, span)
    }
    :logic(operator, left, right) => {
      first = @value_of(left, scope)
      deciding = if operator is :both { 0 } else { 1 }
      truth = first.truth(span)
      if truth.constant() == deciding { return first }
      second = @value_where(truth, 1 - deciding, right, scope)
      if operator is :both {
        value.both(first, second, span)
      } else {
        value.either(first, second, span)
      }
    }
    :conditional(condition, yes, no) => {
      truth = @value_of(condition, scope).truth(span)
      if truth.constant() is some(known) {
        return @value_of(if known == 0 { no } else { yes }, scope)
      }

      otherwise = @value_where(truth, 0, no, scope)
      value.choose(truth, [otherwise, @value_where(truth, 1, yes, scope)], span)
    }
    :call(name, arguments, named) => @call_by_name(name, arguments, named, scope, span)
    :method(receiver, method, arguments) => {
      found = @value_of(receiver, scope)
      texts.call(found, method, @values_of(arguments, scope), span)
    }
    :text(text) => :text(text)
    :formatted(parts) => @formatted(parts, scope, span)
    :collection(kind, items) => tables.collection(kind, @values_of(items, scope), span)
    :dictionary(entries) => {
      keys = entries.map(entry => @value_of(entry.0, scope))
      tables.dictionary(keys, entries.map(entry => @value_of(entry.1, scope)), span)
    }
    :generator(_, _) => fail kept_for_later(span)
    :gathered(:set, sources) => @gathered(:tuple, sources, scope, span)
      .for_each_case(span, case => tables.collection(:set, tables.items_of(case, span), span))
    :gathered(kind, sources) => @gathered(kind, sources, scope, span)
    :gathered_entries(source) => @gathered(:tuple, [source], scope, span)
      .for_each_case(span, case => tables.of_entries(tables.items_of(case, span), span))
    :subscript(table, index) => {
      found = @value_of(table, scope)
      key = @value_of(index, scope)
      if key.constant() is none or not is_indexed(found) { @count_whole(found, scope, span) }
      may_copy = found is :choice(_, _, _) | :dictionary(_, _, _)
      @on_pair(found, key, may_copy, span, (a, b) => tables.subscript(a, b, span))
    }
    :slice(table, start, stop, step) => {
      found = @value_of(table, scope)
      bounds = [@value_of(start, scope), @value_of(stop, scope), @value_of(step, scope)]
      slices.slice(found, bounds, span)
    }
    :unsupported(what) => fail Unsupported { span, what }
  }
}

// The arithmetic of an expression or a statement, which counts towards the design's steps.
fn Translator.counted_arithmetic(
  edit self,
  left: Value,
  operator: Arithmetic,
  right: Value,
  scope: Scope,
  span: Span,
) -> Value {
  if value.is_by_choice(left, operator, right) {
    @count_parts(left.size() + right.size(), scope, span)
  }

  @arithmetic_or_detour(left, operator, right, span)
}

// `a < b < c` is `a < b and b < c`.
fn Translator.chain(
  edit self,
  left: Value,
  links: [(Comparison, ExpressionId)],
  scope: Scope,
  span: Span,
) -> Value {
  max_depth 1_000

  (comparison, next) = links[0]
  if links.size == 1 and comparison is :inside | :outside and @is_lazy(next, scope) {
    is_found = @search(left, next, scope, span)
    return if comparison is :inside { is_found } else { value.unary(:logical_not, is_found, span) }
  }

  right = @value_of(next, scope)
  may_copy = not (left.is_numeric() and right.is_numeric())
  holds = @on_pair(left, right, may_copy, span, (a, b) => value.compare(a, comparison, b, span))
  if is_table(right) { @count_parts(right.size() + holds.size(), scope, span) }
  if links.size == 1 or holds.constant() == 0 { return holds }
  truth = holds.truth(span)
  rest = @only_where(truth, 1, 2, (edit inner) => inner.chain(right, links[1..], scope, span))
  value.both(holds, rest, span)
}

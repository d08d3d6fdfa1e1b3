// Passes over an aside, which is a print or an assert. It leaves nothing behind but checks, since
// no expression can change a name or a list.
part of translate

// The file's own `print` is a helper like any other.
fn Translator.is_print(self, id: ExpressionId, scope: Scope) -> Bool {
  @script.expressions[id].form is :call(name, _, _) and name == "print" and @is_builtin(name, scope)
}

fn Translator.pass_over(edit self, statement: Statement, outer: Scope) {
  span = statement.span
  scope = Scope { outer, is_aside: true, loops: outer.loops }
  @open_asides += 1
  @count_step(span)
  match statement.action {
    :assign(_, call) => @print(call, scope, span)
    :insist(condition, message) => @insist(condition, message, scope, span)
    else => panic("expected a print or an assert")
  }

  @open_asides -= 1
}

fn Translator.print(edit self, call: ExpressionId, scope: Scope, span: Span) {
  :call(name, arguments, named) = @script.expressions[call].form else panic("expected a call")
  for argument in arguments { _ = @shown(argument, scope, span) }
  for (option, text) in named {
    if option is not "sep" | "end" or @shown(text, scope, span) is not :text(_) {
      fail refused_builtin(name, span)
    }
  }
}

fn Translator.insist(
  edit self,
  condition: ExpressionId,
  message: ExpressionId,
  scope: Scope,
  span: Span,
) {
  @traced_aside((edit inner) => {
    truth = inner.value_of(condition, scope).truth(span)
    if truth.constant() != 1 {
      inner.keep_check(:is_true(truth.formula.value, span), truth.size, span)
    }
  })

  // Python works the message out only once the assert has failed, so its errors add nothing.
  _ = @with_checks((edit inner) => inner.shown(message, scope, span))
}

fn Translator.formatted(edit self, parts: [ExpressionId], scope: Scope, span: Span) -> Value {
  if not scope.is_aside { fail Unsupported { span, what: "this kind of expression" } }
  for part in parts { _ = @shown(part, scope, span) }
  :formatted
}

// Follows a value that's only shown, and keeps its errors.
fn Translator.shown(edit self, id: ExpressionId, scope: Scope, span: Span) -> Value {
  @traced_aside((edit inner) => {
    found = inner.value_of(id, scope)
    if found.may_raise() {
      risk = found.numbers_only(span)
      inner.keep_check(:has_value(risk.formula.value, span), risk.size, span)
    }

    found
  })
}

fn Translator.keep_check(edit self, take check: Check, size: Int, span: Span) {
  @spend(size / visits_per_part, span)
  if check.is_sure_to_pass() { return }
  @spend(parts_per_check, span)
  @checks.push(check)
}

// Follows some code, and hands back the checks that it made instead of keeping them.
fn Translator.with_checks<T, E>(
  edit self,
  follow: fn(edit Translator) -> T fails E,
) -> (T, List<Check>) {
  since = @checks.size
  found = follow(edit self)
  (found, @checks.split_off(since))
}

// Follows code that only some crossings reach, so that its checks count only at those. The code is
// the index's option at `at`, of `count`.
fn Translator.only_where<T, E>(
  edit self,
  index: Node,
  at: Size,
  count: Size,
  follow: fn(edit Translator) -> T fails E,
) -> T {
  (found, made) = @with_checks(follow)
  @checks.append(checks.in_option(made, index, at, count))
  found
}

// Follows an expression that's reached only where the truth is `at`.
fn Translator.value_where(
  edit self,
  truth: Node,
  at: Size,
  id: ExpressionId,
  scope: Scope,
) -> Value {
  @only_where(truth, at, 2, (edit inner) => inner.value_of(id, scope))
}

// A detour writes an operation in another way, which has the same values and errors. Its shape may
// change which terms are listed or named, so a design takes its detours only in a second try, once
// it has got no repeat without them.
part of translate

// A first try goes direct, and a second takes every detour that it meets.
type Route = direct | by_detours

// Each is named for what it gets around.
type Detour =
  | long_values   // One would be copied for each case of another.
  | zero_divisor  // What's divided by it wouldn't be a constant.

// The detour that may mend the first try's answer. If there's none, there's no second try.
fn needed_detour(first: Answer, met: Set<Detour>) -> Detour? {
  if met.has(:long_values) and first is :refused(problem) and problem.is_too_long {
    :long_values
  } else if met.has(:zero_divisor) and not first.has_periods() {
    :zero_divisor
  } else {
    none
  }
}

fn Answer.has_periods(self) -> Bool {
  :followed(found) = self else return false
  period.has_periods(found.formula) and found.checks.all(check => check.has_periods())
}

// A first try that was too long may have stopped short of the real reason, so any second answer
// wins. Past a zero divisor, a refusal may be due to the stand-in, so the first answer stays.
fn second_try_wins(detour: Detour, second: Answer) -> Bool {
  match detour {
    :long_values => true
    :zero_divisor => second is :followed(_)
  }
}

// `may_copy` says that the operation may copy one operand for each case or key of the other.
fn Translator.on_pair(
  edit self,
  left: Value,
  right: Value,
  may_copy: Bool,
  span: Span,
  operation: fn(Value, Value) -> Value fails Unsupported,
) -> Value {
  if may_copy and merges.is_long_pair(left, right) {
    @detours_met.add(:long_values)
    if @route is :by_detours { return merges.by_constants(left, right, span, operation) }
  }

  operation(left, right)
}

fn Translator.arithmetic_or_detour(
  edit self,
  left: Value,
  operator: Arithmetic,
  right: Value,
  span: Span,
) -> Value {
  if divides_by_zero(left, operator, right) {
    @detours_met.add(:zero_divisor)
    if @route is :by_detours { return with_stand_ins(left, operator, right, span) }
  }

  may_copy = value.is_by_choice(left, operator, right)
  @on_pair(left, right, may_copy, span, (a, b) => value.arithmetic(a, operator, b, span))
}

// The divisor is 0, or a constant is divided by a choice that has a 0 in it.
fn divides_by_zero(left: Value, operator: Arithmetic, right: Value) -> Bool {
  if right is :choice(_, options, _) and left.constant() is not none {
    return options.value.any(option => divides_by_zero(left, operator, option))
  }

  value.is_zero_divisor(operator, right) and left.is_numeric()
}

// A division by zero isn't a constant, so it couldn't be a divisor or a size, and that use would
// get the blame. This gives a constant that raises the same error. No crossing ever sees its value.
fn with_stand_ins(left: Value, operator: Arithmetic, right: Value, span: Span) -> Value {
  stand_in = value.number(1, span)
  right.for_each_case(span, case => {
    if value.is_zero_divisor(operator, case) {
      value.after([left, value.error_alone(operator, case, span)], stand_in, span)
    } else {
      value.arithmetic(left, operator, case, span)
    }
  })
}

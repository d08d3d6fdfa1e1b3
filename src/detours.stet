// A detour writes an operation in another way, which has the same values and errors. Its shape may
// change which terms are listed or named, so a design takes its detours only in a second try, once
// it has got no repeat without them.
part of translate

// Notes that long values have come up, and returns whether to take the detour.
fn Translator.merges_long_values(edit self) -> Bool {
  @has_long_values = true
  @is_second_try
}

// `may_copy` says that the operation may copy one operand for each case or key of the other.
fn Translator.on_pair(
  edit self,
  left: Value,
  right: Value,
  may_copy: Bool,
  span: Span,
  operation: fn(Value, Value) -> Value fails Unsupported,
) -> Value {
  if may_copy and merges.is_long_pair(left, right) and @merges_long_values() {
    merges.by_constants(left, right, span, operation)
  } else {
    operation(left, right)
  }
}

fn Translator.operate(
  edit self,
  left: Value,
  operator: Arithmetic,
  right: Value,
  span: Span,
) -> Value {
  if operator is :divide | :remainder and divides_by_zero(left, right) {
    @has_zero_divisor = true
    if @is_second_try { return with_stand_ins(left, operator, right, span) }
  }

  may_copy = is_by_choice(left, operator, right)
  @on_pair(left, right, may_copy, span, (a, b) => value.arithmetic(a, operator, b, span))
}

// The divisor is 0, or a constant is divided by a choice that has a 0 in it.
fn divides_by_zero(left: Value, right: Value) -> Bool {
  if right is :choice(_, options, _) and left.constant() is not none {
    return options.value.any(option => divides_by_zero(left, option))
  }

  right.constant() == 0 and left.is_numeric()
}

// A division by zero isn't a constant, so it couldn't be a divisor or a size, and that use would
// get the blame. This gives a constant that raises the same error. No crossing ever sees its value.
fn with_stand_ins(left: Value, operator: Arithmetic, right: Value, span: Span) -> Value {
  one = value.number(1, span)
  right.for_each_case(span, case => {
    if case.constant() != 0 { return value.arithmetic(left, operator, case, span) }
    value.after([left, value.arithmetic(one, operator, case, span)], one, span)
  })
}

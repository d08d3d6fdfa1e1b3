// Python's arithmetic on values, written in the forms that the derivation has rules for.
part of value

pub fn arithmetic(left: Value, operator: Arithmetic, right: Value, span: Span) -> Value {
  claim if succeeds and left is :number(a) and right is :number(b) {
    every point: Point {
      identical(result.at(point), outcome_of(in_python(a.at(point), operator, b.at(point))))
    }
  }

  if not left.is_numeric() or not right.is_numeric() {
    return for_each_pair(left, right, span, (a, b) => of_any_cases(a, operator, b, span))
  }

  match (left, right) {
    (_, :choice(_, options, _)) => with_choice_on_right(left, operator, right, options.value, span)
    (:choice(_, _, _), _) => with_choice_on_left(left, operator, right, span)
    _ if is_zero_divisor(operator, right) and left.is_growing() =>
      after([left], error_alone(operator, right, span), span)
    else => as_one_formula(left, operator, right, span)
  }
}

// For one case of each operand, whatever its kind.
fn of_any_cases(left: Value, operator: Arithmetic, right: Value, span: Span) -> Value {
  match (left, right) {
    (:number(_), :number(_)) => arithmetic(left, operator, right, span)
    (:fraction(_), _) | (_, :fraction(_)) => fractions.arithmetic(left, operator, right, span)
    else => tables.arithmetic(left, operator, right, span)
  }
}

fn as_one_formula(left: Value, operator: Arithmetic, right: Value, span: Span) -> Value {
  :number(node.arithmetic(left.as_node(span), operator, right.as_node(span), span))
}

// The derivation can wrap a growing number by one of these only if the other operand is a constant.
fn needs_constant(operator: Arithmetic) -> Bool {
  operator is :divide | :remainder | :shift_right | :bit_and
}

// Whether the operation may read one operand through, and copy it for each case of the other.
pub fn is_by_choice(left: Value, operator: Arithmetic, right: Value) -> Bool {
  needs_constant(operator) and (left is not :number(_) or right is not :number(_))
}

fn with_choice_on_right(
  left: Value,
  operator: Arithmetic,
  choice: Value,
  options: [Value],
  span: Span,
) -> Value {
  if left.constant() is not none { return by_each_case(left, operator, choice, span) }
  if not needs_constant(operator) { return as_one_formula(left, operator, choice, span) }
  if left.is_growing() { return wrapped_by_each(left, operator, choice, span) }

  // This shows that a remainder is in range and doesn't raise. It isn't needed, so it's left out
  // for nested choices, where it would copy one whole motif for each square of another.
  if options.all(option => option.constant() is not none) {
    :number(by_each_case(left, operator, choice, span).as_node(span))
  } else {
    as_one_formula(left, operator, choice, span)
  }
}

fn with_choice_on_left(choice: Value, operator: Arithmetic, right: Value, span: Span) -> Value {
  if right.constant() is not none {
    choice.for_each_case(span, case => arithmetic(case, operator, right, span))
  } else if operator is :bit_and and right.is_growing() {
    wrapped_by_each(right, operator, choice, span)  // A mask may be on either side.
  } else {
    as_one_formula(choice, operator, right, span)
  }
}

fn by_each_case(left: Value, operator: Arithmetic, choice: Value, span: Span) -> Value {
  choice.for_each_case(span, case => arithmetic(left, operator, case, span))
}

// Each constant gets its own copy of the growing number, unless it raises. A condition may keep
// that case out.
fn wrapped_by_each(growing: Value, operator: Arithmetic, choice: Value, span: Span) -> Value {
  choice.for_each_case(span, case => {
    if is_zero_divisor(operator, case) or is_negative_shift(operator, case) {
      error_alone(operator, case, span)
    } else {
      arithmetic(growing, operator, case, span)
    }
  })
}

pub fn is_zero_divisor(operator: Arithmetic, right: Value) -> Bool {
  operator is :divide | :remainder and right.constant() == 0
}

fn is_negative_shift(operator: Arithmetic, right: Value) -> Bool {
  operator is :shift_right and right.constant() is some(places) and places < 0
}

// A zero divisor or a negative shift raises whatever is on its left, and wraps none of it. This
// raises the same error with a 1 there, so that the derivation has nothing to wrap.
pub fn error_alone(operator: Arithmetic, right: Value, span: Span) -> Value {
  as_one_formula(number(1, span), operator, right, span)
}

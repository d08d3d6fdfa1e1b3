// A detour writes an operation in another way, which has the same values and errors. Its shape may
// change which terms are listed or named, so a design takes its detours only in a second try, once
// it has got no repeat without them.
part of translate

// Notes that long values have come up, and returns whether to take the detour.
fn Translator.merges_long_values(edit self) -> Bool {
  @has_long_values = true
  @is_second_try
}

// `may_copy` says that the operation may copy one operand for each case or key of the other.
fn Translator.on_pair(
  edit self,
  left: Value,
  right: Value,
  may_copy: Bool,
  span: Span,
  operation: fn(Value, Value) -> Value fails Unsupported,
) -> Value {
  if may_copy and merges.is_long_pair(left, right) and @merges_long_values() {
    merges.by_constants(left, right, span, operation)
  } else {
    operation(left, right)
  }
}

// Works on two long values without copying one for each case of the other. A threading of 2,400
// ends has only 16 shafts, so a lift plan need only be written out 16 times.
import ./formula { Span }
import ./node { Node, Unsupported }
import ./ranges
import ./tables { ConstantKey }
import ./value { Value }

// A pair is long if neither is as short as this, and their sizes multiply to more than the second.
const max_short = 8
const max_copied = 10_000

// Merging is worth it for a value that has this many parts for each of its constants.
const min_parts_each = 4

// The different constants that a value may be. The index raises wherever the value does.
data Merged { index: Node, constants: List<Value> }

pub fn is_long_pair(left: Value, right: Value) -> Bool {
  (a, b) = (left.size(), right.size())
  min(a, b) > max_short and a * b > max_copied
}

// Gives what the operation would, by applying it to each constant of the operand that has fewer.
pub fn by_constants(
  left: Value,
  right: Value,
  span: Span,
  operation: fn(Value, Value) -> Value fails Unsupported,
) -> Value {
  (first, second) = (merged(left, span), merged(right, span))
  if first is some(own) and (second is not some(other) or own.count() <= other.count()) {
    return value.choose(own.index, own.constants.map(case => operation(case, right)), span)
  }

  own = second else return operation(left, right)
  cases = own.constants.map(case => operation(left, case))

  // Python meets the left operand's errors first.
  value.after([left], value.choose(own.index, cases, span), span)
}

fn Merged.count(self) -> Size { @constants.size }

fn merged(long: Value, span: Span) -> Merged? {
  most = long.size() / min_parts_each
  match long {
    :choice(_, _, _) => of_choice(long, most, span)
    :number(own) => of_range(own, most, span)
    else => none
  }
}

fn of_choice(choice: Value, most: Int, span: Span) -> Merged? {
  var constants = Map<ConstantKey, Value>()
  places = choice.for_each_case(span, case => {
    value.number(constants.position_or_insert(tables.constant_key(case, "", span), case), span)
  }) catch _ {
    return none
  }  // A case isn't such a constant.

  if constants.size > most { return none }
  Merged { index: places.as_node(span), constants: constants.values() }
}

fn of_range(number: Node, most: Int, span: Span) -> Merged? {
  :between(low, high) = try ranges.of(number.formula.value) else return none
  if i128(high) - low >= most { return none }
  Merged {
    index: node.binary(number, :subtract, node.number(low, span), span),
    constants: List.filled_by(high - low + 1, at => value.number(low + at, span)),
  }
}

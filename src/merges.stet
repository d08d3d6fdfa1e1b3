// Works on two long values without copying one for each case of the other. A threading of 2,400
// ends has only 16 shafts, so a lift plan need only be written out 16 times.
import ./formula { Span }
import ./node { Node, Unsupported }
import ./ranges
import ./tables { ConstantKey }
import ./value { Value }

// A pair is long if neither is as short as this, and their sizes multiply to more than the second.
const max_short = 8
const max_copied = 10_000

// A choice of this many tables is worth going through by their lengths.
const min_tables = 64

// Merging is worth it for a value that has this many parts for each of its constants.
const min_parts_each = 4

// The different constants that a value may be. The index raises wherever the value does.
data Merged { index: Node, constants: List<Value> }

pub fn is_long_pair(left: Value, right: Value) -> Bool {
  (a, b) = (left.size(), right.size())
  min(a, b) > max_short and a * b > max_copied
}

// Gives what the operation would, by applying it to each constant of the operand that has fewer.
pub fn by_constants(
  left: Value,
  right: Value,
  span: Span,
  operation: fn(Value, Value) -> Value fails Unsupported,
) -> Value {
  (first, second) = (merged(left, span), merged(right, span))
  if first is some(own) and (second is not some(other) or own.count() <= other.count()) {
    return value.choose(own.index, own.constants.map(case => operation(case, right)), span)
  }

  own = second else return operation(left, right)
  cases = own.constants.map(case => operation(left, case))

  // Python meets the left operand's errors first.
  value.after([left], value.choose(own.index, cases, span), span)
}

fn Merged.count(self) -> Size { @constants.size }

fn merged(long: Value, span: Span) -> Merged? {
  most = long.size() / min_parts_each
  match long {
    :choice(_, _, _) => of_choice(long, most, span)
    :number(own) => of_range(own, most, span)
    else => none
  }
}

fn of_choice(choice: Value, most: Int, span: Span) -> Merged? {
  var constants = Map<ConstantKey, Value>()
  places = choice.for_each_case(span, case => {
    value.number(constants.position_or_insert(tables.constant_key(case, "", span), case), span)
  }) catch _ {
    return none
  }  // A case isn't such a constant.

  if constants.size > most { return none }
  Merged { index: places.as_node(span), constants: constants.values() }
}

fn of_range(number: Node, most: Int, span: Span) -> Merged? {
  :between(low, high) = try ranges.of(number.formula.value) else return none
  if i128(high) - low >= most { return none }
  Merged {
    index: node.binary(number, :subtract, node.number(low, span), span),
    constants: List.filled_by(high - low + 1, at => value.number(low + at, span)),
  }
}

pub fn has_many_tables(table: Value) -> Bool { case_count(table) >= min_tables }

fn case_count(found: Value) -> Int {
  :choice(_, options, _) = found else return 1
  options.value.sum(option => case_count(option))
}

// Turns a choice among tables into a choice among their lengths, which the index makes. Each length
// has one list of items, and each item is a choice among those that the tables have there.
pub fn by_length(table: Value, span: Span) -> (Node, List<List<Value>>) {
  tuples = table.for_each_case(
    span,
    case => tables.of_items(:tuple, tables.in_order(case, span).value, span),
  )
  var samples = Map<Size, Value>(), size = 0
  places = tuples.for_each_case(span, case => {
    value.number(samples.position_or_insert(tables.length(case, span), case), span)
  })

  options = samples.map((length, sample) => List.filled_by(length, at => {
    // The item isn't read where the table has another length, so any will do there.
    item = tuples.for_each_case(span, case => {
      tables.in_order(
        if tables.length(case, span) == length { case } else { sample },
        span,
      ).value[at]
    })

    size += item.size()
    if size > node.max_size { fail node.too_long(span) }
    item
  }))

  (places.as_node(span), options)
}

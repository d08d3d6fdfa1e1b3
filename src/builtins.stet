// The few of Python's own functions that patterns use.
import ./formula { Operator, Span }
import ./node { Unsupported }
import ./tables
import ./texts
import ./value { Value, misused }

pub type Builtin =
  | abs
  | all
  | any
  | bool
  | divmod
  | enumerate
  | int
  | len
  | list
  | max
  | min
  | range
  | reversed
  | sum
  | tuple
  | zip

pub fn Builtin.call(self, arguments: [Value], span: Span) -> Value {
  match (self, arguments) {
    (:abs, [only]) => extreme([only, value.unary(:minus, only, span)], :maximum, span)
    (:bool, [only]) => :number(only.truth(span))
    (:int, [only]) => only.for_each_case(span, case => integer(case, span))
    (:len, [only]) =>
      only.for_each_case(span, case => value.number(tables.length(case, span), span))
    (:max | :min, _) => {
      operator = if self is :max { Operator.maximum } else { Operator.minimum }
      [table] = arguments else return extreme(arguments, operator, span)
      table.for_each_case(span, case => extreme(tables.members_of(case, span), operator, span))
    }
    (:list, []) => tables.collection(:list, [], span)
    (:tuple, []) => tables.collection(:tuple, [], span)
    (:range, _) => range(arguments, span)
    else => fail misused(span)
  }
}

pub fn extreme(operands: [Value], operator: Operator, span: Span) -> Value {
  if operands.is_empty() { fail misused(span) }
  :number(node.combined(operands.map(operand => operand.as_node(span)), operator, span))
}

fn integer(case: Value, span: Span) -> Value {
  match case {
    :number(_) => case
    :text(text) => value.number(texts.whole_number(text) else fail misused(span), span)
    else => fail misused(span)
  }
}

fn range(arguments: [Value], span: Span) -> Value {
  bounds = arguments.map(argument => argument.fixed() else fail misused(span))
  (start, stop, step) = match bounds {
    [last] => (0, last, 1)
    [first, last] => (first, last, 1)
    [first, last, stride] if stride != 0 => (first, last, stride)
    else => fail misused(span)
  }

  var items = List<Value>(), next: Int? = start
  while next is some(n) and (if step > 0 { n < stop } else { n > stop }) {
    if items.size == node.max_size { fail node.too_long(span) }
    items.push(value.number(n, span))
    next = n.checked_add(step)
  }

  value.after(arguments, tables.collection(:range, items, span), span)
}

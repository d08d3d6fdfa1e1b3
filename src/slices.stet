// Takes Python's slices of lists, tuples, strings and ranges.
import ./formula { Span }
import ./node { Unsupported }
import ./tables
import ./value { Value }

// `table[start:stop:step]`, where a bound that's left out is None.
pub fn slice(table: Value, bounds: [Value; 3], span: Span) -> Value {
  start = as_bound(bounds[0], span)
  stop = as_bound(bounds[1], span)
  step = as_bound(bounds[2], span) else 1
  if step == 0 { fail Unsupported { span, what: "a slice with a step of 0" } }

  parts = table.for_each_case(span, case => match case {
    :text(text) => {
      letters = text.char_list()
      var part = ""
      for at in positions(letters.size, start, stop, step) { part.push_char(letters[at]) }
      Value.text(part)
    }
    :collection(kind, items, _) if kind is not :set => {
      part = positions(items.size, start, stop, step).map(at => items.value[at])
      tables.of_items(kind, part, span)
    }
    else => fail Unsupported { span, what: "a slice of something that may not be a table" }
  })

  value.after(bounds, parts, span)
}

fn as_bound(bound: Value, span: Span) -> Int? {
  if bound is :nothing { return none }
  bound.fixed() else fail Unsupported { span, what: "a slice whose bounds aren't constant numbers" }
}

// Where a bound falls, as Python's manual words it. A slice that runs backward may stop at -1.
spec fn falls_at(bound: Int, size: Int, step: Int) -> Int {
  at = if bound < 0 { size + bound } else { bound }
  if at < 0 {
    if step > 0 { 0 } else { -1 }
  } else if at >= size {
    if step > 0 { size } else { size - 1 }
  } else {
    at
  }
}

spec fn first_position(start: Int?, size: Int, step: Int) -> Int {
  if start is some(bound) { falls_at(bound, size, step) } else if step > 0 { 0 } else { size - 1 }
}

spec fn is_short_of(at: Int, stop: Int?, size: Int, step: Int) -> Bool {
  bound = stop else return 0 <= at < size
  if step > 0 { at < falls_at(bound, size, step) } else { at > falls_at(bound, size, step) }
}

fn positions(size: Size, start: Int?, stop: Int?, step: Int) -> List<Size> {
  require step != 0

  // They go a step at a time from the start, and end just where the next would reach the stop.
  claim every count, at in result {
    at == first_position(start, size, step) + count * step
      and is_short_of(at, stop, size, step)
      and at < size
  }

  claim not is_short_of(first_position(start, size, step) + result.size * step, stop, size, step)

  (low, high) = if step > 0 { (0, Int(size)) } else { (-1, size - 1) }
  first = placed(start, size, low, high) else (if step > 0 { low } else { high })
  end = placed(stop, size, low, high) else (if step > 0 { high } else { low })

  var found = List<Size>(), at = i128(first)
  while if step > 0 { at < end } else { at > end } {
    found.push(Size(at))
    at += step
  }

  found
}

fn placed(bound: Int?, size: Size, low: Int, high: Int) -> Int? {
  at = try bound
  if at < 0 { max(at + size, low) } else { min(at, high) }
}

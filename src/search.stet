// Writes a search among many constant keys as a binary one, so that a crossing tries only a few.
import ./formula { Span }
import ./node { Node, Unsupported }
import ./value { Value }

// Each halving adds to the formula, so this many keys are simply tried in turn.
const max_scanned = 8

// The positions of the keys that are made of these numbers, from the first to the last.
data Group { numbers: List<Int>, places: List<Size> }

// `scan` compares a value with the keys at some positions. They include each that may equal it.
pub fn narrowed(
  keys: [Value],
  wanted: Value,
  span: Span,
  scan: fn([Size], Value) -> Value fails Unsupported,
) -> Value {
  if only_candidate(keys, wanted) is some(at) { return scan([at], wanted) }
  everywhere = List.filled_by(keys.size, at => Size(at))
  groups = sorted_groups(keys) else return scan(everywhere, wanted)
  if groups.size <= max_scanned { return scan(everywhere, wanted) }
  if wanted.is_numeric() {
    return halved(groups, [wanted], span, places => scan(places, wanted))
  }

  wanted.for_each_case(span, case => {
    parts = numbers_in(case) else return scan(everywhere, case)
    halved(groups, parts, span, places => scan(places, case))
  })
}

// For a constant, it's the last key that's equal, or else any key. A loop may search in each round,
// and this takes far less than sorting the keys.
fn only_candidate(keys: [Value], wanted: Value) -> Size? {
  if keys.is_empty() { return none }
  var found: Size = 0
  for at, key in keys {
    if try is_same_constant(key, wanted) { found = at }
  }

  found
}

// Returns none unless they're constants of one kind.
fn is_same_constant(a: Value, b: Value) -> Bool? {
  match (a, b) {
    (:text(left), :text(right)) => left == right
    (:collection(:tuple, left, _), :collection(:tuple, right, _)) if left.size == right.size => {
      var is_same = true
      for at, part in left.value {
        if not try is_same_constant(part, right.value[at]) { is_same = false }
      }

      is_same
    }
    else => (try a.constant()) == (try b.constant())
  }
}

// A number by itself, or the items of a table that holds only numbers.
fn numbers_in(key: Value) -> List<Value>? {
  if key.is_numeric() { return [key] }
  :collection(:list | :tuple, items, _) = key else return none
  if items.value.all(item => item.is_numeric()) { items.value } else { none }
}

// Returns none unless each key is made of constant numbers.
fn sorted_groups(keys: [Value]) -> List<Group>? {
  var places = Map<List<Int>, List<Size>>()
  for at, key in keys {
    var numbers = List<Int>()
    for item in try numbers_in(key) { numbers.push(try item.constant()) }
    places.get_or_insert(numbers, []).push(at)
  }

  places
    .map((numbers, found) => Group { numbers, places: found })
    .sorted_by(group => group.numbers[..])
}

fn halved(
  groups: [Group],
  parts: [Value],
  span: Span,
  scan: fn([Size]) -> Value fails Unsupported,
) -> Value {
  if groups.size <= max_scanned { return scan(groups.flat_map(group => copy group.places)) }

  half = groups.size / 2
  halves = [halved(groups[half..], parts, span, scan), halved(groups[..half], parts, span, scan)]
  value.choose(sorts_before(parts, groups[half].numbers, span), halves, span)
}

// 1 where the parts come before the numbers, in the order that lists are sorted in.
fn sorts_before(parts: [Value], numbers: [Int], span: Span) -> Node {
  var is_before = value.number(if parts.size < numbers.size { 1 } else { 0 }, span)
  for at in reverse 0..min(parts.size, numbers.size) {
    number = value.number(numbers[at], span)
    is_less = value.compare(parts[at], :less, number, span)
    is_before = if is_before.constant() == 0 {
      is_less
    } else {
      value.choose(
        value.compare(parts[at], :equal, number, span).as_node(span),
        [is_less, is_before],
        span,
      )
    }
  }

  is_before.as_node(span)
}

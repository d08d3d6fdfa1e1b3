// Lists, tuples, sets, ranges, strings and dictionaries. Only lists.stet changes one.
//
// A table's items have had their errors kept when it was built, so a lookup may drop the others.
import ./facts
import ./formula { Operator, Point, Span, position_in }
import ./node { Node, Unsupported }
import ./search
import ./syntax { Arithmetic, Collection }
import ./value { Value }

pub fn collection(kind: Collection, items: [Value], span: Span) -> Value {
  if kind is :set { require_keys(items, span) }
  value.after(items, of_items(kind, copy items, span), span)
}

// For items whose errors have been kept already.
pub fn of_items(kind: Collection, take items: List<Value>, span: Span) -> Value {
  known = facts.of(items)
  checked_size(:collection(kind, Frozen.of(items), known), span)
}

pub fn dictionary(keys: [Value], items: [Value], span: Span) -> Value {
  require_keys(keys, span)
  table = Value.dictionary(Frozen.of(copy keys), Frozen.of(copy items), facts.of(keys + items))
  value.after(keys + items, checked_size(table, span), span)
}

pub fn of_entries(pairs: [Value], span: Span) -> Value {
  keys = pairs.map(pair => unpacked(pair, 0, 2, span))
  dictionary(keys, pairs.map(pair => unpacked(pair, 1, 2, span)), span)
}

fn checked_size(take table: Value, span: Span) -> Value {
  require_size(table, span)
  table
}

pub fn require_size(table: Value, span: Span) {
  is_too_deep =
    table is :collection(_, _, known) | :dictionary(_, _, known) and known.depth > node.max_height
  if is_too_deep or table.size() > node.max_size { fail node.too_long(span) }
}

fn require_keys(keys: [Value], span: Span) {
  if not keys.all(is_key) {
    fail Unsupported { span, what: "a key that Python can't hash" }
  }
}

fn is_key(key: Value) -> Bool {
  match key {
    :collection(:list | :set, _, _) | :dictionary(_, _, _) => false
    :collection(:tuple | :range, parts, _) | :choice(_, parts, _) =>
      parts.value.all(part => is_key(part))
    :number(_) | :fraction(_) | :formatted | :nothing | :routine(_) | :text(_) => true
  }
}

// The items of one case of a value, in order.
pub fn items_of(table: Value, span: Span) -> List<Value> {
  match table {
    :collection(kind, items, _) if kind is not :set => items.value
    :text(text) => text.char_list().map(letter => Value.text("{letter}"))
    else => fail not_a_table(span)
  }
}

fn not_a_table(span: Span) -> Unsupported {
  Unsupported { span, what: "a lookup in something that may not be a table" }
}

// What a loop over one case of a value would meet, in any order and perhaps more than once.
pub fn members_of(table: Value, span: Span) -> List<Value> {
  :collection(:set, keys, _) | :dictionary(keys, _, _) = table else return items_of(table, span)
  keys.value
}

// What a loop over one case of a value meets.
pub fn in_order(table: Value, span: Span) -> Frozen<List<Value>> {
  match table {
    :collection(:set, _, _) => fail Unsupported { span, what: "going through a set" }
    :collection(_, items, _) => items
    :text(_) => Frozen.of(items_of(table, span))
    :dictionary(keys, _, _) => {
      var seen = Set<ConstantKey>()
      Frozen.of(keys.value.filter(key => seen.add(constant_key(key, "going through", span))))
    }
    else => fail Unsupported { span, what: "going through something that may not be a table" }
  }
}

pub fn length(table: Value, span: Span) -> Size {
  if table is :text(text) { return text.char_count() }
  if table is :collection(kind, items, _) and kind is not :set { return items.size }
  :collection(:set, keys, _) | :dictionary(keys, _, _) = table else fail not_a_table(span)
  Set.of(keys.value.map(key => constant_key(key, "the length of", span))).size
}

// Two of these are equal where Python's keys are.
pub type ConstantKey = number(Int) | text(Text) | nothing | tuple(List<ConstantKey>)

pub fn constant_key(key: Value, purpose: Str, span: Span) -> ConstantKey {
  match key {
    :number(own) if own.constant() is some(n) => :number(n)
    :text(text) => :text(text)
    :nothing => :nothing
    :collection(:tuple, parts, _) =>
      :tuple(parts.value.map(part => constant_key(part, purpose, span)))
    else => fail Unsupported { span, what: "{purpose} a table with these keys" }
  }
}

pub fn subscript(table: Value, index: Value, span: Span) -> Value {
  table.for_each_case(span, case => {
    if case is :dictionary(keys, items, _) {
      return option_at(key_position(keys.value, index, span), items.value, span)
    }

    at = index.as_node(span)
    match case {
      :collection(kind, items, _) if kind is not :set => option_at(at, items.value, span)
      :text(text) if letter_at(text, at) is some(letter) => Value.text(letter)
      else => value.choose(at, items_of(case, span), span)
    }
  })
}

// A loop may read a long table in each round, so a constant index doesn't copy it.
fn option_at(index: Node, options: [Value], span: Span) -> Value {
  if index.constant() is some(n) and position_in(n, options.size) is some(at) { return options[at] }
  value.choose(index, copy options, span)
}

fn letter_at(text: Str, index: Node) -> Str? {
  from text

  at = try position_in(try index.constant(), text.char_count())
  text[text.first_chars(at).size..].first_chars(1)
}

// The last key that's equal, or else a position past the end, so that the lookup raises.
pub fn key_position(keys: [Value], wanted: Value, span: Span) -> Node {
  search
    .narrowed(keys, wanted, span, (places, sought) => {
      var position = value.number(keys.size, span)
      for at in places {
        position =
          value.choose(equal(sought, keys[at], span), [position, value.number(at, span)], span)
      }

      position
    })
    .as_node(span)
}

// The value of the name at `at`, in an assignment to `count` names.
pub fn unpacked(table: Value, at: Size, count: Size, span: Span) -> Value {
  table.for_each_case(span, case => {
    items = items_of(case, span)
    if items.size != count {
      fail Unsupported { span, what: "an assignment to the wrong number of names" }
    }

    items[at]
  })
}

// Joins or repeats tables, for one case of each operand.
pub fn arithmetic(left: Value, operator: Arithmetic, right: Value, span: Span) -> Value {
  joined: Value = match (left, operator, right) {
    (:text(a), :add, :text(b)) => :text(a + b)
    (:text(_) | :formatted, :add, :text(_) | :formatted) => :formatted
    (:collection(kind, a, _), :add, :collection(other, b, _))
      if kind == other and kind is :list | :tuple => of_items(kind, a.value + b.value, span)
    (:number(_), :multiply, _) => repeated(right, left, span)
    (_, :multiply, :number(_)) => repeated(left, right, span)
    else => fail value.not_a_number(span)
  }

  checked_size(joined, span)
}

fn repeated(table: Value, count: Value, span: Span) -> Value {
  asked = count.constant()
    else fail Unsupported { span, what: "a table whose length keeps changing" }
  times = max(asked, 0)  // Python gives an empty table for a negative count.
  if times > node.max_size / table.size() { fail node.too_long(span) }

  match table {
    :text(text) => :text(text.repeat(times))
    :formatted => :formatted
    :collection(kind, items, _) if kind is :list | :tuple => {
      var all = List<Value>()
      for _ in 0..times { all.extend(items.value) }
      of_items(kind, all, span)
    }
    else => fail value.not_a_number(span)
  }
}

// 1 where the two are equal, and 0 elsewhere.
pub fn equal(left: Value, right: Value, span: Span) -> Node {
  if left.is_numeric() and right.is_numeric() {
    return node.compare(left.as_node(span), :equal, right.as_node(span), span)
  }

  value
    .for_each_pair(left, right, span, (a, b) => Value.number(equal_cases(a, b, span)))
    .as_node(span)
}

fn equal_cases(left: Value, right: Value, span: Span) -> Node {
  match (left, right) {
    (:number(a), :number(b)) => node.compare(a, :equal, b, span)
    (:text(a), :text(b)) => node.flag(a == b, span)
    (:collection(kind, a, _), :collection(other, b, _)) if kind == other and kind is not :set => {
      if a.size != b.size { return node.flag(false, span) }
      matches = List.filled_by(a.size, at => equal(a.value[at], b.value[at], span))
      if matches.is_empty() {
        node.flag(true, span)
      } else {
        node.combined(matches, :minimum, span)
      }
    }
    else => fail Unsupported { span, what: "a comparison of these kinds of value" }
  }
}

// 1 where `wanted in table`, and 0 elsewhere.
pub fn has(table: Value, wanted: Value, span: Span) -> Node {
  table
    .for_each_case(span, case => {
      if case is :collection(:set, _, _) | :dictionary(_, _, _) { require_keys([wanted], span) }
      match case {
        :collection(_, members, _) | :dictionary(members, _, _) =>
          has_member(members.value, wanted, span)
        else => has_part(case, wanted, span)
      }
    })
    .as_node(span)
}

fn has_member(members: [Value], wanted: Value, span: Span) -> Value {
  if members.is_empty() { return value.after([wanted], value.number(0, span), span) }
  search.narrowed(members, wanted, span, (places, sought) => {
    Value.number(node.combined(places.map(at => equal(sought, members[at], span)), :maximum, span))
  })
}

fn has_part(whole: Value, wanted: Value, span: Span) -> Value {
  wanted.for_each_case(span, case => {
    (:text(text), :text(part)) = (whole, case)
      else fail Unsupported { span, what: "a search in something that may not be a table" }
    Value.number(node.flag(text.contains(part), span))
  })
}

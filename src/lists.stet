// Tells lists apart, finds the places that hold one, and changes one in its place.
//
// A value is copied wherever Python would share it, so a change reaches only the one copy. That's
// right only if no other exists, which is what a list's identity is for.
import ./facts { Identity }
import ./formula { Span, position_in }
import ./node { Unsupported }
import ./tables
import ./value { Value }

pub fn is_new(found: Value) -> Bool {
  match found {
    :collection(:list, _, known) => known.identity is none
    :choice(_, options, _) => options.value.any(option => is_new(option))
    else => false
  }
}

// Only one case of a choice is ever made, so they may all have the same identity.
pub fn identify(edit found: Value, identity: Identity) {
  match edit found {
    :collection(:list, _, known) => known.identity = known.identity else identity
    :choice(_, options, _) =>
      options.edit_value(all => for edit option in all { identify(edit option, identity) })
    else => {}
  }
}

// The lists that a value may be. It has to be one in every case.
pub fn identities(found: Value, span: Span) -> List<Identity> {
  match found {
    :collection(:list, _, known) => [
      known.identity else panic("a list is identified when it's made"),
    ]
    :choice(_, options, _) => options.value.flat_map(option => identities(option, span))
    else => fail not_a_list(span)
  }
}

// Counts the places that hold one list. `visits` is the work that this has taken.
pub data Census { wanted: Identity, places: Int = 0, visits: Int = 0 }

pub fn Census.add(edit self, held: Value) {
  @visits += 1
  match held {
    :collection(_, _, known) if known.identity == @wanted => @places += 1
    :collection(_, _, _) | :dictionary(_, _, _) => @add_items(held)
    :routine(routine) => for given in routine.defaults { @add(given.value) }
    :choice(_, options, _) => {
      before = @places
      var most = before
      for option in options.value {
        @places = before
        @add(option)
        most = max(most, @places)
      }

      @places = most
    }
    :number(_) | :fraction(_) | :formatted | :nothing | :text(_) => {}
  }
}

// Leaves out the table itself. A key may be a function, which holds its defaults.
pub fn Census.add_items(edit self, table: Value) {
  :collection(_, items, known) | :dictionary(_, items, known) = table else return
  if not known.may_hold(@wanted) { return }
  for item in items.value { @add(item) }
  if table is :dictionary(keys, _, _) {
    for key in keys.value { @add(key) }
  }
}

pub type Change = append(Value) | assign(index: Int, Value)

// Changes the list that the keys lead to, in each case of the table. A case where a key is missing
// is left as it is, since looking the list up has raised there.
pub fn change(edit table: Value, keys: [Value], wanted: Change, span: Span) {
  if edit table is :choice(_, options, _) {
    options.edit_value(all => for edit option in all { change(edit option, keys, wanted, span) })
    return
  }

  :append(item) | :assign(_, item) = wanted
  at = position_of(table, keys, wanted, span)
  :collection(_, items, known) | :dictionary(_, items, known) = edit table else return
  if at is some(place) {
    size_before = items.value[place].size()
    items.edit_value(all => if keys.is_empty() {
      all[place] = item
    } else {
      change(edit all[place], keys[1..], wanted, span)
    })

    known.size -= size_before
    known.size += items.value[place].size()
    known.look_inside(items.value[place])
  } else if keys.is_empty() and wanted is :append(_) {
    items.edit_value(all => all.push(item))
    known.include(item)
  }
}

// The item that's replaced, or that holds the list.
fn position_of(table: Value, keys: [Value], wanted: Change, span: Span) -> Size? {
  :collection(_, items, _) | :dictionary(_, items, _) = table else return none
  index = match (keys.first(), table, wanted) {
    (some(key), :dictionary(own, _, _), _) => tables.key_position(own.value, key, span).constant()
    (some(key), _, _) => key.fixed()
    (none, _, :assign(index, _)) => index
    (none, _, :append(_)) => return none
  }

  position_in(index else fail varying_index(span), items.size)
}

pub fn not_a_list(span: Span) -> Unsupported {
  Unsupported { span, what: "a change to something that may not be a list" }
}

pub fn varying_index(span: Span) -> Unsupported {
  Unsupported { span, what: "a change at an index that isn't constant" }
}

// What's known of a table as a whole, so that a loop needn't go through its items in each round.
import ./value { Value }

// Lists are numbered in the order that they're made.
pub type Identity = Int

// After a change, `depth` and the range of identities may take in more than is still there.
pub data Facts {
  size: Int = 1,
  depth: Int = 1,
  identity: Identity? = none,          // Only a list has one.
  oldest: Identity = Int.max_value(),  // Of the lists anywhere inside it.
  newest: Identity = Int.min_value(),
}

pub fn Facts.may_hold(self, list: Identity) -> Bool { @oldest <= list <= @newest }

pub fn of(items: [Value]) -> Facts {
  var known = Facts {}
  for item in items { known.include(item) }
  known
}

pub fn Facts.include(edit self, item: Value) {
  @size += item.size()
  @look_inside(item)
}

pub fn Facts.look_inside(edit self, part: Value, depth: Int = 1) {
  match part {
    :collection(_, _, inner) | :dictionary(_, _, inner) => {
      @depth = max(@depth, depth + inner.depth)
      @oldest = min(@oldest, min(inner.oldest, inner.identity else inner.oldest))
      @newest = max(@newest, max(inner.newest, inner.identity else inner.newest))
    }
    :choice(_, options, _) => for option in options.value { @look_inside(option, depth + 1) }
    :routine(routine) => for given in routine.defaults { @look_inside(given.value, depth) }
    :number(_) | :fraction(_) | :formatted | :nothing | :text(_) => {}
  }
}

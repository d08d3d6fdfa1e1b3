// What's known of a table as a whole, so that a loop needn't go through its items in each round.
import ./value { Value }

pub data Facts { size: Int = 1, depth: Int = 1 }

pub fn of(items: [Value]) -> Facts {
  var known = Facts {}
  for item in items { known.include(item) }
  known
}

pub fn Facts.include(edit self, item: Value) {
  @size += item.size()
  @look_inside(item, 1)
}

fn Facts.look_inside(edit self, part: Value, depth: Int) {
  match part {
    :collection(_, _, inner) | :dictionary(_, _, inner) => @depth = max(@depth, depth + inner.depth)
    :choice(_, options, _) => for option in options.value { @look_inside(option, depth + 1) }
    :number(_) | :fraction(_) | :nothing | :text(_) | :routine(_) => {}
  }
}

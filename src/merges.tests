import ./formula { Axis, FaultAt }

const here = Span { line: 1, start: 0, end: 0 }

// The index goes round `cycle` positions, so it raises if there are fewer options.
fn lookup(take options: List<Value>, axis: Axis, cycle: Int) -> Value {
  index = node.binary(node.position(axis, here), :remainder, node.number(cycle, here), here)
  value.choose(index, options, here)
}

fn numbers(items: [i8]) -> List<Value> { items.map(item => value.number(item % 4, here)) }

fn outcome(found: Value, row: Int, column: Int) -> Int? {
  found.as_node(here).formula.evaluate(row, column) catch FaultAt(_) { none }
}

type Meeting = subscript | inside | shift | remainder

fn Meeting.of(self, left: Value, right: Value) -> Value {
  match self {
    :subscript => tables.subscript(left, right, here)
    :inside => value.compare(right, :inside, left, here)
    :shift => value.arithmetic(left, :shift_right, right, here)
    :remainder => value.arithmetic(left, :remainder, right, here)
  }
}

test "merging changes no value and no error" (ends: [i8; 32], picks: [List<i8>; 4]) {
  meeting = each(Meeting.all)
  lifts = if meeting is :subscript | :inside {
    picks.map(pick => tables.collection(:list, numbers(pick), here))
  } else {
    List.filled_by(each(4, 32), at => value.number(picks[at % 4].size, here))
  }

  left = lookup(lifts, :row, 5)
  threading = lookup(numbers(ends), :column, each(32, 33))
  right = each(threading, Value.number(threading.as_node(here)))
  (plain, short) =
    (meeting.of(left, right), by_constants(left, right, here, (a, b) => meeting.of(a, b)))
  for row in 0..5 {
    for column in 0..33 {
      expect outcome(short, row, column) == outcome(plain, row, column)
    }
  }
}

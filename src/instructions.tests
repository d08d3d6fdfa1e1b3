import ./samples { binary, column, lookup, modulo, number, row }

// Each round uses the one before it twice.
fn squared(rounds: Int) -> Formula {
  var found = binary(row(), :add, column())
  for _ in 0..rounds { found = modulo(binary(found, :multiply, found), 251) }
  found
}

test "a part is one instruction, however often it's used, and in whichever formula" {
  instructions = Instructions.of([squared(12), squared(3), squared(12)], 25)
    else panic("expected 25 instructions")
  expect instructions.all.size == 25
  expect Instructions.of([squared(12)], 24) is none
}

test "instructions give each formula's value, or none at a fault, in any order" (
  crossings: List<(i8, i8)>,
) {
  formulas = [
    squared(4),
    lookup([1, 0, 7], modulo(squared(2), 4)),
    binary(number(6), :divide, squared(1)),
    binary(squared(3), :multiply, number(1 << 56)),
    column(),
  ]
  var instructions = Instructions.of(formulas, 99) else panic("expected few instructions")
  for (down, across) in crossings {
    for which, formula in formulas {
      plain: Int? = formula.evaluate(down / 32, across / 32) catch _ { none }
      expect instructions.value_at(which, down / 32, across / 32) == plain
    }
  }
}

// Why instructions give their formulas' values, and why what's remembered is never stale.
part of instructions

spec fn meaning(operand: Operand, all: [Instruction], point: Point) -> Int? {
  decreases 2 * all.size

  match operand {
    :number(n) => n
    :position(axis) => if axis is :row { point.row } else { point.column }
    :instruction(at) => if at < all.size { outcome(all[at], all[..at], point) } else { none }
  }
}

spec fn outcome(instruction: Instruction, all: [Instruction], point: Point) -> Int? {
  decreases 2 * all.size + 1

  match instruction {
    :binary(operator, left, right) =>
      machine_operation(operator, try meaning(left, all, point), try meaning(right, all, point))
    :pick(index, options) =>
      meaning(options[try place(try meaning(index, all, point), options.size)], all, point)
  }
}

spec fn is_among(operand: Operand, count: Int) -> Bool {
  operand is not :instruction(at) or at < count
}

spec fn reads_only(instruction: Instruction, count: Int) -> Bool {
  match instruction {
    :binary(_, left, right) => is_among(left, count) and is_among(right, count)
    :pick(index, options) => is_among(index, count)
      and every option in options { is_among(option, count) }
  }
}

spec fn is_ordered(all: [Instruction]) -> Bool {
  every at, instruction in all { reads_only(instruction, at) }
}

spec fn is_up_to_date(known: [Known?], all: [Instruction]) -> Bool {
  known.size == all.size and every at, entry in known {
    if entry is some(last) {
      outcome(all[at], all[..at], Point { row: last.row, column: last.column }) == last.number
    }
  }
}

spec fn stands_for(operand: Operand, all: [Instruction], formula: Formula) -> Bool {
  is_among(operand, all.size) and every point: Point {
    meaning(operand, all, point) == machine_value(formula, point)
  }
}

spec fn stand_for(operands: [Operand], all: [Instruction], formulas: [Formula]) -> Bool {
  operands.size == formulas.size
    and every at, formula in formulas { stands_for(operands[at], all, formula) }
}

spec fn is_instruction_for(instruction: Instruction, all: [Instruction], formula: Formula) -> Bool {
  reads_only(instruction, all.size) and every point: Point {
    outcome(instruction, all, point) == machine_value(formula, point)
  }
}

spec fn extends(longer: [Instruction], all: [Instruction]) -> Bool {
  all.size <= longer.size and longer[..all.size] == all
}

proof fn placed_instruction(
  earlier: [Instruction],
  all: [Instruction],
  at: Size,
  formula: Formula,
) {
  require extends(all, earlier),
    is_ordered(all),
    at < all.size,
    is_instruction_for(all[at], earlier, formula)
  claim stands_for(:instruction(at), all, formula)
}

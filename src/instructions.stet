// Formulas as a list of instructions. A name stands for a copy of its formula, so a loop can make
// thousands of copies of one part. Here they're all one instruction, which is worked out once at a
// crossing.
import ./formula {
  Axis, Formula, Operator, Point, machine_operation, machine_value, place, position_in,
}

part proofs/instructions

type Operand = number(Int) | position(Axis) | instruction(Size)

// An instruction's operands are among the instructions before it.
type Instruction = binary(Operator, Operand, Operand) | pick(Operand, List<Operand>)

// What an instruction came to, at the last crossing that needed it.
data Known { row: Int, column: Int, number: Int }

// There's an answer for each formula.
pub type Instructions { all: List<Instruction>, answers: List<Operand>, known: List<Known?> }
  claim is_ordered(@all) and is_up_to_date(@known, @all)
  claim every answer in @answers { is_among(answer, @all.size) }

// The formula at `which` has these values.
pub spec fn Instructions.gives(self, which: Int, formula: Formula) -> Bool {
  0 <= which < @answers.size and stands_for(@answers[which], @all, formula)
}

// Returns none if it would take more instructions than `most`.
pub fn Instructions.of(formulas: [Formula], most: Int) -> Instructions? {
  claim if result is some(instructions) {
    every which, formula in formulas { instructions.gives(which, formula) }
  }

  var list = Listing { most }
  answers = try list.add_all(formulas)
  Instructions { known: List.filled(list.all.size, none), all: take list.all, answers }
}

type Listing { all: List<Instruction> = [], places: Map<Instruction, Size> = Map(), most: Int }
  claim is_ordered(@all)
  claim every instruction, at in @places { at < @all.size and @all[at] == instruction }

fn Listing.add_all(edit self, formulas: [Formula]) -> List<Operand>? {
  claim extends(@all, old @all)
  claim if result is some(operands) { stand_for(operands, @all, formulas) }

  var operands = List<Operand>()
  for formula in formulas { operands.push(try @add(formula)) }

  operands
}

// Adds each of the formula's parts that isn't an instruction yet.
fn Listing.add(edit self, formula: Formula) -> Operand? {
  claim extends(@all, old @all)
  claim if result is some(operand) { stands_for(operand, @all, formula) }

  instruction: Instruction = match formula.shape {
    :number(n) => return Operand.number(n)
    :position(axis) => return Operand.position(axis)
    :binary(operator, left, right) => {
      first = try @add(left.value)
      :binary(operator, first, try @add(right.value))
    }
    :pick(index, options) => {
      first = try @add(index.value)
      :pick(first, try @add_all(options.value))
    }
  }

  // The instruction is right for the list as it is, and stays so whether it's found there or added.
  spec earlier = @all
  prove is_instruction_for(instruction, earlier, formula)
  at = @places.get_or_insert(instruction, @all.size)
  if at == @all.size { @all.push(instruction) }
  proof placed_instruction(earlier, @all, at, formula)
  if @all.size > @most { none } else { Operand.instruction(at) }
}

// The value of the formula at `which`.
pub fn Instructions.value_at(edit self, which: Size, row: Int, column: Int) -> Int? {
  claim every formula: Formula {
    if @gives(which, formula) { result == machine_value(formula, Point { row, column }) }
  }

  claim every other: Int {
    every formula: Formula { @gives(other, formula) == (old self).gives(other, formula) }
  }

  work_out(@answers[which], @all, edit @known, row, column)
}

inline fn work_out(
  operand: Operand,
  all: [Instruction],
  edit known: [Known?],
  row: Int,
  column: Int,
) -> Int? {
  proved require is_ordered(all), is_up_to_date(known, all), is_among(operand, all.size)
  claim result == meaning(operand, all, Point { row, column }) and is_up_to_date(known, all)

  match operand {
    :number(n) => n
    :position(axis) => if axis is :row { row } else { column }
    :instruction(at) if known[at] is some(last) and last.row == row and last.column == column =>
      last.number
    :instruction(at) => carry_out(at, all, edit known, row, column)
  }
}

fn carry_out(at: Size, all: [Instruction], edit known: [Known?], row: Int, column: Int) -> Int? {
  proved require is_ordered(all), is_up_to_date(known, all), at < all.size
  claim result == meaning(:instruction(at), all, Point { row, column })
    and is_up_to_date(known, all)

  number = match all[at] {
    :binary(operator, left, right) => {
      a = try work_out(left, all, edit known, row, column)
      b = try work_out(right, all, edit known, row, column)
      operator.apply(a, b) catch _ { return none }
    }
    :pick(index, options) => {
      chosen = try position_in(try work_out(index, all, edit known, row, column), options.size)
      try work_out(options[chosen], all, edit known, row, column)
    }
  }

  known[at] = Known { row, column, number }
  number
}

// Works one formula out at many crossings. Turning it into instructions means reading all of it,
// which a long table or a few crossings wouldn't repay. So that's tried once the crossings have
// cost as much, and now and then after that, with a limit on the instructions that grows with their
// cost.
import ./formula { FaultAt, Formula, Point, machine_value, meets_fault, value }
import ./instructions { Instructions }

// A crossing of fewer parts than this is quicker without instructions.
const min_parts = 16

// A new instruction may be made for each time that this many parts have been worked out.
const parts_per_instruction = 256

// Each try comes after this many times the crossings of the one before.
const backoff = 8

pub type Evaluator {
  pub readonly formula: Formula,
  instructions: Instructions? = none,
  crossings: Int = 0,  // How many have been worked out without instructions.
  next_try: Int = 1,
}
  claim @instructions is not some(instructions) or instructions.gives(0, @formula)

pub fn Evaluator.new(formula: Formula) -> Evaluator { Evaluator { formula } }

pub inline fn Evaluator.value_at(edit self, row: Int, column: Int) -> Int? {
  claim result == machine_value(@formula, Point { row, column })

  if @instructions is none and @crossings == @next_try { @try_instructions() }
  if edit @instructions is some(instructions) { return instructions.value_at(0, row, column) }

  @crossings += 1
  @formula.evaluate(row, column) catch _ { none }
}

fn Evaluator.try_instructions(edit self) {
  cost = cost_of(@formula)
  if cost.per_crossing < min_parts { return }

  spent = @crossings * cost.per_crossing
  if spent >= cost.parts {
    @instructions = Instructions.of([@formula], spent / parts_per_instruction)
  }

  @next_try = max(@crossings * backoff, cost.parts.ceil_div(cost.per_crossing))
}

// Instructions have no places in the file, so it takes the formula itself to say what a fault is.
pub fn Evaluator.evaluate(edit self, row: Int, column: Int) -> Int {
  claim if succeeds { value(@formula, Point { row, column }) == result }
  claim if fails cause { meets_fault(@formula, Point { row, column }, cause) }
  claim if fails FaultAt { fault, .. } {
    fault is :too_large or value(@formula, Point { row, column }) is none
  }

  @value_at(row, column) else @formula.evaluate(row, column)
}

// A longer table is judged by this many of its options.
const max_sampled = 16

// About how many parts a formula has, and the most of them that one crossing works out.
data Cost { parts: Int, per_crossing: Int }

fn cost_of(formula: Formula) -> Cost {
  match formula.shape {
    :number(_) | :position(_) => Cost { parts: 1, per_crossing: 1 }
    :binary(_, left, right) => {
      (a, b) = (cost_of(left.value), cost_of(right.value))
      Cost { parts: 1 + a.parts + b.parts, per_crossing: 1 + a.per_crossing + b.per_crossing }
    }
    :pick(index, options) => {
      first = cost_of(index.value)
      var parts = 1 + first.parts, dearest = 0
      stride = max(options.size.ceil_div(max_sampled), 1)
      for at in 0..options.size by stride {
        cost = cost_of(options.value[at])
        parts += cost.parts * min(stride, options.size - at)
        dearest = max(dearest, cost.per_crossing)
      }

      Cost { parts, per_crossing: 1 + first.per_crossing + dearest }
    }
  }
}

// What a Python expression stands for while the row and the column are still unknown.
//
// An operation that leaves an operand out of its result has to keep that operand's errors, by
// `after`. Otherwise a function that crashes in Python would get a repeat.
import ./facts { Facts }
import ./formula { Point, Span, place, position_in }
import ./fractions
import ./node { Node, Unsupported, in_python }
import ./period
import ./syntax { Arithmetic, Collection, Comparison, Function, Logic, Unary }
import ./tables

part arithmetic

pub type Value =
  | number(Node)
  | fraction(F64)
  | nothing
  | text(Text)
  | formatted  // Text from an f-string. Its letters aren't worked out, since it's only shown.
  | collection(Collection, Frozen<List<Value>>, Facts)
  | dictionary(keys: Frozen<List<Value>>, items: Frozen<List<Value>>, Facts)
  | routine(Frozen<Routine>)
  // The option at an index that depends on the crossing. Numbers stay in this form only while all
  // are constants or such choices, so that `col % (4 if odd else 6)` can be derived for each
  // divisor. The span is where the choice is made, which is the place to report if that fails.
  | choice(Node, Frozen<List<Value>>, Span)

pub data Routine { function: Function, defaults: List<Binding> }

// What a name stands for. A constant or a default that comes from fractions has the place of one.
pub data Binding { value: Value, fraction: Span? = none }

// What a value comes to at one crossing.
pub spec type Outcome = raised | integer(Int) | other(Value)

pub spec fn Value.at(self, point: Point) -> Outcome {
  match self {
    :number(own) => outcome_of(own.at(point))
    :choice(index, options, _) => {
      number = index.at(point) else return :raised
      at = place(number, options.value.size) else return :raised
      options.value[at].at(point)
    }
    else => :other(self)
  }
}

pub spec fn outcome_of(number: Int?) -> Outcome {
  if number is some(n) { :integer(n) } else { :raised }
}

pub spec fn is_exactly(value: Value, number: Node) -> Bool {
  every point: Point { identical(value.at(point), outcome_of(number.at(point))) }
}

pub spec fn raise_together(value: Value, number: Node) -> Bool {
  every point: Point { (value.at(point) is :raised) == (number.at(point) is none) }
}

// The option at the index, which raises if there's no such option.
pub spec fn chosen(index: Node, options: [Value], point: Point) -> Outcome {
  number = index.at(point) else return :raised
  at = place(number, options.size) else return :raised
  options[at].at(point)
}

pub fn number(n: Int, span: Span) -> Value { :number(node.number(n, span)) }

pub fn Value.constant(self) -> Int? {
  if self is :number(own) { own.constant() } else { none }
}

// The number that it is in every case. Unlike a constant it may raise, and that has to be kept.
pub fn Value.fixed(self) -> Int? {
  claim if result is some(n) {
    every point: Point { @at(point) is :raised or identical(@at(point), :integer(n)) }
  }

  :choice(_, options, _) = self else return @constant()
  first = try (try options.value.first()).fixed()
  if options.value[1..].all(option => option.fixed() == first) { first } else { none }
}

pub fn Value.is_numeric(self) -> Bool {
  claim if result {
    every point: Point { @at(point) is not :other(_) }
  }

  match self {
    :number(_) => true
    :choice(_, options, _) => options.value.all(option => option.is_numeric())
    else => false
  }
}

// A number that's neither a constant nor a choice among them.
fn Value.is_worked_out(self) -> Bool { self is :number(own) and own.constant() is none }

// A number that no remainder has wrapped yet.
fn Value.is_growing(self) -> Bool {
  self is :number(own) and not period.has_periods(own.formula.value)
}

pub fn Value.size(self) -> Int {
  match self {
    :number(own) => own.size
    :choice(index, options, _) => index.size + options.value.sum(option => option.size())
    :text(text) => 1 + text.size
    :collection(_, _, known) | :dictionary(_, _, known) => known.size
    :fraction(_) | :formatted | :nothing | :routine(_) => 1
  }
}

fn Value.height(self) -> Int {
  :choice(index, options, _) = self else return 1
  var tallest = index.height
  for option in options.value { tallest = max(tallest, option.height()) }
  1 + tallest
}

pub fn not_a_number(span: Span) -> Unsupported {
  Unsupported { span, what: "an operation on something that may not be a number" }
}

pub fn misused(span: Span) -> Unsupported {
  Unsupported { span, what: "a call with these arguments" }
}

pub fn Value.as_node(self, span: Span) -> Node {
  claim if succeeds { is_exactly(self, result) }

  match self {
    :number(own) => own
    :choice(index, options, made_at) => {
      nodes = options.value.map(option => option.as_node(span))
      prove every at, option in options.value { is_exactly(option, nodes[at]) }
      node.pick(index, nodes, made_at)
    }
    else => fail not_a_number(span)
  }
}

pub fn choose(index: Node, take options: List<Value>, span: Span) -> Value {
  claim if succeeds {
    every point: Point {
      identical(result.at(point), chosen(index, old options, point))
    }
  }

  if index.constant() is some(n) and position_in(n, options.size) is some(at) { return options[at] }

  is_formula =
    options.any(option => option.is_worked_out()) and options.all(option => option.is_numeric())
  choice = Value.choice(index, Frozen.of(options), span)
  if choice.size() > node.max_size or choice.height() > node.max_height { fail node.too_long(span) }
  if is_formula { :number(choice.as_node(span)) } else { choice }
}

pub fn Value.may_be(self, kind: Collection) -> Bool {
  match self {
    :collection(own, _, _) => own == kind
    :choice(_, options, _) => options.value.any(option => option.may_be(kind))
    else => false
  }
}

// Applies `change` to each value that this one may turn out to be.
pub fn Value.for_each_case(
  self,
  span: Span,
  change: fn(Value) -> Value fails Unsupported,
) -> Value {
  :choice(index, options, made_at) = self else return change(self)

  var changed = List<Value>(), size = 0
  for option in options.value {
    case = option.for_each_case(span, change)
    size += case.size()
    if size > node.max_size { fail node.too_long(span) }
    changed.push(case)
  }

  choose(index, changed, made_at)
}

pub fn for_each_pair(
  left: Value,
  right: Value,
  span: Span,
  change: fn(Value, Value) -> Value fails Unsupported,
) -> Value {
  left.for_each_case(span, a => right.for_each_case(span, b => change(a, b)))
}

// Gives `wanted`, but raises wherever working out one of `earlier` would.
pub fn after(earlier: [Value], take wanted: Value, span: Span) -> Value {
  claim if succeeds {
    every point: Point {
      if any value in earlier { value.at(point) is :raised } {
        result.at(point) is :raised
      } else {
        identical(result.at(point), (old wanted).at(point))
      }
    }
  }

  risks = earlier.map(value => value.numbers_only(span)).filter(risk => risk.may_raise)
  if risks.is_empty() { return wanted }

  errors = node.combined(risks, :then, span)
  if wanted is :number(own) and own.constant() is none {
    return :number(node.binary(errors, :then, own, span))
  }

  choose(node.binary(errors, :then, node.number(0, span), span), [wanted], span)
}

pub fn Value.may_raise(self) -> Bool {
  claim if not result {
    every point: Point { @at(point) is not :raised }
  }

  match self {
    :number(own) => own.may_raise
    :choice(index, options, _) => index.may_raise
      or not index.is_index_below(options.size)
      or options.value.any(option => option.may_raise())
    else => false
  }
}

// A formula that raises wherever the value does.
pub fn Value.numbers_only(self, span: Span) -> Node {
  claim if succeeds { raise_together(self, result) }

  match self {
    :number(own) => own
    :choice(index, options, made_at) => {
      risks = options.value.map(option => option.numbers_only(span))
      prove every at, option in options.value { raise_together(option, risks[at]) }
      node.pick(index, risks, made_at)
    }
    else => node.number(0, span)
  }
}

// Whether Python counts the value as true, or none if it raises.
pub spec fn is_true(outcome: Outcome) -> Bool? {
  match outcome {
    :raised => none
    :integer(n) => n != 0
    :other(:nothing) => false
    :other(:text(text)) => text.size > 0
    :other(:collection(_, items, _) | :dictionary(_, items, _)) => items.value.size > 0
    :other(_) => true
  }
}

pub spec fn as_flag(answer: Bool?) -> Int? {
  if try answer { 1 } else { 0 }
}

pub spec fn is_truth_of(value: Value, flag: Node) -> Bool {
  every point: Point { flag.at(point) == as_flag(is_true(value.at(point))) }
}

pub fn Value.truth(self, span: Span) -> Node {
  claim if succeeds { is_truth_of(self, result) }

  match self {
    :number(own) => own.truth()
    :fraction(_) => fail fractions.unsupported(span)
    :formatted => fail Unsupported { span, what: "a test of an f-string" }
    :nothing => node.flag(false, span)
    :text(text) => node.flag(not text.is_empty(), span)
    :collection(_, items, _) | :dictionary(_, items, _) => node.flag(not items.is_empty(), span)
    :routine(_) => node.flag(true, span)
    :choice(index, options, made_at) => {
      flags = options.value.map(option => option.truth(span))
      prove every at, option in options.value { is_truth_of(option, flags[at]) }
      node.pick(index, flags, made_at)
    }
  }
}

// `left and right`, which gives one of its operands. A number that's false can only be 0.
pub fn both(left: Value, take right: Value, span: Span) -> Value {
  claim if succeeds {
    every point: Point {
      identical(
        result.at(point),
        if is_true(left.at(point)) == true { (old right).at(point) } else { left.at(point) },
      )
    }
  }

  choose(left.truth(span), [if left.is_numeric() { number(0, span) } else { left }, right], span)
}

pub fn either(left: Value, take right: Value, span: Span) -> Value {
  claim if succeeds {
    every point: Point {
      identical(
        result.at(point),
        if is_true(left.at(point)) == false { (old right).at(point) } else { left.at(point) },
      )
    }
  }

  is_flag = left.is_numeric() and left.as_node(span).is_index_below(2)
  choose(left.truth(span), [right, if is_flag { number(1, span) } else { left }], span)
}

// What `a or b or …` gives if `decider` is true, and `a and b and …` if it's false. Python stops at
// the first operand that raises or has that truth.
spec fn first_to_decide(operands: [Value], decider: Bool, at: Int, point: Point) -> Bool {
  0 <= at < operands.size
    and (every before in 0..at { is_true(operands[before].at(point)) == (not decider) })
    and (at == operands.size - 1 or is_true(operands[at].at(point)) != (not decider))
}

// Joins the operands by halves, so that a long run of them doesn't make a deep formula.
pub fn in_turn(operands: [Value], operator: Logic, span: Span) -> Value {
  require not operands.is_empty()
  claim if succeeds {
    every point: Point {
      every at in 0..operands.size {
        if first_to_decide(operands, operator is :either, at, point) {
          identical(result.at(point), operands[at].at(point))
        }
      }
    }
  }

  if operands.size == 1 { return operands[0] }
  half = operands.size / 2
  first = in_turn(operands[..half], operator, span)
  second = in_turn(operands[half..], operator, span)
  if operator is :both { both(first, second, span) } else { either(first, second, span) }
}

spec fn unary_in_python(operator: Unary, operand: Int?) -> Int? {
  n = try operand
  match operator {
    :plus => n
    :minus => -n
    :invert => -(n + 1)
    :logical_not => as_flag(n == 0)
  }
}

pub fn unary(operator: Unary, operand: Value, span: Span) -> Value {
  claim if succeeds and operand is :number(own) {
    every point: Point {
      identical(result.at(point), outcome_of(unary_in_python(operator, own.at(point))))
    }
  }

  match operator {
    :plus => arithmetic(number(0, span), :add, operand, span)
    :minus => arithmetic(number(0, span), :subtract, operand, span)
    :invert if not operand.is_numeric() => fail not_a_number(span)
    :invert => arithmetic(number(-1, span), :subtract, operand, span)
    :logical_not => :number(operand.truth(span).logical_not(span))
  }
}

spec fn compares(left: Int?, comparison: Comparison, right: Int?) -> Bool? {
  a = try left
  b = try right
  match comparison {
    :equal => a == b
    :unequal => a != b
    :less => a < b
    :at_most => a <= b
    :greater => a > b
    :at_least => a >= b
    :inside | :outside => none  // A number can't be searched.
  }
}

pub fn compare(left: Value, comparison: Comparison, right: Value, span: Span) -> Value {
  claim if succeeds
      and left is :number(a)
      and right is :number(b)
      and comparison is not :inside | :outside {
    every point: Point {
      identical(
        result.at(point),
        outcome_of(as_flag(compares(a.at(point), comparison, b.at(point)))),
      )
    }
  }

  :number(match comparison {
    :equal => tables.equal(left, right, span)
    :unequal => tables.equal(left, right, span).logical_not(span)
    :less => less(left, right, span)
    :at_least => less(left, right, span).logical_not(span)
    :greater => less(right, left, span)
    :at_most => less(right, left, span).logical_not(span)
    :inside => tables.has(right, left, span)
    :outside => tables.has(right, left, span).logical_not(span)
  })
}

fn less(left: Value, right: Value, span: Span) -> Node {
  node.compare(left.as_node(span), :less, right.as_node(span), span)
}

// The designer's file as Python's ast reads it. syntax.py answers the port, and never runs the
// file.
import ./formula { Span }

pub port Parser {
  parse(file: [u8]) readonly -> Script fails InvalidPython
}

pub data InvalidPython { line: Int?, message: Text }

// Spans point into `source`, which is the file as UTF-8, with LF at the end of each line.
// The tree is sent as two lists, since a long sum nests deeper than a port's values may.
pub data Script {
  source: Text,
  expressions: List<Expression>,
  blocks: List<List<Statement>>,
  top_level: BlockId,
  builtins: List<Text>,  // The names that Python gives a value to.
}

pub type ExpressionId = Size
pub type BlockId = Size

pub data Statement { span: Span, action: Action }

pub type Action =
  | assign(List<Target>, ExpressionId)  // A call on a line of its own has no targets.
  | update(Target, current: ExpressionId, Arithmetic, ExpressionId)  // As in `x += 1`.
  | append(ExpressionId, ExpressionId)  // The list comes first.
  | extend(ExpressionId, ExpressionId)
  | branch(ExpressionId, BlockId, BlockId)
  | repeat(Loop)
  | leave_loop                                   // A `break`.
  | leave_round                                  // A `continue`.
  | give(ExpressionId)                           // A `return`.
  | insist(ExpressionId, message: ExpressionId)  // An `assert`.
  | define(Function)
  | imports(List<Text>)
  | unsupported(Text)  // Says what kind of thing it is, as in "a decorator".

// An item is a subscript, as in `TIE[i][j]`. A loop assigns only to names.
pub type Target = variable(Text) | item(ExpressionId) | unpack(List<Target>)

pub data Loop { target: Target, source: ExpressionId, body: BlockId, otherwise: BlockId }

pub data Function {
  title: Text,
  parameters: List<Parameter>,
  defaults: List<ExpressionId>,  // For the last parameters.
  locals: List<Text>,            // These names hide the file's own, even before they're assigned.
  body: BlockId,
}

pub data Parameter { span: Span, title: Text, may_be_named: Bool }

pub data Expression { span: Span, form: Form }

pub type Form =
  | number(Int)
  | fraction(F64)
  | text(Text)
  | formatted(List<ExpressionId>)  // An f-string's text and fields. No field has a format.
  | nothing
  | variable(Text)
  | collection(Collection, List<ExpressionId>)
  | dictionary(List<(ExpressionId, ExpressionId)>)
  | generator(ExpressionId, List<Clause>)
  // The items of each, as in `[*a, *b]` or a comprehension.
  | gathered(Collection, List<ExpressionId>)
  | gathered_entries(ExpressionId)  // A dictionary, from a generator of pairs.
  | unary(Unary, ExpressionId)
  | arithmetic(Arithmetic, ExpressionId, ExpressionId)
  | ratio(ExpressionId, ExpressionId)  // As in `a / b`.
  | comparison(ExpressionId, List<(Comparison, ExpressionId)>)
  | logic(Logic, ExpressionId, ExpressionId)
  | conditional(ExpressionId, ExpressionId, ExpressionId)  // The test comes first.
  | subscript(ExpressionId, ExpressionId)
  | slice(ExpressionId, start: ExpressionId, stop: ExpressionId, step: ExpressionId)
  | call(Text, List<ExpressionId>, List<(Text, ExpressionId)>)  // The last are passed by name.
  | method(ExpressionId, Method, List<ExpressionId>)
  | unsupported(Text)

pub type Clause = over(Target, ExpressionId) | only_if(ExpressionId)
pub type Collection = list | tuple | set | range
pub type Method = split | splitlines | strip
pub type Unary = plus | minus | invert | logical_not
pub type Logic = both | either

pub type Arithmetic =
  | add
  | subtract
  | multiply
  | divide
  | remainder
  | power
  | shift_left
  | shift_right
  | bit_and
  | bit_or
  | bit_xor

pub type Comparison = equal | unequal | less | at_most | greater | at_least | inside | outside

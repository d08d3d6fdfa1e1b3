// Counts the work of following a design, so that one that's too long ends within seconds.
part of translate

// Recursion, loops and rows of `if`s can multiply the paths through a function without end.
const max_steps = 5_000_000

// One step may copy or search a whole table, and a loop may do that in each round. So in a loop,
// the parts that are handled count too.
const parts_per_step = 8
const bytes_per_part = 16
const visits_per_part = 8   // In the search for the holders of a list, or in reading a check.
const parts_per_check = 64  // Each is kept to the end, and has its own tile.

// Prints and asserts are counted apart, so that they can't use up the steps of the design.
fn Translator.spend(edit self, parts: Int, span: Span) {
  edit spent = if @open_asides > 0 { @aside_effort } else { @effort }
  spent += parts
  if spent > max_steps * parts_per_step { fail node.too_long(span) }
}

fn Translator.count_step(edit self, span: Span) { @spend(parts_per_step, span) }

fn Translator.count_parts(edit self, parts: Int, scope: Scope, span: Span) {
  if scope.loops > 0 { @spend(parts, span) }
}

// For a value that's been built, copied or read through.
fn Translator.count_whole(edit self, handled: Value, scope: Scope, span: Span) {
  if scope.loops > 0 { @spend(bulk(handled), span) }
}

// A number's formula is shared and not copied.
fn bulk(handled: Value) -> Int {
  match handled {
    :number(_) => 0
    :text(text) => text.size / bytes_per_part
    else => handled.size()
  }
}

// A table that's only handed on is shared too.
fn Translator.count_result(edit self, form: Form, found: Value, scope: Scope, span: Span) {
  is_handed_on = form is :variable(_)
    | :subscript(_, _)
    | :call(_, _, _)
    | :conditional(_, _, _)
    | :logic(_, _, _)
    | :collection(:list | :tuple, _)
  if not (is_handed_on and is_table(found)) { @count_whole(found, scope, span) }
}

// Each way through a fork has its own names, and its own copy of any list that it changes.
fn Translator.count_fork(edit self, scope: Scope, span: Span) {
  if scope.loops == 0 { return }
  for _, bound in scope.names {
    @spend(1, span)
    held = bound?.value else continue
    may_change =
      held is :collection(_, _, known) and known.identity is some(own) and own >= scope.first_own
    if may_change or not is_table(held) { @spend(bulk(held), span) }
  }
}

fn is_table(found: Value) -> Bool { found is :collection(_, _, _) | :dictionary(_, _, _) }

// Its length, or the item at a constant index, is found at once.
fn is_indexed(table: Value) -> Bool { table is :collection(:list | :tuple | :range, _, _) }

// Python's `split`, `splitlines`, `strip` and `int`, which turn a pasted motif into a table.
import ./formula { Span }
import ./node { Unsupported }
import ./syntax { Method }
import ./tables
import ./value { Value }

pub fn call(receiver: Value, method: Method, arguments: [Value], span: Span) -> Value {
  receiver.for_each_case(span, case => {
    :text(text) = case
      else fail Unsupported { span, what: "this method on something that may not be text" }
    match (method, arguments) {
      (:strip, [] | [:nothing]) => Value.text(stripped(text, letter => is_space(letter)))
      (:strip, [:text(unwanted)]) => {
        letters = Set.of(unwanted.char_list())
        Value.text(stripped(text, letter => letters.has(letter)))
      }
      (:splitlines, []) => as_list(lines(text, false), span)
      (:splitlines, [flag]) if flag.constant() is some(n) => as_list(lines(text, n != 0), span)
      (:split, []) => as_list(split(text, :nothing, -1, span), span)
      (:split, [separator]) => as_list(split(text, separator, -1, span), span)
      (:split, [separator, most]) if most.constant() is some(max_cuts) =>
        as_list(split(text, separator, max_cuts, span), span)
      else => fail value.misused(span)
    }
  })
}

// Python's `int` raises an error for more digits than this, even if they're mostly leading zeros.
const max_digits = 4_300

// Python's `int` allows the same spaces around a number as `strip` takes off, but for four.
pub fn whole_number(text: Str) -> Int? {
  number = stripped(text, letter => is_space(letter) and Int(letter) is not 0x1c..=0x1f)
  if number.bytes.count(byte => byte.is_digit()) > max_digits { return none }
  number.to_int()
}

fn as_list(parts: [Str], span: Span) -> Value {
  tables.collection(:list, parts.map(part => Value.text(part)), span)
}

fn is_line_break(letter: Char) -> Bool {
  Int(letter) is 0x0a..=0x0d | 0x1c..=0x1e | 0x85 | 0x2028 | 0x2029
}

fn is_space(letter: Char) -> Bool {
  is_line_break(letter)
    or Int(letter) is 0x09 | 0x1f | 0x20 | 0xa0 | 0x1680 | 0x2000..=0x200a | 0x202f | 0x205f
      | 0x3000
}

// How many bytes the run of such letters at the start of the text has.
fn leading(text: Str, is_in_run: fn(Char) -> Bool) -> Size {
  var size: Size = 0
  for letter in text.chars {
    if not is_in_run(letter) { break }
    size += letter.utf8_size()
  }

  size
}

fn stripped(text: Str, is_unwanted: fn(Char) -> Bool) -> Text {
  var rest = text[leading(text, is_unwanted)..]
  loop {
    var shorter = rest
    if shorter.next_back() is not some(last) or not is_unwanted(last) { return rest }
    rest = shorter
  }
}

fn lines(text: Str, keeps_ends: Bool) -> List<Str> {
  var found = List<Str>(), rest = text
  while not rest.is_empty() {
    size = leading(rest, letter => not is_line_break(letter))
    end = size + if rest[size..].starts_with("\r\n") { 2 } else { rest[size..].first_chars(1).size }
    found.push(if keeps_ends { rest[..end] } else { rest[..size] })
    rest = rest[end..]
  }

  found
}

// A negative `max_cuts` sets no limit.
fn split(text: Str, separator: Value, max_cuts: Int, span: Span) -> List<Str> {
  from text

  var found = List<Str>(), rest = text
  match separator {
    :nothing => loop {
      rest = rest[leading(rest, is_space)..]
      if rest.is_empty() { return found }
      if found.size == max_cuts { break }
      size = leading(rest, letter => not is_space(letter))
      found.push(rest[..size])
      rest = rest[size..]
    }
    :text(mark) if not mark.is_empty() => {
      while found.size != max_cuts and rest.cut_text(mark) is (part, some(later)) {
        found.push(part)
        rest = later
      }
    }
    else => fail value.misused(span)
  }

  found.push(rest)
  found
}

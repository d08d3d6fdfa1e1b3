// Gathers the errors of values that have been worked out, and that may never be used.
import ./formula { Span }
import ./node { Node }
import ./value { Value }

// Each one that's put in front of a value makes its formula deeper, so more than this are grouped.
const max_nested = 100

pub type Risks { kept: List<(Node, Span)> = [], size: Int = 0 }

pub fn Risks.new() -> Risks { Risks {} }

pub fn Risks.keep(edit self, found: Value, span: Span) {
  if not found.may_raise() { return }
  risk = found.numbers_only(span)
  @size += risk.size
  if @size > node.max_size { fail node.too_long(span) }
  @kept.push((risk, span))
}

// Gives `wanted`, but raises wherever one of the values that were kept would.
pub fn Risks.before(self, take wanted: Value) -> Value {
  if @kept.size > max_nested {
    errors = @kept.map(((risk, span)) => value.after([:number(risk)], value.number(0, span), span))
    return value.after(errors, wanted, @kept[0].1)
  }

  var answer = wanted
  for (risk, span) in reverse @kept { answer = value.after([:number(risk)], answer, span) }
  answer
}

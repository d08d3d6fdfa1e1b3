// Traces values to the fractions that they come from. No other file sets `Translator.trace`.
//
// It holds what has been met so far by the stretch of code that's being followed, helpers and all.
// These are the stretches:
// - A line at the top of the file, which starts with what the `for`s and `if`s around it have met.
//   A name that it assigns or changes keeps the fraction, until that name is read.
// - A default, which keeps the fraction in the same way.
// - The pattern function, which is refused if it meets any.
// - Inside those, a value in a print or an assert, and an item in `SETT, ENDS = 24.5, 4`.
part of translate

// The fraction to quote. It's that of the last name that was read, or else the first one written.
type Trace = clear | written(Span) | from_name(Span)

fn Trace.fraction(self) -> Span? {
  :written(span) | :from_name(span) = self else return none
  span
}

fn Trace.then(self, later: Trace) -> Trace {
  if self is :clear or later is :from_name(_) { later } else { self }
}

fn Translator.meet_fraction(edit self, span: Span) { @trace = @trace.then(:written(span)) }

// For a name that's read, with the fraction that it keeps.
fn Translator.meet_name(edit self, fraction: Span?) {
  if fraction is some(span) { @trace = @trace.then(:from_name(span)) }
}

// Starts the next line at the top, or the next name that it assigns, with the trace that was kept
// for it.
fn Translator.resume(edit self, trace: Trace) { @trace = trace }

// Follows a stretch, and hands back what it met. That counts for the code around it only if the
// stretch fails, since either may then be to blame.
fn Translator.traced<T, E>(edit self, follow: fn(edit Translator) -> T fails E) -> (T, Trace) {
  around = replace(edit @trace, :clear)
  found = follow(edit self) catch e {
    @trace = around.then(@trace)
    fail e
  }

  (found, replace(edit @trace, around))
}

// What a print or an assert meets counts as read only once the function is being followed.
fn Translator.traced_aside<T, E>(edit self, follow: fn(edit Translator) -> T fails E) -> T {
  (found, own) = @traced(follow)
  if @is_weaving { @trace = @trace.then(own) }
  found
}

// Works out a list or a tuple that's written out, and returns a trace for each of its items.
fn Translator.traced_items(edit self, id: ExpressionId, scope: Scope) -> (Value, List<Trace>) {
  around = @trace
  var traces = List<Trace>()
  table = @counted_value(id, scope, (edit outer, form, span) => {
    :collection(kind, items) = form else panic("expected a list or a tuple")
    var found = List<Value>()
    for item in items {
      (worked_out, own) = outer.traced((edit inner) => inner.value_of(item, scope))
      outer.trace = outer.trace.then(own)
      found.push(worked_out)
      traces.push(around.then(own))
    }

    tables.collection(kind, found, span)
  })

  (table, traces)
}

// Little can be done with a fraction, so it's to blame for whatever fails after it.
fn Translator.refused_fraction(self) -> Unsupported? {
  fractions.unsupported(try @trace.fraction())
}

// A refusal that no fraction is to blame for. It's quoted itself, whatever was met before it.
data Outright { problem: Unsupported }

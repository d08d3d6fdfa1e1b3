// Words a finding, and the complaints about it, for the designer.
import printf
import unicode
import ./checks { Problem }
import ./complaints { Complaint }
import ./draft { BadCrossing, Draft, Tile }
import ./finding { Excess, Finding, Loom, Measure, is_within }
import ./formula { Axis, Formula, Span }
import ./node { Unsupported }
import ./period { Obstacle }
import ./terms
import ./translate { Pattern }

const max_quoted_chars = 60

pub table Verdict | exit_code: u8 {
  fits            | 0
  too_large       | 1
  broken          | 2
  unknown         | 3
}

pub data Report { verdict: Verdict, text: Text }

pub data Request { source: Str, loom: Loom, shows_draft: Bool }

pub fn Request.unsupported(self, problem: Unsupported) -> Report {
  @unknown(problem.span, "The derivation can't follow {problem.what}.")
}

pub fn Request.report(self, pattern: Pattern, found: Finding, against: [Complaint]) -> Report {
  proved require if found is :woven(_, design) { against.is_empty() == is_within(@loom, design) }

  // Only a design that was woven gets a verdict on its size, and that follows the loom's limits.
  claim (result.verdict is :fits) == (found is :woven(_, design) and is_within(@loom, design))
  claim (result.verdict is :too_large)
    == (found is :woven(_, design) and not is_within(@loom, design))
  claim (result.verdict is :broken)
    == (found is :faulty(bad) and bad.cause.fault is :zero_divisor | :bad_index)

  match found {
    :woven(derived, design) => @woven(pattern, derived, design, against)
    :unevaluated(derived) => @unevaluated(pattern, derived, against)
    :underived(axis, obstacle) => @underived(axis, obstacle)
    :faulty(bad) => @faulty(bad)
  }
}

fn Request.woven(
  self,
  pattern: Pattern,
  derived: Tile,
  design: Draft,
  against: [Complaint],
) -> Report {
  var sections: List<Text> = [
    heading(pattern, derived)
      + "Repeat: {dimensions(design.tile)}\nFrames: {design.lifts.size.with_commas()}\n",
  ]
  sections.extend(@term_table(pattern.formula))
  if @shows_draft { sections.push(drawing(design)) }
  sections.extend(against.map(complaint => @complaint(complaint)))
  if against.is_empty() and @loom != Loom { width: none, height: none, frames: none } {
    sections.push("It fits the loom.\n")
  }

  Report { verdict: if against.is_empty() { :fits } else { :too_large }, text: sections.join("\n") }
}

fn Request.unevaluated(self, pattern: Pattern, derived: Tile, against: [Complaint]) -> Report {
  text = heading(pattern, derived)
    + "Repeat: not reduced, since the tile has more crossings than --max-crossings allows\n"
    + "Frames: not counted\n"
  warnings = against.map(complaint => @warning(complaint))
  sections = [text] + @term_table(pattern.formula) + warnings
  Report { verdict: :unknown, text: sections.join("\n") }
}

fn Request.underived(self, axis: Axis, obstacle: Obstacle) -> Report {
  match obstacle {
    :unwrapped(span) => @unknown(
      span,
      "This uses a value that changes with the {axis.name}, and that no remainder wraps around.",
    )
    :worked_out(span) => @unknown(
      span,
      "The derivation can't follow a divisor, mask or shift that isn't a constant or a choice among constants.",
    )
    :too_large(span) => @unknown(span, "Deriving this takes numbers past 64 bits.")
  }
}

pub fn Request.faulty(self, bad: BadCrossing) -> Report {
  span = bad.cause.span
  at = "row {bad.row}, column {bad.column}"
  match bad.cause.fault {
    :zero_divisor => Report { verdict: :broken, text: "{@quote(span)} divides by zero at {at}" }
    :bad_index => Report {
      verdict: :broken,
      text: "{@quote(span)} looks outside its table at {at}",
    }
    :negative_power => @unknown(span, "This has a negative power or shift at {at}.")
    :too_large => @unknown(span, "This takes numbers past 64 bits at {at}.")
  }
}

pub fn Request.failed_check(self, problem: Problem) -> Report {
  claim result.verdict is :broken | :unknown

  match problem.found {
    :faulty(bad) if problem.is_false_assert => Report {
      verdict: :broken,
      text: "{@quote(bad.cause.span)} fails at row {bad.row}, column {bad.column}",
    }
    :faulty(bad) => @faulty(bad)
    :underived(axis, obstacle) => @underived(axis, obstacle)
    :unevaluated(_) => @unknown(
      problem.span,
      "Checking this for errors takes more crossings than --max-crossings allows.",
    )
    :woven(_, _) => panic("a check that has a repeat has passed")
  }
}

fn Request.unknown(self, span: Span, reason: Str) -> Report {
  Report { verdict: :unknown, text: "Repeat: unknown\n  {@quote(span)}\n  {reason}\n" }
}

fn heading(pattern: Pattern, derived: Tile) -> Text {
  "Function: {pattern.title}, with `{pattern.row_name}` as the row and `{pattern.column_name}` as the column\n"
    + "Derived tile: {dimensions(derived)}\n"
}

fn dimensions(tile: Tile) -> Text {
  "{threads(tile.width, :column)} by {threads(tile.height, :row)}"
}

fn threads(count: Int, axis: Axis) -> Text { count.with_noun(axis.name, "{axis.name}s") }

// Returns no section if the formula has no terms.
fn Request.term_table(self, formula: Formula) -> List<Text> {
  var cycles = Map<Span, List<Text>>()
  for axis in [Axis.column, Axis.row] {
    for term in terms.along(formula, axis) {
      cycles.get_or_insert(term.span, []).push(threads(term.period, axis))
    }
  }

  if cycles.is_empty() { return [] }
  var rows: List<List<Text>> = [["Line", "Term", "Cycle"]]
  for entry in cycles.entry_list().sorted_by(entry => entry.key.start) {
    rows.push(["{entry.key.line}", @excerpt(entry.key), entry.value.join(", ")])
  }

  [unicode.format_table(distinct(rows), [:right])]
}

table too_much(measure: Measure) -> Str {
  :width  => "wide"
  :height => "tall"
  :frames => "many frames"
}

// For a limit that a woven design passes.
fn Request.complaint(self, complaint: Complaint) -> Text {
  Excess { measure, needed, limit } = complaint.excess
  title = "Too {too_much(measure)}"
  match measure {
    :width | :height =>
      "{title}: {threads(needed, measure.axis())}, and the loom allows {limit.with_commas()}.\n"
        + @named_cycles(complaint)
    :frames => "{title}: {needed.with_commas()}, and the loom has {limit.with_commas()}.\n"
      + @named_kinds(complaint)
  }
}

// For a limit that a tile which wasn't evaluated may pass.
fn Request.warning(self, complaint: Complaint) -> Text {
  Excess { measure, needed, limit } = complaint.excess
  doubt = "It may {if measure is :frames { "need" } else { "be" }} too {too_much(measure)}"
  "{doubt}: up to {needed.with_commas()}, and the limit is {limit.with_commas()}.\n"
    + @named_cycles(complaint)
}

fn Request.named_cycles(self, complaint: Complaint) -> Text {
  axis = complaint.excess.measure.axis()
  var lines = complaint.named.map(
    term => "  {@quote(term.span)} brings a cycle of {threads(term.size, axis)}.\n"
  )
  if complaint.others > 1 {
    lines.push("  The other terms come to {threads(complaint.others, axis)}.\n")
  }

  distinct(lines).join("")
}

fn Request.named_kinds(self, complaint: Complaint) -> Text {
  var lines = complaint.named.map(
    term => "  {@quote(term.span)} makes {term.size.with_commas()} kinds of column.\n"
  )
  if complaint.others > 1 {
    lines.push("  The other terms need at most {complaint.others.with_commas()} frames.\n")
  }

  if complaint.is_cut_short {
    lines.push("  Counting stopped at --max-crossings, so some of these may need fewer frames.\n")
  }

  distinct(lines).join("")
}

// A term that's written several times on one line is shown once.
fn distinct<T: Key + Owned + Copy>(lines: [T]) -> List<T> { Set.of(lines).keys() }

// Each column's frame, counting from 1, above its crossings.
fn drawing(design: Draft) -> Text {
  cell_size = "{design.lifts.size}".size + 1
  var text = "Each column's frame, and # where its thread lies on top:\n"
  for frame in design.threading { text.add("{frame + 1}".pad_start(cell_size)) }
  text.add("\n")

  on_top = "#".pad_start(cell_size)
  below = ".".pad_start(cell_size)
  for row in 0..design.tile.height {
    for frame in design.threading {
      text.add(if design.lifts[frame][row] { on_top } else { below })
    }

    text.add("\n")
  }

  text
}

fn Request.quote(self, span: Span) -> Text { "line {span.line}: `{@excerpt(span)}`" }

// The code on one line, cut short if it's long, and safe to print.
fn Request.excerpt(self, span: Span) -> Text {
  code = printf.replace_control_chars(@source[span.start..span.end].words().list().join(" "))
  if code.char_count() <= max_quoted_chars { return code }

  var start = ""
  for char in code.char_list().first_items(max_quoted_chars - 1) { start.push_char(char) }
  start + "…"
}

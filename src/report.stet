// Words a finding for the designer.
import printf
import unicode
import ./blame { Blame }
import ./checks { Problem }
import ./cloth { Cloth }
import ./draft { BadCrossing, Draft, Tile, weaves }
import ./finding { Excess, Finding, Limit, Loom, Measure, is_within }
import ./formula { Axis, Formula, Span }
import ./node { Unsupported }
import ./period { Obstacle, Period }
import ./terms { Term }
import ./translate { Pattern }
import ./trial { Trials }
import ./trim { Trimmed }

const max_quoted_chars = 60

pub table Verdict | exit_code: u8 {
  fits            | 0
  too_large       | 1
  broken          | 2
  unknown         | 3
}

pub data Report { verdict: Verdict, text: Text }

pub data Request { source: Str, loom: Loom, shows_draft: Bool, max_crossings: Limit }

pub fn Request.unsupported(self, problem: Unsupported) -> Report {
  @unknown(problem.span, "The derivation can't follow {problem.what}.")
}

pub fn Request.report(self, pattern: Pattern, found: Finding) -> Report {
  proved require if found is :woven(_, design) { weaves(design, pattern.formula) }

  // Only a design that was woven gets a verdict on its size, and that follows the loom's limits.
  claim (result.verdict is :fits) == (found is :woven(_, design) and is_within(@loom, design))
  claim (result.verdict is :too_large)
    == (found is :woven(_, design) and not is_within(@loom, design))
  claim (result.verdict is :broken)
    == (found is :faulty(bad) and bad.cause.fault is :zero_divisor | :bad_index)

  match found {
    :woven(derived, design) => @woven(pattern, derived, design)
    :unevaluated(derived) => @unevaluated(pattern, derived)
    :underived(axis, obstacle) => @underived(axis, obstacle)
    :faulty(bad) => @faulty(bad)
  }
}

fn Request.woven(self, pattern: Pattern, derived: Tile, design: Draft) -> Report {
  proved require weaves(design, pattern.formula)

  var sections: List<Text> = [
    heading(pattern, derived)
      + "Repeat: {dimensions(design.tile)}\nFrames: {design.lifts.size.with_commas()}\n",
  ]
  sections.extend(@term_table(pattern.formula))
  if @shows_draft { sections.push(drawing(design)) }

  excesses = @loom.excesses(design)
  var by_axis = Map<Axis, Trimmed>()
  for excess in excesses {
    axis = axis_of(excess.measure)
    if not by_axis.has(axis) {
      by_axis[axis] = trim.trimmed(pattern.formula, Cloth { design, derived, axis })
    }

    sections.push(@complaint(by_axis[axis], derived, design.tile, excess))
  }

  if excesses.is_empty() and @loom != Loom { width: none, height: none, frames: none } {
    sections.push("It fits the loom.\n")
  }

  Report {
    verdict: if excesses.is_empty() { :fits } else { :too_large },
    text: sections.join("\n"),
  }
}

fn Request.unevaluated(self, pattern: Pattern, derived: Tile) -> Report {
  text = heading(pattern, derived)
    + "Repeat: not reduced, since the tile has more crossings than --max-crossings allows\n"
    + "Frames: not counted\n"
  used = trim.without_unused(pattern.formula)
  bound = Tile { width: shorter_period(used, :column), height: shorter_period(used, :row) }
  warnings = Measure.all.filter_map(measure => @warning(used, bound, measure))
  sections = [text] + @term_table(pattern.formula) + warnings
  Report { verdict: :unknown, text: sections.join("\n") }
}

fn shorter_period(used: Formula, axis: Axis) -> Period {
  period.derive(used, axis) catch _ { panic("leaving out unused values can only shorten a period") }
}

fn Request.underived(self, axis: Axis, obstacle: Obstacle) -> Report {
  match obstacle {
    :unwrapped(span) => @unknown(
      span,
      "This uses a value that changes with the {axis.name}, and that no remainder wraps around.",
    )
    :worked_out(span) => @unknown(
      span,
      "The derivation can't follow a divisor, mask or shift that isn't a constant or a choice among constants.",
    )
    :too_large(span) => @unknown(span, "Deriving this takes numbers past 64 bits.")
  }
}

pub fn Request.faulty(self, bad: BadCrossing) -> Report {
  span = bad.cause.span
  at = "row {bad.row}, column {bad.column}"
  match bad.cause.fault {
    :zero_divisor => Report { verdict: :broken, text: "{@quote(span)} divides by zero at {at}" }
    :bad_index => Report {
      verdict: :broken,
      text: "{@quote(span)} looks outside its table at {at}",
    }
    :negative_power => @unknown(span, "This has a negative power or shift at {at}.")
    :too_large => @unknown(span, "This takes numbers past 64 bits at {at}.")
  }
}

pub fn Request.failed_check(self, problem: Problem) -> Report {
  claim result.verdict is :broken | :unknown

  match problem.found {
    :faulty(bad) if problem.is_false_assert => Report {
      verdict: :broken,
      text: "{@quote(bad.cause.span)} fails at row {bad.row}, column {bad.column}",
    }
    :faulty(bad) => @faulty(bad)
    :underived(axis, obstacle) => @underived(axis, obstacle)
    :unevaluated(_) => @unknown(
      problem.span,
      "Checking this for errors takes more crossings than --max-crossings allows.",
    )
    :woven(_, _) => panic("a check that has a repeat has passed")
  }
}

fn Request.unknown(self, span: Span, reason: Str) -> Report {
  Report { verdict: :unknown, text: "Repeat: unknown\n  {@quote(span)}\n  {reason}\n" }
}

fn heading(pattern: Pattern, derived: Tile) -> Text {
  "Function: {pattern.title}, with `{pattern.row_name}` as the row and `{pattern.column_name}` as the column\n"
    + "Derived tile: {dimensions(derived)}\n"
}

fn dimensions(tile: Tile) -> Text {
  "{threads(tile.width, :column)} by {threads(tile.height, :row)}"
}

fn threads(count: Int, axis: Axis) -> Text { count.with_noun(axis.name, "{axis.name}s") }

// Returns no section if the formula has no terms.
fn Request.term_table(self, formula: Formula) -> List<Text> {
  var cycles = Map<Span, List<Text>>()
  for axis in [Axis.column, Axis.row] {
    for term in terms.along(formula, axis) {
      cycles.get_or_insert(term.span, []).push(threads(term.period, axis))
    }
  }

  if cycles.is_empty() { return [] }
  var rows: List<List<Text>> = [["Line", "Term", "Cycle"]]
  for entry in cycles.entry_list().sorted_by(entry => entry.key.start) {
    rows.push(["{entry.key.line}", @excerpt(entry.key), entry.value.join(", ")])
  }

  [unicode.format_table(distinct(rows), [:right])]
}

fn Request.complaint(self, found: Trimmed, derived: Tile, repeat: Tile, excess: Excess) -> Text {
  needed = excess.needed.with_commas()
  limit = excess.limit.with_commas()
  match excess.measure {
    :width => "Too wide: {needed} columns, and the loom allows {limit}.\n" + @cycles_at_fault(
      found.terms,
      blame.for_length(found.cycles, repeat.width, excess.limit),
      :column,
    )
    :height => "Too tall: {needed} rows, and the loom allows {limit}.\n" + @cycles_at_fault(
      found.terms,
      blame.for_length(found.cycles, repeat.height, excess.limit),
      :row,
    )
    :frames => "Too many frames: {needed}, and the loom has {limit}.\n"
      + @kinds_at_fault(found, derived, excess.limit)
  }
}

// Frames are counted along the columns.
fn axis_of(measure: Measure) -> Axis {
  if measure is :height { :row } else { :column }
}

// A tile that wasn't evaluated only bounds the repeat. It needs at most a frame for each column.
fn Request.warning(self, formula: Formula, bound: Tile, measure: Measure) -> Text? {
  doubt = match measure {
    :width => "be too wide"
    :height => "be too tall"
    :frames => "need too many frames"
  }

  axis = axis_of(measure)
  limit = try @loom.limit(measure)
  if bound.along(axis) <= limit { return none }
  found = terms.along(formula, axis)
  "It may {doubt}: up to {bound.along(axis).with_commas()}, and the limit is {limit.with_commas()}.\n"
    + @cycles_at_fault(
      found,
      blame.for_length(found.map(term => term.period), bound.along(axis), limit),
      axis,
    )
}

fn Request.cycles_at_fault(self, all: [Term], found: Blame, axis: Axis) -> Text {
  var lines = found.culprits.map(
    culprit => "  {@quote(all[culprit.term].span)} brings a cycle of {threads(culprit.size, axis)}.\n"
  )
  if found.others > 1 {
    lines.push("  The other terms come to {threads(found.others, axis)}.\n")
  }

  distinct(lines).join("")
}

fn Request.kinds_at_fault(self, shown: Trimmed, derived: Tile, limit: Limit) -> Text {
  var trials = Trials(shown, derived, @max_crossings)
  found = blame.for_frames(edit trials, limit)
  var lines = found.culprits.map(
    culprit => "  {@quote(shown.terms[culprit.term].span)} makes {culprit.size.with_commas()} kinds of column.\n"
  )
  if found.others > 1 {
    lines.push("  The other terms need at most {found.others.with_commas()} frames.\n")
  }

  if trials.is_cut_short {
    lines.push("  Counting stopped at --max-crossings, so some of these may need fewer frames.\n")
  }

  distinct(lines).join("")
}

// A term that's written several times on one line is shown once.
fn distinct<T: Key + Owned + Copy>(lines: [T]) -> List<T> { Set.of(lines).keys() }

// Each column's frame, counting from 1, above its crossings.
fn drawing(design: Draft) -> Text {
  cell_size = "{design.lifts.size}".size + 1
  var text = "Each column's frame, and # where its thread lies on top:\n"
  for frame in design.threading { text.add("{frame + 1}".pad_start(cell_size)) }
  text.add("\n")

  on_top = "#".pad_start(cell_size)
  below = ".".pad_start(cell_size)
  for row in 0..design.tile.height {
    for frame in design.threading {
      text.add(if design.lifts[frame][row] { on_top } else { below })
    }

    text.add("\n")
  }

  text
}

fn Request.quote(self, span: Span) -> Text { "line {span.line}: `{@excerpt(span)}`" }

// The code on one line, cut short if it's long, and safe to print.
fn Request.excerpt(self, span: Span) -> Text {
  code = printf.replace_control_chars(@source[span.start..span.end].words().list().join(" "))
  if code.char_count() <= max_quoted_chars { return code }

  var start = ""
  for char in code.char_list().first_items(max_quoted_chars - 1) { start.push_char(char) }
  start + "…"
}

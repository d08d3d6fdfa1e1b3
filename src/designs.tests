// Writes designs for the tests of the other modules, and says what to expect of them.
import server/scenarios { CommandResult, run_command, write_file }
import ./formula { Axis }
import ./syntax { Parser }
import ./translate { Pattern }

// The body's lines aren't indented yet. Its first is line 2.
pub fn function_of(body: Str) -> Text {
  "def pattern(row, col):\n  " + body.replace("\n", "\n  ") + "\n"
}

pub fn returning(expression: Str) -> Text { function_of("return {expression}") }

pub fn pattern_of(source: Str, wanted: Str? = none) -> Pattern {
  translate.pattern(Parser.parse(source), wanted)
}

// The first eight crossings of a row.
pub fn row_of(source: Str, row: Int = 0) -> Text {
  found = pattern_of(source)
  var drawn = ""
  for column in 0..8 {
    drawn.add(if found.formula.evaluate(row, column) != 0 { "#" } else { "." })
  }

  drawn
}

// Fails unless the two expressions are equal in the first eight columns of the first four rows.
pub fn expect_same(built: Str, written: Str, prelude: Str = "") {
  for row in 0..4 {
    expect row_of("{prelude}\n" + returning("({built}) == ({written})"), row) == "########"
  }
}

// Runs the whole command. It has to be called inside main.tests' `with_tool`.
pub fn weave(source: Str, options: Str = "") -> CommandResult {
  write_file("design.py", source)
  run_command("design.py {options}")
}

pub fn refused(message: Str) -> CommandResult {
  CommandResult { exit_code: 2, stderr: "weave: {message}\n" }
}

pub fn unknown_at(line: Int, code: Str, reason: Str) -> CommandResult {
  CommandResult { exit_code: 3, stdout: "Repeat: unknown\n  line {line}: `{code}`\n  {reason}\n" }
}

pub fn cant_follow(what: Str) -> Text { "The derivation can't follow {what}." }

pub fn unwrapped(axis: Axis) -> Text {
  "This uses a value that changes with the {axis.name}, and that no remainder wraps around."
}

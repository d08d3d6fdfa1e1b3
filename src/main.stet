// weave FILE [--frames N] [--width N] [--height N] [--function NAME] [--draft] [--max-crossings N]
import cli
import io
import system
import ./checks
import ./complaints
import ./draft { BadCrossing }
import ./finding { Limit, Loom }
import ./formula { FaultAt }
import ./node { Unsupported }
import ./report { Report, Request, Verdict }
import ./syntax { InvalidPython, Parser }
import ./translate { NoPattern }

const lost_output: u8 = 4

// Derives the smallest repeat of a weave from its pattern function, and counts its frames.
data Options {
  file: cli.File,                     // the Python file, which is read and never run
  frames: Limit?,                     // how many frames the loom has
  width: Limit?,                      // the most columns that a repeat may have
  height: Limit?,                     // the most rows that a repeat may have
  function: Text?,                    // which function to read, if the file has several
  draft: Bool,                        // draw the repeat, with each column's frame
  max_crossings: Limit = 10_000_000,  // the largest tile to evaluate
}

Options is cli.Cli { file as "FILE", function as "--function NAME" }

fn examine(file: [u8], options: Options) -> Report {
  script = Parser.parse(file) catch e { return broken(invalid_python(e)) }
  loom = Loom { width: options.width, height: options.height, frames: options.frames }
  request = Request { source: script.source, loom, shows_draft: options.draft }
  pattern = translate.pattern(script, options.function) catch e {
    return match e {
      Unsupported(problem) => request.unsupported(problem)
      FaultAt(cause) => request.faulty(BadCrossing { row: 0, column: 0, cause })
      NoPattern(problem) => broken(no_pattern(problem))
    }
  }

  found = finding.examine(pattern.formula, options.max_crossings)
  if found is :woven(_, _)
      and checks.first_problem(pattern.checks, options.max_crossings) is some(problem) {
    return request.failed_check(problem)
  }

  against = complaints.about(found, pattern.formula, loom, options.max_crossings)
  request.report(pattern, found, against)
}

fn broken(take text: Text) -> Report { Report { verdict: :broken, text } }

fn invalid_python(problem: InvalidPython) -> Text {
  if problem.line is some(line) { "line {line}: {problem.message}" } else { problem.message }
}

fn no_pattern(problem: NoPattern) -> Text {
  match problem {
    :no_functions => "the file defines no function"
    :not_found(title) => "the file has no function named {title}"
    :several(titles) => "choose one of these with --function: {titles.join(", ")}"
    :wrong_parameters(title) => "{title} has to take a row and a column"
    :same_axis(first, second, axis) => "`{first}` and `{second}` both name the {axis.name}"
  }
}

fn complain(exit_code: u8, message: Str) -> u8 {
  io.report(exit_code, "weave: {system.unquoted_line(message)}")
}

fn main() -> u8 {
  options = cli.read<Options>("weave") catch e { return cli.report(e) }
  file = io.read(options.file.path()) catch e { return complain(Verdict.broken.exit_code, "{e}") }
  answer = examine(file, options)
  if answer.verdict is :broken { return complain(answer.verdict.exit_code, answer.text) }

  io.write_stdout(answer.text) catch e {
    return complain(lost_output, "the output is incomplete: {e}")
  }

  answer.verdict.exit_code
}

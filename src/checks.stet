// Looks for the errors of prints and asserts. They're kept out of the pattern's formula, so that
// they bring no terms and don't lengthen its tile.
import ./draft { BadCrossing }
import ./finding { Finding, Limit }
import ./formula { Formula, Operator, Point, Shape, Span, value }
import ./node { Node }
import ./period
import ./ranges

// The span is that of a print, an assert or an f-string in one.
pub type Check =
  | has_value(Formula, Span)
  | is_true(Formula, Span)
  | only_if(Formula, Frozen<List<Check>>, Span)  // These are reached where the formula isn't 0.

// A check that fails or can't be settled, and what was found in place of its repeat.
pub data Problem { span: Span, found: Finding, is_false_assert: Bool }

// The print or the assert doesn't stop the design at this crossing. A condition's own errors are in
// the pattern's formula, or in another check.
pub spec fn passes(check: Check, point: Point) -> Bool {
  match check {
    :has_value(formula, _) => value(formula, point) is not none
    :is_true(formula, _) => value(formula, point) is some(n) and n != 0
    :only_if(condition, inner, _) => value(condition, point) is none | some(0)
      or every own in inner.value { passes(own, point) }
  }
}

pub spec fn always_passes(check: Check) -> Bool {
  every point: Point { passes(check, point) }
}

fn Check.span(self) -> Span {
  :has_value(_, span) | :is_true(_, span) | :only_if(_, _, span) = self
  span
}

// Such a check needn't be kept.
pub fn Check.is_sure_to_pass(self) -> Bool {
  claim if result { always_passes(self) }

  ranges.of(as_formula(self)) is not none
}

pub fn Check.has_periods(self) -> Bool { period.has_periods(as_formula(self)) }

// The checks count only where the index takes the option at `at`, of `count`.
pub fn in_option(take inner: List<Check>, index: Node, at: Size, count: Size) -> List<Check> {
  span = inner.first()?.span() else return []
  position = binary(index.formula.value, :remainder, number(count, span), span)
  [:only_if(binary(position, :equal, number(at, span), span), Frozen.of(inner), span)]
}

// Each check has a tile of its own, so their cycles don't multiply.
pub fn first_problem(all: [Check], max_crossings: Limit) -> Problem? {
  claim if result is none {
    every check in all { always_passes(check) }
  }

  for check in all {
    if problem_of(check, max_crossings) is some(problem) { return problem }
  }

  none
}

fn problem_of(check: Check, max_crossings: Limit) -> Problem? {
  claim if result is none { always_passes(check) }

  found = finding.examine(as_formula(check), max_crossings)
  if found is :woven(_, _) { return none }

  // A condition that can't be evaluated doesn't matter to checks that pass everywhere.
  span = if check is :only_if(_, inner, _) {
    (try first_problem(inner.value, max_crossings)).span
  } else {
    check.span()
  }

  Problem { span, found, is_false_assert: found is :faulty(bad) and is_assert(check, bad) }
}

// Nothing else in a formula has the place of a whole assert.
fn is_assert(check: Check, bad: BadCrossing) -> Bool {
  match check {
    :has_value(_, _) => false
    :is_true(_, span) => span == bad.cause.span
    :only_if(_, inner, _) => inner.value.any(own => is_assert(own, bad))
  }
}

// It's 0 where the check passes, and has no value elsewhere.
fn as_formula(check: Check) -> Formula {
  claim every point: Point { value(result, point) is none or passes(check, point) }

  match check {
    :has_value(formula, span) => binary(formula, :then, number(0, span), span)
    :is_true(formula, span) => by_truth(formula, [number(0, span)], span)
    :only_if(condition, inner, span) =>
      by_truth(condition, [one_by_one(inner.value, span), number(0, span)], span)
  }
}

// The first option where the condition is true, and elsewhere the second, if there is one.
fn by_truth(take condition: Formula, take options: List<Formula>, span: Span) -> Formula {
  is_false = binary(condition, :equal, number(0, span), span)
  Formula { span, shape: :pick(Frozen.of(is_false), Frozen.of(options)) }
}

// Splits the checks in halves, so that a long loop's don't make a deep formula.
fn one_by_one(all: [Check], span: Span) -> Formula {
  claim every point: Point {
    value(result, point) is none or every check in all { passes(check, point) }
  }

  if all.is_empty() { return number(0, span) }
  if all.size == 1 { return as_formula(all[0]) }
  half = all.size / 2
  binary(one_by_one(all[..half], span), :then, one_by_one(all[half..], span), span)
}

// Unlike a Node, these have no limit on their size. The steps of making a check have been counted.
fn binary(take left: Formula, operator: Operator, take right: Formula, span: Span) -> Formula {
  Formula { span, shape: Shape.binary(operator, Frozen.of(left), Frozen.of(right)) }
}

fn number(n: Int, span: Span) -> Formula { Formula { span, shape: :number(n) } }

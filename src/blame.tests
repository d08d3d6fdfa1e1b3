import ./cloth { Cloth }
import ./finding
import ./syntax { Parser }
import ./translate
import ./trim

// The terms that are named, each with its size, and then what the others need.
fn blamed(expression: Str, measure: finding.Measure, limit: Int) -> Text {
  script = Parser.parse("def pattern(row, col): return {expression}")
  design = translate.pattern(script, none).formula
  :woven(derived, found) = finding.examine(design, 1_000_000) else panic("expected a repeat")
  axis = measure.axis()
  shown = trim.trimmed(design, Cloth { design: found, derived, axis })
  blame = match measure {
    :width => for_length(shown.cycles, found.tile.width, limit)
    :height => for_length(shown.cycles, found.tile.height, limit)
    :frames => {
      var trials = Trials(shown, derived, 1_000_000)
      for_frames(edit trials, limit)
    }
  }

  named = blame.culprits.map(culprit => {
    span = shown.terms[culprit.term].span
    "{script.source[span.start..span.end]}: {culprit.size}"
  })

  "{named.join(", ")}; others: {blame.others}"
}

test "of two cycles that clash, the longer is named" {
  expect blamed("(col % 7 == 0) != ((col + row) % 4 < 2)", :width, 24) == "col % 7: 7; others: 4"
  expect blamed("row % 7 < col % 9 + row % 4", :height, 27) == "row % 7: 7; others: 4"
}

test "the odd one out is named, though it's the shortest" {
  expect blamed("col % 7 == 0 or col % 8 == 1 or col % 16 == 2", :width, 24)
    == "col % 7: 7; others: 16"
}

test "several terms are named if dropping one isn't enough" {
  expect blamed("col % 29 == 0 or col % 4 == 1 or col % 31 == 2", :width, 24)
    == "col % 29: 29, col % 31: 31; others: 4"
  expect blamed("col % 7 == 0 or col % 7 == 3 or col % 4 == 1", :width, 24)
    == "col % 7: 7, col % 7: 7; others: 4"
}

test "a cycle that the reduction removes isn't named" {
  expect blamed("col % 100 % 2 or col % 9 == 0", :width, 16) == "col % 9: 9; others: 2"
}

test "a lookup inside a twill is named, and the twill isn't" {
  expect blamed("(row + col + [0, 1, 3, 2, 2][col % 5]) % 4 < 2", :width, 16)
    == "col % 5: 5; others: 4"
}

test "frames are blamed on a twill, and width on a wide block" {
  expression = "col % 100 >= 50 and (col + row) % 23 < 11"
  expect blamed(expression, :frames, 16) == "(col + row) % 23: 23; others: 2"
  expect blamed(expression, :width, 99) == "col % 100: 100; others: 23"
}

test "a lookup that a condition guards doesn't stop the count" {
  expect blamed("(col % 9 < 2 and [0, 1][col % 9]) or (col + row) % 5 == 0", :frames, 4)
    == "(col + row) % 5: 5; others: 2"
}

test "a term that can't change a crossing isn't named" {
  idle = each(
    "col % 16 * 0",
    "col % 16 > 99",
    "col % 16 == 3 and col % 2 == 0",
    "(col % 16 + col % 3) * 0",
    "row % 2 == 2 and col % 16",
    "(8 // (col % 16) if col % 16 else 0) * 0",
  )
  expect blamed("({idle}) or (row + col) % 8 < 4", each(:width, :frames), 4)
    == "(row + col) % 8: 8; others: 1"
}

test "a term isn't named for a part of its cycle that never shows" {
  expect blamed("col % 16 % 2 or (row + col) % 8 < 3", :width, 4) == "(row + col) % 8: 8; others: 2"
  expect blamed("row % 16 % 2 or (row + col) % 8 < 3", :height, 4)
    == "(row + col) % 8: 8; others: 2"
  expect blamed("(col % 100 + col % 7) % 2 or (row + col) % 5 == 0", :frames, 5)
    == "(row + col) % 5: 5; others: 2"
}

test "of three terms that outvote each other, some are still named" {
  expect blamed("(col % 5 == 0) + (col % 5 == 0) + (col % 5 == 0) >= 2", :width, 4)
    == "col % 5: 5, col % 5: 5; others: 1"
}

test "a term that changes a single crossing is named" {
  expect blamed("col % 50 == 49 and row % 30 == 29", :width, 24) == "col % 50: 50; others: 1"
  expect blamed("col % 50 == 49 and row % 30 == 29", :height, 24) == "row % 30: 30; others: 1"
}

test "a term keeps the part of its cycle that a condition hides" {
  expect blamed("col % 9 < 2 and [0, 1][col % 9]", :width, 4) == "col % 9: 9, col % 9: 9; others: 1"
}

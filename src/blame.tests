import ./finding
import ./syntax { Parser }
import ./translate

// The terms that are named, each with its size, and then what the others need.
fn blamed(expression: Str, measure: finding.Measure, limit: Int) -> Text {
  script = Parser.parse("def pattern(row, col): return {expression}")
  design = translate.pattern(script, none).formula
  :woven(_, found) = finding.examine(design, 1_000_000) else panic("expected a repeat")
  blame = match measure {
    :width => for_length(design, :column, found.tile.width, limit)
    :height => for_length(design, :row, found.tile.height, limit)
    :frames => for_frames(design, found.tile, limit)
  }

  named = blame.culprits.map(
    culprit => "{script.source[culprit.span.start..culprit.span.end]}: {culprit.size}"
  )
  "{named.join(", ")}; others: {blame.others}"
}

test "of two cycles that clash, the longer is named" {
  expect blamed("(col % 7 == 0) != ((col + row) % 4 < 2)", :width, 24) == "col % 7: 7; others: 4"
  expect blamed("row % 7 < col % 9 + row % 4", :height, 27) == "row % 7: 7; others: 4"
}

test "the odd one out is named, though it's the shortest" {
  expect blamed("col % 7 == 0 or col % 8 == 1 or col % 16 == 2", :width, 24)
    == "col % 7: 7; others: 16"
}

test "several terms are named if dropping one isn't enough" {
  expect blamed("col % 29 == 0 or col % 4 == 1 or col % 31 == 2", :width, 24)
    == "col % 29: 29, col % 31: 31; others: 4"
  expect blamed("col % 7 == 0 or col % 7 == 3 or col % 4 == 1", :width, 24)
    == "col % 7: 7, col % 7: 7; others: 4"
}

test "a cycle that the reduction removes isn't named" {
  expect blamed("col % 100 % 2 or col % 9 == 0", :width, 16) == "col % 9: 9; others: 2"
}

test "a lookup inside a twill is named, and the twill isn't" {
  expect blamed("(row + col + [0, 1, 3, 2, 2][col % 5]) % 4 < 2", :width, 16)
    == "col % 5: 5; others: 4"
}

test "frames are blamed on a twill, and width on a wide block" {
  expression = "col % 100 >= 50 and (col + row) % 23 < 11"
  expect blamed(expression, :frames, 16) == "(col + row) % 23: 23; others: 2"
  expect blamed(expression, :width, 99) == "col % 100: 100; others: 23"
}

test "a lookup that a condition guards doesn't stop the count" {
  expect blamed("(col % 9 < 2 and [0, 1][col % 9]) or (col + row) % 5 == 0", :frames, 4)
    == "(col + row) % 5: 5; others: 3"
}

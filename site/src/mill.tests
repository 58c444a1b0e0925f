import json

fn sawlog() -> Grade {
  Grade {
    name: "Sawlog",
    forbids: [:rot],
    lengths: [370, 490],
    classes: [180, 240],
    prices: [[7000, 8000], [9000, 0]],
  }
}

test "a class runs from its least diameter up to the next class" {
  grade = sawlog()
  expect grade.row_for(179) is none
  expect grade.row_for(180) == 0 and grade.row_for(239) == 0
  expect grade.row_for(240) == 1 and grade.row_for(3000) == 1
}

test "a blank grade has its lengths and classes in order, once each" {
  grade = Grade.blank("New", [], [490, 370, 490], [240, 180]) else panic("that's a grade")
  expect grade.lengths == [370, 490] and grade.classes == [180, 240]
  expect grade.prices == [[0, 0], [0, 0]]
}

test "a grade needs lengths and classes, but not too many" {
  expect Grade.blank("New", [], [], [180]) is none
  expect Grade.blank("New", [], [370], []) is none
  expect Grade.blank("New", [], List.filled_by(12, i => 300 + i), [180]) is not none
  expect Grade.blank("New", [], List.filled_by(13, i => 300 + i), [180]) is none
}

test "a new layout keeps the prices that still apply" {
  layout =
    Grade.blank("Sawlog", [], [310, 370, 490], [140, 180, 200, 240]) else panic("that's a grade")
  expect layout.priced_like(sawlog()).prices
    == [[0, 0, 0], [0, 7000, 8000], [0, 7000, 8000], [0, 9000, 0]]
}

test "a corrected length or class keeps its prices, but one that's swapped for another doesn't" {
  corrected = Grade.blank("Sawlog", [], [366, 490], [170, 240]) else panic("that's a grade")
  expect corrected.priced_like(sawlog()).prices == sawlog().prices
  swapped = Grade.blank("Sawlog", [], [490, 610], [180, 240]) else panic("that's a grade")
  expect swapped.priced_like(sawlog()).prices == [[8000, 0], [0, 0]]
}

test "a saved grade with a ragged or unsorted grid isn't read" {
  saved = json.encode(sawlog())
  expect json.try_decode<Grade>(saved) == sawlog()
  expect json.try_decode<Grade>(saved.replace("[9000,0]", "[9000]")) is none
  expect json.try_decode<Grade>(saved.replace("[180,240]", "[240,180]")) is none
}

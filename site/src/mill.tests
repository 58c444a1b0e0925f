import json
import ./sample { sample_job }

fn sawlog() -> Grade {
  Grade {
    name: "Sawlog",
    forbids: [:rot],
    lengths: [370, 490],
    classes: [180, 240],
    prices: [[7000, 8000], [9000, 0]],
  }
}

test "a class runs from its least diameter up to the next class" {
  grade = sawlog()
  expect grade.row_for(179) is none
  expect grade.row_for(180) == 0 and grade.row_for(239) == 0
  expect grade.row_for(240) == 1 and grade.row_for(3000) == 1
}

test "a blank grade has its lengths and classes in order, once each" {
  grade = Grade.blank("New", [], [490, 370, 490], [240, 180]) else panic("that's a grade")
  expect grade.lengths == [370, 490] and grade.classes == [180, 240]
  expect grade.prices == [[0, 0], [0, 0]]
}

test "a grade needs lengths and classes, but not too many" {
  expect Grade.blank("New", [], [], [180]) is none
  expect Grade.blank("New", [], [370], []) is none
  expect Grade.blank("New", [], List.filled_by(12, i => 300 + i), [180]) is not none
  expect Grade.blank("New", [], List.filled_by(13, i => 300 + i), [180]) is none
}

test "a new layout keeps the prices that still apply" {
  layout =
    Grade.blank("Sawlog", [], [310, 370, 490], [140, 180, 200, 240]) else panic("that's a grade")
  expect layout.priced_like(sawlog()).prices
    == [[0, 0, 0], [0, 7000, 8000], [0, 7000, 8000], [0, 9000, 0]]
}

test "a corrected length or class keeps its prices, but one that's swapped for another doesn't" {
  corrected = Grade.blank("Sawlog", [], [366, 490], [170, 240]) else panic("that's a grade")
  expect corrected.priced_like(sawlog()).prices == sawlog().prices
  swapped = Grade.blank("Sawlog", [], [490, 610], [180, 240]) else panic("that's a grade")
  expect swapped.priced_like(sawlog()).prices == [[8000, 0], [0, 0]]
}

fn relaid(earlier: Grade, lengths: [LogLength], classes: [Diameter]) -> List<List<Price>> {
  layout = Grade.blank("", [], lengths, classes) else panic("that's a grade")
  layout.priced_like(earlier).prices
}

test "a correction keeps its prices when the same save adds or removes another" {
  // In the sample, 4.9 m becomes 5.0 m and 6.7 m is added.
  usual = sample_job().mill.grades[0]
  expect relaid(usual, [310, 370, 430, 500, 550, 610, 670], usual.classes)
    == usual.prices.map(row => row + [0])

  // 3.1 m and the top class go, while 4.9 m becomes 5.0 m and 20 cm becomes 19.5 cm.
  expect relaid(usual, [370, 430, 500, 550, 610], [160, 195, 240, 280, 320])
    == usual.prices[..5].map(row => row[1..].list())
}

test "a new length or class doesn't take the prices of one on the far side of one that stayed" {
  usual = sample_job().mill.grades[0]
  expect relaid(usual, [550, 610, 670, 730, 790, 850], usual.classes)
    == usual.prices.map(row => row[4..] + [0, 0, 0, 0])
  expect relaid(usual, usual.lengths, [320, 380, 420, 460, 500, 540])
    == usual.prices[4..] + List.filled(4, usual.prices[5])
}

test "two lengths in the place of one are both new, since either could be the correction" {
  expect relaid(sawlog(), [370, 500, 550], [180, 240]) == [[7000, 0, 0], [9000, 0, 0]]
}

// The README's rule, worked out by counting the values that stayed, and not by position.
fn model_origin(value: Int, now: [Int], before: [Int]) -> Int? {
  if before.has(value) { return value }
  stayed = now.filter(it => before.has(it))
  gap = stayed.count(kept => kept < value)
  added = now.filter(it => not stayed.has(it) and stayed.count(kept => kept < it) == gap)
  removed = before.filter(it => not stayed.has(it) and stayed.count(kept => kept < it) == gap)
  if added.size == removed.size { removed[added.count(it => it < value)] } else { none }
}

fn subset(bits: Int) -> List<Int> {
  [0, 1, 2, 3, 4, 5].filter(i => (bits >> i) % 2 == 1).map(i => 100 + i * 100)
}

test "every change among six lengths and classes keeps the prices that the rule says" {
  for was in 1..64 {
    before = subset(was)

    // Each price spells out its own class and length.
    earlier = Grade {
      name: "",
      forbids: [],
      lengths: before.map(it => LogLength(it)),
      classes: before.map(it => Diameter(it)),
      prices: before.map(least => before.map(length => Price(least * 1000 + length))),
    }

    for now in List.filled_by(63, i => subset(i + 1)) {
      expect relaid(earlier, now.map(it => LogLength(it)), now.map(it => Diameter(it)))
        == now.map(least => now.map(length => {
          split_from = before.filter(it => it < least).max()
          old_least = model_origin(least, now, before) else split_from else return Price(0)
          old_length = model_origin(length, now, before) else return Price(0)
          Price(old_least * 1000 + old_length)
        }))
    }
  }
}

test "a saved grade with a ragged or unsorted grid isn't read" {
  saved = json.encode(sawlog())
  expect json.try_decode<Grade>(saved) == sawlog()
  expect json.try_decode<Grade>(saved.replace("[9000,0]", "[9000]")) is none
  expect json.try_decode<Grade>(saved.replace("[180,240]", "[240,180]")) is none
}

import ./fixtures { Draw, cone, pole, small_mill }
import ./harvest { cut_stem }
import ./mill { Grade }
import ./stem { Defect }

fn card_for(mill: Mill, profiles: [Profile]) -> List<Choice> {
  write_card(mill, profiles.map(profile => cut_stem(mill, profile)))
}

fn lengths(card: [Choice]) -> List<Int> { card.map(choice => choice.length(small_mill())) }

test "the most-cut length comes first, and one that could never be reached is left off" {
  expect lengths(card_for(small_mill(), [pole(400), pole(701)])) == [400, 300, 200]
  expect lengths(card_for(small_mill(), [pole(601)])) == [300, 200]
}

test "the best-paid grade comes first, wherever it is in the list" {
  var mill = small_mill()
  mill.grades.reverse()
  expect card_for(mill, []).map(choice => choice.grade) == [1, 1, 0]
}

test "a length that only pays on thick wood goes first, for thick wood alone" {
  var mill = small_mill()
  mill.grades[0] = Grade {
    ..mill.grades[0],
    classes: [200, 450],
    prices: [[100_00, 50_00], [100_00, 300_00]],
  }

  card = card_for(mill, [pole(1203), pole(1203), Profile(cone(400, 500, 500))])
  expect card.map(choice => (choice.length(mill), choice.least))
    == [(400, 450), (300, 200), (200, 80)]
}

test "a blank class splits a length into two ranges of diameter" {
  var mill = small_mill()
  mill.grades = [
    Grade {
      ..mill.grades[1],
      classes: [80, 120, 200, 300],
      prices: [[30_00], [35_00], [0], [20_00]],
    },
  ]
  expect card_for(mill, []).map(choice => (choice.least, choice.limit))
    == [(80, some(200)), (300, none)]
}

test "a crew takes the first log that fits, and moves up past rot" {
  profile = pole(900, defects: [Defect { flaw: :rot, from: 0, to: 85 }])
  card = card_for(small_mill(), [pole(400)])
  expect follow(small_mill(), profile, card).map(log => (log.start, log.end))
    == [(85, 485), (486, 886)]
  expect value_by_card(small_mill(), profile, card) == 72_00
}

test "the card still sells a stem that's unlike any in the sample" {
  card = card_for(small_mill(), [pole(601)])
  expect follow(small_mill(), Profile(cone(450, 150, 90)), card).size == 2
}

test "the card never beats the best cuts" (draw: Draw) {
  (mill, profile) = (draw.mill(), draw.profile())
  expect value_by_card(mill, profile, card_for(mill, [profile])) <= cut_stem(mill, profile).value()
}

test "a longer log stays on the card if it can take a defect that those above it can't" {
  var mill = small_mill()
  mill.grades[1] = Grade { ..mill.grades[1], lengths: [500], classes: [200] }
  expect card_for(mill, [pole(601)]).map(choice => choice.length(mill)) == [300, 500]
}

import ./fixtures { Draw, cone, pole, small_mill }
import ./logs { log_at }
import ./rise { raised }
import ./sale { total_lengths }
import ./sample { sample_job }
import ./stem { Defect }
import ./tickets { cut_stem }
import ./units { Position }

fn card_for(mill: Mill, profiles: [Profile]) -> Card {
  write_card(mill, profiles.map(profile => cut_stem(mill, profile)))
}

fn lengths(card: Card) -> List<Int> { card.lines.map(line => line.length(card.mill)) }

test "the most-cut length comes first, and one that could never be reached is left off" {
  expect lengths(card_for(small_mill(), [pole(400), pole(701)])) == [400, 300, 200]
  expect lengths(card_for(small_mill(), [pole(601)])) == [300, 200]
}

test "the best-paid grade comes first, wherever it is in the list" {
  var mill = small_mill()
  mill.grades.reverse()
  expect card_for(mill, []).lines.map(line => line.grade) == [1, 0]
}

test "a length that pays next to nothing doesn't go first for being the longest" {
  var mill = small_mill()
  mill.grades[0] = Grade {
    ..mill.grades[0],
    lengths: [300, 400, 500],
    prices: [[90_00, 100_00, 1_00]],
  }

  // There are no sample stems yet, or only one that's too thin for a sawlog.
  card = card_for(mill, [Profile(cone(600, 150, 100))][..each(0, 1)])
  expect lengths(card) == [400, 300, 200]
}

test "a length that only pays on thick wood goes first, for thick wood alone" {
  var mill = small_mill()
  mill.grades[0] = Grade {
    ..mill.grades[0],
    classes: [200, 450],
    prices: [[100_00, 50_00], [100_00, 300_00]],
  }

  card = card_for(mill, [pole(1203), pole(1203), Profile(cone(400, 500, 500))])
  expect card.lines.map(line => (line.length(mill), line.least))
    == [(400, 450), (300, 200), (200, 80)]
}

test "a line that earns no more isn't moved up" {
  var mill = Mill { ..small_mill(), handling: 1_00 }
  mill.grades[0] = Grade {
    ..mill.grades[0],
    lengths: [300],
    classes: [200, 300],
    prices: [[100_00], [100_00]],
  }

  // There's one sawlog, and five pulp logs from the thin stem. At 14 cm, one would fetch $0.93.
  stems = [pole(300), Profile(cone(1004, 150, 150))].map(profile => cut_stem(mill, profile))
  card = write_card(mill, stems)
  expect card.earnings(stems) == 29_00 + 5 * (1_05 - 1_00)
  expect card.lines.map(line => (line.length(mill), line.least)) == [(300, 200), (200, 150)]
}

test "a line can move up for a class whose smallest sizes don't cover their handling" {
  var mill = Mill { ..small_mill(), handling: 8_00 }
  mill.grades[0].prices = [[100_00, 100_00]]
  mill.grades[1] = Grade {
    ..mill.grades[1],
    lengths: [150],
    classes: [80, 400, 500],
    prices: [[400_00], [1_00], [1_00]],
  }

  // At 13 cm, the short log is 20 liters and fetches just $8.
  card = card_for(mill, [pole(603), Profile(cone(1203, 450, 450)), Profile(cone(1203, 450, 450))])
  expect card.lines[0] == Line { grade: 1, column: 0, least: 130, limit: 400 }
}

test "a blank class splits a length into two ranges of diameter" {
  var mill = small_mill()
  mill.grades = [
    Grade {
      ..mill.grades[1],
      classes: [80, 120, 200, 300],
      prices: [[30_00], [35_00], [0], [20_00]],
    },
  ]
  expect card_for(mill, []).lines.map(line => (line.least, line.limit))
    == [(80, some(200)), (300, none)]
}

test "a crew takes the first log that fits, and moves up past rot" {
  profile = pole(900, defects: [Defect { flaw: :rot, from: 0, to: 85 }])
  card = card_for(small_mill(), [pole(400)])
  expect card.follow(profile).map(log => (log.start, log.end)) == [(85, 485), (486, 886)]
  expect card.value_of(profile) == 72_00
}

test "the card still sells a stem that's unlike any in the sample" {
  card = card_for(small_mill(), [pole(601)])
  expect card.follow(Profile(cone(450, 150, 90))).size == 2
}

test "the card never beats the best cuts" (draw: Draw) {
  (mill, profile) = (draw.mill(), draw.profile())
  expect card_for(mill, [profile]).value_of(profile) <= cut_stem(mill, profile).value()
}

test "on any stem, no log that the card cuts loses money" (sample: Draw, other: Draw) {
  (mill, profile) = (sample.mill(), other.profile())
  for log in card_for(mill, [sample.profile()]).follow(profile) {
    expect log.value(mill, profile) >= 0
  }
}

// The other length pays more in every class that this one is bought in.
fn is_outbid(grade: Grade, column: Size, other: Size) -> Bool {
  grade.prices.all(row => row[column] == 0 or row[other] > row[column])
}

// Whether a log of a paying size could begin here.
fn has_paying_log(mill: Mill, profile: Profile, at: Position, grade: Size, column: Size) -> Bool {
  log = log_at(mill, profile, at, grade, column) else return false
  least_paying(mill, log.cell) is some(least) and least <= profile.diameters[log.end]
}

test "with no stems to go by, a crew never takes a length if one that outbids it fits" (
  draw: Draw,
) {
  (mill, profile) = (draw.mill(), draw.profile())
  for log in card_for(mill, []).follow(profile) {
    grade = mill.grades[log.cell.grade]
    expect every other in 0..grade.lengths.size {
      not has_paying_log(mill, profile, log.start, log.cell.grade, other)
        or not is_outbid(grade, log.cell.column, other)
    }
  }
}

test "a length that pays less a cubic meter is taken where the dearer one is too short to pay" {
  // The sawlog of 3 m would fetch $30, and the one of 4 m fetches $36.
  mill = Mill { ..small_mill(), handling: 33_00 }
  expect card_for(mill, []).follow(pole(400)).map(log => log.end) == [400]
}

test "a longer log stays on the card if it can take a defect that those above it can't" {
  var mill = small_mill()
  mill.grades[1] = Grade { ..mill.grades[1], lengths: [500], classes: [200] }
  expect lengths(card_for(mill, [pole(601)])) == [300, 500]
}

test "a longer log stays on the card if the shorter one above it can be too thick" {
  var mill = small_mill()
  mill.grades = [Grade { ..mill.grades[0], classes: [200, 400], prices: [[100_00, 90_00], [0, 0]] }]
  card = card_for(mill, [pole(601)])
  expect lengths(card) == [300, 400]

  // This stem is 41 cm thick at 3 m, and 39 cm at 4 m.
  expect card.follow(Profile(cone(400, 470, 390))).map(log => (log.start, log.end)) == [(0, 400)]
}

// In tenths of a percent, on the sample's stems.
fn share_kept(mill: Mill) -> Int {
  stems = sample_job().stems.map(stem => cut_stem(mill, Profile(stem)))
  card = write_card(mill, stems)
  stems.sum(cut => card.value_of(cut.profile)) * 1000 / stems.sum(cut => cut.value())
}

fn sample_with(cell: Cell, price: Price) -> Mill {
  var mill = sample_job().mill
  mill.set_price(cell, price)
  mill
}

test "the sample's card keeps over 98% of the best value, in a few lines" {
  job = sample_job()
  expect share_kept(job.mill) >= 987
  expect card_for(job.mill, job.stems.map(stem => Profile(stem))).lines.size == 10
}

test "one dear pallet log goes first for its own class, and the rest of its grade stays put" {
  mill = sample_with(Cell { grade: 1, row: 0, column: 2 }, each(122_00, 123_00))
  card = card_for(mill, sample_job().stems.map(stem => Profile(stem)))
  expect card.lines[0] == Line { grade: 1, column: 2, least: 130, limit: 180 }
  expect card.lines[1..].map(line => line.grade).is_sorted()
  expect share_kept(mill) >= 970
}

test "whichever one price of the sample is changed, the card stays near the best value" {
  set_time_limit(120s)
  (price, floor) = each((0, 980), (20_00, 980), (123_00, 960), (200_00, 920), (1000_00, 650))
  grade = each(0..3)
  for cell in sample_job().mill.cells_of(grade) {
    expect share_kept(sample_with(cell, price)) >= floor
  }
}

test "whichever length of the sample is raised, the card keeps 95% of the best value" {
  set_time_limit(120s)
  (mill, grade, rise) = (sample_job().mill, each(0..3), each(20_00, 40_00, 60_00, 150_00))
  for column in 0..mill.grades[grade].lengths.size {
    expect share_kept(raised(mill, Area { grade, column }, rise)) >= 950
  }
}

test "whichever grade of the sample pays best, the card keeps 95% of the best value" {
  set_time_limit(120s)
  var mill = sample_job().mill
  (grade, percent) = (each(0..3), each(30, 60, 140, 170, 250, 400))
  for cell in mill.cells_of(grade) { mill.set_price(cell, mill.price(cell) * percent / 100) }
  expect share_kept(mill) >= 950
}

test "the sample's card stays near the best value as handling costs more" {
  (handling, floor) =
    each((50, 986), (2_00, 980), (5_00, 980), (12_00, 970), (20_00, 950), (40_00, 950))
  expect share_kept(Mill { ..sample_job().mill, handling }) >= floor
}

type Few = Int where 0 <= it <= 9

test "stems of several trees, or none, give the same card and figures as that many copies" (
  counts: [Few; 10],
  cell: (Few, Few, Few),
  price: Few,
) {
  set_time_limit(120s)

  // One price is changed, so that some of the cards have exceptions.
  changed = Cell { grade: cell.0 % 3, row: cell.1 % 3, column: cell.2 % 3 }
  mill = sample_with(changed, price * 25_00)
  var stems = List<CutStem>(), copies = List<CutStem>()
  for i, stem in sample_job().stems {
    copies.grow_by(counts[i], cut_stem(mill, Profile(stem)))
    var several = copy stem
    several.trees = counts[i]
    stems.push(cut_stem(mill, Profile(several)))
  }

  card = write_card(mill, stems)
  expect card == write_card(mill, copies)
  expect card.earnings(stems) == copies.sum(cut => card.value_of(cut.profile))
  expect tally(stems) == tally(copies) and total_lengths(stems) == total_lengths(copies)
  expect tally(stems, area: Area.of(changed)) == tally(copies, area: Area.of(changed))
}

import ./fixtures { cone, pole, small_mill }
import ./sample { sample_job }
import ./stem { Defect }

// These give 3 m and 4 m sawlogs, then two of 3 m, and then one pulp log.
fn three_stems() -> List<CutStem> {
  crooked = pole(250, defects: [Defect { flaw: :crook, from: 0, to: 250 }])
  [pole(701), pole(620), crooked].map(profile => cut_stem(small_mill(), profile))
}

test "logs are added up by cell, by length, by grade and in all" {
  stems = three_stems()
  expect tally(stems) == Tally { logs: 5, liters: 1500, value: 132_00 }
  expect tally(stems, area: Area { grade: 0 }) == Tally { logs: 4, liters: 1300, value: 126_00 }
  expect tally(stems, area: Area { grade: 0, column: 1 })
    == Tally { logs: 1, liters: 400, value: 36_00 }
  expect tally(stems, area: Area.of(Cell { grade: 1, row: 0, column: 0 })).value == 6_00
  expect tally(stems).average_price() == 88_00
  expect total_lengths(stems) == Lengths { logs: 1500, saw_cuts: 4, waste: 67 }
}

test "a ticket leaves the trim out of its length and volume, but not out of its small end" {
  mill = Mill { ..small_mill(), trim: 10 }

  // π/4 × (0.400² + 0.307²)/2 × 3 is 0.2995 m³.
  [ticket] = cut_stem(mill, Profile(cone(330, 400, 301))).tickets else panic("one log fits")
  expect (ticket.log.start, ticket.log.end) == (0, 310)
  expect (ticket.length, ticket.small_end, ticket.liters, ticket.value) == (300, 307, 300, 30_00)
}

test "with no stems there's no average price" {
  expect tally([]) == Tally {} and tally([]).average_price() is none
}

fn is_cut_alike(a: Mill, b: Mill, profile: Profile) -> Bool {
  cut_stem(a, profile).marks(a, b) == cut_stem(b, profile).marks(b, b)
}

test "a new price isn't a new way of cutting" {
  var mill = small_mill()
  mill.set_price(Cell { grade: 0, row: 0, column: 0 }, 101_00)
  expect is_cut_alike(small_mill(), mill, pole(620))
  mill.set_price(Cell { grade: 0, row: 0, column: 1 }, 200_00)
  expect not is_cut_alike(small_mill(), mill, pole(620))
}

test "the sample gives logs of every grade, and leaves some lengths uncut" {
  job = sample_job()
  stems = job.stems.map(stem => cut_stem(job.mill, Profile(stem)))
  for grade in 0..3 { expect tally(stems, area: Area { grade }).logs > 0 }
  expect any column in 0..6 { tally(stems, area: Area { grade: 0, column }).logs == 0 }
}

test "the same cuts sold as another grade are a new way of cutting" {
  var mill = small_mill()
  mill.grades[1].lengths[0] = 300
  before = copy mill
  mill.set_price(Cell { grade: 1, row: 0, column: 0 }, 200_00)
  expect not is_cut_alike(before, mill, pole(300))
}

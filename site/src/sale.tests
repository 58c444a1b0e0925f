import ./fixtures { pole, small_mill }
import ./mill { Cell }
import ./sample { sample_job }
import ./stem { Defect, Profile }
import ./tickets { cut_stem }

// These give 3 m and 4 m sawlogs, then two of 3 m, and then one pulp log.
fn three_stems() -> List<CutStem> {
  crooked = pole(250, defects: [Defect { flaw: :crook, from: 0, to: 250 }])
  [pole(701), pole(620), crooked].map(profile => cut_stem(small_mill(), profile))
}

test "logs are added up by cell, by length, by grade and in all" {
  stems = three_stems()
  expect tally(stems) == Tally { logs: 5, liters: 1500, value: 132_00 }
  expect tally(stems, area: Area { grade: 0 }) == Tally { logs: 4, liters: 1300, value: 126_00 }
  expect tally(stems, area: Area { grade: 0, column: 1 })
    == Tally { logs: 1, liters: 400, value: 36_00 }
  expect tally(stems, area: Area.of(Cell { grade: 1, row: 0, column: 0 })).value == 6_00
  expect tally(stems).average_price() == 88_00
  expect total_lengths(stems) == Lengths { logs: 1500, saw_cuts: 4, waste: 67 }
}

test "with no stems there's no average price" {
  expect tally([]) == Tally {} and tally([]).average_price() is none
}

test "the sample gives logs of every grade, and leaves some lengths uncut" {
  job = sample_job()
  stems = job.stems.map(stem => cut_stem(job.mill, Profile(stem)))
  for grade in 0..3 { expect tally(stems, area: Area { grade }).logs > 0 }
  expect any column in 0..6 { tally(stems, area: Area { grade: 0, column }).logs == 0 }
}

import ./fixtures { Draw, pole, small_mill }
import ./logs { total_value }
import ./stem { Defect }
import ./units { Handling }

fn spans(profile: Profile, handling: Handling = 0) -> List<(Int, Int)> {
  best_cuts(Mill { ..small_mill(), handling }, profile).map(log => (Int(log.start), Int(log.end)))
}

test "a cheaper length is cut where it uses more of the stem" {
  expect spans(pole(601)) == [(0, 300), (301, 601)]
  expect spans(pole(701)) == [(0, 300), (301, 701)]
}

test "a stem that's short by one saw cut loses a log" {
  expect spans(pole(600)) == [(0, 300), (301, 501)]
  expect total_value(small_mill(), pole(600), best_cuts(small_mill(), pole(600))) == 36_00
}

test "rot is cut out, and a crook goes into pulp" {
  defects = [Defect { flaw: :rot, from: 0, to: 85 }, Defect { flaw: :crook, from: 400, to: 570 }]
  expect spans(pole(890, defects: defects)) == [(85, 385), (386, 586), (587, 887)]
}

test "a stem that's too short or rotten right through gives no logs" {
  expect spans(pole(199)).is_empty()
  expect spans(pole(900, defects: [Defect { flaw: :rot, from: 0, to: 900 }])).is_empty()
}

test "handling makes fewer and longer logs the best, once it outweighs their lower price" {
  // Three 3 m logs fetch $90, and two of 4 m fetch $72.
  expect spans(pole(902), handling: 17_99) == [(0, 300), (301, 601), (602, 902)]
  expect spans(pole(902), handling: 18_01) == [(0, 400), (401, 801)]
}

test "a log that just covers its handling is cut, and one that's a cent short is left" {
  // The pulp log fetches $6.
  expect spans(pole(250), handling: 6_00) == [(0, 200)]
  expect spans(pole(250), handling: 6_01).is_empty()
}

// Tries every cutting. It shares no code with `best_cuts`, and works its volumes out in floats.
fn slow_best(mill: Mill, profile: Profile, from: Int) -> Int {
  var best = 0
  for start in from..profile.length() {
    for grade in mill.grades {
      for column, length in grade.lengths {
        end = start + length + mill.trim
        if end > profile.length() { continue }
        forbidden = profile.stem.defects.filter(defect => grade.forbids.has(defect.flaw))
        if forbidden.any(defect => max(defect.from, start) < min(defect.to, end)) { continue }
        classes_reached = grade.classes.count(least => least <= profile.diameters[end])
        if classes_reached == 0 { continue }

        (large, small) = (F64(profile.diameters[start]), F64(profile.diameters[end]))
        liters = (0.392699 * (large * large + small * small) * F64(length) / 100_000.0).round()
        cents = (liters * F64(grade.prices[classes_reached - 1][column]) / 1000.0).round()
        rest = slow_best(mill, profile, end + mill.kerf)
        best = max(best, (cents.to_int() else panic("it's small")) - mill.handling + rest)
      }
    }
  }

  best
}

test "no cutting that a slow search finds is worth more, or less" (draw: Draw) {
  (mill, profile) = (draw.mill(), draw.profile())
  expect total_value(mill, profile, best_cuts(mill, profile)) == slow_best(mill, profile, 0)
}

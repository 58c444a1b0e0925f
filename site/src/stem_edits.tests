fn rotten() -> Stem {
  measured = add_reading(cone("Fir", 1000, 400, 200), Reading { at: 600, diameter: 300 })
  add_defect(measured, :rot, 500, 700)
}

test "a reading goes in order, and one beyond the top lengthens the stem" {
  expect rotten().readings.map(reading => reading.at) == [0, 600, 1000]
  expect add_reading(rotten(), Reading { at: 1200, diameter: 100 }).length() == 1200
  expect add_reading(rotten(), Reading { at: 600, diameter: 100 }) fails Refusal { .. }
}

test "a reading can't pass its neighbors, or leave the butt" {
  expect change_reading(rotten(), 1, Reading { at: 999, diameter: 250 }).diameter_at(999) == 250
  expect change_reading(rotten(), 1, Reading { at: 1000, diameter: 250 }) fails Refusal { .. }
  expect change_reading(rotten(), 2, Reading { at: 500, diameter: 250 }) fails Refusal { .. }
  expect change_reading(rotten(), 0, Reading { at: 10, diameter: 400 }) fails Refusal { .. }
}

test "a stem can be shortened as far as its last defect, and no further" {
  expect change_reading(rotten(), 2, Reading { at: 700, diameter: 250 }).length() == 700
  expect change_reading(rotten(), 2, Reading { at: 699, diameter: 250 }) fails Refusal { .. }
  expect remove_reading(rotten(), 2) fails Refusal {
    reason: "There's rot up to 7.00 m. Shorten or remove it first.",
  }
}

test "removing the top reading shortens the stem, but it has to keep a top" {
  short = remove_reading(remove_defect(rotten(), 0), 2)
  expect short.length() == 600
  expect remove_reading(short, 1) fails Refusal { .. }
}

test "a defect has to lie on the stem" {
  expect add_defect(rotten(), :crook, 900, 1000).defects.size == 2
  expect add_defect(rotten(), :crook, 900, 1001) fails Refusal { .. }
  expect add_defect(rotten(), :crook, 300, 300) fails Refusal { .. }
  expect remove_defect(rotten(), 0).defects.is_empty()
}

test "a defect's start stretches it, or past its end moves it" {
  expect move_defect_start(rotten(), 0, 100).defects == [Defect { flaw: :rot, from: 100, to: 700 }]
  expect move_defect_start(rotten(), 0, 750).defects == [Defect { flaw: :rot, from: 750, to: 950 }]
  expect move_defect_start(rotten(), 0, 900).defects == [Defect { flaw: :rot, from: 900, to: 1000 }]
  expect move_defect_start(rotten(), 0, 1000) fails Refusal { .. }
}

test "a stem keeps its trees through every edit" {
  var stem = rotten()
  stem.trees = 70
  expect [
    rename(stem, "Larch"),
    add_reading(stem, Reading { at: 100, diameter: 390 }),
    change_reading(stem, 1, Reading { at: 500, diameter: 310 }),
    remove_reading(stem, 1),
    add_defect(stem, :crook, 0, 100),
    change_defect(stem, 0, :crook, 0, 100),
    move_defect_start(stem, 0, 100),
    remove_defect(stem, 0),
  ].all(edited => edited.trees == 70)
}

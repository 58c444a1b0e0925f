import ./fixtures { cone }

test "wood is drawn between its own marks, at its own thickness" {
  profile = Profile(cone(100, 400, 200))
  expect wood(profile, Scale { length: 200, diameter: 400 }, 50, 75)
    == "50,20.0 65,23.0 75,25.0 75,75.0 65,77.0 50,80.0"
}

test "a crook bends the stem, and only where it is" {
  profile = Profile(cone(100, 400, 400, defects: [Defect { flaw: :crook, from: 15, to: 45 }]))
  expect wood(profile, Scale.fitting([profile]), 0, 45)
    .starts_with("0,10.0 15,10.0 30,0.0 45,10.0 ")
}

test "a ruler has round marks that stay within it" {
  expect Scale { length: 2760, diameter: 1 }.ticks() == List.filled_by(14, i => i * 2)
  expect Scale { length: 3000, diameter: 1 }.ticks() == [0, 5, 10, 15, 20, 25, 30]
}

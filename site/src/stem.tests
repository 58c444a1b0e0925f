import json

fn reading(at: Position, diameter: Diameter) -> Reading { Reading { at, diameter } }

fn stem_of(readings: [Reading], defects: [Defect] = []) -> Stem {
  Stem.of("Test", readings, defects) else panic("those readings make a stem")
}

test "a stem tapers evenly between readings, given in any order" {
  stem = stem_of([reading(1000, 200), reading(0, 400), reading(200, 360)])
  expect stem.length() == 1000
  expect [0, 100, 200, 600, 1000].map(at => stem.diameter_at(at)) == [400, 380, 360, 280, 200]
}

test "a diameter is rounded down, so that no log is flattered" {
  expect stem_of([reading(0, 200), reading(1000, 199)]).diameter_at(1) == 199
}

test "a stem needs a butt, a top, and one reading to a place" {
  expect Stem.of("", [], []) is none
  expect Stem.of("", [reading(0, 300)], []) is none
  expect Stem.of("", [reading(10, 300), reading(500, 200)], []) is none
  expect Stem.of("", [reading(0, 300), reading(500, 200), reading(500, 190)], []) is none
}

test "a defect may reach the top of the stem, but not pass it" {
  readings = [reading(0, 300), reading(500, 200)]
  rot = Defect { flaw: :rot, from: 400, to: 500 }
  expect stem_of(readings, defects: [rot]).defects == [rot]
  expect Stem.of("", readings, [Defect { ..rot, to: 501 }]) is none
  expect Stem.of("", readings, [rot, Defect { flaw: :crook, from: 500, to: 600 }]) is none
}

test "a swelling counts as no thicker than the wood below it" {
  profile =
    Profile(stem_of([reading(0, 300), reading(100, 250), reading(200, 280), reading(300, 220)]))
  expect [50, 100, 200, 250, 275].map(at => profile.diameters[at]) == [275, 250, 250, 250, 235]
}

test "a stem has a swelling if it ever gets thicker, but not if it only stops narrowing" {
  expect stem_of([reading(0, 300), reading(100, 250), reading(200, 251)]).has_swelling()
  expect not stem_of([reading(0, 300), reading(100, 250), reading(200, 250)]).has_swelling()
}

test "a saved stem that makes no sense isn't read" {
  saved = json.encode(stem_of([reading(0, 300), reading(500, 200)]))
  expect json.try_decode<Stem>(saved) is not none
  expect json.try_decode<Stem>(saved.replace("500", "0")) is none
  expect json.try_decode<Stem>(`{"name":"","readings":[],"defects":[]}`) is none
}

test "a stem that was saved without trees has one, and one with too many isn't read" {
  earlier =
    `{"name":"Fir","readings":[{"at":0,"diameter":300},{"at":500,"diameter":200}],"defects":[]`
  expect json.try_decode<Stem>(earlier + "}")?.trees == 1
  expect json.try_decode<Stem>(earlier + `,"trees":9999}`)?.trees == 9999
  expect json.try_decode<Stem>(earlier + `,"trees":10000}`) is none
}

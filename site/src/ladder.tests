// Each pair is a stem's trees and its least rise.
fn ladder(stems: [(Trees, Price)]) -> List<(Price, Int)> {
  rungs(stems.map(((trees, rise)) => Threshold { stem: "Test", trees, rise }))
    .map(rung => (rung.rise, rung.trees))
}

test "the rises win the first tree, half of them and all, with no repeats" {
  expect ladder([]).is_empty() and ladder([(0, 500)]).is_empty()
  expect ladder([(1, 500), (1, 500)]) == [(500, 2)]
  expect ladder([(1, 900), (1, 200), (1, 700), (1, 100), (1, 400)])
    == [(100, 1), (400, 3), (900, 5)]
}

test "exactly half of the trees is enough for the middle rise, and one fewer isn't" {
  expect ladder([(1, 100), (49, 200), (1, 300), (49, 400)]) == [(100, 1), (200, 50), (400, 100)]
  expect ladder([(1, 100), (49, 200), (1, 300), (50, 400)]) == [(100, 1), (300, 51), (400, 101)]
}

type Few = Int where 0 <= it <= 5
type Stems = List<(Few, Few)> where it.size <= 8

test "the rises are those of a sorted list with an entry for each tree" (stems: Stems) {
  rises = stems.flat_map(((trees, rise)) => List.filled(trees, Price(rise + 1))).sorted()
  var expected = List<(Price, Int)>()
  for at in [0, (rises.size - 1) / 2, rises.size - 1] {
    rise = rises.get(at) else continue
    rung = (rise, Int(rises.count(other => other <= rise)))
    if not expected.has(rung) { expected.push(rung) }
  }

  expect ladder(stems.map(((trees, rise)) => (Trees(trees), Price(rise + 1)))) == expected
}

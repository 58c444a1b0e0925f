import ./cutting { best_cuts }
import ./fixtures { Draw, pole, small_mill }
import ./stem { Defect }

fn best_pieces(mill: Mill, profile: Profile) -> List<Piece> {
  lay_out(mill, profile, best_cuts(mill, profile))
}

fn described(mill: Mill, profile: Profile) -> Text {
  best_pieces(mill, profile)
    .map(piece => match piece.kind {
      :log(_) => "log {piece.length()}"
      :saw_cut => "cut {piece.length()}"
      :waste => "waste {piece.length()}"
    })
    .join(", ")
}

fn rot(from: Position, to: Position) -> Defect { Defect { flaw: :rot, from, to } }

test "a log needs no cut at the butt or the top" {
  expect described(small_mill(), pole(601)) == "log 300, cut 1, log 300"
}

test "waste has a cut on each side that meets a log" {
  profile = pole(790, defects: [rot(0, 50), rot(350, 420)])
  expect described(small_mill(), profile)
    == "waste 49, cut 1, log 300, cut 1, waste 68, cut 1, log 300, cut 1, waste 69"
  expect add_up(best_pieces(small_mill(), profile))
    == Lengths { logs: 600, saw_cuts: 4, waste: 186 }
}

test "a sliver that's thinner than the saw is all sawdust" {
  wide_saw = Mill { ..small_mill(), kerf: 5 }
  expect described(wide_saw, pole(305, defects: [rot(0, 2)])) == "cut 2, log 300, cut 3"
}

test "logs that are under two saw cuts apart have a full cut, and the rest goes as sawdust" {
  wide_saw = Mill { ..small_mill(), kerf: 5 }
  expect described(wide_saw, pole(607, defects: [rot(300, 307)]))
    == "log 300, cut 5, cut 2, log 300"
  expect described(wide_saw, pole(611, defects: [rot(300, 311)]))
    == "log 300, cut 5, waste 1, cut 5, log 300"
}

test "a saw of no width leaves no saw cuts" {
  knife = Mill { ..small_mill(), kerf: 0 }
  expect described(knife, pole(650, defects: [rot(0, 20)]))
    == "waste 20, log 300, log 300, waste 30"
}

test "a stem with no logs is one piece of waste" {
  expect described(small_mill(), pole(150)) == "waste 150"
}

test "there's a saw cut between a log and whatever is next to it" (draw: Draw) {
  pieces = best_pieces(draw.mill(), draw.profile())
  expect pieces.sum(piece => piece.length()) == draw.profile().length()
  for i in 1..pieces.size {
    expect draw.mill().kerf == 0 or pieces[i - 1].kind is :saw_cut or pieces[i].kind is :saw_cut
  }
}

import random
import ./fixtures { cruise_sheet }
import ./stem { Defect, Flaw, Reading }

fn faults_in(text: Str) -> List<(Int?, Text)> {
  :refused(faults) = read_cruise(text) else return []
  faults.map(fault => (fault.line, fault.reason))
}

test "rows with one name are one stem, wherever they are" {
  :read([a, b]) = read_cruise(cruise_sheet()) else panic("the sheet has two stems")
  expect (a.name, a.trees, b.name, b.trees) == ("A", 120, "B", 1)
  expect a.readings.map(it => (it.at, it.diameter)) == [(0, 420), (600, 330), (1800, 120)]
  expect a.defects
    == [Defect { flaw: :rot, from: 0, to: 120 }, Defect { flaw: :crook, from: 800, to: 900 }]
  expect b.readings.map(it => (it.at, it.diameter)) == [(0, 300), (1450, 95)] and b.defects == []
}

test "any one fault refuses the sheet, and is given with its line or its stem" {
  (change, fault) = each<((Int, Str), (Int?, Text))>(
    ((7, "A||8||sweep|9"), (7, "Defect is “sweep”. A defect has to be rot or crook.")),
    ((7, "A||8||crook|19"), (7, "The crook goes past the top of “A”, at 18.00 m.")),
    ((7, "A|100|8||crook|9"), (7, "“A” has 100 trees here, but 120 on line 2.")),
    ((7, "A|0|8||crook|9"), (7, "“A” has 0 trees here, but 120 on line 2.")),
    ((4, "||18|33"), (4, "“A” already has a diameter at 18.00 m, on line 3.")),
    ((4, "||18|12"), (4, "“A” already has a diameter at 18.00 m, on line 3.")),
    ((5, "B||0.3|30"), (none, "“B” needs a diameter at 0 m.")),
    ((6, ""), (none, "“B” needs a diameter above 0 m.")),
  )
  expect faults_in(cruise_sheet(changes: [change])) == [fault]
}

test "rows that have no name aren't given to the stem that's named next" {
  expect faults_in(cruise_sheet(changes: [(2, "|120|0|42|Rot|1.2")])) == [
    (2, "The first row needs a stem's name."),
    (none, "“A” needs a diameter at 0 m."),
    (none, "“A” needs a diameter above 0 m."),
  ]
}

fn faulty_lines(changes: [(Int, Str)]) -> List<Int?> {
  faults_in(cruise_sheet(changes: changes)).map(fault => fault.0)
}

test "a cell that can't be read neither hides another fault nor makes one up" {
  expect faulty_lines([(3, "||18|12x"), (7, "A||8||sweep|9")]) == [3, 7]
  expect faulty_lines([(3, "||18|12x")]) == [3] and faulty_lines([(3, "||18x|12")]) == [3]
  expect faulty_lines([(2, "A||0|42|rot|19"), (3, "||18|12x"), (5, "B||1|x")]) == [2, 3, 5, none]
}

test "a sheet with no stems is refused" {
  expect faults_in(each("", " \n\t\t\n", "Stem\tTrees\n")) == [(none, "The sheet has no stems.")]
}

// A line of a sheet before it's written out. Places are whole meters, so that they often clash.
data Entry { name: Text, trees: Int?, at: Int, diameter: Int?, defect: (Flaw, Int)? }

// Up to three stems whose rows are mixed together. About half of these sheets have a fault.
fn mixed_entries(edit rng: random.Rng) -> List<Entry> {
  var entries = List<Entry>()
  for name in ["A", "a", "A 1"][..1 + rng.below(3)] {
    trees = [0, 1, 120, 9999][rng.below(4)]
    for row in 0..2 + rng.below(3) {
      at = if rng.below(12) == 0 { rng.below(5) * 3 } else { row * 3 }
      entries.push(Entry {
        name,
        trees: if rng.below(2) == 0 { none } else if rng.below(20) == 0 { 7 } else { trees },
        at,
        diameter: some(10 + rng.below(50)),
        defect: if rng.below(8) == 0 { (Flaw.all[rng.below(2)], at + 1) } else { none },
      })
    }

    for _ in 0..rng.below(3) {
      defect = (Flaw.all[rng.below(2)], 2 + rng.below(3))
      entries.push(Entry { name, trees: none, at: rng.below(2), diameter: none, defect })
    }
  }

  rng.shuffle(edit entries)
  entries
}

fn written_out(entries: [Entry], edit rng: random.Rng) -> Text {
  var text: Text = if rng.below(2) == 0 { "STEM\ttrees\tAt\n" } else { "" }
  for i, entry in entries {
    may_omit_name = i > 0 and entries[i - 1].name == entry.name
    var cells: List<Text> = [
      if may_omit_name and rng.below(2) == 0 { "" } else { entry.name },
      entry.trees.map(it => "{it}") else "",
      "{entry.at}",
      entry.diameter.map(it => "{it}") else "",
    ]
    if entry.defect is some((flaw, to)) { cells += [flaw.label, "{to}"] }
    text += cells.join(["\t", " \t "][rng.below(2)])
      + ["\n", "\r\n", "\n\n", "\t\n\t\n"][rng.below(4)]
  }

  text
}

// A stem's name and trees, its diameters from the butt up, and its defects.
data Plain { name: Text, trees: Int, taper: List<(Int, Int)>, defects: List<(Flaw, Int, Int)> }

// README.md's rules for a sheet, as plainly as they can be put.
fn model(entries: [Entry]) -> List<Plain>? {
  var stems = List<Plain>()
  for entry in entries {
    if stems.any(stem => stem.name == entry.name) { continue }
    own = entries.filter(it => it.name == entry.name)
    counts = own.filter_map(it => it.trees)
    taper = own.filter_map(it => (it.at * 100, (try it.diameter) * 10)).sorted()
    defects = own.filter_map(it => it.defect.map(((flaw, to)) => (flaw, it.at * 100, to * 100)))
    places = taper.map(it => it.0)
    if counts.min() != counts.max()
        or places.size < 2
        or not places.has(0)
        or Set.of(places).size < places.size
        or defects.any(defect => places.all(at => at < defect.2)) {
      return none
    }

    stems.push(Plain { name: entry.name, trees: counts.first() else 1, taper, defects })
  }

  stems
}

test "a sheet gives the stems of a plain model, or is refused with a reason just when that is" {
  var rng = random.new(1), taken = 0
  for _ in 0..2000 {
    entries = mixed_entries(edit rng)
    text = written_out(entries, edit rng)
    match read_cruise(text) {
      :read(stems) => {
        taken += 1
        expect (text, model(entries))
          == (
            text,
            stems.map(stem => Plain {
              name: stem.name,
              trees: stem.trees,
              taper: stem.readings.map(it => (Int(it.at), Int(it.diameter))),
              defects: stem.defects.map(it => (it.flaw, Int(it.from), Int(it.to))),
            }),
          )
      }
      :refused(faults) => expect (text, model(entries), faults.is_empty()) == (text, none, false)
    }
  }

  expect 500 < taken < 1500
}

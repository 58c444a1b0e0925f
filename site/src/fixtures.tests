// Small mills and stems for the tests, written out or built from generated values.
import ./mill { Grade, Mill }
import ./stem { Defect, Flaw, Profile, Reading, Stem }
import ./units { Diameter, Position, Trees }

pub fn cone(
  length: Position,
  butt: Diameter,
  top: Diameter,
  defects: [Defect] = [],
  trees: Trees = 1,
) -> Stem {
  readings = [Reading { at: 0, diameter: butt }, Reading { at: length, diameter: top }]
  Stem.of("Test", readings, defects, trees: trees) else panic("a cone is a stem")
}

// It's narrowest a meter up, and its defects leave room for just one pallet log, above that.
pub fn necked(neck: Diameter, swelling: Diameter, top: Diameter) -> Stem {
  readings = [(0, 550), (100, neck), (200, swelling), (521, top)].map(((at, diameter)) => Reading {
    at,
    diameter,
  })

  defects = [Defect { flaw: :rot, from: 0, to: 200 }, Defect { flaw: :crook, from: 200, to: 521 }]
  Stem.of("Necked", readings, defects) else panic("those readings rise")
}

// It's 35.7 cm thick all along, so a meter of log is 100 liters, and values can be worked out by
// hand.
pub fn pole_stem(length: Position, defects: [Defect] = []) -> Stem {
  cone(length, 357, 357, defects: defects)
}

pub fn pole(length: Position, defects: [Defect] = []) -> Profile {
  Profile(pole_stem(length, defects: defects))
}

// A count for each of the sample's stems. They make 1,000 trees, and most of those are small.
pub const thousand_trees: List<Trees> = [10, 60, 80, 210, 30, 140, 10, 270, 70, 120]

// Sawlogs of 3 m at $100 and of 4 m at $90, and pulp of 2 m at $30 that may be crooked.
pub fn small_mill() -> Mill {
  sawlog = Grade {
    name: "Sawlog",
    forbids: [:rot, :crook],
    lengths: [300, 400],
    classes: [200],
    prices: [[100_00, 90_00]],
  }

  pulp = Grade { name: "Pulp", forbids: [:rot], lengths: [200], classes: [80], prices: [[30_00]] }
  Mill { name: "Small", kerf: 1, trim: 0, grades: [sawlog, pulp] }
}

// A sheet of two stems, whose rows are out of order, with a bar for each tab.
const cruise_lines: List<Text> = [
  "Stem|Trees|At|Diameter|Defect|To",
  "A|120|0|42|Rot|1.2",
  "||18|12||",
  "||6|33||",
  "B||0|30||",
  "B||14.5|9.5||",
  "A||8||crook|9",
]

// That sheet, with other text on some lines. Those count from 1.
pub fn cruise_sheet(changes: [(Int, Str)] = []) -> Text {
  var lines = copy cruise_lines
  for (line, text) in changes { lines[line - 1] = text }
  lines.join("\n").replace("|", "\t")
}

type Step = Int where 0 <= it <= 7
type Spot = Int where 0 <= it <= 170

// A stem with room for up to three logs, which is few enough to try every cutting.
pub data Draw {
  prices: [Step; 8],
  diameters: [Step; 3],
  defects: [(Bool, Spot, Step); 2],
  shortened_by: Step,
  kerf: Step,
  trim: Step,
  handling: Step,
}

pub fn Draw.mill(self) -> Mill {
  // Two of the eight steps give a blank cell.
  price = @prices.map(step => max((step * 3 + 4) % 8 - 1, 0) * 17_35)
  clean = Grade {
    name: "Clean",
    forbids: [:rot, :crook],
    lengths: [50, 73],
    classes: [500, 700],
    prices: [[price[0], price[1]], [price[2], price[3]]],
  }

  rough = Grade {
    name: "Rough",
    forbids: [:rot],
    lengths: [55, 104],
    classes: [400, 600],
    prices: [[price[4], price[5]], [price[6], price[7]]],
  }

  // Three of the eight steps cost nothing, and the last costs more than most logs fetch.
  handling = [0, 0, 0, 1, 75, 4_00, 12_00, 30_00][@handling]
  Mill { name: "Drawn", kerf: @kerf % 4, trim: @trim % 3, handling, grades: [clean, rough] }
}

pub fn Draw.profile(self) -> Profile {
  places = [0, 60, 170 - @shortened_by * 5]
  readings =
    List.filled_by(3, i => Reading { at: places[i], diameter: 900 - i * 90 - @diameters[i] * 50 })

  var defects = List<Defect>()
  for (is_rot, from, size) in @defects {
    flaw: Flaw = if is_rot { :rot } else { :crook }
    to = min(from + size * size, places[2])
    if from < to { defects.push(Defect { flaw, from, to }) }
  }

  Profile(Stem.of("Drawn", readings, defects) else panic("those readings rise"))
}

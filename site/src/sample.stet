// The made-up mill and spruce stand that the page opens with.
import ./job { Job }
import ./mill { Grade, Mill }
import ./stem { Defect, Reading, Stem }
import ./units { Diameter, Position, Price }

pub fn sample_job() -> Job {
  mill = Mill { name: "Alder Creek Mill", kerf: 1, trim: 10, grades: [sawlog(), pallet(), pulp()] }
  Job { mill, stems: stems() }
}

// One grade with the usual lengths and classes, but no prices and no stems.
pub fn blank_job() -> Job {
  usual = sawlog()
  grade = Grade.blank(usual.name, usual.forbids, usual.lengths, usual.classes)
    else panic("it's laid out like a grade")
  Job { mill: Mill { name: "My mill", kerf: 1, trim: 10, grades: [grade] }, stems: [] }
}

fn sawlog() -> Grade {
  Grade {
    name: "Sawlog",
    forbids: [:rot, :crook],
    lengths: [310, 370, 430, 490, 550, 610],
    classes: [160, 200, 240, 280, 320, 380],
    prices: dollars([
      [48, 66, 72, 76, 70, 0],
      [68, 78, 86, 92, 86, 80],
      [76, 88, 98, 104, 100, 94],
      [82, 96, 106, 114, 110, 104],
      [86, 100, 112, 120, 118, 110],
      [86, 100, 112, 122, 120, 112],
    ]),
  }
}

fn pallet() -> Grade {
  Grade {
    name: "Pallet",
    forbids: [:rot],
    lengths: [250, 310, 370],
    classes: [130, 180, 240, 400],
    prices: dollars([[48, 50, 46], [56, 58, 52], [60, 62, 56], [0, 0, 0]]),
  }
}

fn pulp() -> Grade {
  Grade {
    name: "Pulp",
    forbids: [:rot],
    lengths: [300, 400, 500],
    classes: [70, 140, 500],
    prices: dollars([[32, 34, 35], [34, 36, 37], [0, 0, 0]]),
  }
}

fn dollars(rows: List<List<Int>>) -> List<List<Price>> {
  rows.map(row => row.map(price => Price(price * 100)))
}

fn stems() -> List<Stem> {
  [
    spruce(1, 2640, 530, [rot(0, 140)]),
    spruce(2, 2380, 420, []),
    spruce(3, 2210, 390, [crook(720, 860)]),
    spruce(4, 1870, 300, []),
    spruce(5, 2520, 480, [rot(1080, 1190), crook(1750, 1900)]),
    spruce(6, 2050, 340, [crook(0, 170)]),
    spruce(7, 2760, 570, []),
    spruce(8, 1690, 260, [crook(930, 1040)]),
    spruce(9, 2300, 410, [rot(0, 260)]),
    spruce(10, 2140, 360, []),
  ]
}

// A spruce flares at the butt, holds its size through the middle, and thins quickly in the crown.
// Each pair is a height and the diameter there, as percentages of the length and the butt.
const spruce_form = [(0, 100), (6, 88), (30, 76), (55, 60), (80, 37), (100, 15)]

fn spruce(number: Int, length: Position, butt: Diameter, defects: List<Defect>) -> Stem {
  readings = spruce_form.map(((height, girth)) => Reading {
    at: length * height / 1000 * 10,
    diameter: butt * girth / 500 * 5,
  })

  Stem.of("Stem {number}", readings, defects) else panic("the form rises from the butt")
}

fn rot(from: Position, to: Position) -> Defect { Defect { flaw: :rot, from, to } }

fn crook(from: Position, to: Position) -> Defect { Defect { flaw: :crook, from, to } }

// A sample stem, as the contractor measured it.
import json { Json }
import ./units { Diameter, Position, Trees }

// As a field's `maxlength` counts, in UTF-16 units.
pub const max_name_size = 30

pub table Flaw | label: Str {
  rot          | "Rot"
  crook        | "Crook"
}

pub Flaw is Json

// A rotten or crooked stretch. A log may end at `from` or begin at `to` without including it.
pub data Defect { flaw: Flaw, from: Position, to: Position } where from < to
pub Defect is Json

// The stem's diameter at one distance from the butt.
pub data Reading { at: Position, diameter: Diameter }
pub Reading is Json

// The first reading is at the butt, and the last is at the top.
pub type Stem {
  pub name: Text,
  pub readonly readings: List<Reading>,
  pub readonly defects: List<Defect>,
  pub trees: Trees = 1,
}
  claim is_taper(@readings)
  claim every defect in @defects { defect.to <= @readings[@readings.size - 1].at }

pub Stem is Json

fn is_taper(readings: [Reading]) -> Bool {
  readings.size >= 2
    and readings[0].at == 0
    and every i in 1..readings.size { readings[i - 1].at < readings[i].at }
}

pub spec fn is_stem(readings: [Reading], defects: [Defect]) -> Bool {
  is_taper(readings.sorted_by(reading => reading.at)) and every defect in defects {
    any reading in readings { defect.to <= reading.at }
  }
}

// The readings may come in any order. Returns none unless one is at the butt, there's another
// above it, no two share a place, and no defect goes past the top.
pub fn Stem.of(name: Str, readings: [Reading], defects: [Defect], trees: Trees = 1) -> Stem? {
  claim (result is none) == not is_stem(readings, defects)

  // A log is only kept clear of the defects that the stem has, so none may be lost on the way in.
  claim if result is some(stem) {
    (stem.name, stem.trees) == (name, trees)
      and is_permutation(stem.readings, readings)
      and stem.defects == defects
  }

  in_order = readings.sorted_by(reading => reading.at)
  if not is_taper(in_order) { return none }

  top = in_order[in_order.size - 1].at
  if defects.any(defect => defect.to > top) { return none }

  Stem { name, readings: in_order, defects, trees }
}

pub fn Stem.with_trees(self, trees: Trees) -> Stem { Stem { ..self, trees } }

pub fn Stem.length(self) -> Position { @readings[@readings.size - 1].at }

// Whether a diameter is thicker than one below it, and so doesn't count in full.
pub fn Stem.has_swelling(self) -> Bool {
  claim result == any upper in 0..@readings.size {
    any lower in 0..upper { @readings[lower].diameter < @readings[upper].diameter }
  }

  any i in 1..@readings.size { @readings[i - 1].diameter < @readings[i].diameter }
}

// Between two readings the stem tapers evenly. The answer is rounded down to a millimeter.
pub fn Stem.diameter_at(self, at: Position) -> Diameter {
  claim every i in 1..@readings.size {
    if @readings[i - 1].at <= at <= @readings[i].at {
      is_on_the_line(@readings[i - 1], @readings[i], at, result)
    }
  }

  for i in 1..@readings.size {
    if at <= @readings[i].at { return between(@readings[i - 1], @readings[i], at) }
  }

  @readings[@readings.size - 1].diameter
}

// The diameter is on the straight line between two readings, or less than a millimeter under it.
pub spec fn is_on_the_line(below: Reading, above: Reading, at: Int, diameter: Int) -> Bool {
  run = above.at - below.at
  growth = (above.diameter - below.diameter) * (at - below.at)
  (diameter - below.diameter) * run <= growth < (diameter + 1 - below.diameter) * run
}

fn between(below: Reading, above: Reading, at: Position) -> Diameter {
  require below.at <= at <= above.at and below.at < above.at
  claim min(below.diameter, above.diameter) <= result <= max(below.diameter, above.diameter)
  claim is_on_the_line(below, above, at, result)

  weighted = below.diameter * (above.at - at) + above.diameter * (at - below.at)
  weighted / (above.at - below.at)
}

// A stem with the diameter that counts at each centimeter of it. As on a harvester, a swelling is
// ignored: no part counts as thicker than the wood below it, so a log's top is its small end.
pub type Profile { pub readonly stem: Stem, pub readonly diameters: List<Diameter> }
  claim @diameters.size == @stem.length() + 1
  claim every at in 0..@diameters.size { @diameters[at] <= @stem.diameter_at(at) }
  claim every upper in 0..@diameters.size {
    every lower in 0..upper { @diameters[upper] <= @diameters[lower] }
  }

pub fn Profile.new(stem: Stem) -> Profile {
  claim result.stem == stem
  claim result.diameters[0] == stem.diameter_at(0)
  claim every at in 1..result.diameters.size {
    result.diameters[at] == min(result.diameters[at - 1], stem.diameter_at(at))
  }

  claim never panics
  claim terminates

  var diameters = List<Diameter>(), thinnest = stem.diameter_at(0)
  for at in 0..stem.length() + 1 {
    invariant thinnest == if at == 0 { stem.diameter_at(0) } else { diameters[at - 1] }
    invariant at == 0 or diameters[0] == stem.diameter_at(0)

    thinnest = min(thinnest, stem.diameter_at(at))
    diameters.push(thinnest)
  }

  Profile { stem, diameters }
}

pub fn Profile.length(self) -> Position { @diameters.size - 1 }

pub fn Profile.with_trees(self, trees: Trees) -> Profile {
  Profile { ..self, stem: @stem.with_trees(trees) }
}

// The changes that can be made to a stem. Each returns the new stem, or fails and says why not.
import ./refusal { Refusal }
import ./stem { Defect, Flaw, Reading, Stem }
import ./units { Diameter, Position }
import ./words

pub fn cone(name: Str, length: Position, butt: Diameter, top: Diameter) -> Stem {
  if top > butt {
    fail Refusal { reason: "The top can't be thicker than the butt." }
  }

  readings = [Reading { at: 0, diameter: butt }, Reading { at: length, diameter: top }]
  Stem.of(name, readings, []) else fail Refusal { reason: "A stem needs some length." }
}

pub fn rename(stem: Stem, name: Str) -> Stem {
  if name.is_blank() { fail Refusal { reason: "A stem needs a name." } }

  var renamed = copy stem
  renamed.name = name.trim()
  renamed
}

// A reading beyond the top makes the stem longer.
pub fn add_reading(stem: Stem, reading: Reading) -> Stem {
  claim if succeeds { result.trees == stem.trees }
  claim if succeeds {
    is_permutation(result.readings, stem.readings + [reading]) and result.defects == stem.defects
  }

  Stem.of(stem.name, stem.readings + [reading], stem.defects, trees: stem.trees)
    else fail Refusal { reason: "There's already a diameter at {words.tape(reading.at)} m." }
}

// A reading stays between its neighbors, so that its row doesn't move while it's being edited.
pub fn change_reading(stem: Stem, index: Size, reading: Reading) -> Stem {
  claim if succeeds { result.trees == stem.trees }
  claim if succeeds {
    is_permutation(result.readings, stem.readings.with_item_at(index, reading))
      and result.defects == stem.defects
  }

  if index > 0 and reading.at <= stem.readings[index - 1].at {
    fail Refusal { reason: "That has to be past {words.tape(stem.readings[index - 1].at)} m." }
  }

  if stem.readings.get(index + 1) is some(above) and reading.at >= above.at {
    fail Refusal { reason: "That has to be short of {words.tape(above.at)} m." }
  }

  var readings = copy stem.readings
  readings[index] = reading
  with_readings(stem, readings)
}

// Without its last reading, the stem ends at the one before.
pub fn remove_reading(stem: Stem, index: Size) -> Stem {
  claim if succeeds { result.trees == stem.trees }
  claim if succeeds {
    is_permutation(result.readings, stem.readings[..index] + stem.readings[index + 1..])
      and result.defects == stem.defects
  }

  with_readings(stem, stem.readings[..index] + stem.readings[index + 1..])
}

// A top that would cut a defect short is refused. If it was a slip, putting it right wouldn't bring
// the defect back, and that wood would be sold as sound.
fn with_readings(stem: Stem, readings: [Reading]) -> Stem {
  if stem.defects.first_where(it => readings.all(reading => reading.at < it.to)) is some(defect) {
    fail Refusal {
      reason: "There's {defect.flaw.name} up to {words.tape(defect.to)} m. Shorten or remove it first.",
    }
  }

  Stem.of(stem.name, readings, stem.defects, trees: stem.trees)
    else fail Refusal { reason: "A stem needs a diameter at its butt and at its top." }
}

pub fn add_defect(stem: Stem, flaw: Flaw, from: Position, to: Position) -> Stem {
  claim if succeeds { result.trees == stem.trees }
  claim succeeds == (from < to <= stem.length())
  claim if succeeds {
    result.readings == stem.readings
      and result.defects == stem.defects + [Defect { flaw, from, to }]
  }

  with_defects(stem, stem.defects + [defect_on(stem, flaw, from, to)])
}

pub fn change_defect(stem: Stem, index: Size, flaw: Flaw, from: Position, to: Position) -> Stem {
  claim if succeeds { result.trees == stem.trees }
  claim succeeds == (from < to <= stem.length())
  claim if succeeds {
    result.readings == stem.readings
      and result.defects == stem.defects.with_item_at(index, Defect { flaw, from, to })
  }

  var defects = copy stem.defects
  defects[index] = defect_on(stem, flaw, from, to)
  with_defects(stem, defects)
}

// A defect whose start is moved past its end goes along with it, and keeps its length.
pub fn move_defect_start(stem: Stem, index: Size, from: Position) -> Stem {
  claim if succeeds { result.trees == stem.trees }
  claim if succeeds {
    result.readings == stem.readings
      and result.defects == stem.defects.with_item_at(index, result.defects[index])
      and (result.defects[index].flaw, result.defects[index].from)
        == (stem.defects[index].flaw, from)
  }

  // Its end stays where it is, or else it's as long as before or runs to the top. So a slip here
  // can't have wood sold as sound.
  spec was = stem.defects[index]
  claim succeeds == (from < stem.length())
  claim if succeeds {
    result.defects[index].to
      == if from < was.to { was.to } else { min(from + (was.to - was.from), stem.length()) }
  }

  defect = stem.defects[index]
  to = if from < defect.to { defect.to } else { min(from + defect.to - defect.from, stem.length()) }
  change_defect(stem, index, defect.flaw, from, to)
}

pub fn remove_defect(stem: Stem, index: Size) -> Stem {
  claim result.readings == stem.readings and result.trees == stem.trees
  claim result.defects == stem.defects[..index] + stem.defects[index + 1..]

  with_defects(stem, stem.defects[..index] + stem.defects[index + 1..])
}

fn defect_on(stem: Stem, flaw: Flaw, from: Position, to: Position) -> Defect {
  if from >= stem.length() or to > stem.length() {
    fail Refusal { reason: "The stem ends at {words.tape(stem.length())} m." }
  }

  if from >= to {
    fail Refusal { reason: "A defect has to end after it starts." }
  }

  Defect { flaw, from, to }
}

fn with_defects(stem: Stem, defects: [Defect]) -> Stem {
  proved require every defect in defects { defect.to <= stem.length() }
  claim result.readings == stem.readings and result.defects == defects
  claim result.trees == stem.trees
  claim never panics

  Stem.of(stem.name, stem.readings, defects, trees: stem.trees)
    else panic("its readings made a stem before")
}

// Makes the stems of a cruise sheet out of its rows, or else says all that's wrong with it.
import ./cruise_rows { Fault, Row, read_rows }
import ./stem { Stem, is_stem }
import ./units { Position }
import ./words

// The faults go by line, and those that have none come last.
pub type Cruise = read(List<Stem>) | refused(List<Fault>)

pub fn read_cruise(text: Str) -> Cruise {
  spec rows = read_rows(text).rows
  claim (result is :read(_))
    == (read_rows(text).faults.is_empty() and not rows.is_empty() and all_make_stems(rows))
  claim if result is :read(stems) { is_whole(rows, stems) }

  sheet = read_rows(text)
  if sheet.rows.is_empty() {
    return :refused([Fault { line: none, reason: "The sheet has no stems." }])
  }

  if sheet.faults.is_empty() and gather(sheet.rows) is some(stems) { return :read(stems) }

  var faults = copy sheet.faults
  for name, own in sheet.rows.group_by(row => row.name) {
    // Rows with no name have been told so, and may belong to any stem.
    if not name.is_empty() { faults.append(stem_faults(name, own)) }
  }

  :refused(faults.sorted_by(fault => fault.line else Int.max_value()))
}

// Each row has one stem of its name, and each stem has just what the rows of its name give.
pub spec fn is_whole(rows: [Row], stems: [Stem]) -> Bool {
  (every row in rows {
    any stem in stems { stem.name == row.name }
  })
    and (every later in 0..stems.size {
      every earlier in 0..later { stems[earlier].name != stems[later].name }
    })
    and every stem in stems { is_made_of(stem, rows.filter(row => row.name == stem.name)) }
}

pub spec fn is_made_of(stem: Stem, own: [Row]) -> Bool {
  is_permutation(stem.readings, own.filter_map(row => row.reading))
    and stem.defects == own.filter_map(row => row.defect)
    and (every row in own { row.trees is none or row.trees == stem.trees })
    and (stem.trees == 1 or any row in own { row.trees == stem.trees })
}

pub spec fn all_make_stems(rows: [Row]) -> Bool {
  every row in rows { make_a_stem(rows.filter(other => other.name == row.name)) }
}

// The rows agree on their trees, and are within the limits of a stem that's typed.
pub spec fn make_a_stem(own: [Row]) -> Bool {
  (every a in own {
    every b in own { a.trees is none or b.trees is none or a.trees == b.trees }
  }) and is_stem(own.filter_map(row => row.reading), own.filter_map(row => row.defect))
}

fn gather(rows: [Row]) -> List<Stem>? {
  claim (result is none) == not all_make_stems(rows)
  claim if result is some(stems) { is_whole(rows, stems) }

  var stems = List<Stem>()
  for name, own in rows.group_by(row => row.name) { stems.push(try stem_from(name, own)) }
  stems
}

fn stem_from(name: Str, own: [Row]) -> Stem? {
  claim (result is none) == not make_a_stem(own)
  claim if result is some(stem) { stem.name == name and is_made_of(stem, own) }

  trees = own.first_where(row => row.trees is not none)?.trees else 1
  if own.any(row => row.trees is some(given) and given != trees) { return none }

  Stem.of(name, own.filter_map(row => row.reading), own.filter_map(row => row.defect), trees: trees)
}

// These only explain a refusal, and have no say in it.
fn stem_faults(name: Str, own: [Row]) -> List<Fault> {
  disagreements(name, own) + repeats(name, own) + faults_at_the_ends(name, own)
}

fn disagreements(name: Str, own: [Row]) -> List<Fault> {
  given = own.filter_map(row => (row.line, try row.trees))
  (first_line, first) = given.first() else return []

  given.filter(((_, trees)) => trees != first).map(((line, trees)) => Fault {
    line,
    reason: "“{name}” has {trees.with_noun("tree", "trees")} here, but {first.with_commas()} on line {first_line}.",
  })
}

fn repeats(name: Str, own: [Row]) -> List<Fault> {
  var faults = List<Fault>(), lines = Map<Position, Int>()
  for row in own.filter(row => row.has_diameter) {
    at = row.at else continue
    first_line = Int(lines.get_or_insert(at, row.line))
    if first_line == row.line { continue }
    faults.push(Fault {
      line: row.line,
      reason: "“{name}” already has a diameter at {words.tape(at)} m, on line {first_line}.",
    })
  }

  faults
}

fn faults_at_the_ends(name: Str, own: [Row]) -> List<Fault> {
  // A diameter whose place couldn't be read may be the butt's or the top's.
  measured = own.filter(row => row.has_diameter)
  if measured.any(row => row.at is none) { return [] }

  var faults = List<Fault>()
  if not measured.any(row => row.at == 0) {
    faults.push(Fault { line: none, reason: "“{name}” needs a diameter at 0 m." })
  }

  top = measured.filter_map(row => row.at).max() else 0
  if top == 0 {
    return faults + [Fault { line: none, reason: "“{name}” needs a diameter above 0 m." }]
  }

  for row in own {
    if row.defect is some(defect) and defect.to > top {
      faults.push(Fault {
        line: row.line,
        reason: "The {defect.flaw.name} goes past the top of “{name}”, at {words.tape(top)} m.",
      })
    }
  }

  faults
}

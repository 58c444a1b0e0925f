// Reads the lines of a cruise sheet, each by itself, as they're pasted from a spreadsheet.
import unicode
import ./entries { diameter_from_text, position_from_text, trees_from_text }
import ./refusal { Refusal }
import ./stem { Defect, Flaw, Reading, max_name_size }
import ./units { Position, Trees }

const column_count = 6

// Lines count from 1. A fault with no line is that of a whole stem, or of the sheet.
pub data Fault { line: Int?, reason: Text }

// What could be read of a line. Its `name` is that of the row above, if it was blank.
pub data Row {
  line: Int,
  name: Text,
  trees: Trees?,
  at: Position?,
  has_diameter: Bool,
  reading: Reading?,
  defect: Defect?,
}

pub data Sheet { rows: List<Row> = [], faults: List<Fault> = [] }

pub fn read_rows(text: Str) -> Sheet {
  var sheet = Sheet {}, is_first = true
  for index, line in text.lines() {
    var cells = line.split('\t').list().map(cell => unicode.trim(cell))
    if cells.all(cell => cell.is_empty()) { continue }
    cells.grow_by(max(column_count - cells.size, 0), "")
    if replace(edit is_first, false) and is_heading(cells) { continue }

    var reasons = List<Text>()
    name = name_in(cells[0], sheet.rows, edit reasons)
    sheet.rows.push(read_row(index + 1, name, cells, edit reasons))
    for reason in reasons { sheet.faults.push(Fault { line: index + 1, reason }) }
  }

  sheet
}

fn is_heading(cells: [Str]) -> Bool {
  cells[0].equals_no_case_ascii("stem") and cells[1].equals_no_case_ascii("trees")
}

fn name_in(cell: Str, above: [Row], edit reasons: List<Text>) -> Text {
  if cell.utf16_size() > max_name_size {
    reasons.push("A stem's name can't be longer than {max_name_size} characters.")
  }

  if not cell.is_empty() { return cell }
  if above.is_empty() { reasons.push("The first row needs a stem's name.") }
  above.last()?.name else ""
}

// Every cell is read even if another is at fault, so that all the faults can be told at once.
fn read_row(line: Int, name: Str, cells: [Str], edit reasons: List<Text>) -> Row {
  trees = read_cell("Trees", cells[1], trees_from_text, edit reasons)
  at = read_cell("At", cells[2], position_from_text, edit reasons)
  diameter = read_cell("Diameter", cells[3], diameter_from_text, edit reasons)
  flaw = read_cell("Defect", cells[4], flaw_from_text, edit reasons)
  to = read_cell("To", cells[5], position_from_text, edit reasons)
  if cells[column_count..].any(cell => not cell.is_empty()) {
    reasons.push("There's something past the sixth column.")
  }

  has = cells.map(cell => not cell.is_empty())
  if missing_part(has[2], has[3], has[4], has[5]) is some(reason) { reasons.push(reason) }

  var row = Row { line, name, trees, at, has_diameter: has[3], reading: none, defect: none }
  from = at else return row
  row.reading = diameter.map(it => Reading { at: from, diameter: it })
  if to is some(end) {
    if end <= from {
      reasons.push("A defect has to end after it starts.")
    } else {
      row.defect = flaw.map(it => Defect { flaw: it, from, to: end })
    }
  }

  row
}

table missing_part(has_at: Bool, has_diameter: Bool, has_defect: Bool, has_to: Bool) -> Str? {
  _     | _     | false | true  => "There's a To, but no defect."
  _     | false | false | false => "A row needs a diameter or a defect."
  false | _     | true  | false => "A defect needs an At and a To."
  false | _     | _     | _     => "There's no At."
  _     | _     | true  | false => "A defect needs a To."
  _     | _     | _     | _     => none
}

// Returns none for a blank cell, and for one that's refused.
fn read_cell<T: Owned>(
  column: Str,
  cell: Str,
  read: fn(Str) -> T fails Refusal,
  edit reasons: List<Text>,
) -> T? {
  if cell.is_empty() { return none }

  read(cell) catch refusal {
    reasons.push("{column} is “{cell}”. {refusal.reason}")
    return none
  }
}

fn flaw_from_text(text: Str) -> Flaw {
  Flaw.from_name(text.lower_ascii())
    else fail Refusal { reason: "A defect has to be rot or crook." }
}

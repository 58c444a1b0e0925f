// A swelling doesn't count when a stem is cut, but the mill measures each log as it really is.
import fields
import ./logs { Log, is_sound }
import ./mill { Cell, Mill }
import ./stem { Profile, Stem }
import ./units { Diameter }

// A log's real small end, where that's in another class than the one that it's paid in.
pub data Doubt { small_end: Diameter, may_be_refused: Bool }
pub Doubt is fields.Fields

pub fn doubt_about(mill: Mill, profile: Profile, log: Log) -> Doubt? {
  proved require is_sound(mill, profile, log)
  claim is_fair_warning(mill, profile.stem, log, result)

  small_end = min(profile.stem.diameter_at(log.start), profile.stem.diameter_at(log.end))
  row = mill.grades[log.cell.grade].row_for(small_end)
    else panic("no wood is thinner than it counts")
  if row == log.cell.row { return none }

  Doubt { small_end, may_be_refused: mill.price(Cell { ..log.cell, row }) == 0 }
}

// The mill puts a log in the class of its thinner end, swellings and all. If that isn't the class
// that's listed, the real size is given, and if the mill pays nothing there, so is a warning. No
// other log has either.
pub spec fn is_fair_warning(mill: Mill, stem: Stem, log: Log, doubt: Doubt?) -> Bool {
  if not mill.has(log.cell) { return false }
  grade = mill.grades[log.cell.grade]
  measured = min(stem.diameter_at(log.start), stem.diameter_at(log.end))

  measured >= grade.classes[0] and every row in 0..grade.classes.size {
    if grade.is_in_class(measured, row) {
      doubt?.small_end == (if row == log.cell.row { none } else { some(measured) })
        and (doubt?.may_be_refused == true) == (grade.prices[row][log.cell.column] == 0)
    }
  }
}

// Which small ends are sure to cover their handling, since a crew can only go by size.
import ./logs { Log, is_sound, payment, smalian }
import ./mill { Cell, Mill }
import ./stem { Profile }
import ./units { Diameter, max_diameter }

// Whether a log of the cell's length, with no taper, would fetch at least the handling cost.
fn covers_handling(mill: Mill, cell: Cell, small_end: Diameter) -> Bool {
  proved require mill.has(cell)

  liters = smalian(small_end, small_end, mill.grades[cell.grade].lengths[cell.column])
  payment(liters, mill.price(cell)) >= mill.handling
}

// A cell's paying sizes run up from the start of its class, or else from the first whole centimeter
// in it, that covers the handling.
pub spec fn is_paying_size(mill: Mill, cell: Cell, small_end: Diameter) -> Bool {
  if mill.price(cell) == 0 { return false }
  start = mill.grades[cell.grade].classes[cell.row]

  mill.grades[cell.grade].is_in_class(small_end, cell.row) and any least in start..=small_end {
    (least == start or least % 10 == 0) and covers_handling(mill, cell, least)
  }
}

// Returns a cell's least paying size, or none if it has none.
pub fn least_paying(mill: Mill, cell: Cell) -> Diameter? {
  claim if result is some(least) {
    is_paying_size(mill, cell, least) and covers_handling(mill, cell, least)
  }

  claim every small_end: Diameter {
    if is_paying_size(mill, cell, small_end) { result is some(least) and least <= small_end }
  }

  if mill.price(cell) == 0 { return none }
  classes = mill.grades[cell.grade].classes
  ceiling: Int = classes.get(cell.row + 1) else (max_diameter + 1)

  var least: Int = classes[cell.row]
  while least < ceiling {
    if covers_handling(mill, cell, least) { return least }
    least += 10 - least % 10
  }

  none
}

// Taper only adds to a log's volume, so any real log of those sizes covers its handling too.
pub proof fn a_thick_enough_log_pays(mill: Mill, profile: Profile, log: Log) {
  require is_sound(mill, profile, log)
  require least_paying(mill, log.cell) is some(least) and least <= profile.diameters[log.end]
  claim log.value(mill, profile) >= 0
}

// One line of the crew's card: a log to cut, and the small ends to cut it at.
import ./logs { Log, is_sound, log_at }
import ./mill { Cell, Mill }
import ./paying { least_paying }
import ./stem { Profile }
import ./units { Diameter, Position, max_diameter }

// One length of one grade, with a small end of at least `least`, and under `limit` if it has one.
pub data Line { grade: Size, column: Size, least: Diameter, limit: Diameter? }

// Every small end is below this.
pub fn Line.ceiling(self) -> Int {
  if @limit is some(limit) { limit } else { max_diameter + 1 }
}

pub fn Line.length(self, mill: Mill) -> Int { mill.grades[@grade].lengths[@column] }

pub fn Line.is_for(self, mill: Mill) -> Bool {
  @grade < mill.grades.size and @column < mill.grades[@grade].lengths.size
}

// The crew has no price list. So the mill has to buy every small end that a line allows, and for
// enough to cover its handling.
pub spec fn Line.pays(self, mill: Mill) -> Bool {
  if not @is_for(mill) { return false }
  rules = mill.grades[@grade]

  rules.classes[0] <= @least < @ceiling() and every row in 0..rules.classes.size {
    if rules.classes[row] < @ceiling()
        and (row + 1 == rules.classes.size or @least < rules.classes[row + 1]) {
      least_paying(mill, Cell { grade: @grade, row, column: @column }) is some(least)
        and least <= max(@least, rules.classes[row])
    }
  }
}

pub spec fn all_pay(mill: Mill, lines: [Line]) -> Bool {
  every line in lines { line.pays(mill) }
}

pub fn Line.log_at(self, mill: Mill, profile: Profile, at: Position) -> Log? {
  proved require @is_for(mill)

  // The card's score rests on this: a line fits just where what's printed on it says.
  claim every log: Log {
    (result == log)
      == (is_sound(mill, profile, log)
        and (log.start, log.cell.grade, log.cell.column) == (at, @grade, @column)
        and @least <= profile.diameters[log.end]
        and not (@limit is some(limit) and profile.diameters[log.end] >= limit))
  }

  // Most lines are the wrong size for most places, and that's the quickest thing to check.
  small_end = try profile.diameters.get(at + @length(mill) + mill.trim)
  if @least <= small_end < @ceiling() { log_at(mill, profile, at, @grade, @column) } else { none }
}

// Whether `earlier` fits wherever `later` would. A shorter log has a thicker small end, so a line
// with a limit may not fit where a longer one does.
pub fn shadows(mill: Mill, earlier: Line, later: Line) -> Bool {
  earlier.is_for(mill)
    and later.is_for(mill)
    and earlier.length(mill) <= later.length(mill)
    and (earlier.limit is none or earlier.length(mill) == later.length(mill))
    and earlier.least <= later.least
    and earlier.ceiling() >= later.ceiling()
    and mill.grades[earlier.grade].forbids.all(flaw => mill.grades[later.grade].forbids.has(flaw))
}

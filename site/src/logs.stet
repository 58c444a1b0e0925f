// What makes a log one that the mill will buy, what it pays for it, and what that leaves.
import ./mill { Cell, Grade, Mill }
import ./stem { Defect, Profile }
import ./units { Diameter, Position, Price, max_length }

pub const max_liters = 200_000
pub const max_cents = 2_000_000_000

// A centimeter of the thickest log is under 72 liters, and a liter is worth under $100.
const max_cents_a_centimeter = 720_000
pub const max_stem_cents = max_length * max_cents_a_centimeter

// A log that's sold at one cell's price. From `start` to `end` is its length and its trim.
pub data Log { cell: Cell, start: Position, end: Position }

// The largest log that the units allow has under 180,000 liters.
pub type Liters = Int where 0 <= it <= max_liters
pub type Cents = Int where 0 <= it <= max_cents

// The rules that a log has to meet, as the mill would check them.
pub spec fn is_sound(mill: Mill, profile: Profile, log: Log) -> Bool {
  if not mill.has(log.cell) { return false }
  grade = mill.grades[log.cell.grade]

  mill.price(log.cell) > 0
    and log.end == log.start + grade.lengths[log.cell.column] + mill.trim
    and log.end <= profile.length()
    and grade.is_in_class(profile.diameters[log.end], log.cell.row)
    and every defect in profile.stem.defects {
      defect.to <= log.start or log.end <= defect.from or not grade.forbids.has(defect.flaw)
    }
}

// Returns the log of one grade and length that begins at `start`, if the mill would buy it.
pub fn log_at(mill: Mill, profile: Profile, start: Position, grade: Size, column: Size) -> Log? {
  require grade < mill.grades.size and column < mill.grades[grade].lengths.size
  claim if result is some(log) {
    is_sound(mill, profile, log)
      and (log.start, log.cell.grade, log.cell.column) == (start, grade, column)
  }

  claim every log: Log {
    if is_sound(mill, profile, log)
        and (log.start, log.cell.grade, log.cell.column) == (start, grade, column) {
      result == log
    }
  }

  rules = mill.grades[grade]
  end = start + rules.lengths[column] + mill.trim
  if end > profile.length() { return none }
  row = try rules.row_for(profile.diameters[end])
  if rules.prices[row][column] == 0 { return none }
  if profile.stem.defects.any(defect => spoils(defect, rules, start, end)) { return none }

  Log { cell: Cell { grade, row, column }, start, end }
}

fn spoils(defect: Defect, grade: Grade, start: Position, end: Position) -> Bool {
  defect.from < end and start < defect.to and grade.forbids.has(defect.flaw)
}

// Smalian's formula, to the nearest liter: the mean of the two ends' areas, times the length.
pub fn smalian(large_end: Diameter, small_end: Diameter, length: Int) -> Liters {
  require 0 <= length <= 2_500

  // The factor is π/8, and turns square millimeters times centimeters into liters.
  squares = large_end * large_end + small_end * small_end
  (squares * length * 392_699 + 50_000_000_000) / 100_000_000_000
}

// The volume that the mill pays for, which leaves out the trim. A log that isn't of this mill and
// stem has none.
pub fn Log.liters(self, mill: Mill, profile: Profile) -> Liters {
  if not mill.has(@cell) or max(@start, @end) > profile.length() { return 0 }

  length = mill.grades[@cell.grade].lengths[@cell.column]
  smalian(profile.diameters[@start], profile.diameters[@end], length)
}

// Each log is paid for to the nearest cent, so that every total adds up as an invoice does.
pub fn payment(liters: Liters, price: Price) -> Cents {
  claim -500 < result * 1000 - liters * price <= 500

  (liters * price + 500) / 1000
}

// What's left of the mill's payment after handling. For a small log, that may be less than nothing.
pub fn Log.value(self, mill: Mill, profile: Profile) -> Int {
  payment(@liters(mill, profile), mill.price(@cell)) - mill.handling
}

pub fn total_value(mill: Mill, profile: Profile, logs: [Log]) -> Int {
  claim result == worth(mill, profile, logs)

  logs.sum(log => log.value(mill, profile))
}

pub spec fn worth(mill: Mill, profile: Profile, logs: [Log]) -> Int {
  logs.sum(log => log.value(mill, profile))
}

// One way to cut a stem: sound logs from the butt up, with room for the saw between them.
pub spec fn is_cutting(mill: Mill, profile: Profile, logs: [Log]) -> Bool {
  (every log in logs { is_sound(mill, profile, log) })
    and every i in 1..logs.size { logs[i - 1].end + mill.kerf <= logs[i].start }
}

// No two logs of a cutting share any wood, or come closer than a saw cut.
pub proof fn logs_are_in_order(mill: Mill, profile: Profile, logs: [Log]) {
  require is_cutting(mill, profile, logs)
  claim every upper in 0..logs.size {
    every lower in 0..upper { logs[lower].end + mill.kerf <= logs[upper].start }
  }

  if logs.size > 1 { logs_are_in_order(mill, profile, logs[..logs.size - 1]) }
}

// This is what keeps the value of a million trees from overflowing.
pub proof fn a_cutting_is_bounded(mill: Mill, profile: Profile, logs: [Log]) {
  require is_cutting(mill, profile, logs)
  claim worth(mill, profile, logs) <= (logs.last()?.end else 0) * max_cents_a_centimeter

  if not logs.is_empty() { a_cutting_is_bounded(mill, profile, logs[..logs.size - 1]) }
}

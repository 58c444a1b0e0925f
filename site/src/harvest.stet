// The sample stems as they would be cut, and the totals that the page shows for them.
import ./cutting { best_cuts, is_best }
import ./logs { Cents, Liters, Log, worth }
import ./mill { Cell, Mill }
import ./pieces { Lengths, Piece, add_up, lay_out }
import ./stem { Profile }
import ./units { Diameter }

// A log as the mill's scaler would write it down. Its `length` leaves out the trim.
pub data Ticket { log: Log, length: Int, small_end: Diameter, liters: Liters, value: Cents }

pub data CutStem { profile: Profile, tickets: List<Ticket>, pieces: List<Piece> }

pub fn cut_stem(mill: Mill, profile: Profile) -> CutStem {
  claim result.profile == profile
  claim is_best(mill, profile, result.logs())
  claim result.value() == worth(mill, profile, result.logs())
  claim result.pieces.filter_map(piece => piece.log()) == result.logs()
  claim result.pieces.sum(piece => piece.length()) == profile.stem.length()

  logs = best_cuts(mill, profile)
  tickets = logs.map(log => Ticket {
    log,
    length: log.end - log.start - mill.trim,
    small_end: profile.diameters[log.end],
    liters: log.liters(mill, profile),
    value: log.value(mill, profile),
  })

  CutStem { profile, tickets, pieces: lay_out(mill, profile, logs) }
}

pub fn CutStem.logs(self) -> List<Log> { @tickets.map(ticket => ticket.log) }

pub fn CutStem.value(self) -> Int { @tickets.sum(ticket => Int(ticket.value)) }

// Whether the saw goes in at the same places, for the same grades.
pub fn CutStem.is_cut_like(self, other: CutStem) -> Bool {
  @logs().map(marks) == other.logs().map(marks)
}

fn marks(log: Log) -> (Int, Int, Int) { (log.cell.grade, log.start, log.end) }

// A part of the price list. A grade, a row or a column that's none stands for all of them.
pub data Area { grade: Size? = none, row: Size? = none, column: Size? = none }

pub fn Area.of(cell: Cell) -> Area {
  Area { grade: cell.grade, row: cell.row, column: cell.column }
}

pub fn Area.has(self, cell: Cell) -> Bool {
  (@grade is none or @grade == cell.grade)
    and (@row is none or @row == cell.row)
    and (@column is none or @column == cell.column)
}

pub data Tally { logs: Int = 0, liters: Int = 0, value: Int = 0 }

// Adds up the logs that are sold in one part of the price list.
pub fn tally(stems: [CutStem], area: Area = Area {}) -> Tally {
  var total = Tally {}
  for stem in stems {
    for ticket in stem.tickets {
      if not area.has(ticket.log.cell) { continue }
      total.logs += 1
      total.liters += ticket.liters
      total.value += ticket.value
    }
  }

  total
}

// In cents for a cubic meter, to the nearest cent.
pub fn Tally.average_price(self) -> Int? {
  if @liters > 0 { (@value * 1000 + @liters / 2) / @liters } else { none }
}

pub fn total_lengths(stems: [CutStem]) -> Lengths { add_up(stems.flat_map(stem => stem.pieces)) }

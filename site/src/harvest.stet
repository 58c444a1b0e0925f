// The sample stems as they would be cut, and the totals for all the trees that they stand for.
import ./cutting { best_cuts, is_best }
import ./doubts { Doubt, doubt_about, is_fair_warning }
import ./job { max_stems }
import ./logs {
  Cents, Liters, Log, a_cutting_is_bounded, is_sound, max_liters, max_stem_cents, payment, smalian,
  worth,
}
import ./mill { Cell, Mill }
import ./pieces {
  Lengths, Piece, add_up, is_laid_out, lay_out, length_in_logs, length_in_waste, runs_to,
}
import ./stem { Profile }
import ./units { Diameter, Position, Trees, max_length, max_trees }

// A log as the mill's scaler would write it down. Its `length` leaves out the trim, and its
// `value` is after handling. Only the best cuts get tickets, and none of those loses money.
pub data Ticket {
  log: Log,
  length: Int,
  small_end: Diameter,
  liters: Liters,
  value: Cents,
  doubt: Doubt?,
}

// The page only draws these, and only this file can make one. So every stem that it shows is
// accounted for from butt to top, by the same logs as are on its tickets.
pub type CutStem {
  pub readonly profile: Profile,
  pub readonly tickets: List<Ticket>,
  pub readonly pieces: List<Piece>,
}
  claim runs_to(@pieces, @profile.stem.length())
  claim @pieces.filter_map(piece => piece.log()) == @tickets.map(ticket => ticket.log)
  claim @tickets.size <= max_length
  claim @tickets.sum(ticket => Int(ticket.value)) <= max_stem_cents

pub fn cut_stem(mill: Mill, profile: Profile) -> CutStem {
  claim result.profile == profile
  claim result.logs() == best_cuts(mill, profile) and is_best(mill, profile, result.logs())
  claim result.value() == worth(mill, profile, result.logs())
  claim is_laid_out(result.pieces, result.logs(), mill.kerf, profile.stem.length())
  claim every ticket in result.tickets { is_scaled_right(mill, profile, ticket) }
  claim every ticket in result.tickets {
    is_fair_warning(mill, profile.stem, ticket.log, ticket.doubt)
  }

  claim length_in_logs(result.pieces) == result.tickets.sum(ticket => ticket.length + mill.trim)
  claim never panics
  claim terminates

  logs = best_cuts(mill, profile)
  proof a_cutting_is_bounded(mill, profile, logs)
  tickets = logs.map(log => Ticket {
    log,
    length: log.end - log.start - mill.trim,
    small_end: profile.diameters[log.end],
    liters: log.liters(mill, profile),
    value: log.value(mill, profile),
    doubt: doubt_about(mill, profile, log),
  })

  CutStem { profile, tickets, pieces: lay_out(mill, profile, logs) }
}

// The ticket has the length that heads its column, and a small end that's in its row's class. Its
// volume and its value follow from its own figures, at its cell's price and less the handling.
pub spec fn is_scaled_right(mill: Mill, profile: Profile, ticket: Ticket) -> Bool {
  cell = ticket.log.cell

  is_sound(mill, profile, ticket.log)
    and ticket.length == mill.grades[cell.grade].lengths[cell.column]
    and ticket.small_end == profile.diameters[ticket.log.end]
    and mill.grades[cell.grade].is_in_class(ticket.small_end, cell.row)
    and ticket.liters
      == smalian(profile.diameters[ticket.log.start], ticket.small_end, ticket.length)
    and ticket.value == payment(ticket.liters, mill.price(cell)) - mill.handling
}

pub fn CutStem.trees(self) -> Int { @profile.stem.trees }

pub fn CutStem.with_trees(self, trees: Trees) -> CutStem {
  claim result.trees() == trees and result.tickets == @tickets and result.pieces == @pieces
  claim result.profile.diameters == @profile.diameters
  claim result.profile.stem.with_trees(@profile.stem.trees) == @profile.stem
  claim every mill: Mill {
    every ticket in @tickets {
      is_scaled_right(mill, result.profile, ticket) == is_scaled_right(mill, @profile, ticket)
    }
  }

  CutStem { ..self, profile: @profile.with_trees(trees) }
}

pub fn CutStem.logs(self) -> List<Log> { @tickets.map(ticket => ticket.log) }

// What one tree is worth.
pub fn CutStem.value(self) -> Int {
  claim never panics

  @tickets.sum(ticket => Int(ticket.value))
}

// Where the saw goes in for a log, and for which grade. That's none if the grade has gone.
pub data Mark { grade: Size?, start: Position, end: Position }

// The grades are numbered as they are `now`, so that cuts can be compared across an edit.
pub fn CutStem.marks(self, cut_for: Mill, now: Mill) -> List<Mark> {
  @logs().map(log => Mark {
    grade: now.place_of(cut_for, log.cell.grade),
    start: log.start,
    end: log.end,
  })
}

// A part of the price list. A grade, a row or a column that's none stands for all of them.
pub data Area { grade: Size? = none, row: Size? = none, column: Size? = none }

pub fn Area.of(cell: Cell) -> Area {
  claim every other: Cell { result.has(other) == (other == cell) }

  Area { grade: cell.grade, row: cell.row, column: cell.column }
}

pub fn Area.has(self, cell: Cell) -> Bool {
  (@grade is none or @grade == cell.grade)
    and (@row is none or @row == cell.row)
    and (@column is none or @column == cell.column)
}

pub data Tally { logs: Int = 0, liters: Int = 0, value: Int = 0 }

// Adds up the logs that all the trees give in one part of the price list.
pub fn tally(stems: [CutStem], area: Area = Area {}) -> Tally {
  require stems.size <= max_stems
  claim result.is_bounded(stems.size * max_trees)
  claim result.logs == stems.sum(cut => cut.trees() * cut.sold_in(area).size)
  claim result.liters
    == stems.sum(cut => cut.trees() * cut.sold_in(area).sum(ticket => Int(ticket.liters)))
  claim result.value
    == stems.sum(cut => cut.trees() * cut.sold_in(area).sum(ticket => Int(ticket.value)))
  claim if area == Area {} { result.value == stems.sum(cut => cut.trees() * cut.value()) }
  claim never panics

  var total = Tally {}
  for at, cut in stems {
    invariant total.is_bounded(at * max_trees)

    one = tally_one_tree(cut, area)
    total.logs += cut.trees() * one.logs
    total.liters += cut.trees() * one.liters
    total.value += cut.trees() * one.value
  }

  total
}

fn tally_one_tree(cut: CutStem, area: Area) -> Tally {
  claim result.is_bounded(1)
  claim result.logs == cut.sold_in(area).size
  claim result.liters == cut.sold_in(area).sum(ticket => Int(ticket.liters))
  claim result.value == cut.sold_in(area).sum(ticket => Int(ticket.value))

  sold = cut.tickets.filter(ticket => area.has(ticket.log.cell))
  Tally {
    logs: sold.size,
    liters: sold.sum(ticket => Int(ticket.liters)),
    value: sold.sum(ticket => Int(ticket.value)),
  }
}

// No more than this many trees could give, which keeps the sums from overflowing.
pub spec fn Tally.is_bounded(self, trees: Int) -> Bool {
  0 <= @logs <= trees * max_length
    and 0 <= @liters <= trees * max_length * max_liters
    and 0 <= @value <= trees * max_stem_cents
}

pub spec fn CutStem.sold_in(self, area: Area) -> [Ticket] {
  @tickets.filter(ticket => area.has(ticket.log.cell))
}

// In cents for a cubic meter, to the nearest cent.
pub fn Tally.average_price(self) -> Int? {
  claim (result is none) == (@liters <= 0)
  claim if result is some(price) and @value >= 0 {
    2 * (price * @liters - @value * 1000).abs() <= @liters
  }

  if @liters > 0 { (@value * 1000 + @liters / 2) / @liters } else { none }
}

pub fn total_trees(stems: [CutStem]) -> Int { stems.sum(cut => cut.trees()) }

// What it costs to handle all the trees' logs.
pub fn total_handling(mill: Mill, stems: [CutStem]) -> Int {
  require stems.size <= max_stems
  claim result == stems.sum(cut => cut.trees() * cut.tickets.size) * mill.handling
  claim never panics

  tally(stems).logs * mill.handling
}

// The sale's value and its handling add up exactly to what the mill pays for its logs.
pub proof fn value_and_handling_are_what_the_mill_pays(mill: Mill, stems: [CutStem]) {
  require stems.size <= max_stems
  require every cut in stems {
    every ticket in cut.tickets { is_scaled_right(mill, cut.profile, ticket) }
  }

  claim tally(stems).value + total_handling(mill, stems)
    == stems.sum(cut => cut.trees() * paid_for(mill, cut.tickets))

  every_tree_adds_up(mill, stems)
}

pub spec fn paid_for(mill: Mill, tickets: [Ticket]) -> Int {
  tickets.sum(ticket => Int(payment(ticket.liters, mill.price(ticket.log.cell))))
}

proof fn every_tree_adds_up(mill: Mill, stems: [CutStem]) {
  require every cut in stems {
    every ticket in cut.tickets { is_scaled_right(mill, cut.profile, ticket) }
  }

  claim stems.sum(cut => cut.trees() * cut.value())
      + stems.sum(cut => cut.trees() * cut.tickets.size) * mill.handling
    == stems.sum(cut => cut.trees() * paid_for(mill, cut.tickets))

  if stems.last() is some(last) {
    every_tree_adds_up(mill, stems[..stems.size - 1])
    prove last.value() + last.tickets.size * mill.handling == paid_for(mill, last.tickets)
  }
}

pub fn total_lengths(stems: [CutStem]) -> Lengths {
  claim result.logs + result.saw_cuts + result.waste
    == stems.sum(cut => cut.trees() * cut.profile.stem.length())
  claim result.logs == stems.sum(cut => cut.trees() * length_in_logs(cut.pieces))
  claim result.waste == stems.sum(cut => cut.trees() * length_in_waste(cut.pieces))

  var total = Lengths { logs: 0, saw_cuts: 0, waste: 0 }
  for cut in stems {
    one = add_up(cut.pieces)
    total.logs += cut.trees() * one.logs
    total.saw_cuts += cut.trees() * one.saw_cuts
    total.waste += cut.trees() * one.waste
  }

  total
}

// How many logs the mill may refuse, and the names of the stems that they come from.
pub data AtRisk { logs: Int, stems: List<Text> }

pub fn at_risk(stems: [CutStem]) -> AtRisk {
  claim result.logs
    == stems.sum(cut => cut.trees() * cut.tickets.count(it => it.doubt?.may_be_refused == true))
  claim result.stems
    == stems
      .filter(cut => cut.trees() > 0 and cut.tickets.any(it => it.doubt?.may_be_refused == true))
      .map(cut => cut.profile.stem.name)

  var found = AtRisk { logs: 0, stems: [] }
  for cut in stems {
    count = cut.tickets.count(it => it.doubt?.may_be_refused == true)
    found.logs += cut.trees() * count
    if cut.trees() > 0 and count > 0 { found.stems.push(cut.profile.stem.name) }
  }

  found
}

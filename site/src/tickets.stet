// One sample stem as it would be cut, with a ticket for each of its logs.
import ./cutting { best_cuts, is_best }
import ./doubts { Doubt, doubt_about, is_fair_warning }
import ./logs {
  Cents, Liters, Log, a_cutting_is_bounded, is_sound, max_stem_cents, payment, smalian, worth,
}
import ./mill { Mill }
import ./pieces { Piece, is_laid_out, lay_out, length_in_logs, runs_to }
import ./stem { Profile }
import ./units { Diameter, Trees, max_length }

// A log as the mill's scaler would write it down. Its `length` leaves out the trim, and its
// `value` is after handling. Only the best cuts get tickets, and none of those loses money.
pub data Ticket {
  log: Log,
  length: Int,
  small_end: Diameter,
  liters: Liters,
  value: Cents,
  doubt: Doubt?,
}

// The page only draws these, and only this file can make one. So every stem that it shows is
// accounted for from butt to top, by the same logs as are on its tickets.
pub type CutStem {
  pub readonly profile: Profile,
  pub readonly tickets: List<Ticket>,
  pub readonly pieces: List<Piece>,
}
  claim runs_to(@pieces, @profile.stem.length())
  claim @pieces.filter_map(piece => piece.log()) == @tickets.map(ticket => ticket.log)
  claim @tickets.size <= max_length
  claim @tickets.sum(ticket => Int(ticket.value)) <= max_stem_cents

pub fn cut_stem(mill: Mill, profile: Profile) -> CutStem {
  claim result.profile == profile
  claim result.logs() == best_cuts(mill, profile) and is_best(mill, profile, result.logs())
  claim result.value() == worth(mill, profile, result.logs())
  claim is_laid_out(result.pieces, result.logs(), mill.kerf, profile.stem.length())
  claim every ticket in result.tickets { is_scaled_right(mill, profile, ticket) }
  claim every ticket in result.tickets {
    is_fair_warning(mill, profile.stem, ticket.log, ticket.doubt)
  }

  claim length_in_logs(result.pieces) == result.tickets.sum(ticket => ticket.length + mill.trim)
  claim never panics
  claim terminates

  logs = best_cuts(mill, profile)
  proof a_cutting_is_bounded(mill, profile, logs)
  tickets = logs.map(log => Ticket {
    log,
    length: log.end - log.start - mill.trim,
    small_end: profile.diameters[log.end],
    liters: log.liters(mill, profile),
    value: log.value(mill, profile),
    doubt: doubt_about(mill, profile, log),
  })

  CutStem { profile, tickets, pieces: lay_out(mill, profile, logs) }
}

// The ticket has the length that heads its column, and a small end that's in its row's class. Its
// volume and its value follow from its own figures, at its cell's price and less the handling.
pub spec fn is_scaled_right(mill: Mill, profile: Profile, ticket: Ticket) -> Bool {
  cell = ticket.log.cell

  is_sound(mill, profile, ticket.log)
    and ticket.length == mill.grades[cell.grade].lengths[cell.column]
    and ticket.small_end == profile.diameters[ticket.log.end]
    and mill.grades[cell.grade].is_in_class(ticket.small_end, cell.row)
    and ticket.liters
      == smalian(profile.diameters[ticket.log.start], ticket.small_end, ticket.length)
    and ticket.value == payment(ticket.liters, mill.price(cell)) - mill.handling
}

pub fn CutStem.trees(self) -> Int { @profile.stem.trees }

pub fn CutStem.with_trees(self, trees: Trees) -> CutStem {
  claim result.trees() == trees and result.tickets == @tickets and result.pieces == @pieces
  claim result.profile.diameters == @profile.diameters
  claim result.profile.stem.with_trees(@profile.stem.trees) == @profile.stem
  claim every mill: Mill {
    every ticket in @tickets {
      is_scaled_right(mill, result.profile, ticket) == is_scaled_right(mill, @profile, ticket)
    }
  }

  CutStem { ..self, profile: @profile.with_trees(trees) }
}

pub fn CutStem.logs(self) -> List<Log> { @tickets.map(ticket => ticket.log) }

// What one tree is worth.
pub fn CutStem.value(self) -> Int {
  claim never panics

  @tickets.sum(ticket => Int(ticket.value))
}

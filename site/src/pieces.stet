// Lays a stem out from butt to top as logs, saw cuts and waste.
import ./logs { Log, is_cutting }
import ./mill { Mill }
import ./stem { Profile }
import ./units { Position }

pub type Kind = log(Log) | saw_cut | waste

pub data Piece { kind: Kind, start: Position, end: Position }

pub fn Piece.length(self) -> Int { @end - @start }

pub fn Piece.log(self) -> Log? {
  if @kind is :log(log) { log } else { none }
}

pub fn lay_out(mill: Mill, profile: Profile, logs: [Log]) -> List<Piece> {
  proved require is_cutting(mill, profile, logs)
  claim result.sum(piece => piece.length()) == profile.stem.length()
  claim runs_to(result, profile.stem.length())
  claim every piece in result { is_true_to_size(piece, mill.kerf) }
  claim result.filter_map(piece => piece.log()) == logs

  var pieces = List<Piece>(), at: Position = 0
  for i, log in logs {
    invariant at == if i == 0 { 0 } else { logs[i - 1].end }
    invariant runs_to(pieces, at) and every piece in pieces { is_true_to_size(piece, mill.kerf) }
    invariant pieces.filter_map(piece => piece.log()) == logs[..i]

    if i > 0 {
      extend(edit pieces, :saw_cut, at, at + mill.kerf)
      at += mill.kerf
    }

    // Waste is sawn off on its own side of the mark. If there's less of it than the saw is wide,
    // all of it goes as sawdust.
    cut = max(at, log.start - mill.kerf)
    extend(edit pieces, :waste, at, cut)
    extend(edit pieces, :saw_cut, cut, log.start)
    extend(edit pieces, :log(log), log.start, log.end)
    at = log.end
  }

  last_cut = if logs.is_empty() { at } else { min(at + mill.kerf, profile.length()) }
  extend(edit pieces, :saw_cut, at, last_cut)
  extend(edit pieces, :waste, last_cut, profile.length())
  pieces
}

fn extend(edit pieces: List<Piece>, kind: Kind, start: Position, end: Position) {
  proved require runs_to(pieces, start) and start <= end
  claim runs_to(pieces, end)
  claim pieces == if start < end { old pieces + [Piece { kind, start, end }] } else { old pieces }

  if start < end { pieces.push(Piece { kind, start, end }) }
}

// From the butt to `end`, each piece begins where the one before it ends.
pub spec fn runs_to(pieces: [Piece], end: Int) -> Bool {
  pieces.sum(piece => piece.length()) == end
    and end == (if pieces.is_empty() { 0 } else { pieces[pieces.size - 1].end })
    and every i in 0..pieces.size {
      pieces[i].start == if i == 0 { 0 } else { pieces[i - 1].end }
    }
}

// A log's piece is just that log, and a saw cut is no wider than the saw.
pub spec fn is_true_to_size(piece: Piece, kerf: Int) -> Bool {
  piece.start < piece.end and match piece.kind {
    :log(log) => piece.start == log.start and piece.end == log.end
    :saw_cut => piece.length() <= kerf
    :waste => true
  }
}

// How much of a stem's length went each way, in centimeters.
pub data Lengths { logs: Int, saw_cuts: Int, waste: Int }

pub fn add_up(pieces: [Piece]) -> Lengths {
  claim result.logs + result.saw_cuts + result.waste == pieces.sum(piece => piece.length())

  var lengths = Lengths { logs: 0, saw_cuts: 0, waste: 0 }
  for piece in pieces {
    match piece.kind {
      :log(_) => lengths.logs += piece.length()
      :saw_cut => lengths.saw_cuts += piece.length()
      :waste => lengths.waste += piece.length()
    }
  }

  lengths
}

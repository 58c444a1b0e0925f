// Lays a stem out from butt to top as logs, saw cuts and waste.
import ./logs { Log, is_cutting, logs_are_in_order }
import ./mill { Mill }
import ./stem { Profile }
import ./units { Position }

pub type Kind = log(Log) | saw_cut | waste

pub data Piece { kind: Kind, start: Position, end: Position }

pub fn Piece.length(self) -> Int { @end - @start }

pub fn Piece.log(self) -> Log? {
  if @kind is :log(log) { log } else { none }
}

pub fn lay_out(mill: Mill, profile: Profile, logs: [Log]) -> List<Piece> {
  proved require is_cutting(mill, profile, logs)
  claim is_laid_out(result, logs, mill.kerf, profile.stem.length())
  claim length_in_logs(result) == logs.sum(log => log.end - log.start)
  claim length_in_saw_cuts(result) >= (logs.size - 1) * mill.kerf
  claim never panics
  claim terminates

  proof logs_are_in_order(mill, profile, logs)
  var pieces = List<Piece>(), at: Position = 0
  for i, log in logs {
    invariant at == if i == 0 { 0 } else { logs[i - 1].end }
    invariant runs_to(pieces, at) and every piece in pieces { is_true_to_size(piece, mill.kerf) }
    invariant pieces.filter_map(piece => piece.log()) == logs[..i]
    invariant every piece in pieces { is_what_it_says(piece, logs, mill.kerf, profile.length()) }
    invariant length_in_logs(pieces) == logs[..i].sum(it => it.end - it.start)
    invariant length_in_saw_cuts(pieces) >= max(i - 1, 0) * mill.kerf

    if i > 0 {
      extend(edit pieces, :saw_cut, at, at + mill.kerf)
      at += mill.kerf
    }

    // Waste is sawn off on its own side of the mark. If there's less of it than the saw is wide,
    // all of it goes as sawdust.
    cut = max(at, log.start - mill.kerf)
    extend(edit pieces, :waste, at, cut)
    extend(edit pieces, :saw_cut, cut, log.start)
    extend(edit pieces, :log(log), log.start, log.end)
    at = log.end
  }

  last_cut = if logs.is_empty() { at } else { min(at + mill.kerf, profile.length()) }
  extend(edit pieces, :saw_cut, at, last_cut)
  extend(edit pieces, :waste, last_cut, profile.length())
  pieces
}

fn extend(edit pieces: List<Piece>, kind: Kind, start: Position, end: Position) {
  proved require runs_to(pieces, start) and start <= end
  claim runs_to(pieces, end)
  claim pieces == if start < end { old pieces + [Piece { kind, start, end }] } else { old pieces }
  claim length_in_logs(pieces)
    == length_in_logs(old pieces) + if kind is :log(_) { end - start } else { 0 }
  claim length_in_saw_cuts(pieces)
    == length_in_saw_cuts(old pieces) + if kind is :saw_cut { end - start } else { 0 }

  if start < end { pieces.push(Piece { kind, start, end }) }
}

// The pieces account for a whole stem of this length, from which just these logs are cut.
pub spec fn is_laid_out(pieces: [Piece], logs: [Log], kerf: Int, length: Int) -> Bool {
  runs_to(pieces, length)
    and pieces.filter_map(piece => piece.log()) == logs
    and (every piece in pieces { is_true_to_size(piece, kerf) })
    and every piece in pieces { is_what_it_says(piece, logs, kerf, length) }
}

// From the butt to `end`, each piece begins where the one before it ends.
pub spec fn runs_to(pieces: [Piece], end: Int) -> Bool {
  pieces.sum(piece => piece.length()) == end
    and end == (if pieces.is_empty() { 0 } else { pieces[pieces.size - 1].end })
    and every i in 0..pieces.size {
      pieces[i].start == if i == 0 { 0 } else { pieces[i - 1].end }
    }
}

// A log's piece is just that log, and a saw cut is no wider than the saw.
pub spec fn is_true_to_size(piece: Piece, kerf: Int) -> Bool {
  piece.start < piece.end and match piece.kind {
    :log(log) => piece.start == log.start and piece.end == log.end
    :saw_cut => piece.length() <= kerf
    :waste => true
  }
}

// Wood is a saw cut if it's within a saw's width of a log, and waste if it isn't. The cut above a
// log is as wide as the saw, unless the stem ends first.
pub spec fn is_what_it_says(piece: Piece, logs: [Log], kerf: Int, length: Int) -> Bool {
  match piece.kind {
    :log(_) => true
    :saw_cut => (any log in logs { piece.start == log.end or piece.end == log.start })
      and every log in logs {
        piece.start != log.end or piece.end == min(log.end + kerf, length)
      }
    :waste => every log in logs {
      piece.end + kerf <= log.start or log.end + kerf <= piece.start
    }
  }
}

pub spec fn length_in_logs(pieces: [Piece]) -> Int {
  pieces.sum(piece => if piece.kind is :log(_) { piece.length() } else { 0 })
}

pub spec fn length_in_saw_cuts(pieces: [Piece]) -> Int {
  pieces.sum(piece => if piece.kind is :saw_cut { piece.length() } else { 0 })
}

pub spec fn length_in_waste(pieces: [Piece]) -> Int {
  pieces.sum(piece => if piece.kind is :waste { piece.length() } else { 0 })
}

// How much of a stem's length went each way, in centimeters.
pub data Lengths { logs: Int, saw_cuts: Int, waste: Int }

pub fn add_up(pieces: [Piece]) -> Lengths {
  claim result.logs + result.saw_cuts + result.waste == pieces.sum(piece => piece.length())
  claim result.logs == length_in_logs(pieces)
  claim result.saw_cuts == length_in_saw_cuts(pieces)
  claim result.waste == length_in_waste(pieces)

  var lengths = Lengths { logs: 0, saw_cuts: 0, waste: 0 }
  for piece in pieces {
    match piece.kind {
      :log(_) => lengths.logs += piece.length()
      :saw_cut => lengths.saw_cuts += piece.length()
      :waste => lengths.waste += piece.length()
    }
  }

  lengths
}

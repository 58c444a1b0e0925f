// A crew can't weigh every cutting, so they get a card: lines in order of preference. At each cut
// they take the first line that fits. This follows a card and scores it, and card_writer.stet writes
// one.
import ./harvest { CutStem }
import ./job { max_stems }
import ./line { Line }
import ./logs { Log, a_cutting_is_bounded, is_cutting, max_stem_cents, total_value, worth }
import ./mill { Mill }
import ./paying { a_thick_enough_log_pays }
import ./stem { Profile }
import ./units { Position, max_trees }

// Cuts a stem as a crew would. Where nothing fits, they move up the stem until something does.
pub fn follow(mill: Mill, profile: Profile, card: [Line]) -> List<Log> {
  require every line in card { line.is_for(mill) }
  claim is_cutting(mill, profile, result) and result.size <= profile.length()
  claim every log in result { first_that_fits(mill, profile, card, log.start) == log }
  claim every at in 0..profile.length() {
    first_that_fits(mill, profile, card, at) is none
      or any log in result { log.start <= at < log.end + mill.kerf }
  }

  claim never panics
  claim terminates

  // Trying each centimeter of a top that's too short for any log would be most of the work.
  shortest = card.map(line => line.length(mill)).min() else return []
  var logs = List<Log>(), at = 0
  while at + shortest + mill.trim <= profile.length() {
    invariant logs.is_empty() or logs[logs.size - 1].end + mill.kerf <= at
    invariant logs.size <= at and logs.size <= profile.length()
    invariant every log in logs { first_that_fits(mill, profile, card, log.start) == log }
    invariant every place in 0..min(at, profile.length()) {
      first_that_fits(mill, profile, card, place) is none
        or any log in logs { log.start <= place < log.end + mill.kerf }
    }

    if first_that_fits(mill, profile, card, at) is some(log) {
      logs.push(log)
      at = log.end + mill.kerf
    } else {
      at += 1
    }
  }

  logs
}

pub fn first_that_fits(mill: Mill, profile: Profile, card: [Line], at: Position) -> Log? {
  proved require every line in card { line.is_for(mill) }
  claim (result is none) == every line in card { line.log_at(mill, profile, at) is none }
  claim if result is some(log) {
    any i in 0..card.size {
      card[i].log_at(mill, profile, at) == log
        and every above in 0..i { card[above].log_at(mill, profile, at) is none }
    }
  }

  for line in card {
    if line.log_at(mill, profile, at) is some(log) { return log }
  }

  none
}

pub fn value_by_card(mill: Mill, profile: Profile, card: [Line]) -> Int {
  require every line in card { line.is_for(mill) }
  claim result == worth(mill, profile, follow(mill, profile, card))
  claim result <= max_stem_cents
  claim if every line in card { line.pays(mill) } { result >= 0 }
  claim never panics
  claim terminates

  logs = follow(mill, profile, card)
  proof a_cutting_is_bounded(mill, profile, logs)
  proof paying_lines_cut_paying_logs(mill, profile, card)
  total_value(mill, profile, logs)
}

// What all the trees earn if the crew follows the card.
pub fn earnings(mill: Mill, stems: [CutStem], card: [Line]) -> Int {
  proved require stems.size <= max_stems and every line in card { line.pays(mill) }
  claim 0 <= result <= max_stems * max_trees * max_stem_cents

  stems.sum(cut => cut.trees() * value_by_card(mill, cut.profile, card))
}

// Whether a card keeps under 90% of the best value.
pub fn is_weak(by_card: Int, best: Int) -> Bool {
  // The share is shown in tenths of a percent, rounded down, and the two must never disagree.
  claim if best > 0 { result == ((by_card * 1000).floor_div(best) < 900) }

  by_card * 10 < best * 9
}

pub proof fn paying_lines_cut_paying_logs(mill: Mill, profile: Profile, card: [Line]) {
  require every line in card { line.is_for(mill) }
  claim if every line in card { line.pays(mill) } {
    every log in follow(mill, profile, card) { log.value(mill, profile) >= 0 }
  }

  if every line in card { line.pays(mill) } {
    prove every log in follow(mill, profile, card) { log.value(mill, profile) >= 0 } by {
      a_thick_enough_log_pays(mill, profile, log)
    }
  }
}

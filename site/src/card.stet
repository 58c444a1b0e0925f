// A crew can't weigh every cutting, so they get a card: lines in order of preference. At each cut
// they take the first line that fits. This file follows a card and scores it, and card_writer.stet
// writes one.
import ./job { max_stems }
import ./line { Line, all_pay }
import ./logs { Log, a_cutting_is_bounded, is_cutting, max_stem_cents, total_value, worth }
import ./mill { Mill }
import ./paying { a_thick_enough_log_pays }
import ./stem { Profile }
import ./tickets { CutStem }
import ./units { Position, max_trees }

// A card is for one price list, and no card can be made with a line that doesn't pay at it.
pub type Card { pub readonly mill: Mill, pub readonly lines: List<Line> }
  claim all_pay(@mill, @lines)

pub fn Card.new(mill: Mill, lines: [Line]) -> Card {
  proved require all_pay(mill, lines)
  claim result.mill == mill and result.lines == lines

  Card { mill, lines }
}

// Cuts a stem as a crew would. Where nothing fits, they move up the stem until something does.
pub fn Card.follow(self, profile: Profile) -> List<Log> {
  claim is_cutting(@mill, profile, result) and result.size <= profile.length()
  claim every log in result { @first_that_fits(profile, log.start) == log }
  claim every at in 0..profile.length() {
    @first_that_fits(profile, at) is none
      or any log in result { log.start <= at < log.end + @mill.kerf }
  }

  claim never panics
  claim terminates

  // Trying each centimeter of a top that's too short for any log would be most of the work.
  shortest = @lines.map(line => line.length(@mill)).min() else return []
  var logs = List<Log>(), at = 0
  while at + shortest + @mill.trim <= profile.length() {
    invariant logs.is_empty() or logs[logs.size - 1].end + @mill.kerf <= at
    invariant logs.size <= at and logs.size <= profile.length()
    invariant every log in logs { @first_that_fits(profile, log.start) == log }
    invariant every place in 0..min(at, profile.length()) {
      @first_that_fits(profile, place) is none
        or any log in logs { log.start <= place < log.end + @mill.kerf }
    }

    if @first_that_fits(profile, at) is some(log) {
      logs.push(log)
      at = log.end + @mill.kerf
    } else {
      at += 1
    }
  }

  logs
}

pub fn Card.first_that_fits(self, profile: Profile, at: Position) -> Log? {
  claim (result is none) == every line in @lines { line.log_at(@mill, profile, at) is none }
  claim if result is some(log) {
    any i in 0..@lines.size {
      @lines[i].log_at(@mill, profile, at) == log
        and every above in 0..i { @lines[above].log_at(@mill, profile, at) is none }
    }
  }

  for line in @lines {
    if line.log_at(@mill, profile, at) is some(log) { return log }
  }

  none
}

pub proof fn paying_lines_cut_paying_logs(card: Card, profile: Profile) {
  claim every log in card.follow(profile) { log.value(card.mill, profile) >= 0 }

  prove every log in card.follow(profile) { log.value(card.mill, profile) >= 0 } by {
    a_thick_enough_log_pays(card.mill, profile, log)
  }
}

// What one tree earns if the crew follows the card.
pub fn Card.value_of(self, profile: Profile) -> Int {
  claim result == worth(@mill, profile, @follow(profile))
  claim 0 <= result <= max_stem_cents
  claim never panics
  claim terminates

  logs = @follow(profile)
  proof a_cutting_is_bounded(@mill, profile, logs)
  proof paying_lines_cut_paying_logs(self, profile)
  total_value(@mill, profile, logs)
}

// What all the trees earn if the crew follows the card.
pub fn Card.earnings(self, stems: [CutStem]) -> Int {
  proved require stems.size <= max_stems
  claim 0 <= result <= max_stems * max_trees * max_stem_cents

  stems.sum(cut => cut.trees() * @value_of(cut.profile))
}

// Whether a card keeps under 90% of the best value.
pub fn is_weak(by_card: Int, best: Int) -> Bool {
  // The share is shown in tenths of a percent, rounded down, and the two must never disagree.
  claim if best > 0 { result == ((by_card * 1000).floor_div(best) < 900) }

  by_card * 10 < best * 9
}

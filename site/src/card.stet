// A crew can't weigh every cutting, so they get a card: a list of logs in order of preference. At
// each cut they take the first one that fits.
import ./harvest { Area, CutStem, tally }
import ./logs { Log, is_cutting, log_at, total_value }
import ./mill { Mill }
import ./stem { Profile }
import ./units { Diameter, Position, max_diameter }

// These keep the card short enough to remember, and quick to work out.
const max_exceptions = 4
const cells_tried = 12

// One length of one grade, with a small end of at least `least`, and under `limit` if it has one.
pub data Choice { grade: Size, column: Size, least: Diameter, limit: Diameter? }

// Every small end is below this.
fn Choice.ceiling(self) -> Int {
  if @limit is some(limit) { limit } else { max_diameter + 1 }
}

pub fn Choice.length(self, mill: Mill) -> Int { mill.grades[@grade].lengths[@column] }

// Cuts a stem as a crew would. Where nothing fits, they move up the stem until something does.
pub fn follow(mill: Mill, profile: Profile, card: [Choice]) -> List<Log> {
  claim is_cutting(mill, profile, result)

  var logs = List<Log>(), at = 0
  while at < profile.length() {
    invariant logs.is_empty() or logs[logs.size - 1].end + mill.kerf <= at

    if first_that_fits(mill, profile, card, at) is some(log) {
      logs.push(log)
      at = log.end + mill.kerf
    } else {
      at += 1
    }
  }

  logs
}

fn first_that_fits(mill: Mill, profile: Profile, card: [Choice], at: Position) -> Log? {
  for choice in card {
    log = log_at(mill, profile, at, choice.grade, choice.column) else continue
    if choice.least <= profile.diameters[log.end] < choice.ceiling() { return log }
  }

  none
}

pub fn value_by_card(mill: Mill, profile: Profile, card: [Choice]) -> Int {
  total_value(mill, profile, follow(mill, profile, card))
}

// The best-paid grade comes first, and within a grade the lengths that the best cuts use most.
pub fn write_card(mill: Mill, stems: [CutStem]) -> List<Choice> {
  ranked = all_choices(mill).sorted_by(
    choice => (
      -top_price(mill, choice.grade),
      choice.grade,
      -tally(stems, area: Area { grade: choice.grade, column: choice.column }).liters,
      -choice.length(mill),
    )
  )

  with_exceptions(mill, stems, without_shadowed(mill, ranked))
}

// A length that only pays well on thick wood is lost in that order. So a few such lines go ahead of
// the rest of their grade, for as long as each earns at least another half a percent.
fn with_exceptions(mill: Mill, stems: [CutStem], take plain: List<Choice>) -> List<Choice> {
  exceptions = best_sellers(mill, stems)
  var card = plain, earned = earnings(mill, stems, card)
  for _ in 0..max_exceptions {
    trials = exceptions.map(choice => {
      trial = promote(mill, card, choice)
      (earnings(mill, stems, trial), trial)
    })

    (value, best) = trials.max_by(trial => trial.0) else break
    if value <= earned + earned / 200 { break }
    (earned, card) = (value, best)
  }

  card
}

// A choice for each of the cells that the best cuts earn most from, for its class and those above.
fn best_sellers(mill: Mill, stems: [CutStem]) -> List<Choice> {
  var sellers = List<(Int, Choice)>()
  for choice in all_choices(mill) {
    for row, least in mill.grades[choice.grade].classes {
      if not (choice.least <= least < choice.ceiling()) { continue }
      value = tally(stems, area: Area { grade: choice.grade, row, column: choice.column }).value
      if value > 0 { sellers.push((value, Choice { ..choice, least })) }
    }
  }

  sellers.sort_by(seller => -seller.0)
  sellers.truncate(cells_tried)
  sellers.map(seller => seller.1)
}

fn promote(mill: Mill, card: [Choice], choice: Choice) -> List<Choice> {
  at = card.find_where(other => other.grade == choice.grade) else 0
  without_shadowed(mill, card[..at] + [choice] + card[at..])
}

fn earnings(mill: Mill, stems: [CutStem], card: [Choice]) -> Int {
  stems.sum(cut => value_by_card(mill, cut.profile, card))
}

// Everything that the mill buys: a choice for each unbroken run of prices down a column.
fn all_choices(mill: Mill) -> List<Choice> {
  var choices = List<Choice>()
  for grade, rules in mill.grades {
    for column in 0..rules.lengths.size {
      for row, least in rules.classes {
        if rules.prices[row][column] == 0 { continue }
        limit = rules.classes.get(row + 1)
        if row > 0 and rules.prices[row - 1][column] > 0 {
          choices[choices.size - 1].limit = limit
        } else {
          choices.push(Choice { grade, column, least, limit })
        }
      }
    }
  }

  choices
}

fn top_price(mill: Mill, grade: Size) -> Int {
  mill.cells_of(grade).map(cell => Int(mill.price(cell))).max() else 0
}

// A crew would never get as far as a choice that comes after a shorter and less fussy one.
fn without_shadowed(mill: Mill, ranked: [Choice]) -> List<Choice> {
  var card = List<Choice>()
  for choice in ranked {
    if not card.any(earlier => shadows(mill, earlier, choice)) { card.push(choice) }
  }

  card
}

fn shadows(mill: Mill, earlier: Choice, later: Choice) -> Bool {
  earlier.length(mill) <= later.length(mill)
    and earlier.least <= later.least
    and earlier.ceiling() >= later.ceiling()
    and mill.grades[earlier.grade].forbids.all(flaw => mill.grades[later.grade].forbids.has(flaw))
}

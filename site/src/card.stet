// A crew can't weigh every cutting, so they get a card: a list of logs in order of preference. At
// each cut they take the first one that fits.
import ./harvest { Area, CutStem, tally }
import ./logs { Log, is_cutting, log_at, total_value }
import ./mill { Mill }
import ./stem { Profile }
import ./units { Diameter, Position, max_diameter }

// These keep the card short enough to remember, and quick to work out.
const max_exceptions = 4
const cells_tried = 12

// One length of one grade, with a small end of at least `least`, and under `limit` if it has one.
pub data Choice { grade: Size, column: Size, least: Diameter, limit: Diameter? }

// Every small end is below this.
fn Choice.ceiling(self) -> Int {
  if @limit is some(limit) { limit } else { max_diameter + 1 }
}

pub fn Choice.length(self, mill: Mill) -> Int { mill.grades[@grade].lengths[@column] }

// Cuts a stem as a crew would. Where nothing fits, they move up the stem until something does.
pub fn follow(mill: Mill, profile: Profile, card: [Choice]) -> List<Log> {
  claim is_cutting(mill, profile, result)

  // Trying each centimeter of a top that's too short for any log would be most of the work.
  shortest = card.map(choice => choice.length(mill)).min() else return []
  var logs = List<Log>(), at = 0
  while at + shortest + mill.trim <= profile.length() {
    invariant logs.is_empty() or logs[logs.size - 1].end + mill.kerf <= at

    if first_that_fits(mill, profile, card, at) is some(log) {
      logs.push(log)
      at = log.end + mill.kerf
    } else {
      at += 1
    }
  }

  logs
}

fn first_that_fits(mill: Mill, profile: Profile, card: [Choice], at: Position) -> Log? {
  for choice in card {
    log = log_at(mill, profile, at, choice.grade, choice.column) else continue
    if choice.least <= profile.diameters[log.end] < choice.ceiling() { return log }
  }

  none
}

pub fn value_by_card(mill: Mill, profile: Profile, card: [Choice]) -> Int {
  total_value(mill, profile, follow(mill, profile, card))
}

// The best-paid grade comes first. That's judged by its middle price, which no one cell can sway,
// unless it earns more to go by what its logs fetch in the best cuts.
pub fn write_card(mill: Mill, stems: [CutStem]) -> List<Choice> {
  by_list =
    plain_card(mill, stems, List.filled_by(mill.grades.size, grade => middle_price(mill, grade)))
  by_sales = plain_card(
    mill,
    stems,
    List.filled_by(
      mill.grades.size,
      grade => tally(stems, area: Area { grade }).average_price() else 0,
    ),
  )
  plain = if earnings(mill, stems, by_sales) > earnings(mill, stems, by_list) {
    by_sales
  } else {
    by_list
  }

  with_exceptions(mill, stems, plain)
}

// The grades in order of their `pay`, and within a grade the lengths that the best cuts use most.
fn plain_card(mill: Mill, stems: [CutStem], pay: [Int]) -> List<Choice> {
  ranked = all_choices(mill).sorted_by(
    choice => (
      -pay[choice.grade],
      choice.grade,
      -tally(stems, area: Area { grade: choice.grade, column: choice.column }).liters,
      -choice.length(mill),
    )
  )

  without_shadowed(mill, ranked)
}

// A length that only pays well on some wood is lost in that order. So a few such lines are moved
// up, for as long as each earns at least another half a percent.
fn with_exceptions(mill: Mill, stems: [CutStem], take plain: List<Choice>) -> List<Choice> {
  exceptions = best_sellers(mill, stems)
  var card = plain, earned = earnings(mill, stems, card)
  for _ in 0..max_exceptions {
    trials = exceptions.map(choice => ahead_of_its_grade(mill, card, choice))
      + exceptions.map(choice => ahead_of_all(mill, card, choice))
    (value, best) =
      trials.map(trial => (earnings(mill, stems, trial), trial)).max_by(trial => trial.0) else break
    if value <= earned + earned / 200 { break }
    (earned, card) = (value, best)
  }

  card
}

// A choice for each of the cells that the best cuts earn most from, for its class and those above.
fn best_sellers(mill: Mill, stems: [CutStem]) -> List<Choice> {
  var sellers = List<(Int, Choice)>()
  for choice in all_choices(mill) {
    for row, least in mill.grades[choice.grade].classes {
      if not (choice.least <= least < choice.ceiling()) { continue }
      value = tally(stems, area: Area { grade: choice.grade, row, column: choice.column }).value
      if value > 0 { sellers.push((value, Choice { ..choice, least })) }
    }
  }

  sellers.sort_by(seller => -seller.0)
  sellers.truncate(cells_tried)
  sellers.map(seller => seller.1)
}

// For a length that pays well from some size up.
fn ahead_of_its_grade(mill: Mill, card: [Choice], choice: Choice) -> List<Choice> {
  at = card.find_where(other => other.grade == choice.grade) else 0
  without_shadowed(mill, card[..at] + [choice] + card[at..])
}

// For one cell that outbids the other grades. The line is narrowed to that class, or it would take
// thicker wood too, at a price that isn't special.
fn ahead_of_all(mill: Mill, card: [Choice], choice: Choice) -> List<Choice> {
  limit = mill.grades[choice.grade].classes.first_where(least => least > choice.least)
  without_shadowed(mill, [Choice { ..choice, limit }] + card)
}

fn earnings(mill: Mill, stems: [CutStem], card: [Choice]) -> Int {
  stems.sum(cut => value_by_card(mill, cut.profile, card))
}

// Everything that the mill buys: a choice for each unbroken run of prices down a column.
fn all_choices(mill: Mill) -> List<Choice> {
  var choices = List<Choice>()
  for grade, rules in mill.grades {
    for column in 0..rules.lengths.size {
      for row, least in rules.classes {
        if rules.prices[row][column] == 0 { continue }
        limit = rules.classes.get(row + 1)
        if row > 0 and rules.prices[row - 1][column] > 0 {
          choices[choices.size - 1].limit = limit
        } else {
          choices.push(Choice { grade, column, least, limit })
        }
      }
    }
  }

  choices
}

// The median of the prices that aren't blank.
fn middle_price(mill: Mill, grade: Size) -> Int {
  prices = mill.grades[grade].prices.flat_map(row => row).filter(price => price > 0).sorted()
  prices.get(prices.size / 2) else 0
}

// A crew would never get as far as a choice that comes after a shorter and less fussy one.
fn without_shadowed(mill: Mill, ranked: [Choice]) -> List<Choice> {
  var card = List<Choice>()
  for choice in ranked {
    if not card.any(earlier => shadows(mill, earlier, choice)) { card.push(choice) }
  }

  card
}

// A shorter log has a thicker small end, so one with a limit may not fit where the longer one does.
fn shadows(mill: Mill, earlier: Choice, later: Choice) -> Bool {
  earlier.length(mill) <= later.length(mill)
    and (earlier.limit is none or earlier.length(mill) == later.length(mill))
    and earlier.least <= later.least
    and earlier.ceiling() >= later.ceiling()
    and mill.grades[earlier.grade].forbids.all(flaw => mill.grades[later.grade].forbids.has(flaw))
}

// Chooses the lines of the crew's card, and their order. It goes by rules of thumb, so the card may
// not be the best there is.
import ./area { Area }
import ./card { Card }
import ./job { max_stems }
import ./line { Line, all_pay, shadows }
import ./logs { Log, is_sound, max_stem_cents, payment, smalian }
import ./mill { Cell, Grade, Mill }
import ./paying { is_paying_size, least_paying }
import ./sale { tally }
import ./stem { Profile }
import ./tickets { CutStem }
import ./units { Diameter, Price, max_trees }

part proofs/card_writer

// These keep the card short enough to remember, and quick to work out.
const max_exceptions = 4
const cells_tried = 12

// Each cell's paying sizes are on the card, or else a line is there that fits wherever they would.
pub spec fn is_complete(mill: Mill, lines: [Line]) -> Bool {
  every cell: Cell {
    least_paying(mill, cell) is none or any line in lines { stands_for(mill, line, cell) }
  }
}

pub spec fn stands_for(mill: Mill, line: Line, cell: Cell) -> Bool {
  least = least_paying(mill, cell) else return false

  shadows(mill, line, Line {
    grade: cell.grade,
    column: cell.column,
    least,
    limit: mill.grades[cell.grade].classes.get(cell.row + 1),
  })
}

// The best-paid grade comes first. That's judged by its middle price, which no one cell can sway,
// unless it earns more to go by what its logs fetch in the best cuts.
pub fn write_card(mill: Mill, stems: [CutStem]) -> Card {
  require stems.size <= max_stems
  claim result.mill == mill and is_complete(mill, result.lines)
  claim never panics
  claim terminates

  by_list = plain_card(mill, stems, mill.grades.map(middle_price))
  by_sales = plain_card(mill, stems, prices_fetched(mill, stems))
  plain = if by_sales.earnings(stems) > by_list.earnings(stems) { by_sales } else { by_list }
  with_exceptions(plain, stems)
}

// The grades in order of their `pay`, and within a grade the lengths that the best cuts use most.
// Where the stems don't settle that, the prices do.
fn plain_card(mill: Mill, stems: [CutStem], pay: [Int]) -> Card {
  proved require stems.size <= max_stems
    and pay.size == mill.grades.size
    and every it in pay { it >= 0 }
  claim result.mill == mill and is_complete(mill, result.lines)

  ranked = all_lines(mill).sorted_by(
    line => (
      -pay[line.grade],
      line.grade,
      -tally(stems, area: Area { grade: line.grade, column: line.column }).liters,
      -top_price(mill, line),
      -line.length(mill),
    )
  )

  without_shadowed(mill, ranked)
}

// A length that only pays well on some wood is lost in that order. So a few such lines are moved
// up, for as long as each earns at least another half a percent.
fn with_exceptions(plain: Card, stems: [CutStem]) -> Card {
  proved require stems.size <= max_stems and is_complete(plain.mill, plain.lines)
  claim result.mill == plain.mill and is_complete(result.mill, result.lines)

  exceptions = best_sellers(plain.mill, stems)
  var card = plain, earned = card.earnings(stems)
  for _ in 0..max_exceptions {
    invariant card.mill == plain.mill and is_complete(card.mill, card.lines)
    invariant 0 <= earned <= max_stems * max_trees * max_stem_cents

    trials = exceptions.map(line => ahead_of_its_grade(card, line))
      + exceptions.map(line => ahead_of_all(card, line))
    (value, best) =
      trials.map(trial => (trial.earnings(stems), trial)).max_by(trial => trial.0) else break
    if value <= earned + earned / 200 { break }
    (earned, card) = (value, best)
  }

  card
}

// A line for each of the cells that the best cuts earn most from, for its class and those above.
fn best_sellers(mill: Mill, stems: [CutStem]) -> List<Line> {
  proved require stems.size <= max_stems
  claim all_pay(mill, result)

  var sellers = List<(Int, Line)>()
  for line in all_lines(mill) {
    invariant every seller in sellers { seller.1.pays(mill) }

    sellers.append(sales_by_class(mill, stems, line))
  }

  sellers.sort_by(seller => -seller.0)
  sellers.truncate(cells_tried)
  sellers.map(seller => seller.1)
}

// What the best cuts earn from each of a line's classes, beside the line from that class up.
fn sales_by_class(mill: Mill, stems: [CutStem], line: Line) -> List<(Int, Line)> {
  proved require stems.size <= max_stems and line.pays(mill)
  claim every sale in result { sale.0 > 0 and sale.1.pays(mill) }

  var sales = List<(Int, Line)>()
  rules = mill.grades[line.grade]
  for row, start in rules.classes {
    least = max(start, line.least)
    if least >= line.ceiling() or not rules.is_in_class(least, row) { continue }
    value = tally(stems, area: Area { grade: line.grade, row, column: line.column }).value
    if value > 0 { sales.push((value, Line { ..line, least })) }
  }

  sales
}

// For a length that pays well from some size up.
fn ahead_of_its_grade(card: Card, line: Line) -> Card {
  proved require line.pays(card.mill) and is_complete(card.mill, card.lines)
  claim result.mill == card.mill and is_complete(card.mill, result.lines)

  at = card.lines.find_where(other => other.grade == line.grade) else 0
  without_shadowed(card.mill, card.lines[..at] + [line] + card.lines[at..])
}

// For one cell that outbids the other grades. The line is narrowed to that class, or it would take
// thicker wood too, at a price that isn't special.
fn ahead_of_all(card: Card, line: Line) -> Card {
  proved require line.pays(card.mill) and is_complete(card.mill, card.lines)
  claim result.mill == card.mill and is_complete(card.mill, result.lines)

  limit = card.mill.grades[line.grade].classes.first_where(least => least > line.least)
  without_shadowed(card.mill, [Line { ..line, limit }] + card.lines)
}

// Everything that's sure to pay: a line for each unbroken run of such sizes down a column.
fn all_lines(mill: Mill) -> List<Line> {
  claim all_pay(mill, result) and is_complete(mill, result)

  var lines = List<Line>()
  for grade, rules in mill.grades {
    for column in 0..rules.lengths.size {
      for row in 0..rules.classes.size {
        invariant all_pay(mill, lines) and is_complete_before(mill, lines, grade, column, row)

        least = least_paying(mill, Cell { grade, row, column }) else continue
        limit = rules.classes.get(row + 1)
        spec before = lines
        if lines.last() is some(last)
            and (last.grade, last.column, last.limit) == (grade, column, some(least)) {
          lines[lines.size - 1].limit = limit
        } else {
          lines.push(Line { grade, column, least, limit })
        }

        proof one_more_cell(mill, before, lines, Cell { grade, row, column })
      }
    }
  }

  lines
}

// The most that a line's length is paid, in any class.
fn top_price(mill: Mill, line: Line) -> Price {
  proved require line.is_for(mill)

  var top: Price = 0
  for row in mill.grades[line.grade].prices { top = max(top, row[line.column]) }
  top
}

// The median of the prices that aren't blank.
fn middle_price(grade: Grade) -> Int {
  prices = grade.prices.flat_map(row => row).filter(price => price > 0).sorted()
  prices.get(prices.size / 2) else 0
}

// Each grade's average price in the best cuts, after handling, or 0 if they have none of it.
fn prices_fetched(mill: Mill, stems: [CutStem]) -> List<Int> {
  proved require stems.size <= max_stems
  claim result.size == mill.grades.size and every price in result { price >= 0 }

  var prices = List<Int>()
  for grade in 0..mill.grades.size {
    prices.push(tally(stems, area: Area { grade }).average_price() else 0)
  }

  prices
}

// A crew would never get as far as a line that comes after a shorter and less fussy one.
fn without_shadowed(mill: Mill, ranked: [Line]) -> Card {
  proved require all_pay(mill, ranked)
  claim result.mill == mill and every line in result.lines { ranked.has(line) }
  claim if is_complete(mill, ranked) { is_complete(mill, result.lines) }

  var lines = List<Line>()
  for line in ranked {
    if not lines.any(earlier => shadows(mill, earlier, line)) { lines.push(line) }
  }

  proof shadows_keep_it_complete(mill, ranked, lines)
  Card(mill, lines)
}

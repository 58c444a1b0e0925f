// The cutting card, as a table that can be read at arm's length.
import fields
import extra/data_table
import ./card { Card }
import ./line { Line }
import ./mill { Mill }
import ./words

data Row { order: Text, grade: Size, log: Text, cut_at: Text, small_end: Text, defects: Text }
Row is fields.Fields

fn row_for(mill: Mill, place: Size, line: Line) -> Row {
  rules = mill.grades[line.grade]
  least = words.centimeters(line.least)
  Row {
    order: "{place + 1}",
    grade: line.grade,
    log: "{rules.name} {words.meters(line.length(mill))} m",
    cut_at: "{words.tape(line.length(mill) + mill.trim)} m",
    small_end: if line.limit is some(limit) {
      "{least} to under {words.centimeters(limit)} cm"
    } else {
      "{least} cm and up"
    },
    defects: words.defect_rule(rules),
  }
}

pub view CardTable(card: Card) {
  live columns = [
    data_table.column("order", "Try", sortable: false),
    data_table.column("log", "Log", sortable: false),
    data_table.column("cut_at", "Cut at", sortable: false),
    data_table.column("small_end", "Small end", sortable: false),
    data_table.column("defects", "Defects", sortable: false),
  ]
  live rows = List.filled_by(card.lines.size, place => row_for(card.mill, place, card.lines[place]))
  live has_prices =
    card.mill.grades.any(grade => grade.prices.any(row => row.any(price => price > 0)))
  live table = data_table.table(@rows, row => row.order, @columns, is_paged: false)

  <data_table.Table
    table={@table}
    label="Cutting card"
    empty={
      if @has_prices {
        "No size is sure to cover its handling, so there's nothing to cut."
      } else {
        "There are no prices yet, so there's nothing to cut."
      }
    }
    cards={false}
    class="listing crew-card"
  >
    view cell(row, field) {
      match field {
        "log" => {
          <span class="swatch grade-{row.grade}"></span>
          " {row.log}"
        }
        "cut_at" => <strong>{row.cut_at}</strong>
        else => "{@table.cell_text(row, field)}"
      }
    }
  </data_table.Table>
}

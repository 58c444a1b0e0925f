// The cutting card, as a table that can be read at arm's length.
import fields
import extra/data_table
import ./card { Choice }
import ./mill { Mill }
import ./words

data Line { order: Text, grade: Size, log: Text, cut_at: Text, small_end: Text, defects: Text }
Line is fields.Fields

fn line_for(mill: Mill, place: Size, choice: Choice) -> Line {
  rules = mill.grades[choice.grade]
  least = words.centimeters(choice.least)
  Line {
    order: "{place + 1}",
    grade: choice.grade,
    log: "{rules.name} {words.meters(choice.length(mill))} m",
    cut_at: "{words.tape(choice.length(mill) + mill.trim)} m",
    small_end: if choice.limit is some(limit) {
      "{least} to under {words.centimeters(limit)} cm"
    } else {
      "{least} cm and up"
    },
    defects: words.defect_rule(rules),
  }
}

pub view CardTable(mill: Mill, card: [Choice]) {
  live columns = [
    data_table.column("order", "Try", sortable: false),
    data_table.column("log", "Log", sortable: false),
    data_table.column("cut_at", "Cut at", sortable: false),
    data_table.column("small_end", "Small end", sortable: false),
    data_table.column("defects", "Defects", sortable: false),
  ]
  live lines = List.filled_by(card.size, place => line_for(mill, place, card[place]))
  live has_prices = mill.grades.any(grade => grade.prices.any(row => row.any(price => price > 0)))
  live table = data_table.table(@lines, line => line.order, @columns, is_paged: false)

  <data_table.Table
    table={@table}
    label="Cutting card"
    empty={
      if @has_prices {
        "No size is sure to cover its handling, so there's nothing to cut."
      } else {
        "There are no prices yet, so there's nothing to cut."
      }
    }
    cards={false}
    class="listing crew-card"
  >
    view cell(line, field) {
      match field {
        "log" => {
          <span class="swatch grade-{line.grade}"></span>
          " {line.log}"
        }
        "cut_at" => <strong>{line.cut_at}</strong>
        else => "{@table.cell_text(line, field)}"
      }
    }
  </data_table.Table>
}

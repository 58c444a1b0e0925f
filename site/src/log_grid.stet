// The logs that the best cuts produce, in a grid that matches the prices.
import fields
import extra/data_table
import ./area { Area }
import ./board
import ./desk
import ./mill { Cell }
import ./price_rows { column_of, columns }
import ./sale { Tally, tally }
import ./words

table Measure | label: Str | caption: Str {
  logs        | "Logs"     | "How many the best cuts give."
  volume      | "m³"       | "Their volume in cubic meters."
  value       | "$"        | "What the mill would pay."
}

fn Measure.amount(self, sold: Tally) -> Int {
  match self {
    :logs => sold.logs
    :volume => sold.liters
    :value => sold.value
  }
}

fn Measure.text(self, sold: Tally) -> Text {
  match self {
    :logs => sold.logs.with_commas()
    :volume => words.cubic_meters(sold.liters)
    :value => words.money(sold.value)
  }
}

// The last one has no `row`, and gives each length's total.
data ClassRow { row: Size?, class: Text }
ClassRow is fields.Fields

var measure = Measure.logs

live class_rows = List.filled_by(board.rules.classes.size, row => ClassRow {
  row,
  class: words.class_name(board.rules, row),
}) + [ClassRow { row: none, class: "All" }]

// The fullest cell gets the strongest color.
live fullest = desk.mill.cells_of(board.grade)
    .map(cell => @measure.amount(tally(desk.stems, area: Area.of(cell))))
    .max()
  else 0

pub view LogGrid() {
  live table = data_table.table(
    @class_rows,
    class_row => class_row.class,
    columns(board.rules, has_data: false),
    is_paged: false,
  )

  <section class="panel logs">
    <header>
      <hgroup>
        <h2>"Logs produced"</h2>
        <p>
          if @measure == :value and desk.mill.handling > 0 {
            "Their value after handling."
          } else {
            {@measure.caption}
          }
        </p>
      </hgroup>
      <div class="segmented" role="group" aria-label="Measure">
        for choice in Measure.all {
          <button class="small" aria-pressed={choice == @measure} on.click={@measure = choice}>
            {choice.label}
          </button>
        }
      </div>
    </header>
    <data_table.Table table={@table} label="Logs produced" cards={false} class="matrix pin-first">
      view cell(class_row, field) {
        if column_of(field) is some(column) {
          if class_row.row is some(row) {
            <Square cell={Cell { grade: board.grade, row, column }}/>
          } else {
            <strong class="sum">
              {@measure.text(tally(desk.stems, area: Area { grade: board.grade, column }))}
            </strong>
          }
        } else {
          {class_row.class}
        }
      }
    </data_table.Table>
  </section>
}

// The keyboard moves this grid's mark from the price grid, so these buttons aren't tab stops.
view Square(cell: Cell) {
  live sold = tally(desk.stems, area: Area.of(cell))
  live strength = if @sold.logs == 0 {
    0
  } else {
    18 + 62 * @measure.amount(@sold) / max(@fullest, 1)
  }

  <button
    class="plain square"
    class.unpriced={desk.mill.price(cell) == 0}
    tabindex="-1"
    aria-pressed={board.cell == cell}
    style.--strength="{@strength}%"
    on.click={
      board.go_to(cell)
      if not event.touch { Window.focus(board.cursor.id) }
    }
  >
    if @sold.logs > 0 { {@measure.text(@sold)} } else { <span class="muted">"·"</span> }
  </button>
}

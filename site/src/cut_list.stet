// One stem's logs from the butt up, and how its whole length is accounted for.
import fields
import extra/data_table
import ./doubt_note { DoubtNote }
import ./doubts { Doubt }
import ./mill { Mill }
import ./pieces { add_up }
import ./stem_picture { log_name }
import ./tickets { CutStem }
import ./words

data Row {
  grade: Size,
  log: Text,
  tape: Text,
  small_end: Text,
  volume: Text,
  price: Text,
  value: Text,
  doubt: Doubt?,
}

Row is fields.Fields

fn rows_of(mill: Mill, cut: CutStem) -> List<Row> {
  cut.tickets.map(ticket => Row {
    grade: ticket.log.cell.grade,
    log: log_name(mill, ticket),
    tape: "{words.tape(ticket.log.start)}–{words.tape(ticket.log.end)} m",
    small_end: "{words.centimeters(ticket.small_end)} cm",
    volume: "{words.cubic_meters(ticket.liters)} m³",
    price: words.money(mill.price(ticket.log.cell)),
    value: words.money(ticket.value),
    doubt: ticket.doubt,
  })
}

pub view CutList(mill: Mill, cut: CutStem) {
  live columns = [
    data_table.column("log", "Log", sortable: false),
    data_table.column("tape", "From the butt", sortable: false, numeric: true),
    data_table.column("small_end", "Small end", sortable: false, numeric: true),
    data_table.column("volume", "Volume", sortable: false, numeric: true),
    data_table.column("price", "Per m³", sortable: false, numeric: true),
    data_table.column("value", "Value", sortable: false, numeric: true),
  ]
  live rows = rows_of(mill, cut)
  live table = data_table.table(@rows, row => row.tape, @columns, is_paged: false)
  live lengths = add_up(cut.pieces)

  <data_table.Table
    table={@table}
    label="Logs"
    empty={
      if mill.handling > 0 {
        "The mill buys nothing from this stem that would cover its handling."
      } else {
        "The mill buys nothing from this stem."
      }
    }
    cards={false}
    class="listing"
  >
    view cell(row, field) {
      if field == "log" { <span class="swatch grade-{row.grade}"></span> " " }
      {@table.cell_text(row, field)}
      if field == "log" { <DoubtNote doubt={row.doubt}/> }
    }
  </data_table.Table>
  if mill.handling > 0 {
    <p class="handling muted">
      "Values are after handling, at {words.money(mill.handling)} per log."
    </p>
  }
  <p class="balance">
    "{words.tape(@lengths.logs)} m of logs + {words.tape(@lengths.saw_cuts)} m of saw cuts + "
    "{words.tape(@lengths.waste)} m of waste = "
    <strong>"{words.tape(cut.profile.stem.length())} m"</strong>
  </p>
}

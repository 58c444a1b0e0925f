// What becomes of a price that's typed in the grid: it's saved, or the page says that it wasn't.
import extra/data_table/grid
import widgets/toasts
import ./board
import ./desk
import ./mill { Cell }
import ./price_rows { PriceRow, column_of }
import ./screens

live refusal = board.cursor.editing?.problem else ""

// The cursor calls this with what it has accepted, whether that was typed, pasted or cleared.
pub fn save(edits: [grid.Edit<PriceRow>]) {
  shown = board.grade
  desk.change(job => {
    for change in edits {
      for column in change.fields.filter_map(field => column_of(field)) {
        edited = Cell { grade: shown, row: change.after.row, column }
        job.mill.set_price(edited, change.after.price(column))
      }
    }
  })
}

// Saves the price that's being typed, or else drops it and says why.
pub fn leave() {
  if not board.cursor.keep() { drop(@refusal) }
}

pub fn drop(reason: Str) {
  if board.cursor.editing is none { return }
  report_loss(reason)
  board.cursor.cancel()
}

// A refused price waits to be corrected, but the grid's own message is out of sight.
task report_refusal_elsewhere {
  run while screens.screen != :prices

  if not board.cursor.keep() { report_loss(@refusal) }
}

fn report_loss(reason: Str) {
  entry = board.cursor.editing else return
  toasts.show("“{entry.text}” wasn't kept. {reason}", kind: :error)
}

// Which grade's grids are showing, and the cell that the person is on.
import browser
import extra/data_table
import extra/data_table/cells
import extra/data_table/clipboard_text
import extra/data_table/grid
import widgets/toasts
import ./desk
import ./mill { Cell, Mill }
import ./price_rows { PriceRow, column_of, columns, fits_on_names, price_rows }
import ./screens

var chosen_grade: Size = 0

// Undo, or another tab, may have taken the chosen grade away.
pub live grade: Size = min(@chosen_grade, desk.mill.grades.size - 1)
pub live rules = desk.mill.grades[@grade]

pub live table =
  data_table.table(price_rows(@rules), it => "{it.row}", columns(@rules), is_paged: false)

pub live cursor =
  grid.cursor(@table, can_edit: (_, field) => column_of(field) is not none, on.edit: save(value))

live refusal = @cursor.editing?.problem else ""

data Showing { job_number: Int, mill: Mill, grade: Size }
live showing = Showing { job_number: desk.job_number, mill: desk.mill, grade: @grade }
var showed = @showing

// This goes up whenever the grid's cells become those of other prices, even if they look the same.
pub var grid_number = 0

// The table's first column has the classes' names, and isn't a cell of the price list.
pub live cell: Cell? = if @cursor.cell is some(at) and at.column > 0 {
  Cell { grade: @grade, row: at.line, column: at.column - 1 }
} else {
  none
}

pub fn go_to(target: Cell) {
  leave_entry()
  @cursor.go_to(cells.Cell { line: target.row, column: target.column + 1 })
}

// A phone has no keys to start an entry with, so there a tap does it.
pub fn begin_typing() {
  if @cursor.editing is none { _ = @cursor.begin() }
}

// The grid would report a refused price itself, but a tap's new entry clears that message at once.
pub fn check_press(press: MouseEvent) {
  other_cell = press.target?.as<Element>()?.closest("td:not(:has(input))")
  if other_cell is not none { leave_entry() }
}

pub fn choose_grade(grade: Size) {
  leave_entry()
  @chosen_grade = grade
}

// Saves the price that's being typed, or else drops it and says why.
fn leave_entry() {
  if not @cursor.keep() { drop_entry(@refusal) }
}

// A refused price waits to be corrected, but the grid's own message is out of sight.
task report_refusal_elsewhere {
  run while screens.screen != :prices

  if not @cursor.keep() { report_loss(@refusal) }
}

// An entry only knows its row and column, which may now be those of another price.
task drop_stray_entry {
  restart on @showing

  is_same_grid = (@showing.job_number, @showing.grade) == (@showed.job_number, @showed.grade)
    and @showing.mill.keeps_grid(@showed.mill, @showed.grade)
  @showed = @showing
  if is_same_grid { return }

  @grid_number += 1
  drop_entry("The grid has changed.")
}

fn drop_entry(reason: Str) {
  if @cursor.editing is none { return }
  report_loss(reason)
  @cursor.cancel()
}

fn report_loss(reason: Str) {
  entry = @cursor.editing else return
  toasts.show("“{entry.text}” wasn't kept. {reason}", kind: :error)
}

// Keeps a block from reaching the grid if its prices could land under the wrong lengths.
pub fn check_paste(event: ClipboardEvent) {
  explain_refusal.stop()

  // A paste begins at the selection's left edge, wherever in it the cursor is.
  is_on_names = @cursor.block?.left == 0
  pasted = clipboard_text.read(event.clipboard_data?.get_data("text/plain") else "")
  if not is_on_names or fits_on_names(pasted, @rules) { return }

  event.prevent_default()
  event.stop_propagation()
  explain_refusal()
}

// Stopping this takes its toast away, so that it's never read as being about a later paste.
action explain_refusal() {
  restart if running

  _ = await toasts.show_with_button(
    "Nothing was pasted, since the columns don't line up. Click the first price and paste again.",
    "OK",
    kind: :error,
  )
}

fn save(edits: [grid.Edit<PriceRow>]) {
  shown = @grade
  desk.change(job => {
    for change in edits {
      for column in change.fields.filter_map(field => column_of(field)) {
        edited = Cell { grade: shown, row: change.after.row, column }
        job.mill.set_price(edited, change.after.price(column))
      }
    }
  })
}

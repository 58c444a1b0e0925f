// Which grade's grids are showing, and the cell that the person is on.
import extra/data_table
import extra/data_table/cells
import extra/data_table/grid
import ./desk
import ./mill { Cell }
import ./price_entry
import ./price_rows { column_of, columns, price_rows }

var chosen_grade: Size = 0

// Undo, or another tab, may have taken the chosen grade away.
pub live grade: Size = min(@chosen_grade, desk.mill.grades.size - 1)
pub live rules = desk.mill.grades[@grade]

pub live table =
  data_table.table(price_rows(@rules), it => "{it.row}", columns(@rules), is_paged: false)

pub live cursor = grid.cursor(
  @table,
  can_edit: (_, field) => column_of(field) is not none,
  on.edit: price_entry.save(value),
)

// The table's first column has the classes' names, and isn't a cell of the price list.
pub live cell: Cell? = if @cursor.cell is some(at) and at.column > 0 {
  Cell { grade: @grade, row: at.line, column: at.column - 1 }
} else {
  none
}

pub fn go_to(target: Cell) {
  price_entry.leave()
  @cursor.go_to(cells.Cell { line: target.row, column: target.column + 1 })
}

pub fn choose_grade(grade: Size) {
  price_entry.leave()
  @chosen_grade = grade
}

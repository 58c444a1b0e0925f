// A part of the price list, such as one grade, one of its lengths, or one cell.
import ./mill { Cell }

// A grade, a row or a column that's none stands for all of them.
pub data Area { grade: Size? = none, row: Size? = none, column: Size? = none }

pub fn Area.of(cell: Cell) -> Area {
  claim every other: Cell { result.has(other) == (other == cell) }

  Area { grade: cell.grade, row: cell.row, column: cell.column }
}

pub fn Area.has(self, cell: Cell) -> Bool {
  (@grade is none or @grade == cell.grade)
    and (@row is none or @row == cell.row)
    and (@column is none or @column == cell.column)
}

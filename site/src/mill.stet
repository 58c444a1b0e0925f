// A mill's price list: for each grade, a grid of log lengths against small-end diameters.
import json { Json }
import ./stem { Flaw }
import ./units { Diameter, Price }

pub const max_grades = 6
pub const max_lengths = 12
pub const max_classes = 24

// These three are in centimeters.
pub type LogLength = Int where 50 <= it <= 2_500
pub type Kerf = Int where 0 <= it <= 10, "must be a whole number from 0 to 10"
pub type Trim = Int where 0 <= it <= 50, "must be a whole number from 0 to 50"

// Each class is named by its least diameter, and runs up to the next one. `prices` has a row for
// each class, and a column for each length.
pub data Grade {
  name: Text,
  forbids: List<Flaw>,
  lengths: List<LogLength>,
  classes: List<Diameter>,
  prices: List<List<Price>>,
}
  where 1 <= lengths.size <= max_lengths
    and is_rising(lengths)
    and 1 <= classes.size <= max_classes
    and is_rising(classes)
    and prices.size == classes.size
    and prices.all(row => row.size == lengths.size)

pub Grade is Json

fn is_rising<T: Ordered>(values: [T]) -> Bool {
  every i in 0..values.size {
    every lower in 0..i { values[lower] < values[i] }
  }
}

// `kerf` is the wood that one saw cut takes. `trim` is the unpaid extra length that the mill wants
// on every log.
pub data Mill { name: Text, kerf: Kerf, trim: Trim, grades: List<Grade> }
  where 1 <= grades.size <= max_grades

pub Mill is Json

// One square of one grade's grid.
pub data Cell { grade: Size, row: Size, column: Size }

pub fn Mill.has(self, cell: Cell) -> Bool {
  cell.grade < @grades.size
    and cell.row < @grades[cell.grade].classes.size
    and cell.column < @grades[cell.grade].lengths.size
}

pub fn Mill.price(self, cell: Cell) -> Price {
  if @has(cell) { @grades[cell.grade].prices[cell.row][cell.column] } else { 0 }
}

pub fn Mill.cells_of(self, grade: Size) -> List<Cell> {
  width = @grades[grade].lengths.size
  count = @grades[grade].classes.size * width
  List.filled_by(count, i => Cell { grade, row: i / width, column: i % width })
}

// A cell that the mill doesn't have is left alone.
pub fn Mill.set_price(edit self, cell: Cell, price: Price) {
  claim has_same_rules(self, old self)
  claim every other: Cell {
    @price(other) == if other == cell and @has(cell) { price } else { (old self).price(other) }
  }

  if @has(cell) { @grades[cell.grade].prices[cell.row][cell.column] = price }
}

// The two mills may differ in their prices, but in nothing else that affects a cut.
pub spec fn has_same_rules(a: Mill, b: Mill) -> Bool {
  a.kerf == b.kerf
    and a.trim == b.trim
    and a.grades.size == b.grades.size
    and every g in 0..a.grades.size {
      a.grades[g].forbids == b.grades[g].forbids
        and a.grades[g].lengths == b.grades[g].lengths
        and a.grades[g].classes == b.grades[g].classes
    }
}

// Returns the row of the class that a small end falls in, or none if it's below them all.
pub fn Grade.row_for(self, small_end: Diameter) -> Size? {
  claim (result is none) == (small_end < @classes[0])
  claim if result is some(row) { @is_in_class(small_end, row) }

  @classes.find_last_where(least => least <= small_end)
}

pub fn Grade.is_in_class(self, small_end: Diameter, row: Size) -> Bool {
  row < @classes.size
    and @classes[row] <= small_end
    and (row + 1 == @classes.size or small_end < @classes[row + 1])
}

// Makes a grade with no prices. The lengths and classes may come in any order, and may repeat.
// Returns none if there are none of either, or too many.
pub fn Grade.blank(
  name: Str,
  forbids: [Flaw],
  lengths: [LogLength],
  classes: [Diameter],
) -> Grade? {
  columns = rising(lengths)
  rows = rising(classes)
  if not (1 <= columns.size <= max_lengths and 1 <= rows.size <= max_classes) { return none }

  no_prices: List<Price> = List.filled(columns.size, 0)
  Grade {
    name,
    forbids,
    lengths: columns,
    classes: rows,
    prices: List.filled(rows.size, no_prices),
  }
}

fn rising<T: Ordered + Copy + Owned>(values: [T]) -> List<T> {
  var distinct = List<T>()
  for value in values.sorted() {
    if distinct.is_empty() or distinct[distinct.size - 1] < value { distinct.push(value) }
  }

  distinct
}

// Takes the prices of an earlier layout of this grade. A length or a class keeps its prices if it
// has stayed or has been corrected. A new length is blank, and a new class starts with the prices
// of the one that it was split from.
pub fn Grade.priced_like(self, earlier: Grade) -> Grade {
  prices = List.filled_by(@classes.size, row => {
    from_row = former_place(@classes, row, earlier.classes)
    List.filled_by(@lengths.size, column => {
      old_row = from_row else earlier.row_for(@classes[row]) else return Price(0)
      old_column = former_place(@lengths, column, earlier.lengths) else return Price(0)
      earlier.prices[old_row][old_column]
    })
  })

  Grade { ..self, prices }
}

// A value that has taken the very place of one that's gone counts as a correction of it.
fn former_place<T: Equal>(now: [T], at: Size, before: [T]) -> Size? {
  if before.find(now[at]) is some(place) { return place }
  if now.size == before.size and not now.has(before[at]) { at } else { none }
}

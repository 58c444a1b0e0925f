// A mill's price list: for each grade, a grid of log lengths against small-end diameters.
import json { Json }
import ./stem { Flaw }
import ./units { Diameter, Handling, Price }

pub const max_grades = 6
pub const max_lengths = 12
pub const max_classes = 24

// These three are in centimeters.
pub type LogLength = Int where 50 <= it <= 2_500
pub type Kerf = Int where 0 <= it <= 10, "must be a whole number from 0 to 10"
pub type Trim = Int where 0 <= it <= 50, "must be a whole number from 0 to 50"

// Each class is named by its least diameter, and runs up to the next one. `prices` has a row for
// each class, and a column for each length.
pub data Grade {
  name: Text,
  forbids: List<Flaw>,
  lengths: List<LogLength>,
  classes: List<Diameter>,
  prices: List<List<Price>>,
}
  where 1 <= lengths.size <= max_lengths
    and is_rising(lengths)
    and 1 <= classes.size <= max_classes
    and is_rising(classes)
    and prices.size == classes.size
    and prices.all(row => row.size == lengths.size)

pub Grade is Json

fn is_rising<T: Ordered>(values: [T]) -> Bool {
  every i in 0..values.size {
    every lower in 0..i { values[lower] < values[i] }
  }
}

// `kerf` is the wood that one saw cut takes. `trim` is the unpaid extra length that the mill wants
// on every log. `handling` is the contractor's own cost, and comes off what each log is paid.
pub data Mill { name: Text, kerf: Kerf, trim: Trim, handling: Handling = 0, grades: List<Grade> }
  where 1 <= grades.size <= max_grades

pub Mill is Json

// One square of one grade's grid.
pub data Cell { grade: Size, row: Size, column: Size }

pub fn Mill.has(self, cell: Cell) -> Bool {
  cell.grade < @grades.size
    and cell.row < @grades[cell.grade].classes.size
    and cell.column < @grades[cell.grade].lengths.size
}

pub fn Mill.price(self, cell: Cell) -> Price {
  if @has(cell) { @grades[cell.grade].prices[cell.row][cell.column] } else { 0 }
}

pub fn Mill.cells_of(self, grade: Size) -> List<Cell> {
  width = @grades[grade].lengths.size
  count = @grades[grade].classes.size * width
  List.filled_by(count, i => Cell { grade, row: i / width, column: i % width })
}

// Where one of `earlier`'s grades is an edit later, or none if it has gone. An edit that adds or
// removes a grade leaves the others as they were, and any other edit leaves them in their places.
pub fn Mill.place_of(self, earlier: Mill, grade: Size) -> Size? {
  if @grades.size == earlier.grades.size { grade } else { @grades.find(earlier.grades[grade]) }
}

// Whether one of `earlier`'s grades is still in its place, with each cell where it was. A tab may
// hear of several edits at once, so a grade that changed while another was added has stayed too.
pub fn Mill.keeps_grid(self, earlier: Mill, grade: Size) -> Bool {
  now = @grades.get(grade) else return false
  before = earlier.grades[grade]
  is_in_place = if @place_of(earlier, grade) is some(place) {
    place == grade
  } else {
    @grades.size > earlier.grades.size
  }

  is_in_place and now.lengths == before.lengths and now.classes == before.classes
}

// A cell that the mill doesn't have is left alone.
pub fn Mill.set_price(edit self, cell: Cell, price: Price) {
  claim has_same_rules(self, old self)
  claim every other: Cell {
    @price(other) == if other == cell and @has(cell) { price } else { (old self).price(other) }
  }

  if @has(cell) { @grades[cell.grade].prices[cell.row][cell.column] = price }
}

// The two mills may differ in their prices, but in nothing else that affects a cut.
pub spec fn has_same_rules(a: Mill, b: Mill) -> Bool {
  a.kerf == b.kerf
    and a.trim == b.trim
    and a.handling == b.handling
    and a.grades.size == b.grades.size
    and every g in 0..a.grades.size {
      a.grades[g].forbids == b.grades[g].forbids
        and a.grades[g].lengths == b.grades[g].lengths
        and a.grades[g].classes == b.grades[g].classes
    }
}

// Returns the row of the class that a small end falls in, or none if it's below them all.
pub fn Grade.row_for(self, small_end: Diameter) -> Size? {
  claim (result is none) == (small_end < @classes[0])
  claim if result is some(row) { @is_in_class(small_end, row) }

  @classes.find_last_where(least => least <= small_end)
}

pub fn Grade.is_in_class(self, small_end: Diameter, row: Size) -> Bool {
  row < @classes.size
    and @classes[row] <= small_end
    and (row + 1 == @classes.size or small_end < @classes[row + 1])
}

// Makes a grade with no prices. The lengths and classes may come in any order, and may repeat.
// Returns none if there are none of either, or too many.
pub fn Grade.blank(
  name: Str,
  forbids: [Flaw],
  lengths: [LogLength],
  classes: [Diameter],
) -> Grade? {
  claim if result is some(grade) { grade.name == name and grade.forbids == forbids }

  columns = rising(lengths)
  rows = rising(classes)
  if not (1 <= columns.size <= max_lengths and 1 <= rows.size <= max_classes) { return none }

  no_prices: List<Price> = List.filled(columns.size, 0)
  Grade {
    name,
    forbids,
    lengths: columns,
    classes: rows,
    prices: List.filled(rows.size, no_prices),
  }
}

fn rising<T: Ordered + Copy + Owned>(values: [T]) -> List<T> {
  var distinct = List<T>()
  for value in values.sorted() {
    if distinct.is_empty() or distinct[distinct.size - 1] < value { distinct.push(value) }
  }

  distinct
}

// Takes the prices of an earlier layout of this grade. A length or a class keeps its prices if it
// has stayed or has been corrected. A new length is blank, and a new class starts with the prices
// of the one that it was split from.
pub fn Grade.priced_like(self, earlier: Grade) -> Grade {
  claim (result.name, result.forbids) == (@name, @forbids)
  claim (result.lengths, result.classes) == (@lengths, @classes)
  claim every row in 0..@classes.size {
    every column in 0..@lengths.size {
      @is_carried_over(row, column, earlier, result.prices[row][column])
    }
  }

  claim never panics

  prices = List.filled_by(
    @classes.size,
    row => List.filled_by(@lengths.size, column => @carried_price(row, column, earlier)),
  )
  Grade { ..self, prices }
}

fn Grade.carried_price(self, row: Size, column: Size, earlier: Grade) -> Price {
  require row < @classes.size and column < @lengths.size
  claim @is_carried_over(row, column, earlier, result)

  old_row =
    former_place(@classes, row, earlier.classes) else earlier.row_for(@classes[row]) else return 0
  old_column = former_place(@lengths, column, earlier.lengths) else return 0
  prove @row_comes_from(row, earlier, old_row)
    and carries_on(@lengths, column, earlier.lengths, old_column)
  earlier.prices[old_row][old_column]
}

// A cell has the price of the one that it comes from. If it comes from none it's blank, so the mill
// is never made to buy a log at a price that was given for some other log.
pub spec fn Grade.is_carried_over(
  self,
  row: Size,
  column: Size,
  earlier: Grade,
  price: Price,
) -> Bool {
  opaque

  require row < @classes.size and column < @lengths.size

  (every old_row in 0..earlier.classes.size {
    every old_column in 0..earlier.lengths.size {
      if @row_comes_from(row, earlier, old_row)
          and carries_on(@lengths, column, earlier.lengths, old_column) {
        price == earlier.prices[old_row][old_column]
      }
    }
  })
    and (price == 0
      or ((any old_row in 0..earlier.classes.size { @row_comes_from(row, earlier, old_row) })
        and any old_column in 0..earlier.lengths.size {
          carries_on(@lengths, column, earlier.lengths, old_column)
        }))
}

// The row carries on from the old one, or else it's new, and was split from it.
pub spec fn Grade.row_comes_from(self, row: Size, earlier: Grade, old_row: Size) -> Bool {
  require row < @classes.size and old_row < earlier.classes.size

  if any place in 0..earlier.classes.size { carries_on(@classes, row, earlier.classes, place) } {
    carries_on(@classes, row, earlier.classes, old_row)
  } else {
    earlier.is_in_class(@classes[row], old_row)
  }
}

// `now[at]` is `before[place]`, or a correction of it. The form only gives the two lists, so a
// correction is told by its place: as many values came as went between the same two neighbors.
pub spec fn carries_on<T: Ordered>(now: [T], at: Size, before: [T], place: Size) -> Bool {
  require at < now.size and place < before.size

  now[at] == before[place] or any start in 0..=at {
    any end in at + 1..=now.size { is_swapped(now, start, end, before, place - at) }
  }
}

// `now[start..end]` are all new. `shift` places along in `before`, as many are all gone, and the
// two stretches have the same neighbor, or none, on each side.
pub spec fn is_swapped<T: Ordered>(
  now: [T],
  start: Int,
  end: Int,
  before: [T],
  shift: Int,
) -> Bool {
  0 <= start < end <= now.size
    and 0 <= start + shift
    and end + shift <= before.size
    and (every i in start..end { not before.has(now[i]) and not now.has(before[i + shift]) })
    and now.get(start - 1) == before.get(start - 1 + shift)
    and now.get(end) == before.get(end + shift)
}

fn former_place<T: Ordered>(now: [T], at: Size, before: [T]) -> Size? {
  require at < now.size
  proved require is_rising(now) and is_rising(before)
  claim if result is some(place) { place < before.size }
  claim every place in 0..before.size { (result == place) == carries_on(now, at, before, place) }

  if before.find(now[at]) is some(place) { return place }

  // Find the stretch of new values around this one, and what used to be between its neighbors.
  var start = at, end = at + 1
  while start > 0 and not before.has(now[start - 1]) {
    invariant start <= at and every i in start..=at { not before.has(now[i]) }

    start -= 1
  }

  while end < now.size and not before.has(now[end]) {
    invariant at < end <= now.size and every i in start..end { not before.has(now[i]) }

    end += 1
  }

  old_start = if start == 0 { 0 } else { (try before.find(now[start - 1])) + 1 }
  old_end = if end == now.size { before.size } else { try before.find(now[end]) }

  if old_end - old_start != end - start { return none }

  prove every i in old_start..old_end { not now.has(before[i]) }
  prove is_swapped(now, start, end, before, old_start - start)
  old_start + at - start
}

// A grade's prices in the form that extra/data_table edits, which is a record for each row.
import fields
import extra/data_table
import extra/data_table { Column }
import ./entries { PriceEntry, price_from_field, price_to_field }
import ./mill { Grade, max_lengths }
import ./units { Price }
import ./words

// The table can only edit a named field, so each length that a grade may have gets a letter.
pub data PriceRow {
  row: Size,
  class: Text,
  a: PriceEntry?,
  b: PriceEntry?,
  c: PriceEntry?,
  d: PriceEntry?,
  e: PriceEntry?,
  f: PriceEntry?,
  g: PriceEntry?,
  h: PriceEntry?,
  i: PriceEntry?,
  j: PriceEntry?,
  k: PriceEntry?,
  l: PriceEntry?,
}

pub PriceRow is fields.Fields

const letters: [Str; max_lengths] = ["a", "b", "c", "d", "e", "f", "g", "h", "i", "j", "k", "l"]

pub fn price_rows(grade: Grade) -> List<PriceRow> {
  List.filled_by(grade.classes.size, row => {
    padded = grade.prices[row].map(price_to_field) + List.filled(max_lengths, none)
    [a, b, c, d, e, f, g, h, i, j, k, l, ..] = padded else panic("it's padded to twelve")
    PriceRow { row, class: words.class_name(grade, row), a, b, c, d, e, f, g, h, i, j, k, l }
  })
}

pub fn PriceRow.price(self, column: Size) -> Price {
  price_from_field([@a, @b, @c, @d, @e, @f, @g, @h, @i, @j, @k, @l][column])
}

// Returns the length that a field is for, or none for the row's heading.
pub fn column_of(field: Str) -> Size? { letters.find(field) }

// Whether a block may be pasted on the class names, which swallow its first column. A row with no
// name in it would have each of its prices moved one length to the left.
pub fn fits_on_names(block: [List<Text>], grade: Grade) -> Bool {
  block.all(row => row.size <= 1)
    or block.all(row => row.size == 1 + grade.lengths.size or row == [""])
}

pub fn columns(grade: Grade, has_data: Bool = true) -> List<Column> {
  var all: List<Column> = [data_table.column("class", "Small end", sortable: false, width: 84)]
  for i, length in grade.lengths {
    all.push(
      data_table.column(
        letters[i],
        "{words.meters(length)} m",
        sortable: false,
        width: 56,
        numeric: has_data,
        has_data: has_data,
      )
    )
  }

  all
}

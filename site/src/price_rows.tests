import ./fixtures { small_mill }

test "each of twelve lengths keeps its own price on the way to the table and back" {
  grade = Grade {
    name: "Wide",
    forbids: [],
    lengths: List.filled_by(12, i => 300 + i * 30),
    classes: [200],
    prices: [List.filled_by(12, i => i * 7_05)],
  }

  row = price_rows(grade)[0]
  for column, heading in columns(grade)[1..] {
    shown = fields.values(row).first_where(it => it.name == heading.field)?.text else ""
    expect shown == (price_to_field(grade.prices[0][column])?.text() else "")
    expect column_of(heading.field) == column and row.price(column) == column * 7_05
  }
}

test "an empty line may be pasted on the names, but not a row that's only partly there" {
  grade = small_mill().grades[0]
  whole: List<Text> = ["20+", "41", ""]
  expect fits_on_names([whole, [""], whole], grade) and fits_on_names([["41"], ["42"]], grade)
  expect not fits_on_names([whole, ["41"]], grade) and not fits_on_names([["", ""], whole], grade)
}

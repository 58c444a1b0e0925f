test "each of twelve lengths keeps its own price on the way to the table and back" {
  grade = Grade {
    name: "Wide",
    forbids: [],
    lengths: List.filled_by(12, i => 300 + i * 30),
    classes: [200],
    prices: [List.filled_by(12, i => i * 7_05)],
  }

  row = price_rows(grade)[0]
  for column, heading in columns(grade)[1..] {
    shown = fields.values(row).first_where(it => it.name == heading.field)?.text else ""
    expect shown == (dollars_of(grade.prices[0][column])?.text() else "")
    expect column_of(heading.field) == column and row.price(column) == column * 7_05
  }
}

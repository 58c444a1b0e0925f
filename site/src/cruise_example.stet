// What a cruise sheet looks like, to go beside the field that it's pasted in.
import fields
import extra/data_table

data SheetLine {
  stem: Text = "",
  trees: Text = "",
  at: Text,
  diameter: Text = "",
  defect: Text = "",
  to: Text = "",
}

SheetLine is fields.Fields

const lines: List<SheetLine> = [
  SheetLine { stem: "Big", trees: "40", at: "0", diameter: "42", defect: "rot", to: "1.2" },
  SheetLine { at: "8", defect: "crook", to: "9" },
  SheetLine { at: "18", diameter: "12" },
  SheetLine { stem: "Small", trees: "250", at: "0", diameter: "30" },
  SheetLine { at: "14.5", diameter: "9.5" },
]

pub view CruiseExample() {
  live columns = [
    data_table.column("stem", "Stem", sortable: false),
    data_table.column("trees", "Trees", sortable: false, numeric: true),
    data_table.column("at", "At (m)", sortable: false, numeric: true),
    data_table.column("diameter", "Diameter (cm)", sortable: false, numeric: true),
    data_table.column("defect", "Defect", sortable: false),
    data_table.column("to", "To (m)", sortable: false, numeric: true),
  ]
  live table = data_table.table(lines, line => "{line.stem} {line.at}", @columns, is_paged: false)

  <data_table.Table table={@table} label="Example of a cruise sheet" cards={false} class="listing"/>
}

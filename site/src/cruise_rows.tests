// A bar stands for a tab.
fn read_bars(text: Str) -> Sheet { read_rows(text.replace("|", "\t")) }

fn faults_of(row: Str) -> List<Text> { read_bars(row).faults.map(fault => fault.reason) }

test "a row gives a diameter, a defect or both, and may leave out its last cells" {
  sheet = read_bars("A|120|0|42|Rot|1.2\nA||18|9.5\nA||8||CROOK|9")
  expect sheet.faults == [] and sheet.rows.map(row => row.trees) == [120, none, none]
  expect sheet.rows.map(row => row.reading)
    == [Reading { at: 0, diameter: 420 }, Reading { at: 1800, diameter: 95 }, none]
  expect sheet.rows.map(row => row.defect)
    == [Defect { flaw: :rot, from: 0, to: 120 }, none, Defect { flaw: :crook, from: 800, to: 900 }]
}

test "spaces, empty lines and the heading are skipped, but every line is counted" {
  sheet = read_bars(
    "\n sTEM | TREES |At (m)\r\n \u{a0}Big A |\u{a0}3 | 0 | 42 ||| |\r\n| | |\n\n ||5|30\n"
  )
  expect sheet.faults == []
  expect sheet.rows.map(row => (row.line, row.name, row.trees))
    == [(3, "Big A", 3), (6, "Big A", none)]
}

test "only the first row can be a heading, and only if it begins Stem, Trees" {
  expect read_bars("Stem|2|0|30").rows.map(row => row.name) == ["Stem"]
  expect read_bars("A||0|30\nStem|Trees|0|30").faults.map(fault => fault.line) == [2]
  expect read_bars("Stem|Trees\nStem|Trees|0|30").faults.map(fault => fault.line) == [2]
}

test "a blank name is that of the row above, even one at fault, and never the heading's" {
  expect read_bars("A||0|30\nB||0|x\n||5|20").rows.map(row => row.name) == ["A", "B", "B"]
  expect read_bars("Stem|Trees\n||0|30\n||5|20").faults
    == [Fault { line: 2, reason: "The first row needs a stem's name." }]
}

test "names and numbers may reach the limits of typed ones" {
  expect faults_of("{"é".repeat(30)}|9999|100|300") == []
  expect faults_of("A|0|0|0.1|rot|100") == []
}

test "each fault of a row is given with its reason" {
  (row, reason) = each(
    ("{"n".repeat(31)}||0|30", "longer than 30"),
    ("A|10000|0|30", "Trees is “10000”."),
    ("A|-1|0|30", "whole number"),
    ("A|2.5|0|30", "whole number"),
    ("A|1,200|0|30", "no comma"),
    ("A||100.01|30", "at most 100 m"),
    ("A||-1|30", "at most 100 m"),
    ("A||1.005|30", "two decimals"),
    ("A||1,5|30", "At is “1,5”."),
    ("A||0|0", "0.1 to 300 cm"),
    ("A||0|300.1", "0.1 to 300 cm"),
    ("A||0|30.25", "one decimal"),
    ("A||0|12x", "Diameter is “12x”."),
    ("A||0||sweep|1", "rot or crook"),
    ("A||0||rot|101", "To is “101”."),
    ("A||2||rot|2", "end after it starts"),
    ("A||2|30|rot|1", "end after it starts"),
    ("A||0|30|rot", "needs a To"),
    ("A||0|30||2", "no defect"),
    ("A|||30", "no At"),
    ("A||||rot|2", "no At"),
    ("A||||rot", "an At and a To"),
    ("A||5", "a diameter or a defect"),
    ("A|120", "a diameter or a defect"),
    ("A||0|30|||note", "sixth column"),
    ("A||0|30||||note", "sixth column"),
  )
  expect faults_of(row).map(text => text.contains(reason)) == [true]
}

test "a row's faults are all told at once" { expect faults_of("A|x|y|z|w|v|u").size == 6 }

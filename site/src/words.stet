// How measures and money are written on the page.
import ./mill { Grade }
import ./stem { Stem }

pub fn money(cents: Int) -> Text {
  sign = if cents < 0 { "−" } else { "" }
  "{sign}${(cents.abs() / 100).with_commas()}.{(cents.abs() % 100).zero_pad(2)}"
}

pub fn money_change(cents: Int) -> Text {
  if cents < 0 { money(cents) } else { "+{money(cents)}" }
}

// A place on the tape, such as 4.90.
pub fn tape(centimeters: Int) -> Text {
  "{(centimeters / 100).with_commas()}.{(centimeters % 100).zero_pad(2)}"
}

// A log's length as a mill names it, such as 4.9 or 3.65.
pub fn meters(centimeters: Int) -> Text {
  if centimeters % 10 == 0 {
    "{centimeters / 100}.{centimeters % 100 / 10}"
  } else {
    tape(centimeters)
  }
}

pub fn centimeters(millimeters: Int) -> Text {
  if millimeters % 10 == 0 { "{millimeters / 10}" } else { "{millimeters / 10}.{millimeters % 10}" }
}

// A class runs up to the next one's least diameter, without including it.
pub fn class_name(grade: Grade, row: Size) -> Text {
  least = centimeters(grade.classes[row])
  if grade.classes.get(row + 1) is some(next) {
    "{least}–{centimeters(next)} cm"
  } else {
    "{least}+ cm"
  }
}

pub fn names(stems: [Stem]) -> Text { stems.map(stem => "“{stem.name}”").join(", ") }

pub fn defect_rule(grade: Grade) -> Text {
  if grade.forbids.is_empty() { return "Any defect" }
  "No {grade.forbids.map(flaw => flaw.name).join(" or ")}"
}

pub fn cubic_meters(liters: Int) -> Text {
  "{(liters / 1000).with_commas()}.{(liters % 1000).zero_pad(3)}"
}

// To the nearest whole percent, except that a little isn't shown as nothing.
pub fn percent(part: Int, whole: Int) -> Text {
  if part == 0 or whole == 0 { return "0%" }
  rounded = (part * 100 + whole / 2) / whole
  if rounded == 0 { "<1%" } else { "{rounded}%" }
}

// To a tenth of a percent, rounded down, so that 100% means all of it.
pub fn share_kept(part: Int, whole: Int) -> Text {
  tenths = part * 1000 / whole
  "{tenths / 10}.{tenths % 10}%"
}

expect share_kept(9_999, 10_000) == "99.9%"
expect [0, 5, 1234_50, -7_05].map(money) == ["$0.00", "$0.05", "$1,234.50", "−$7.05"]
expect [3_20, -3_20].map(money_change) == ["+$3.20", "−$3.20"]
expect [490, 365, 1000, 5].map(meters) == ["4.9", "3.65", "10.0", "0.05"]
expect [240, 245].map(centimeters) == ["24", "24.5"]
expect cubic_meters(1_045) == "1.045" and tape(212_350) == "2,123.50"

expect [(0, 0), (1, 300), (2, 3)].map(((part, whole)) => percent(part, whole))
  == ["0%", "<1%", "67%"]

// The numbers that people type, and how they turn into the whole units that the rules use.
import fields
import unicode
import ./mill { LogLength }
import ./units { Diameter, Handling, Position, Price, Trees }

pub type Meters = Decimal(2)
pub type Centimeters = Decimal(1)
type Amount = Decimal(2)
data Number { amount: Amount }
Number is fields.Fields

// A sum as a mill's spreadsheet writes it, such as "48", "$ 48.00", or "-" for nothing. The grid
// reads a cell by its type, so this serves both typing and pasting.
pub data Quote { amount: Amount }

pub Quote is Shown {
  fn text(self) -> Text { @amount.text() }
}

pub Quote is FromText {
  misfit = "This isn't in the right format."

  fn read(text: Str) -> Quote? {
    entry = unicode.trim(text)
    figure = unicode.trim(entry.strip_prefix("$") else entry)
    if figure == "-" { return Quote { amount: 0 } }

    // Unlike `Amount.read`, this refuses "1.000", which may mean a thousand.
    number = try fields.read<Number>(Map.of([figure], it => ("amount", it)))
    Quote { amount: number.amount }
  }
}

pub type Dollars = Quote where 0 <= it.amount <= 99_999.99, "must be from 0 to 99,999.99"

// Why an entry can't be taken, as a sentence for the person who made it.
pub data Refusal { reason: Text }

// A blank entry and a zero both mean that the mill doesn't buy the log.
pub fn price_of(entry: Dollars?) -> Price { entry?.amount.units else 0 }

pub fn dollars_of(price: Price) -> Dollars? {
  if price == 0 { none } else { Quote { amount: Amount.units(price) } }
}

pub fn position_of(entry: Meters) -> Position {
  Position.of(entry.units) else fail Refusal { reason: "A stem runs from 0 to at most 100 m." }
}

pub fn diameter_of(entry: Centimeters) -> Diameter {
  Diameter.of(entry.units) else fail Refusal { reason: "A diameter has to be from 0.1 to 300 cm." }
}

// These read a number just as a field of that type would.
data Typed {
  trees: Trees? = none,
  meters: Meters? = none,
  centimeters: Centimeters? = none,
  dollars: Dollars? = none,
}

Typed is fields.Fields

fn typed_as(field: Str, text: Str) -> Typed? {
  fields.read<Typed>(Map.of([text], it => (field, it)))
}

pub fn trees_in(text: Str) -> Trees {
  typed_as("trees", text)?.trees
    else fail Refusal { reason: "Trees have to be a whole number from 0 to 9999, with no comma." }
}

// A cost is typed as a price is, so a blank or a dash is nothing.
pub fn handling_in(text: Str) -> Handling {
  if typed_as("dollars", text) is some(typed)
      and Handling.of(price_of(typed.dollars)) is some(cost) {
    return cost
  }

  fail Refusal { reason: "Handling has to be from $0.00 to $99.99, with up to two decimals." }
}

pub fn position_in(text: Str) -> Position {
  position_of(typed_as("meters", text)?.meters else fail Refusal {
    reason: "A place has to be a number of meters, with up to two decimals, such as 14.25.",
  })
}

pub fn diameter_in(text: Str) -> Diameter {
  diameter_of(typed_as("centimeters", text)?.centimeters else fail Refusal {
    reason: "A diameter has to be a number of centimeters, with up to one decimal, such as 33.5.",
  })
}

// A length in meters, such as "4.9", as a mill's list would have it.
pub fn read_log_length(text: Str) -> LogLength? {
  LogLength.of((try Meters.read(text.trim())).units)
}

// A diameter in centimeters, such as "24" or "24.5".
pub fn read_diameter(text: Str) -> Diameter? {
  Diameter.of((try Centimeters.read(text.trim())).units)
}

expect read_log_length(" 4.9") == 490 and read_log_length("25") == 2500
expect ["0.49", "25.01", "4.905", "-4", "", "x"].all(text => read_log_length(text) is none)
expect read_diameter("24.5") == 245 and read_diameter("0") is none and read_diameter("301") is none
expect position_of(100) == 10_000 and diameter_of(0.1) == 1
expect position_of(-0.01) fails Refusal { .. }
expect diameter_of(300.1) fails Refusal { .. }
expect trees_in("0") == 0 and trees_in(" 9999 ") == 9999
expect trees_in("1,200") fails Refusal { .. }

// The numbers that people type, and how they turn into the whole units that the rules use.
//
// Each function is named for what it takes. A `_from_field` takes what a field has already read. A
// `_from_text` reads the text as a field would, so it refuses a diameter of "22.50", which has a
// decimal too many. Only an `_allowing_extra_zeros` takes that.
import fields
import unicode
import ./mill { LogLength }
import ./refusal { Refusal }
import ./units { Diameter, Handling, Position, Price, Trees }

pub type Meters = Decimal(2)
pub type Centimeters = Decimal(1)
type Dollars = Decimal(2)

// `fields` only reads records, so a lone value has to go in one.
data Field<T: fields.Fields> { value: T? }
Field<T> is fields.Fields

// Returns none if the text is refused, and a Field with no value if it's blank.
fn read_field<T: fields.Fields + Owned>(text: Str) -> Field<T>? {
  fields.read<Field<T>>(Map.of([text], it => ("value", it)))
}

// Dollars as a mill's spreadsheet writes them, such as "48", "$ 48.00", or "-" for nothing. The
// grid reads a cell by its type, so this serves both typing and pasting.
pub data DollarEntry { dollars: Dollars }

pub DollarEntry is Shown {
  fn text(self) -> Text { @dollars.text() }
}

pub DollarEntry is FromText {
  misfit = "This isn't in the right format."

  fn read(text: Str) -> DollarEntry? {
    entry = unicode.trim(text)
    figure = unicode.trim(entry.strip_prefix("$") else entry)
    if figure == "-" { return DollarEntry { dollars: 0 } }

    // Unlike `Dollars.read`, this refuses "1.000", which may mean a thousand.
    DollarEntry { dollars: try read_field<Dollars>(figure)?.value }
  }
}

// The range is kept out of `read`, so that a price that's too high gets a message of its own.
pub type PriceEntry = DollarEntry where 0 <= it.dollars <= 99_999.99, "must be from 0 to 99,999.99"

// A blank entry and a zero both mean that the mill doesn't buy the log.
pub fn price_from_field(entry: PriceEntry?) -> Price { entry?.dollars.units else 0 }

pub fn price_to_field(price: Price) -> PriceEntry? {
  if price == 0 { none } else { DollarEntry { dollars: Dollars.units(price) } }
}

pub fn position_from_field(entry: Meters) -> Position {
  Position.of(entry.units) else fail Refusal { reason: "A stem runs from 0 to at most 100 m." }
}

pub fn diameter_from_field(entry: Centimeters) -> Diameter {
  Diameter.of(entry.units) else fail Refusal { reason: "A diameter has to be from 0.1 to 300 cm." }
}

pub fn trees_from_text(text: Str) -> Trees {
  read_field<Trees>(text)?.value
    else fail Refusal { reason: "Trees have to be a whole number from 0 to 9999, with no comma." }
}

// A cost is typed as a price is, so a blank or a dash is nothing.
pub fn handling_from_text(text: Str) -> Handling {
  if read_field<PriceEntry>(text) is some(field)
      and Handling.of(price_from_field(field.value)) is some(cost) {
    return cost
  }

  fail Refusal { reason: "Handling has to be from $0.00 to $99.99, with up to two decimals." }
}

pub fn position_from_text(text: Str) -> Position {
  position_from_field(read_field<Meters>(text)?.value else fail Refusal {
    reason: "A place has to be a number of meters, with up to two decimals, such as 14.25.",
  })
}

pub fn diameter_from_text(text: Str) -> Diameter {
  diameter_from_field(read_field<Centimeters>(text)?.value else fail Refusal {
    reason: "A diameter has to be a number of centimeters, with up to one decimal, such as 33.5.",
  })
}

// A length in meters as a mill's list would have it, such as "4.9" or "2.500".
pub fn length_allowing_extra_zeros(text: Str) -> LogLength? {
  LogLength.of((try Meters.read(text.trim())).units)
}

// A class's least diameter in centimeters, such as "24" or "22.50".
pub fn diameter_allowing_extra_zeros(text: Str) -> Diameter? {
  Diameter.of((try Centimeters.read(text.trim())).units)
}

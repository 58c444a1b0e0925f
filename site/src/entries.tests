import fields

type Usd = Decimal(2) where 0 <= it <= 99_999.99

// A grid's cell that takes a price, and one that only takes a plain number.
data PriceCell { entry: PriceEntry? }
data NumberCell { entry: Usd? }
PriceCell is fields.Fields
NumberCell is fields.Fields

fn as_price(text: Str) -> Int? {
  price_from_field((try fields.read<PriceCell>(typed(text))).entry)
}

fn as_number(text: Str) -> Int? {
  (try fields.read<NumberCell>(typed(text))).entry?.units else 0
}

fn typed(text: Str) -> Map<Text, Text> {
  var cells = Map<Text, Text>()
  cells["entry"] = text
  cells
}

// Every way to write one to four of these in a row.
fn entries() -> List<Text> {
  pieces: List<Text> = ["", "$", "-", " ", "\u{a0}", "0", "48", "99999", ".", ",", "+", "e"]
  pairs = pieces.flat_map(a => pieces.map(b => a + b))
  pairs.flat_map(a => pairs.map(b => a + b))
}

test "a price is a plain number or a lone dash, after at most one dollar sign, and nothing else is" {
  set_time_limit(120s)
  for text in entries() {
    marks = text.replace(" ", "").replace("\u{a0}", "")
    expected = if marks is "-" | "$-" {
      some(0)
    } else if marks.starts_with("$") and marks != "$" {
      as_number(text.cut('$').1 else "")
    } else {
      as_number(text)
    }

    expect (text, as_price(text)) == (text, expected)
  }
}

test "a third decimal place is refused even if it's zero, since the point may mark thousands" {
  expect as_price("1.000") is none and as_price("$1.250") is none
}

test "every price reads back as it's shown" (price: Price) {
  expect as_price(price_to_field(price)?.text() else "") == price
}

test "a handling cost is taken just when it's a price of under $100" {
  set_time_limit(120s)
  for text in entries() + ["99.99", "$ 99.99", "100", "0.505", "0.500", "1,5", "-0.01", "abc"] {
    if as_price(text) is some(price) and price < 100_00 {
      expect (text, handling_from_text(text)) == (text, price)
    } else {
      expect handling_from_text(text) fails Refusal { .. }
    }
  }
}

test "a grade's lengths and classes are read within their limits" {
  expect [" 4.9", "25"].map(length_allowing_extra_zeros) == [490, 2500]
  for text in ["0.49", "25.01", "4.905", "-4", "", "x"] {
    expect length_allowing_extra_zeros(text) is none
  }

  expect ["24.5", "0", "301"].map(diameter_allowing_extra_zeros) == [245, none, none]
}

test "only a grade's diameters may end in an extra zero" {
  expect diameter_allowing_extra_zeros("22.50") == 225
  expect diameter_from_text("22.50") fails Refusal { .. }
}

test "a stem's places, diameters and trees are read within their limits" {
  expect position_from_field(100) == 10_000 and diameter_from_field(0.1) == 1
  expect position_from_field(-0.01) fails Refusal { .. }
  expect diameter_from_field(300.1) fails Refusal { .. }
  expect trees_from_text("0") == 0 and trees_from_text(" 9999 ") == 9999
  expect trees_from_text("1,200") fails Refusal { .. }
}

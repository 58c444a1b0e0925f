// The numbers that people type, and how they turn into the whole units that the rules use.
import ./units { Price }

pub type Dollars = Decimal(2) where 0 <= it <= 99_999.99, "must be from 0 to 99,999.99"

// A blank entry and a zero both mean that the mill doesn't buy the log.
pub fn price_of(entry: Dollars?) -> Price { entry?.units else 0 }

pub fn dollars_of(price: Price) -> Dollars? {
  if price == 0 { none } else { Dollars.units(price) }
}

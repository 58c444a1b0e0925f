// How far a price has to rise before it earns more to cut a log that's being passed over.
import ./area { Area }
import ./cutting { best_cuts, is_best }
import ./logs { Log, is_cutting, is_sound, payment, total_value, worth }
import ./mill { Cell, Grade, Mill, has_same_rules }
import ./promises { raising_prices_never_lowers_the_value }
import ./stem { Profile }
import ./units { Price, max_length, max_price }

part proofs/rise

// The `target` of a rise is one length or one cell. Raising a length skips its blank cells, but a
// blank cell can be raised alone.
pub fn is_raised(mill: Mill, target: Area, cell: Cell) -> Bool {
  mill.has(cell) and target.has(cell) and (target.row is not none or mill.price(cell) > 0)
}

pub fn raised(mill: Mill, target: Area, rise: Price) -> Mill {
  claim has_same_rules(result, mill)
  claim every cell: Cell { result.price(cell) == raised_price(mill, target, rise, cell) }

  // The price list only changes where it was asked to, and no price goes down.
  claim every cell: Cell {
    if (target.grade else cell.grade) != cell.grade
        or (target.column else cell.column) != cell.column
        or (target.row else cell.row) != cell.row {
      result.price(cell) == mill.price(cell)
    }
  }

  claim every cell: Cell {
    mill.price(cell) <= result.price(cell) <= mill.price(cell) + rise
  }

  // Raising a length doesn't have the mill buy a size that it didn't.
  claim every cell: Cell {
    if target.row is none and mill.price(cell) == 0 { result.price(cell) == 0 }
  }

  with_prices(mill, cell => raised_price(mill, target, rise, cell))
}

fn raised_price(mill: Mill, target: Area, rise: Price, cell: Cell) -> Price {
  price = mill.price(cell)
  if is_raised(mill, target, cell) { min(price + rise, max_price) } else { price }
}

// Whether the rise makes the stem worth more than it is now.
pub spec fn earns_more(mill: Mill, profile: Profile, target: Area, rise: Price) -> Bool {
  higher = raised(mill, target, rise)
  worth(higher, profile, best_cuts(higher, profile))
    > worth(mill, profile, best_cuts(mill, profile))
}

// Returns the least rise that earns more, to the cent, or none if no rise would.
pub fn least_rise(mill: Mill, profile: Profile, target: Area) -> Price? {
  claim (result is none) == not earns_more(mill, profile, target, max_price)
  claim if result is some(rise) {
    rise > 0
      and earns_more(mill, profile, target, rise)
      and not earns_more(mill, profile, target, rise - 1)
  }

  claim never panics
  claim terminates

  present = total_value(mill, profile, best_cuts(mill, profile))
  var better = try better_cuts(raised(mill, target, max_price), profile, present)
  var too_little: Price = 0, enough: Price = max_price
  proof the_same_prices_earn_no_more(mill, profile, target)
  while enough - too_little > 1 {
    // The answer is always above `too_little`, and no higher than `enough`.
    invariant earns_more(mill, profile, target, enough)
      and not earns_more(mill, profile, target, too_little)

    // Recutting is the slow part. Halving would take 24 recuts, and this guess takes about four.
    guess = break_even(mill, profile, target, better, present)
    trial = guess.clamp(too_little + 1, enough - 1)
    if better_cuts(raised(mill, target, trial), profile, present) is some(logs) {
      (enough, better) = (trial, logs)
    } else {
      too_little = trial
    }
  }

  enough
}

// Whether the stem would be worth no more whatever the target paid, even in its blank cells.
pub fn is_beyond_price(mill: Mill, profile: Profile, target: Area) -> Bool {
  claim result == every other: Mill {
    if is_repriced(other, mill, target) {
      worth(other, profile, best_cuts(other, profile))
        <= worth(mill, profile, best_cuts(mill, profile))
    }
  }

  claim never panics
  claim terminates

  dearest = at_top_price(mill, target)
  prove every other: Mill {
    if is_repriced(other, mill, target) {
      worth(other, profile, best_cuts(other, profile))
        <= worth(dearest, profile, best_cuts(dearest, profile))
    }
  } by {
    raising_prices_never_lowers_the_value(dearest, other, profile)
  }

  better_cuts(dearest, profile, total_value(mill, profile, best_cuts(mill, profile))) is none
}

fn at_top_price(mill: Mill, target: Area) -> Mill {
  claim has_same_rules(result, mill)
  claim every cell: Cell {
    result.price(cell)
      == if mill.has(cell) and target.has(cell) { max_price } else { mill.price(cell) }
  }

  with_prices(mill, cell => if target.has(cell) { max_price } else { mill.price(cell) })
}

fn with_prices(mill: Mill, price_of: fn(Cell) -> Price) -> Mill {
  claim has_same_rules(result, mill)
  claim every cell: Cell {
    result.price(cell) == if mill.has(cell) { price_of(cell) } else { 0 }
  }

  grades = List.filled_by(mill.grades.size, grade => {
    rules = mill.grades[grade]
    prices = List.filled_by(
      rules.classes.size,
      row => List.filled_by(rules.lengths.size, column => price_of(Cell { grade, row, column })),
    )
    Grade { ..rules, prices }
  })

  Mill { ..mill, grades }
}

// The two mills differ only in the prices of the target's cells.
pub spec fn is_repriced(other: Mill, mill: Mill, target: Area) -> Bool {
  has_same_rules(other, mill) and every cell: Cell {
    other.price(cell) == mill.price(cell)
      or (cell.grade, cell.column, cell.row)
        == (target.grade else cell.grade, target.column else cell.column, target.row else cell.row)
  }
}

fn better_cuts(mill: Mill, profile: Profile, value: Int) -> List<Log>? {
  claim (result is none) == (worth(mill, profile, best_cuts(mill, profile)) <= value)
  claim if result is some(logs) { logs.size <= max_length }

  logs = best_cuts(mill, profile)
  if total_value(mill, profile, logs) > value { logs } else { none }
}

// The least rise at which these same logs would earn more than `value`.
fn break_even(mill: Mill, profile: Profile, target: Area, logs: [Log], value: Int) -> Price {
  require logs.size <= max_length

  var low: Price = 0, high: Price = max_price
  while low < high {
    middle = (low + high) / 2
    paid = logs.sum(
      log => Int(payment(log.liters(mill, profile), raised_price(mill, target, middle, log.cell)))
    )
    if paid - logs.size * mill.handling > value { high = middle } else { low = middle + 1 }
  }

  low
}

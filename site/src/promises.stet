// What must never happen to someone who cuts as the page says, stated from their side.
import ./card { paying_lines_cut_paying_logs }
import ./card_writer { write_card }
import ./cutting { best_cuts }
import ./job { max_stems }
import ./logs { Log, is_cutting, payment, worth }
import ./mill { Cell, Mill, has_same_rules }
import ./stem { Profile }
import ./tickets { CutStem }
import ./units { Handling, Position }

// No centimeter of a log is in a defect that its grade forbids.
pub proof fn no_log_has_a_forbidden_defect(mill: Mill, profile: Profile, at: Int) {
  claim every log in best_cuts(mill, profile) {
    every defect in profile.stem.defects {
      if log.start <= at < log.end and defect.from <= at < defect.to {
        not mill.grades[log.cell.grade].forbids.has(defect.flaw)
      }
    }
  }
}

// Wherever a log is measured, it's at least as thick as the class that it's paid for.
pub proof fn no_log_is_below_its_class(mill: Mill, profile: Profile, at: Position) {
  claim every log in best_cuts(mill, profile) {
    if log.start <= at <= log.end {
      profile.stem.diameter_at(at) >= mill.grades[log.cell.grade].classes[log.cell.row]
    }
  }
}

// A log is paid at the price of the highest class that its small end counts as reaching, and that
// cell isn't blank. So a blank last row does cap a grade's size.
pub proof fn no_log_is_sold_past_a_blank(mill: Mill, profile: Profile) {
  claim every log in best_cuts(mill, profile) {
    mill.grades[log.cell.grade].prices[log.cell.row][log.cell.column] > 0
      and every row, least in mill.grades[log.cell.grade].classes {
        (least <= profile.diameters[log.end]) == (row <= log.cell.row)
      }
  }
}

// Nobody is told to cut a log that costs more to handle than the mill pays for it.
pub proof fn no_log_is_cut_at_a_loss(mill: Mill, profile: Profile) {
  claim every log in best_cuts(mill, profile) {
    payment(log.liters(mill, profile), mill.price(log.cell)) >= mill.handling
  }
}

// Nor is a crew that follows the card, even on a stem that's unlike those it was written for.
pub proof fn the_card_cuts_no_log_at_a_loss(mill: Mill, stems: [CutStem], profile: Profile) {
  require stems.size <= max_stems
  claim every log in write_card(mill, stems).follow(profile) {
    payment(log.liters(mill, profile), mill.price(log.cell)) >= mill.handling
  }

  paying_lines_cut_paying_logs(write_card(mill, stems), profile)
}

// Whether they're the best cuts or the card's, logs are worth what the mill pays less the handling
// of each. So with no cost, they're worth just what it pays.
pub proof fn handling_comes_off_each_log_once(mill: Mill, profile: Profile, logs: [Log]) {
  claim worth(mill, profile, logs)
    == logs.sum(log => Int(payment(log.liters(mill, profile), mill.price(log.cell))))
      - logs.size * mill.handling
}

// A higher cost never makes a stem look better to bid on.
pub proof fn more_handling_never_raises_the_value(
  mill: Mill,
  profile: Profile,
  handling: Handling,
) {
  require handling >= mill.handling

  spec costlier = Mill { ..mill, handling }
  claim worth(costlier, profile, best_cuts(costlier, profile))
    <= worth(mill, profile, best_cuts(mill, profile))
}

// The two mills differ only in their prices, and none of `higher`'s is below `lower`'s.
pub spec fn pays_no_less(higher: Mill, lower: Mill) -> Bool {
  has_same_rules(higher, lower) and every cell: Cell { higher.price(cell) >= lower.price(cell) }
}

// Raising any prices, or filling in blank ones, never lowers a stem's best value.
pub proof fn raising_prices_never_lowers_the_value(higher: Mill, lower: Mill, profile: Profile) {
  require pays_no_less(higher, lower)
  claim worth(higher, profile, best_cuts(higher, profile))
    >= worth(lower, profile, best_cuts(lower, profile))

  same_logs_earn_no_less(higher, lower, profile, best_cuts(lower, profile))
}

pub proof fn same_logs_earn_no_less(higher: Mill, lower: Mill, profile: Profile, logs: [Log]) {
  require pays_no_less(higher, lower) and is_cutting(lower, profile, logs)
  claim is_cutting(higher, profile, logs)
  claim worth(higher, profile, logs) >= worth(lower, profile, logs)

  prove every log in logs { log.value(higher, profile) >= log.value(lower, profile) }
}

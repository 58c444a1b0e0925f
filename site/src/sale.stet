// The totals for all the trees that the sample stems stand for.
import ./area { Area }
import ./job { max_stems }
import ./logs { max_liters, max_stem_cents, payment }
import ./mill { Mill }
import ./pieces { Lengths, add_up, length_in_logs, length_in_waste }
import ./tickets { CutStem, Ticket, is_scaled_right }
import ./units { max_length, max_trees }

part proofs/sale

pub data Tally { logs: Int = 0, liters: Int = 0, value: Int = 0 }

// Adds up the logs that all the trees give in one part of the price list.
pub fn tally(stems: [CutStem], area: Area = Area {}) -> Tally {
  require stems.size <= max_stems
  claim result.is_bounded(stems.size * max_trees)
  claim result.logs == stems.sum(cut => cut.trees() * sold_in(cut, area).size)
  claim result.liters
    == stems.sum(cut => cut.trees() * sold_in(cut, area).sum(ticket => Int(ticket.liters)))
  claim result.value
    == stems.sum(cut => cut.trees() * sold_in(cut, area).sum(ticket => Int(ticket.value)))
  claim if area == Area {} { result.value == stems.sum(cut => cut.trees() * cut.value()) }
  claim never panics

  var total = Tally {}
  for at, cut in stems {
    invariant total.is_bounded(at * max_trees)

    one = tally_one_tree(cut, area)
    total.logs += cut.trees() * one.logs
    total.liters += cut.trees() * one.liters
    total.value += cut.trees() * one.value
  }

  total
}

fn tally_one_tree(cut: CutStem, area: Area) -> Tally {
  claim result.is_bounded(1)
  claim result.logs == sold_in(cut, area).size
  claim result.liters == sold_in(cut, area).sum(ticket => Int(ticket.liters))
  claim result.value == sold_in(cut, area).sum(ticket => Int(ticket.value))

  sold = cut.tickets.filter(ticket => area.has(ticket.log.cell))
  Tally {
    logs: sold.size,
    liters: sold.sum(ticket => Int(ticket.liters)),
    value: sold.sum(ticket => Int(ticket.value)),
  }
}

// No more than this many trees could give, which keeps the sums from overflowing.
pub spec fn Tally.is_bounded(self, trees: Int) -> Bool {
  0 <= @logs <= trees * max_length
    and 0 <= @liters <= trees * max_length * max_liters
    and 0 <= @value <= trees * max_stem_cents
}

pub spec fn sold_in(cut: CutStem, area: Area) -> [Ticket] {
  cut.tickets.filter(ticket => area.has(ticket.log.cell))
}

// In cents for a cubic meter, to the nearest cent.
pub fn Tally.average_price(self) -> Int? {
  claim (result is none) == (@liters <= 0)
  claim if result is some(price) and @value >= 0 {
    2 * (price * @liters - @value * 1000).abs() <= @liters
  }

  if @liters > 0 { (@value * 1000 + @liters / 2) / @liters } else { none }
}

pub fn total_trees(stems: [CutStem]) -> Int { stems.sum(cut => cut.trees()) }

// What it costs to handle all the trees' logs.
pub fn total_handling(mill: Mill, stems: [CutStem]) -> Int {
  require stems.size <= max_stems
  claim result == stems.sum(cut => cut.trees() * cut.tickets.size) * mill.handling
  claim never panics

  tally(stems).logs * mill.handling
}

pub fn total_lengths(stems: [CutStem]) -> Lengths {
  claim result.logs + result.saw_cuts + result.waste
    == stems.sum(cut => cut.trees() * cut.profile.stem.length())
  claim result.logs == stems.sum(cut => cut.trees() * length_in_logs(cut.pieces))
  claim result.waste == stems.sum(cut => cut.trees() * length_in_waste(cut.pieces))

  var total = Lengths { logs: 0, saw_cuts: 0, waste: 0 }
  for cut in stems {
    one = add_up(cut.pieces)
    total.logs += cut.trees() * one.logs
    total.saw_cuts += cut.trees() * one.saw_cuts
    total.waste += cut.trees() * one.waste
  }

  total
}

// How many logs the mill may refuse, and the names of the stems that they come from.
pub data AtRisk { logs: Int, stems: List<Text> }

pub fn at_risk(stems: [CutStem]) -> AtRisk {
  claim result.logs
    == stems.sum(cut => cut.trees() * cut.tickets.count(it => it.doubt?.may_be_refused == true))
  claim result.stems
    == stems
      .filter(cut => cut.trees() > 0 and cut.tickets.any(it => it.doubt?.may_be_refused == true))
      .map(cut => cut.profile.stem.name)

  var found = AtRisk { logs: 0, stems: [] }
  for cut in stems {
    count = cut.tickets.count(it => it.doubt?.may_be_refused == true)
    found.logs += cut.trees() * count
    if cut.trees() > 0 and count > 0 { found.stems.push(cut.profile.stem.name) }
  }

  found
}

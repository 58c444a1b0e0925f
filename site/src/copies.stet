// A stem of n trees counts exactly as n copies of it would, even when n is 0.
import ./area { Area }
import ./card { Card }
import ./job { max_stems }
import ./pieces { length_in_waste }
import ./sale { at_risk, sold_in, tally, total_lengths, total_trees }
import ./tickets { CutStem }

// The sale with a copy of its stem for each tree. A job couldn't hold so many.
spec fn each_tree(stems: [CutStem]) -> [CutStem] {
  stems.flat_map(cut => range_list(0, cut.trees()).map(_ => cut))
}

pub proof fn the_figures_are_those_of_copies(stems: [CutStem], area: Area) {
  require stems.size <= max_stems

  spec trees = each_tree(stems)
  claim total_trees(stems) == trees.size
  claim tally(stems, area: area).logs == trees.sum(tree => sold_in(tree, area).size)
  claim tally(stems, area: area).liters
    == trees.sum(tree => sold_in(tree, area).sum(ticket => Int(ticket.liters)))
  claim tally(stems, area: area).value
    == trees.sum(tree => sold_in(tree, area).sum(ticket => Int(ticket.value)))
  claim total_lengths(stems).waste == trees.sum(tree => length_in_waste(tree.pieces))
  claim at_risk(stems).logs
    == trees.sum(tree => tree.tickets.count(it => it.doubt?.may_be_refused == true))

  sum_of_copies(stems, _ => 1)
  sum_of_copies(stems, tree => sold_in(tree, area).size)
  sum_of_copies(stems, tree => sold_in(tree, area).sum(ticket => Int(ticket.liters)))
  sum_of_copies(stems, tree => sold_in(tree, area).sum(ticket => Int(ticket.value)))
  sum_of_copies(stems, tree => length_in_waste(tree.pieces))
  sum_of_copies(stems, tree => tree.tickets.count(it => it.doubt?.may_be_refused == true))
}

pub proof fn a_card_earns_what_it_would_on_copies(card: Card, stems: [CutStem]) {
  require stems.size <= max_stems
  claim card.earnings(stems) == each_tree(stems).sum(tree => card.value_of(tree.profile))

  sum_of_copies(stems, tree => card.value_of(tree.profile))
}

proof fn sum_of_copies(stems: [CutStem], amount: fn(CutStem) -> Int) {
  claim each_tree(stems).sum(amount) == stems.sum(cut => cut.trees() * amount(cut))

  if stems.last() is some(last) {
    sum_of_copies(stems[..stems.size - 1], amount)
    sum_bounds(range_list(0, last.trees()).map(_ => last), amount, amount(last), amount(last))
  }
}

// Why the sale's value and its handling add up exactly to what the mill pays for its logs.
part of sale

pub proof fn value_and_handling_are_what_the_mill_pays(mill: Mill, stems: [CutStem]) {
  require stems.size <= max_stems
  require every cut in stems {
    every ticket in cut.tickets { is_scaled_right(mill, cut.profile, ticket) }
  }

  claim tally(stems).value + total_handling(mill, stems)
    == stems.sum(cut => cut.trees() * paid_for(mill, cut.tickets))

  every_tree_adds_up(mill, stems)
}

pub spec fn paid_for(mill: Mill, tickets: [Ticket]) -> Int {
  tickets.sum(ticket => Int(payment(ticket.liters, mill.price(ticket.log.cell))))
}

proof fn every_tree_adds_up(mill: Mill, stems: [CutStem]) {
  require every cut in stems {
    every ticket in cut.tickets { is_scaled_right(mill, cut.profile, ticket) }
  }

  claim stems.sum(cut => cut.trees() * cut.value())
      + stems.sum(cut => cut.trees() * cut.tickets.size) * mill.handling
    == stems.sum(cut => cut.trees() * paid_for(mill, cut.tickets))

  if stems.last() is some(last) {
    every_tree_adds_up(mill, stems[..stems.size - 1])
    prove last.value() + last.tickets.size * mill.handling == paid_for(mill, last.tickets)
  }
}

// Each stem has its own least rise. Together they say how many stems a rise would win over.
import ./units { Price }

// At this rise, `stems` of the sample stems would each give at least one of the logs.
pub data Rung { rise: Price, stems: Int }

// `rises` has each stem's least rise, or none if no rise would do. This returns the rises that win
// the first stem, half of those that can be won, and all of them, leaving out repeats.
pub fn rungs(rises: [Price?]) -> List<Rung> {
  claim result.is_empty() == every rise in rises { rise is none }
  claim if result.first() is some(first) {
    rises.has(some(first.rise)) and every rise in rises { (rise else first.rise) >= first.rise }
  }

  claim every rung in result {
    rises.has(some(rung.rise))
      and rung.stems == rises.count(rise => rise is some(least) and least <= rung.rise)
  }

  claim every i in 1..result.size { result[i - 1].rise < result[i].rise }
  claim if result.last() is some(last) {
    every rise in rises { (rise else 0) <= last.rise }
  }

  claim never panics
  claim terminates

  in_order = rises.filter_map(rise => rise).sorted()
  if in_order.is_empty() { return [] }

  first = in_order[0]
  half = in_order[(in_order.size - 1) / 2]
  last = in_order[in_order.size - 1]
  var chosen: List<Price> = [first]
  if half > first { chosen.push(half) }
  if last > half { chosen.push(last) }
  prove every rise in chosen {
    in_order.count(least => least <= rise) == rises.count(it => it is some(least) and least <= rise)
  } by {
    counts_agree(rises, rise)
  }

  chosen.map(rise => Rung { rise, stems: in_order.count(least => least <= rise) })
}

proof fn counts_agree(rises: [Price?], rise: Price) {
  claim rises.filter_map(it => it).count(least => least <= rise)
    == rises.count(it => it is some(least) and least <= rise)

  if rises.size > 0 { counts_agree(rises[..rises.size - 1], rise) }
}

expect rungs([]).is_empty() and rungs([none]).is_empty()
expect rungs([500, none, 500]) == [Rung { rise: 500, stems: 2 }]

expect rungs([900, 200, none, 700, 100, 400])
  == [Rung { rise: 100, stems: 1 }, Rung { rise: 400, stems: 3 }, Rung { rise: 900, stems: 5 }]

// Each stem has its own least rise. Together they say how many trees a rise would win over.
import ./job { max_stems }
import ./units { Price, Trees, max_price }

// The least rise at which a stem, and so each of its trees, would give one of the logs.
pub data Threshold { stem: Text, trees: Trees, rise: Price }

// At this rise, `trees` of the sale's trees would each give at least one of the logs.
pub data Rung { rise: Price, trees: Int }

// There's a threshold for each stem that some rise would win. This returns the rises that win the
// first tree, half of those that can be won, and all of them, leaving out repeats.
pub fn rungs(thresholds: [Threshold]) -> List<Rung> {
  require thresholds.size <= max_stems
  claim result.is_empty() == every it in thresholds { it.trees == 0 }
  claim if result.first() is some(first) {
    every it in thresholds { it.trees == 0 or it.rise >= first.rise }
  }

  claim every rung in result {
    (any it in thresholds { it.trees > 0 and it.rise == rung.rise })
      and rung.trees == thresholds.sum(it => if it.rise <= rung.rise { Int(it.trees) } else { 0 })
  }

  claim result.is_empty() or any rung in result { is_least_to_win_half(thresholds, rung.rise) }
  claim every i in 1..result.size - 1 { is_least_to_win_half(thresholds, result[i].rise) }
  claim every i in 1..result.size { result[i - 1].rise < result[i].rise }
  claim if result.last() is some(last) {
    every it in thresholds { it.trees == 0 or it.rise <= last.rise }
  }

  claim never panics
  claim terminates

  winnable = trees_won(thresholds, max_price)
  if winnable == 0 { return [] }

  first = least_to_win(thresholds, 1)
  half = least_to_win(thresholds, (winnable + 1) / 2)
  last = least_to_win(thresholds, winnable)
  var chosen: List<Price> = [first]
  if half > first { chosen.push(half) }
  if last > half { chosen.push(last) }
  chosen.map(rise => Rung { rise, trees: trees_won(thresholds, rise) })
}

// At least half of the trees that can be won are won at this rise, and at no smaller one.
pub spec fn is_least_to_win_half(thresholds: [Threshold], rise: Price) -> Bool {
  all = thresholds.sum(it => Int(it.trees))

  2 * thresholds.sum(it => if it.rise <= rise { Int(it.trees) } else { 0 }) >= all
    and 2 * thresholds.sum(it => if it.rise < rise { Int(it.trees) } else { 0 }) < all
}

fn trees_won(thresholds: [Threshold], rise: Int) -> Int {
  thresholds.sum(it => if it.rise <= rise { Int(it.trees) } else { 0 })
}

fn least_to_win(thresholds: [Threshold], trees: Int) -> Price {
  proved require thresholds.size <= max_stems and 0 < trees <= trees_won(thresholds, max_price)
  claim trees_won(thresholds, result - 1) < trees <= trees_won(thresholds, result)

  var low: Price = 0, high: Price = max_price
  while low < high {
    middle = (low + high) / 2
    if trees_won(thresholds, middle) >= trees { high = middle } else { low = middle + 1 }
  }

  low
}

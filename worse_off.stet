// Finds the settlements that a plan leaves worse off. A new clinic draws demand, so those near it
// may trade some of a good clinic for a thin one.

import ./access { Score }
import ./region { Region, is_valid }
import ./sharing { people_in, settlements }

pub data WorseOff { settlements: List<Int>, population: Int }

// Returns the settlements whose score is lower `after` than `before`, in order, and their people.
// It takes exact scores, since the floats would miss a small fall in a very high one.
pub fn worse_off_in(region: Region, before: [Score], after: [Score]) -> WorseOff {
  proved require is_valid(region)
  proved require before.size == region.populations.size and after.size == region.populations.size
  claim never panics
  claim result.settlements == settlements(region).filter(at => after[at] < before[at])
  claim result.population == result.settlements.sum(at => people_in(region, at))

  var listed = List<Int>(), population = 0
  for settlement, people in region.populations {
    invariant listed == range_list(0, settlement).filter(at => after[at] < before[at])
    invariant population <= region.populations[..settlement].sum()

    if after[settlement] < before[settlement] {
      listed.push(settlement)
      population += people
    }
  }

  WorseOff { settlements: listed, population }
}

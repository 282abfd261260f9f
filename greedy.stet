// Says what it means for each post to go where it most reduces the shortfall. Only claims use this.
// It adds up the whole region for every clinic, and shares no arithmetic with the code that places
// posts.

import ./access { Catchment, Share, has_no_repeats, lift_for }
import ./region { Region }

pub spec fn own_shortfall(people: Int, score: Int, target: Int) -> Int {
  gap = max(0, target * 1_000_000_000 - score)
  people * gap * gap
}

pub spec fn total_shortfall(region: Region, scores: [Int]) -> Int {
  range_list(0, region.populations.size).sum(at => {
    own_shortfall(region.populations[at], scores.get(at) else 0, region.target)
  })
}

// Returns the scores with one more worker at the clinic that has these shares.
pub spec fn raised(scores: [Int], shares: [Share]) -> [Int] {
  claim result.size == scores.size
  claim every at, score in result { score == scores[at] + lift_for(shares, at) }

  range_list(0, scores.size).map(at => scores[at] + lift_for(shares, at))
}

// Returns how much that worker reduces the region's shortfall.
pub spec fn reduction(region: Region, scores: [Int], shares: [Share]) -> Int {
  total_shortfall(region, scores) - total_shortfall(region, raised(scores, shares))
}

// The same for one settlement.
pub spec fn own_reduction(region: Region, scores: [Int], at: Int, lift: Int) -> Int {
  people = region.populations.get(at) else 0
  score = scores.get(at) else 0
  own_shortfall(people, score, region.target) - own_shortfall(people, score + lift, region.target)
}

// A reduction can be found from just the settlements that have a share.
pub proof fn reduction_is_local(region: Region, scores: [Int], shares: [Share]) {
  require scores.size == region.populations.size, has_no_repeats(shares)
  require every share in shares { share.settlement < scores.size }
  claim reduction(region, scores, shares)
    == shares.sum(share => own_reduction(region, scores, share.settlement, share.lift))

  if shares.last() is some(last) {
    rest = shares[..shares.size - 1]
    reduction_is_local(region, scores, rest)
    prove lift_for(rest, last.settlement) == 0
    prove every at in 0..scores.size {
      lift_for(shares, at) == lift_for(rest, at) + if at == last.settlement { last.lift } else { 0 }
    }

    sum_differs_at(
      range_list(0, scores.size),
      last.settlement,
      at => own_shortfall(
        region.populations[at],
        raised(scores, shares).get(at) else 0,
        region.target,
      ),
      at => own_shortfall(
        region.populations[at],
        raised(scores, rest).get(at) else 0,
        region.target,
      ),
    )
  } else {
    prove raised(scores, shares) == scores
  }
}

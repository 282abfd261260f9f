// Says what it means for each post to go where it most reduces the shortfall. Only claims use this.
// It adds up the whole region for every clinic, and shares no arithmetic with the code that places
// posts.

import ./access { Catchment, Share, has_no_repeats, lift_for }
import ./region { Region }

pub spec fn own_shortfall(people: Int, score: Int, target: Int) -> Int {
  gap = max(0, target * 1_000_000_000 - score)
  people * gap * gap
}

pub spec fn total_shortfall(region: Region, scores: [Int]) -> Int {
  range_list(0, region.populations.size).sum(at => {
    own_shortfall(region.populations[at], scores.get(at) else 0, region.target)
  })
}

// Returns the scores with one more worker at the clinic that has these shares.
pub spec fn raised(scores: [Int], shares: [Share]) -> [Int] {
  claim result.size == scores.size
  claim every at, score in result { score == scores[at] + lift_for(shares, at) }

  range_list(0, scores.size).map(at => scores[at] + lift_for(shares, at))
}

// Returns how much that worker reduces the region's shortfall.
pub spec fn reduction(region: Region, scores: [Int], shares: [Share]) -> Int {
  total_shortfall(region, scores) - total_shortfall(region, raised(scores, shares))
}

pub spec fn shares_at(catchments: [Catchment], clinic: Int) -> [Share] {
  if 0 <= clinic < catchments.size { catchments[clinic].shares } else { [] }
}

pub spec fn scores_after(catchments: [Catchment], start: [Int], posts: [Int]) -> [Int] {
  last = posts.last() else return start
  raised(scores_after(catchments, start, posts[..posts.size - 1]), shares_at(catchments, last))
}

pub spec fn has_room(region: Region, posts: [Int], clinic: Int) -> Bool {
  0 <= clinic < region.clinics.size and posts.count_of(clinic) < region.clinics[clinic].room
}

// True if a post at `chosen` reduces the shortfall that the earlier posts left, by more than at any
// earlier clinic with room, and by at least as much as at any later one.
pub spec fn is_best(
  region: Region,
  catchments: [Catchment],
  start: [Int],
  earlier: [Int],
  chosen: Int,
) -> Bool {
  scores = scores_after(catchments, start, earlier)
  best = reduction(region, scores, shares_at(catchments, chosen))
  best > 0 and every other in 0..region.clinics.size {
    rival = reduction(region, scores, shares_at(catchments, other))
    if has_room(region, earlier, other) { rival < best or (rival == best and chosen <= other) }
  }
}

pub spec fn each_is_best(
  region: Region,
  catchments: [Catchment],
  start: [Int],
  posts: [Int],
) -> Bool {
  every at, chosen in posts { is_best(region, catchments, start, posts[..at], chosen) }
}

// True if one more post wouldn't reduce the shortfall at any clinic that has room for it.
pub spec fn no_post_helps(
  region: Region,
  catchments: [Catchment],
  start: [Int],
  posts: [Int],
) -> Bool {
  scores = scores_after(catchments, start, posts)
  every clinic in 0..region.clinics.size {
    if has_room(region, posts, clinic) {
      reduction(region, scores, shares_at(catchments, clinic)) <= 0
    }
  }
}

// Returns how much a lift reduces one settlement's shortfall.
pub spec fn own_reduction(region: Region, scores: [Int], at: Int, lift: Int) -> Int {
  people = region.populations.get(at) else 0
  score = scores.get(at) else 0
  own_shortfall(people, score, region.target) - own_shortfall(people, score + lift, region.target)
}

// A reduction can be found from just the settlements that have a share.
pub proof fn reduction_is_local(region: Region, scores: [Int], shares: [Share]) {
  require scores.size == region.populations.size, has_no_repeats(shares)
  require every share in shares { share.settlement < scores.size }
  claim reduction(region, scores, shares)
    == shares.sum(share => own_reduction(region, scores, share.settlement, share.lift))

  if shares.last() is some(last) {
    rest = shares[..shares.size - 1]
    reduction_is_local(region, scores, rest)
    prove lift_for(rest, last.settlement) == 0
    prove every at in 0..scores.size {
      lift_for(shares, at) == lift_for(rest, at) + if at == last.settlement { last.lift } else { 0 }
    }

    sum_differs_at(
      range_list(0, scores.size),
      last.settlement,
      at => own_shortfall(
        region.populations[at],
        raised(scores, shares).get(at) else 0,
        region.target,
      ),
      at => own_shortfall(
        region.populations[at],
        raised(scores, rest).get(at) else 0,
        region.target,
      ),
    )
  }
}

// A post never reduces the shortfall by more than it would have before some other post was placed.
pub proof fn returns_diminish(region: Region, scores: [Int], placed: [Share], shares: [Share]) {
  require scores.size == region.populations.size
  claim reduction(region, raised(scores, placed), shares) <= reduction(region, scores, shares)

  later = raised(scores, placed)
  all = range_list(0, scores.size)
  prove every at in 0..scores.size {
    own_reduction(region, later, at, lift_for(shares, at))
      <= own_reduction(region, scores, at, lift_for(shares, at))
  } by {
    own_returns_diminish(
      region.populations[at],
      scores[at],
      later[at],
      lift_for(shares, at),
      region.target,
    )
  }

  // Both reductions are sums over the settlements, so they can be compared term by term.
  reduction_by_settlement(region, scores, shares)
  reduction_by_settlement(region, later, shares)
  sum_le(
    all,
    at => own_reduction(region, later, at, lift_for(shares, at)),
    at => own_reduction(region, scores, at, lift_for(shares, at)),
  )
}

proof fn reduction_by_settlement(region: Region, scores: [Int], shares: [Share]) {
  require scores.size == region.populations.size
  claim reduction(region, scores, shares)
    == range_list(0, scores.size).sum(at => own_reduction(region, scores, at, lift_for(shares, at)))
}

proof fn own_returns_diminish(people: Int, low: Int, high: Int, lift: Int, target: Int) {
  require people >= 0, low <= high, lift >= 0
  claim own_shortfall(people, high, target) - own_shortfall(people, high + lift, target)
    <= own_shortfall(people, low, target) - own_shortfall(people, low + lift, target)
}

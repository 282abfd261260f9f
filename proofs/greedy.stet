part of greedy

// Returns how much one more post at a clinic reduces one settlement's shortfall.
pub spec fn own_reduction(region: Region, posts: [Int], clinic: Int, at: Int) -> Int {
  people = people_in(region, at)
  before = score(region, posts, at)
  own_shortfall(people, before, region.target)
    - own_shortfall(people, before + lift(region, at, clinic), region.target)
}

proof fn reduction_by_settlement(region: Region, posts: [Int], clinic: Int) {
  require 0 <= clinic < region.clinics.size
  claim reduction(region, posts, clinic)
    == settlements(region).sum(at => own_reduction(region, posts, clinic, at))

  prove every at in settlements(region) {
    people = reached_people(region, at)
    own_reduction(region, posts, clinic, at)
      == own_shortfall(people, score(region, posts, at), region.target)
        - own_shortfall(people, score(region, posts + [clinic], at), region.target)
  } by {
    sharing.one_more_post(region, posts, clinic, at)
    sharing.shares_need_reach(region, at, clinic)
  }
}

// A reduction can be found from just the settlements that have a share.
pub proof fn reduction_is_local(region: Region, posts: [Int], clinic: Int, shares: [Share]) {
  require 0 <= clinic < region.clinics.size,
    are_shares_of(region, clinic, shares),
    has_no_repeats(shares)
  claim reduction(region, posts, clinic)
    == shares.sum(share => own_reduction(region, posts, clinic, share.settlement))

  reduction_by_settlement(region, posts, clinic)
  sum_of_listed(
    shares,
    share => Int(share.settlement),
    region.populations.size,
    at => own_reduction(region, posts, clinic, at),
  )
  prove every at in settlements(region) {
    own_reduction(region, posts, clinic, at) == 0 or shares.any(share => share.settlement == at)
  }
}

pub proof fn best_is_within_reach(region: Region, earlier: [Int], chosen: Int) {
  require is_best(region, earlier, chosen)
  claim sharing.people_near(region, chosen) > 0

  reduction_by_settlement(region, earlier, chosen)
  prove every at in settlements(region) {
    own_reduction(region, earlier, chosen, at) == 0
      or sharing.people_within_reach(region, at, chosen) > 0
  } by {
    sharing.shares_need_reach(region, at, chosen)
  }
}

// A post never reduces the shortfall by more than it would have before some other post was placed.
pub proof fn returns_diminish(region: Region, posts: [Int], placed: Int, clinic: Int) {
  require 0 <= placed < region.clinics.size, 0 <= clinic < region.clinics.size
  claim reduction(region, posts + [placed], clinic) <= reduction(region, posts, clinic)

  later = posts + [placed]
  prove every at in settlements(region) {
    own_reduction(region, later, clinic, at) <= own_reduction(region, posts, clinic, at)
  } by {
    sharing.one_more_post(region, posts, placed, at)
    own_returns_diminish(
      people_in(region, at),
      score(region, posts, at),
      score(region, later, at),
      lift(region, at, clinic),
      region.target,
    )
  }

  reduction_by_settlement(region, posts, clinic)

  // Both reductions are sums over the settlements, so they can be compared term by term.
  reduction_by_settlement(region, later, clinic)
  sum_le(
    settlements(region),
    at => own_reduction(region, later, clinic, at),
    at => own_reduction(region, posts, clinic, at),
  )
}

proof fn own_returns_diminish(people: Int, low: Int, high: Int, rise: Int, target: Int) {
  require people >= 0, low <= high, rise >= 0
  claim own_shortfall(people, high, target) - own_shortfall(people, high + rise, target)
    <= own_shortfall(people, low, target) - own_shortfall(people, low + rise, target)
}

// Only one clinic can be the best, so two lists of best posts agree as far as both go.
proof fn best_posts_agree(region: Region, a: [Int], b: [Int], count: Int) {
  require each_is_best(region, a), each_is_best(region, b), 0 <= count <= min(a.size, b.size)
  claim a[..count] == b[..count]

  if count > 0 {
    last = count - 1
    best_posts_agree(region, a, b, last)
  }
}

// A plan is cut from any that has the same offer and asks no more of a post.
pub proof fn stricter_plan_is_cut(
  region: Region,
  offered: Int,
  cut: [Int],
  high: Int,
  whole: [Int],
  low: Int,
) {
  require is_plan(region, cut, offered, high), is_plan(region, whole, offered, low), low <= high
  claim is_cut_from(region, cut, whole, high)

  best_posts_agree(region, cut, whole, min(cut.size, whole.size))

  // `whole` can't stop first, since the next post of `cut` would have gained enough for it too.
  if whole.size < cut.size { prove is_best(region, whole, cut[whole.size]) }

  // If `cut` stops first, the next post of `whole` had room, and so can't have gained enough.
  if cut.size < whole.size { prove is_best(region, cut, whole[cut.size]) }
}

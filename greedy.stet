// Says what it means for each post to go where it most reduces the shortfall. Only claims use this.
// It works from the region alone, adds up the whole of it for every clinic, and shares no
// arithmetic with the code that scores settlements or places posts.

part proofs/greedy

import ./access { Share, are_shares_of, has_no_repeats }
import ./proofs/sums { sum_of_listed }
import ./region { Region, can_reach_a_clinic }
import ./sharing { lift, one_worker, people_in, score, settlements }

pub spec fn own_gap(score: Int, target: Int) -> Int { max(0, target * 1_000_000_000 - score) }

pub spec fn own_shortfall(people: Int, score: Int, target: Int) -> Int {
  gap = own_gap(score, target)
  people * gap * gap
}

// Returns a settlement's people, or 0 if they can't reach a clinic.
pub spec fn reached_people(region: Region, settlement: Int) -> Int {
  if can_reach_a_clinic(region, settlement) { people_in(region, settlement) } else { 0 }
}

// Returns the region's shortfall once these posts are filled.
pub spec fn total_shortfall(region: Region, posts: [Int]) -> Int {
  settlements(region)
    .sum(at => own_shortfall(reached_people(region, at), score(region, posts, at), region.target))
}

// Returns how much one more post at a clinic reduces the shortfall that these posts leave.
pub spec fn reduction(region: Region, posts: [Int], clinic: Int) -> Int {
  opaque

  total_shortfall(region, posts) - total_shortfall(region, posts + [clinic])
}

pub spec fn has_room(region: Region, posts: [Int], clinic: Int) -> Bool {
  0 <= clinic < region.clinics.size and posts.count_of(clinic) < region.clinics[clinic].room
}

// True if `chosen` has room, and a post there reduces the shortfall that the earlier posts left, by
// more than at any earlier clinic with room, and by at least as much as at any later one.
pub spec fn is_best(region: Region, earlier: [Int], chosen: Int) -> Bool {
  best = reduction(region, earlier, chosen)
  has_room(region, earlier, chosen) and best > 0 and every other in 0..region.clinics.size {
    rival = reduction(region, earlier, other)
    if has_room(region, earlier, other) { rival < best or (rival == best and chosen <= other) }
  }
}

pub spec fn each_is_best(region: Region, posts: [Int]) -> Bool {
  every at, chosen in posts { is_best(region, posts[..at], chosen) }
}

// True if one more post at a clinic reduces the shortfall, and by at least `least_gain` thousandths
// of a worker.
pub spec fn gains_enough(region: Region, posts: [Int], clinic: Int, least_gain: Int) -> Bool {
  gain = reduction(region, posts, clinic)
  gain > 0 and 1000 * gain >= least_gain * region.target * 1_000_000_000 * one_worker
}

pub spec fn each_gains_enough(region: Region, posts: [Int], least_gain: Int) -> Bool {
  every at, chosen in posts { gains_enough(region, posts[..at], chosen, least_gain) }
}

// True if one more post wouldn't gain enough at any clinic that has room for it.
pub spec fn no_post_gains_enough(region: Region, posts: [Int], least_gain: Int) -> Bool {
  every clinic in 0..region.clinics.size {
    if has_room(region, posts, clinic) { not gains_enough(region, posts, clinic, least_gain) }
  }
}

// True if these posts follow all the rules above, for this offer.
pub spec fn is_plan(region: Region, posts: [Int], offered: Int, least_gain: Int) -> Bool {
  posts.size <= offered
    and each_is_best(region, posts)
    and each_gains_enough(region, posts, least_gain)
    and (posts.size == offered or no_post_gains_enough(region, posts, least_gain))
}

// True if `cut` is the posts of `whole` that come before its first one that doesn't gain enough.
pub spec fn is_cut_from(region: Region, cut: [Int], whole: [Int], least_gain: Int) -> Bool {
  cut.size <= whole.size
    and cut == whole[..cut.size]
    and each_gains_enough(region, cut, least_gain)
    and (cut.size == whole.size or not gains_enough(region, cut, whole[cut.size], least_gain))
}

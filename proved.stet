// Rules that compare the answers of two calls. Nothing calls these, and no build includes them.

import ./greedy { is_cut_from }
import ./proofs/closed
import ./reach
import ./region { Region, is_valid }
import ./sharing { from_billionths, is_open, score }

// No score that `place_posts` gives is lower than the one that `assess` does. For the floats, the
// prover can only show that up to 2^63 billionths, which is over 90,000 workers for each person.
pub fn a_plan_lowers_no_score(region: Region, offered: u32, least_gain: u32) -> ProofOnly<Bool> {
  claim if is_valid(region) { succeeds and result }

  var before = List.filled(region.populations.size, 0.0)
  var after = List.filled(region.populations.size, 0.0)
  _ = reach.assess(region, edit before)
  plan = reach.place_posts(region, offered, edit after, least_gain)

  prove every at in 0..after.size {
    if score(region, plan.posts, at) < 1 << 63 { after[at] >= before[at] }
  } by {
    sharing.posts_lower_no_score(region, [], plan.posts, at)
    floats_keep_order(score(region, [], at), score(region, plan.posts, at))
  }

  proof_only(
    every at in 0..after.size {
      if score(region, plan.posts, at) < 1 << 63 { after[at] >= before[at] }
    }
  )
}

proof fn floats_keep_order(low: Int, high: Int) {
  require 0 <= low <= high < 1 << 63
  claim from_billionths(low) <= from_billionths(high)
}

// A plan with a least gain is the plan without one, cut just before its first post that gains less.
pub fn a_least_gain_cuts_the_plan(
  region: Region,
  offered: u32,
  least_gain: u32,
) -> ProofOnly<Bool> {
  claim if is_valid(region) { succeeds and result }

  var scores = List.filled(region.populations.size, 0.0)
  whole = reach.place_posts(region, offered, edit scores)
  cut = reach.place_posts(region, offered, edit scores, least_gain)

  proof greedy.stricter_plan_is_cut(region, offered, cut.posts, least_gain, whole.posts, 0)
  proof_only(is_cut_from(region, cut.posts, whole.posts, least_gain))
}

// Deleting a closed clinic's trips from a valid region changes no score, and nothing in the report.
pub fn closed_trips_change_no_report(region: Region, clinic: u32) -> ProofOnly<Bool> {
  proved require is_valid(region) and not is_open(region, clinic)
  claim succeeds and result

  trips = region.trips.filter(trip => trip.clinic != clinic)
  trimmed = Region { ..region, trips }
  proof closed.stays_valid(region, clinic, trimmed)

  var scores = List.filled(region.populations.size, 0.0)
  var trimmed_scores = List.filled(region.populations.size, 0.0)
  report = reach.assess(region, edit scores)
  trimmed_report = reach.assess(trimmed, edit trimmed_scores)

  proof closed.same_report(region, clinic, trimmed, [], report, trimmed_report)
  proof_only(identical(trimmed_report, report) and identical(trimmed_scores, scores))
}

// Nor does it change a plan, or the scores that go with it.
pub fn closed_trips_change_no_plan(
  region: Region,
  clinic: u32,
  offered: u32,
  least_gain: u32,
) -> ProofOnly<Bool> {
  proved require is_valid(region) and not is_open(region, clinic)
  claim succeeds and result

  trips = region.trips.filter(trip => trip.clinic != clinic)
  trimmed = Region { ..region, trips }
  proof closed.stays_valid(region, clinic, trimmed)

  var scores = List.filled(region.populations.size, 0.0)
  var trimmed_scores = List.filled(region.populations.size, 0.0)
  plan = reach.place_posts(region, offered, edit scores, least_gain)
  trimmed_plan = reach.place_posts(trimmed, offered, edit trimmed_scores, least_gain)

  proof closed.same_posts(
    region, clinic, trimmed, offered, least_gain, plan.posts, trimmed_plan.posts,
  )
  proof closed.same_report(region, clinic, trimmed, plan.posts, plan.after, trimmed_plan.after)
  proof_only(identical(trimmed_plan, plan) and identical(trimmed_scores, scores))
}

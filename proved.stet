// Rules that compare the answers of two calls. Nothing calls these, and no build includes them.

import ./district { are_valid_codes }
import ./greedy { is_cut_from }
import ./offer { Offer, are_valid_sites }
import ./proofs/closed { is_trimmed }
import ./reach { opened_by }
import ./region { Clinic, Region, is_valid }
import ./sharing { from_billionths, score, settlements }
import ./siting

// The prover can only compare the floats of scores below this many billionths, which is over 90,000
// workers for each person.
const comparable_limit: i128 = 1 << 63

fn blank_scores(region: Region) -> List<F64> { List.filled(region.populations.size, 0.0) }

// No score that `place_posts` gives is lower than the one that `assess` does, as far as the prover
// can compare floats.
pub fn a_plan_lowers_no_score(region: Region, offered: u32, least_gain: u32) -> ProofOnly<Bool> {
  claim if is_valid(region) { succeeds and result }

  var before = blank_scores(region), after = blank_scores(region)
  _ = reach.assess(region, edit before)
  plan = reach.place_posts(region, offered, edit after, least_gain)

  prove every at in 0..after.size {
    if score(region, plan.posts, at) < comparable_limit { after[at] >= before[at] }
  } by {
    sharing.posts_lower_no_score(region, [], plan.posts, at)
    floats_keep_order(score(region, [], at), score(region, plan.posts, at))
  }

  proof_only(
    every at in 0..after.size {
      if score(region, plan.posts, at) < comparable_limit { after[at] >= before[at] }
    }
  )
}

proof fn floats_keep_order(low: Int, high: Int) {
  require 0 <= low <= high < comparable_limit
  claim from_billionths(low) <= from_billionths(high)
}

// A plan with a least gain is the plan without one, cut just before its first post that gains less.
pub fn a_least_gain_cuts_the_plan(
  region: Region,
  offered: u32,
  least_gain: u32,
) -> ProofOnly<Bool> {
  claim if is_valid(region) { succeeds and result }

  var scores = blank_scores(region)
  whole = reach.place_posts(region, offered, edit scores)
  cut = reach.place_posts(region, offered, edit scores, least_gain)

  proof greedy.stricter_plan_is_cut(region, offered, cut.posts, least_gain, whole.posts, 0)
  proof_only(is_cut_from(region, cut.posts, whole.posts, least_gain))
}

// Deleting a closed clinic's trips from a valid region changes no score, and nothing in the report
// or the districts. This and the next two cover the plain calls too, since
// `districts_change_no_report` and the laws after it prove that those give the same answers.
pub fn closed_trips_change_no_report(
  region: Region,
  clinic: u32,
  trimmed: Region,
  codes: [u32],
) -> ProofOnly<Bool> {
  proved require is_valid(region) and are_valid_codes(region, codes)
  proved require is_trimmed(region, clinic, trimmed)
  claim succeeds and result

  proof closed.stays_valid(region, clinic, trimmed)
  var scores = blank_scores(region), trimmed_scores = blank_scores(region)
  answer = reach.assess_by_district(region, codes, edit scores)
  trimmed_answer = reach.assess_by_district(trimmed, codes, edit trimmed_scores)

  proof closed.same_report(region, clinic, trimmed, [], answer.0, trimmed_answer.0)
  proof closed.same_districts(region, clinic, trimmed, [], codes, answer.1, trimmed_answer.1)
  proof_only(identical(trimmed_answer, answer) and identical(trimmed_scores, scores))
}

// Nor does it change a plan, or the scores and the districts that go with it.
pub fn closed_trips_change_no_plan(
  region: Region,
  clinic: u32,
  trimmed: Region,
  codes: [u32],
  offered: u32,
  least_gain: u32,
) -> ProofOnly<Bool> {
  proved require is_valid(region) and are_valid_codes(region, codes)
  proved require is_trimmed(region, clinic, trimmed)
  claim succeeds and result

  proof closed.stays_valid(region, clinic, trimmed)
  var scores = blank_scores(region), trimmed_scores = blank_scores(region)
  answer = reach.place_posts_by_district(region, codes, offered, edit scores, least_gain)
  trimmed_answer =
    reach.place_posts_by_district(trimmed, codes, offered, edit trimmed_scores, least_gain)

  proof closed.same_plan(region, clinic, trimmed, offered, least_gain, answer.0, trimmed_answer.0)
  proof closed.same_districts(
    region, clinic, trimmed, answer.0.posts, codes, answer.1, trimmed_answer.1,
  )
  proof_only(identical(trimmed_answer, answer) and identical(trimmed_scores, scores))
}

// Nor does it change a plan that opens clinics, unless that one is among them.
pub fn closed_trips_change_no_openings(
  region: Region,
  clinic: u32,
  trimmed: Region,
  codes: [u32],
  offer: Offer,
) -> ProofOnly<Bool> {
  proved require is_valid(region) and are_valid_codes(region, codes)
  proved require is_trimmed(region, clinic, trimmed) and are_valid_sites(region, offer.sites)
  claim succeeds and result

  proof closed.stays_valid(region, clinic, trimmed)
  var scores = blank_scores(region), trimmed_scores = blank_scores(region)
  answer = reach.open_clinics_by_district(region, codes, offer, edit scores)
  plan = answer.0
  if plan.openings.any(made => made.clinic == clinic) { return proof_only(true) }
  trimmed_answer = reach.open_clinics_by_district(trimmed, codes, offer, edit trimmed_scores)

  proof closed.same_opening_plan(region, clinic, trimmed, offer, plan, trimmed_answer.0)
  spec after = opened_by(plan, region, offer)
  spec trimmed_after = opened_by(plan, trimmed, offer)
  proof closed.same_districts(
    after, clinic, trimmed_after, plan.rest.posts, codes, answer.1, trimmed_answer.1,
  )
  proof_only(identical(trimmed_answer, answer) and identical(trimmed_scores, scores))
}

// After its openings, a plan is just what `place_posts` gives with those clinics open.
pub fn the_rest_is_a_plan_of_posts(
  region: Region,
  offer: Offer,
  clinics: [Clinic],
) -> ProofOnly<Bool> {
  proved require is_valid(region)
    and are_valid_sites(region, offer.sites)
    and clinics.size == region.clinics.size
  claim succeeds and result

  var scores = blank_scores(region), placed_scores = blank_scores(region)
  plan = reach.open_clinics(region, offer, edit scores)
  after = Region { ..region, clinics }
  left = u32(offer.posts - plan.team_posts)
  placed = reach.place_posts(after, left, edit placed_scores, offer.least_gain)

  spec is_opened = identical(after, opened_by(plan, region, offer))
  prove if is_opened { plan.rest.posts == placed.posts } by {
    greedy.stricter_plan_is_cut(
      after, left, plan.rest.posts, offer.least_gain, placed.posts, offer.least_gain,
    )
  }

  proof_only(not is_opened or (identical(plan.rest, placed) and identical(scores, placed_scores)))
}

// A settlement that isn't listed as worse off gets no lower a float than `assess` gives it, as far
// as the prover can compare floats.
pub fn no_lower_score_goes_unlisted(
  region: Region,
  offer: Offer,
  settlement: Size,
) -> ProofOnly<Bool> {
  proved require is_valid(region)
    and are_valid_sites(region, offer.sites)
    and settlement < region.populations.size
  claim succeeds and result

  var before = blank_scores(region), after = blank_scores(region)
  _ = reach.assess(region, edit before)
  plan = reach.open_clinics(region, offer, edit after)

  spec last = score(opened_by(plan, region, offer), plan.rest.posts, settlement)
  prove settlements(region)[settlement] == settlement
  prove if last < comparable_limit and not plan.worse_off.has(settlement) {
    after[settlement] >= before[settlement]
  } by {
    floats_keep_order(score(region, [], settlement), last)
  }

  proof_only(
    last >= comparable_limit
      or plan.worse_off.has(settlement)
      or after[settlement] >= before[settlement]
  )
}

// Giving districts changes no score, and nothing in the report.
pub fn districts_change_no_report(region: Region, codes: [u32]) -> ProofOnly<Bool> {
  proved require is_valid(region) and are_valid_codes(region, codes)
  claim succeeds and result

  var scores = blank_scores(region), plain_scores = blank_scores(region)
  (report, _) = reach.assess_by_district(region, codes, edit scores)
  plain = reach.assess(region, edit plain_scores)

  proof_only(identical(report, plain) and identical(scores, plain_scores))
}

// Nor does it change a plan, or the scores that go with it.
pub fn districts_change_no_plan(
  region: Region,
  codes: [u32],
  offered: u32,
  least_gain: u32,
) -> ProofOnly<Bool> {
  proved require is_valid(region) and are_valid_codes(region, codes)
  claim succeeds and result

  var scores = blank_scores(region), plain_scores = blank_scores(region)
  (plan, _) = reach.place_posts_by_district(region, codes, offered, edit scores, least_gain)
  plain = reach.place_posts(region, offered, edit plain_scores, least_gain)

  proof greedy.stricter_plan_is_cut(
    region, offered, plan.posts, least_gain, plain.posts, least_gain,
  )
  proof_only(identical(plan, plain) and identical(scores, plain_scores))
}

// Nor does it change a plan that opens clinics.
pub fn districts_change_no_openings(region: Region, codes: [u32], offer: Offer) -> ProofOnly<Bool> {
  proved require is_valid(region)
    and are_valid_codes(region, codes)
    and are_valid_sites(region, offer.sites)
  claim succeeds and result

  var scores = blank_scores(region), plain_scores = blank_scores(region)
  (plan, _) = reach.open_clinics_by_district(region, codes, offer, edit scores)
  plain = reach.open_clinics(region, offer, edit plain_scores)

  proof siting.openings_are_unique(region, offer, plan.openings, plain.openings)
  proof greedy.stricter_plan_is_cut(
    opened_by(plan, region, offer),
    offer.posts - plan.team_posts,
    plan.rest.posts,
    offer.least_gain,
    plain.rest.posts,
    offer.least_gain,
  )
  prove identical(plan.rest, plain.rest)
  proof_only(identical(plan, plain) and identical(scores, plain_scores))
}

// Scores each settlement's access to health workers, opens clinics for those who are out of reach,
// and places new posts where shortages are deepest.

import ./access { Score }
import ./district {
  District, DistrictProblem, are_districts_of, are_valid_codes, check_codes, districts_of,
}
import ./greedy { is_plan }
import ./offer { Offer, SiteProblem, are_valid_sites, check_sites, has_site_problem }
import ./opening { Opening, openings_of }
import ./placement
import ./region { Problem, Region, can_reach_a_clinic, has_problem, is_valid }
import ./report { Report, is_report_on, report_on }
import ./sharing { are_given_scores, are_scores, people_in, score, settlements }
import ./siting {
  are_openings_for, choices_of, gives_harm_of_closing, people_out_of_reach, total_cost, total_teams,
  with_openings,
}
import ./worse_off { worse_off_in }

pub data Plan {
  // The clinic of each post that was placed, in the order that they were chosen.
  posts: List<Int>,
  // How many posts each clinic got.
  added: List<Int>,
  // The posts that were left when no clinic with room could reduce the shortfall enough.
  unplaced: Int,
  // The region as it would be with the new posts filled.
  after: Report,
}

pub data OpeningPlan {
  // The clinics that opened, in the order that they were chosen.
  openings: List<Opening>,
  budget_left: Int,
  // How many of the posts went to teams.
  team_posts: Int,
  // The plan for the other posts, in the region where each opened clinic has its team and room.
  rest: Plan,
  // The settlements whose score ends lower than in the region as given, in order.
  worse_off: List<Int>,
  worse_off_population: Int,
}

spec fn is_valid_call(region: Region, score_count: Int) -> Bool {
  is_valid(region) and score_count == region.populations.size
}

spec fn has_fault(region: Region, score_count: Int, problem: Problem) -> Bool {
  if problem is :wrong_number_of_scores {
    score_count != region.populations.size
  } else {
    has_problem(region, problem)
  }
}

// The rules for a plan of posts. Every call that places posts claims them.
pub spec fn is_plan_for(plan: Plan, region: Region, offered: Int, least_gain: Int) -> Bool {
  // No post is lost or made up.
  plan.unplaced >= 0
    and plan.posts.size + plan.unplaced == offered
    and plan.added.sum() + plan.unplaced == offered
    // No clinic gets more posts than it has room for.
    and plan.added.size == region.clinics.size
    and every at, added in plan.added {
      added == plan.posts.count_of(at) and added <= region.clinics[at].room
    }
    // Each post goes where it most reduces the shortfall, and gains enough. None that could is held
    // back.
    and is_plan(region, plan.posts, offered, least_gain)
    and is_report_on(plan.after, region, plan.posts)
}

// Returns the region where each clinic that a plan opens has its team and room.
pub spec fn opened_by(plan: OpeningPlan, region: Region, offer: Offer) -> Region {
  with_openings(region, offer, choices_of(plan.openings))
}

// The rules for a plan that opens clinics. Every call that opens them claims these.
pub spec fn is_opening_plan_for(plan: OpeningPlan, region: Region, offer: Offer) -> Bool {
  choices = choices_of(plan.openings)
  after = opened_by(plan, region, offer)

  // The openings never cost more than the budget.
  plan.budget_left >= 0
    and total_cost(offer, choices) + plan.budget_left == offer.budget
    // The posts that the teams leave have a plan of their own, with those clinics open.
    and plan.team_posts == total_teams(offer, choices)
    and is_plan_for(plan.rest, after, offer.posts - plan.team_posts, offer.least_gain)
    // Each opening is the best that could be made then, and gives its dependents. None is held
    // back.
    and are_openings_for(plan.openings, region, offer)
    // Nobody is counted as brought twice, and nobody is put out of reach.
    and choices.sum(made => made.brought)
      == people_out_of_reach(region) - plan.rest.after.unreached_population
    and plan.rest.after.unreached.all(at => not can_reach_a_clinic(region, at))
    // An opening's dependents are those who would be put out of reach if it alone were closed
    // again.
    and gives_harm_of_closing(after, plan.openings)
    // Just those who end worse off are listed.
    and plan.worse_off
      == settlements(region).filter(at => score(after, plan.rest.posts, at) < score(region, [], at))
    and plan.worse_off_population == plan.worse_off.sum(at => people_in(region, at))
}

// Each plain call is its call by district with no codes. Its claims prove that it never says this.
const empty_codes_refused = "an empty list of codes was refused"

// Fills `scores` with each settlement's access, in workers for each 100,000 people. A call that
// fails leaves them as they were.
export fn assess(region: Region, edit scores: [F64]) -> Report fails Problem {
  // Every call ends, and every sum and index fits.
  claim terminates
  claim never panics

  // A call is only refused for a fault that it has, and then it changes nothing.
  claim succeeds == is_valid_call(region, (old scores).size)
  claim if fails problem {
    has_fault(region, (old scores).size, problem) and identical(scores, old scores)
  }

  claim if succeeds { is_report_on(result, region, []) }
  claim if succeeds { are_given_scores(region, [], scores) }

  assess_by_district(region, [], edit scores).0 catch DistrictProblem(_) {
    panic(empty_codes_refused)
  }
}

// Places up to `offered` new posts, and fills `scores` with the access that they would bring. Each
// has to reduce the shortfall, and by at least `least_gain` thousandths of a worker. A call that
// fails leaves the scores as they were.
export fn place_posts(region: Region, offered: u32, edit scores: [F64], least_gain: u32 = 0) -> Plan
    fails Problem {
  // Every call ends, and every sum and index fits.
  claim terminates
  claim never panics

  // A call is only refused for a fault that it has, and then it changes nothing.
  claim succeeds == is_valid_call(region, (old scores).size)
  claim if fails problem {
    has_fault(region, (old scores).size, problem) and identical(scores, old scores)
  }

  claim if succeeds { is_plan_for(result, region, offered, least_gain) }
  claim if succeeds { are_given_scores(region, result.posts, scores) }

  place_posts_by_district(region, [], offered, edit scores, least_gain).0 catch DistrictProblem(_) {
    panic(empty_codes_refused)
  }
}

// Opens sites for the people who are out of reach, then places the posts that their teams leave,
// and fills `scores` with the access that all this would bring. A call that fails leaves the scores
// as they were.
export fn open_clinics(region: Region, offer: Offer, edit scores: [F64]) -> OpeningPlan
    fails Problem | SiteProblem {
  // Every call ends, and every sum and index fits.
  claim terminates
  claim never panics

  // A call is only refused for a fault that it has, and then it changes nothing.
  claim succeeds
    == (is_valid_call(region, (old scores).size) and are_valid_sites(region, offer.sites))
  claim if fails Problem(problem) { has_fault(region, (old scores).size, problem) }
  claim if fails SiteProblem(problem) { has_site_problem(region, offer.sites, problem) }
  claim if fails { identical(scores, old scores) }

  claim if succeeds { is_opening_plan_for(result, region, offer) }
  claim if succeeds {
    are_given_scores(opened_by(result, region, offer), result.rest.posts, scores)
  }

  open_clinics_by_district(region, [], offer, edit scores).0 catch DistrictProblem(_) {
    panic(empty_codes_refused)
  }
}

// This is `assess`, with each district's figures too. `codes` has each settlement's district, or is
// empty to list none.
export fn assess_by_district(
  region: Region,
  codes: [u32],
  edit scores: [F64],
) -> (Report, List<District>) fails Problem | DistrictProblem {
  claim terminates
  claim never panics

  claim succeeds == (is_valid_call(region, (old scores).size) and are_valid_codes(region, codes))
  claim if fails Problem(problem) { has_fault(region, (old scores).size, problem) }
  claim if fails DistrictProblem(_) { not are_valid_codes(region, codes) }
  claim if fails { identical(scores, old scores) }

  claim if succeeds { is_report_on(result.0, region, []) }
  claim if succeeds { are_given_scores(region, [], scores) }
  claim if succeeds { are_districts_of(result.1, region, [], codes) }

  check_lengths(region, codes, scores.size)

  (summary, exact_scores) = report_and_scores(region)
  write_points(exact_scores, edit scores)
  districts = districts_of(region, codes, exact_scores, summary, proof_only([]))
  (summary, districts)
}

// This is `place_posts`, with each district's figures once the posts are filled.
export fn place_posts_by_district(
  region: Region,
  codes: [u32],
  offered: u32,
  edit scores: [F64],
  least_gain: u32 = 0,
) -> (Plan, List<District>) fails Problem | DistrictProblem {
  claim terminates
  claim never panics

  claim succeeds == (is_valid_call(region, (old scores).size) and are_valid_codes(region, codes))
  claim if fails Problem(problem) { has_fault(region, (old scores).size, problem) }
  claim if fails DistrictProblem(_) { not are_valid_codes(region, codes) }
  claim if fails { identical(scores, old scores) }

  claim if succeeds { are_given_scores(region, result.0.posts, scores) }
  claim if succeeds { is_plan_for(result.0, region, offered, least_gain) }
  claim if succeeds { are_districts_of(result.1, region, result.0.posts, codes) }

  check_lengths(region, codes, scores.size)

  (plan, exact_scores) = plan_and_scores(region, offered, least_gain)
  write_points(exact_scores, edit scores)
  districts = districts_of(region, codes, exact_scores, plan.after, proof_only(plan.posts))
  (plan, districts)
}

// This is `open_clinics`, with each district's figures once the clinics are open and the posts are
// filled.
export fn open_clinics_by_district(
  region: Region,
  codes: [u32],
  offer: Offer,
  edit scores: [F64],
) -> (OpeningPlan, List<District>) fails Problem | SiteProblem | DistrictProblem {
  claim terminates
  claim never panics

  claim succeeds
    == (is_valid_call(region, (old scores).size)
      and are_valid_codes(region, codes)
      and are_valid_sites(region, offer.sites))
  claim if fails Problem(problem) { has_fault(region, (old scores).size, problem) }
  claim if fails SiteProblem(problem) { has_site_problem(region, offer.sites, problem) }
  claim if fails DistrictProblem(_) { not are_valid_codes(region, codes) }
  claim if fails { identical(scores, old scores) }

  claim if succeeds { is_opening_plan_for(result.0, region, offer) }
  claim if succeeds {
    after = opened_by(result.0, region, offer)
    are_given_scores(after, result.0.rest.posts, scores)
      and are_districts_of(result.1, after, result.0.rest.posts, codes)
  }

  check_lengths(region, codes, scores.size)

  before = access.current_scores(region, access.catchments_of(region))
  check_sites(region, offer.sites)

  chosen = opening.choose(region, offer)
  opened = Region { ..region, clinics: chosen.clinics }
  prove identical(opened, with_openings(region, offer, chosen.choices))
  proof siting.brought_add_up(region, offer, chosen.choices)
  proof siting.choices_are_in_region(region, offer, chosen.choices)

  openings = openings_of(chosen.choices, opened)
  proof siting.dependents_are_the_harm(opened, openings)
  (rest, after) = plan_and_scores(opened, chosen.posts_left, offer.least_gain)
  prove rest.after.unreached_population == people_out_of_reach(opened)

  fallen = worse_off_in(region, before, after)
  plan = OpeningPlan {
    openings,
    budget_left: chosen.budget_left,
    team_posts: offer.posts - chosen.posts_left,
    rest,
    worse_off: fallen.settlements,
    worse_off_population: fallen.population,
  }

  write_points(after, edit scores)
  districts = districts_of(opened, codes, after, plan.rest.after, proof_only(plan.rest.posts))
  (plan, districts)
}

fn check_lengths(region: Region, codes: [u32], score_count: Int) fails Problem | DistrictProblem {
  if score_count != region.populations.size { fail Problem.wrong_number_of_scores }
  check_codes(region, codes)
}

// If this is built as a function of its own, placing posts takes 3% more instructions.
inline fn plan_and_scores(region: Region, offered: u32, least_gain: u32) -> (Plan, List<Score>) {
  claim terminates
  claim never panics
  claim succeeds == is_valid(region)
  claim if fails problem { has_problem(region, problem) }
  claim if succeeds { is_plan_for(result.0, region, offered, least_gain) }
  claim if succeeds { are_scores(region, result.0.posts, result.1) }

  catchments = access.catchments_of(region)
  var exact_scores = access.current_scores(region, catchments)
  posts = placement.place(region, catchments, offered, least_gain, edit exact_scores)

  added = count_by_clinic(posts, region.clinics.size)
  unplaced = offered - posts.size
  after = report_on(region, catchments, exact_scores, proof_only(posts))
  (Plan { posts, added, unplaced, after }, exact_scores)
}

inline fn report_and_scores(region: Region) -> (Report, List<Score>) {
  catchments = access.catchments_of(region)
  exact_scores = access.current_scores(region, catchments)
  (report_on(region, catchments, exact_scores, proof_only([])), exact_scores)
}

fn count_by_clinic(posts: [Int], clinic_count: Size) -> List<Int> {
  proved require every clinic in posts { 0 <= clinic < clinic_count }
  claim never panics
  claim result.size == clinic_count and result.sum() == posts.size
  claim every clinic, count in result { count == posts.count_of(clinic) }

  var counts = List.filled(clinic_count, 0)
  for clinic in posts { counts[clinic] += 1 }
  counts
}

fn write_points(exact_scores: [Score], edit scores: [F64]) {
  proved require scores.size == exact_scores.size
  claim never panics

  for settlement, score in exact_scores { scores[settlement] = access.points(score) }
}

// Shows that nothing that an answer is judged by depends on a closed clinic's trips.

import /district { District, are_districts_of, are_valid_codes, has_own_figures, members }
import /greedy {
  gains_enough, is_best, is_plan, own_gap, reached_people, reduction, total_shortfall,
}
import /offer { Offer }
import /opening { Choice, Opening }
import /reach { OpeningPlan, Plan, is_opening_plan_for, is_plan_for, opened_by }
import /region { Region, can_reach_a_clinic, is_valid }
import /report { Report, is_report_on, lists_unreached_clinics }
import /sharing {
  common_denominator, demand_on, is_open, is_within_reach, lift, people_near, pull, score, sent,
  settlements, total_pull,
}
import /siting {
  are_openings_for, choices_of, clinics_of, depends_on, is_best_opening, is_near, people_brought,
  people_depending, people_waiting, with_openings,
}

// True if `trimmed` is the region with the trips to one closed clinic deleted.
pub spec fn is_trimmed(region: Region, closed: Int, trimmed: Region) -> Bool {
  not is_open(region, closed)
    and trimmed.trips == region.trips.filter(trip => trip.clinic != closed)
    and trimmed.populations == region.populations
    and trimmed.clinics == region.clinics
    and trimmed.max_minutes == region.max_minutes
    and trimmed.target == region.target
}

// So a law that requires `is_trimmed` covers every closed clinic of every region.
pub proof fn deleting_trips_trims(region: Region, closed: Int) {
  require not is_open(region, closed)

  spec trips = region.trips.filter(trip => trip.clinic != closed)
  claim is_trimmed(region, closed, Region { ..region, trips })
}

pub proof fn stays_valid(region: Region, closed: Int, trimmed: Region) {
  require is_trimmed(region, closed, trimmed), is_valid(region)
  claim is_valid(trimmed)
}

proof fn same_pulls(region: Region, closed: Int, trimmed: Region, settlement: Int, clinic: Int) {
  require is_trimmed(region, closed, trimmed)
  claim pull(trimmed, settlement, clinic) == pull(region, settlement, clinic)
  claim total_pull(trimmed, settlement) == total_pull(region, settlement)
}

proof fn same_denominator(region: Region, closed: Int, trimmed: Region, count: Int) {
  require is_trimmed(region, closed, trimmed)
  claim common_denominator(trimmed, count) == common_denominator(region, count)

  if count > 0 {
    same_denominator(region, closed, trimmed, count - 1)
    same_pulls(region, closed, trimmed, count - 1, closed)
  }
}

proof fn same_sent(region: Region, closed: Int, trimmed: Region, settlement: Int, clinic: Int) {
  require is_trimmed(region, closed, trimmed)
  claim sent(trimmed, settlement, clinic) == sent(region, settlement, clinic)

  same_denominator(region, closed, trimmed, region.populations.size)
  same_pulls(region, closed, trimmed, settlement, clinic)
}

proof fn same_lift(region: Region, closed: Int, trimmed: Region, settlement: Int, clinic: Int) {
  require is_trimmed(region, closed, trimmed)
  claim lift(trimmed, settlement, clinic) == lift(region, settlement, clinic)

  prove every at in settlements(region) {
    sent(trimmed, at, clinic) == sent(region, at, clinic)
  } by {
    same_sent(region, closed, trimmed, at, clinic)
  }

  prove demand_on(trimmed, clinic) == demand_on(region, clinic)
}

proof fn same_score(region: Region, closed: Int, trimmed: Region, posts: [Int], settlement: Int) {
  require is_trimmed(region, closed, trimmed)
  claim score(trimmed, posts, settlement) == score(region, posts, settlement)

  prove every at in sharing.clinics(region) {
    lift(trimmed, settlement, at) == lift(region, settlement, at)
  } by {
    same_lift(region, closed, trimmed, settlement, at)
  }
}

pub proof fn same_access(region: Region, closed: Int, trimmed: Region, posts: [Int]) {
  require is_trimmed(region, closed, trimmed)
  claim every at in settlements(region) {
    can_reach_a_clinic(trimmed, at) == can_reach_a_clinic(region, at)
  }

  claim every at in settlements(region) {
    score(trimmed, posts, at) == score(region, posts, at)
  } by {
    same_score(region, closed, trimmed, posts, at)
  }

  claim total_shortfall(trimmed, posts) == total_shortfall(region, posts)
}

proof fn same_reduction(region: Region, closed: Int, trimmed: Region, posts: [Int], clinic: Int) {
  require is_trimmed(region, closed, trimmed)
  claim reduction(trimmed, posts, clinic) == reduction(region, posts, clinic)

  same_access(region, closed, trimmed, posts)
  same_access(region, closed, trimmed, posts + [clinic])
}

proof fn same_reductions(region: Region, closed: Int, trimmed: Region, posts: [Int]) {
  require is_trimmed(region, closed, trimmed)
  claim every at in 0..region.clinics.size {
    reduction(trimmed, posts, at) == reduction(region, posts, at)
  } by {
    same_reduction(region, closed, trimmed, posts, at)
  }
}

proof fn is_still_a_plan(
  region: Region,
  closed: Int,
  trimmed: Region,
  posts: [Int],
  offered: Int,
  least_gain: Int,
) {
  require is_trimmed(region, closed, trimmed), is_plan(trimmed, posts, offered, least_gain)
  claim is_plan(region, posts, offered, least_gain)

  same_reductions(region, closed, trimmed, posts)

  // Each post was chosen by reductions that are the same in both regions.
  prove every at, chosen in posts {
    is_best(region, posts[..at], chosen) and gains_enough(region, posts[..at], chosen, least_gain)
  }
}

proof fn same_people_near(region: Region, closed: Int, trimmed: Region, clinic: Int) {
  require is_trimmed(region, closed, trimmed)
  claim people_near(trimmed, clinic) == people_near(region, clinic)

  prove every at in settlements(region) {
    is_within_reach(trimmed, at, clinic) == is_within_reach(region, at, clinic)
  }
}

proof fn same_unreached_clinics(
  region: Region,
  closed: Int,
  trimmed: Region,
  report: Report,
  trimmed_report: Report,
) {
  require is_trimmed(region, closed, trimmed)
  require lists_unreached_clinics(report, region), lists_unreached_clinics(trimmed_report, trimmed)
  claim trimmed_report.unreached_clinics == report.unreached_clinics
  claim trimmed_report.unreached_staff == report.unreached_staff

  prove every at in sharing.clinics(region) {
    people_near(trimmed, at) == people_near(region, at)
  } by {
    same_people_near(region, closed, trimmed, at)
  }
}

pub proof fn same_report(
  region: Region,
  closed: Int,
  trimmed: Region,
  posts: [Int],
  report: Report,
  trimmed_report: Report,
) {
  require is_trimmed(region, closed, trimmed)
  require is_report_on(report, region, posts), is_report_on(trimmed_report, trimmed, posts)
  claim identical(trimmed_report, report)

  same_access(region, closed, trimmed, posts)
  same_unreached_clinics(region, closed, trimmed, report, trimmed_report)
  all = settlements(region)
  filter_same(
    all,
    at => not can_reach_a_clinic(trimmed, at),
    at => not can_reach_a_clinic(region, at),
  )
  sum_same(
    all,
    at => reached_people(trimmed, at) * own_gap(score(trimmed, posts, at), trimmed.target),
    at => reached_people(region, at) * own_gap(score(region, posts, at), region.target),
  )
  prove trimmed_report.unreached_population == report.unreached_population
  prove settlements(trimmed).sum(at => reached_people(trimmed, at))
    == settlements(region).sum(at => reached_people(region, at))
  prove settlements(trimmed).sum(at => reached_people(trimmed, at) * score(trimmed, posts, at))
    == settlements(region).sum(at => reached_people(region, at) * score(region, posts, at))
}

pub proof fn same_plan(
  region: Region,
  closed: Int,
  trimmed: Region,
  offered: Int,
  least_gain: Int,
  plan: Plan,
  trimmed_plan: Plan,
) {
  require is_trimmed(region, closed, trimmed)
  require is_plan_for(plan, region, offered, least_gain),
    is_plan_for(trimmed_plan, trimmed, offered, least_gain)
  claim identical(trimmed_plan, plan)

  is_still_a_plan(region, closed, trimmed, trimmed_plan.posts, offered, least_gain)
  greedy.stricter_plan_is_cut(
    region, offered, plan.posts, least_gain, trimmed_plan.posts, least_gain,
  )
  same_report(region, closed, trimmed, plan.posts, plan.after, trimmed_plan.after)
}

pub proof fn same_districts(
  region: Region,
  closed: Int,
  trimmed: Region,
  posts: [Int],
  codes: [u32],
  districts: [District],
  trimmed_districts: [District],
) {
  require is_trimmed(region, closed, trimmed), are_valid_codes(region, codes)
  require are_districts_of(districts, region, posts, codes),
    are_districts_of(trimmed_districts, trimmed, posts, codes)
  claim identical(trimmed_districts, districts)

  district.codes_are_unique(
    districts,
    trimmed_districts,
    codes,
    min(districts.size, trimmed_districts.size),
  )
  prove every at, listed in districts { identical(trimmed_districts[at], listed) } by {
    same_figures(region, closed, trimmed, posts, codes, listed, trimmed_districts[at])
  }
}

proof fn same_figures(
  region: Region,
  closed: Int,
  trimmed: Region,
  posts: [Int],
  codes: [u32],
  listed: District,
  trimmed_listed: District,
) {
  require is_trimmed(region, closed, trimmed),
    are_valid_codes(region, codes),
    trimmed_listed.code == listed.code
  require has_own_figures(listed, region, posts, codes),
    has_own_figures(trimmed_listed, trimmed, posts, codes)
  claim identical(trimmed_listed, listed)

  same_access(region, closed, trimmed, posts)
  own = members(codes, listed.code, codes.size)
  prove every at in own { settlements(region).has(at) }
  sum_same(own, at => reached_people(trimmed, at), at => reached_people(region, at))
  sum_same(
    own,
    at => reached_people(trimmed, at) * score(trimmed, posts, at),
    at => reached_people(region, at) * score(region, posts, at),
  )
}

// While the clinic stays closed, every other brings the same people in both regions.
proof fn same_brought(region: Region, closed: Int, trimmed: Region, opened: [Int], clinic: Int) {
  require is_trimmed(region, closed, trimmed), not opened.has(closed)
  claim people_brought(trimmed, opened, clinic)
    == if clinic == closed { 0 } else { people_brought(region, opened, clinic) }

  prove every at in settlements(region) {
    people_waiting(trimmed, opened, at) == people_waiting(region, opened, at)
  }

  prove every at in settlements(region) {
    is_near(trimmed, at, clinic) == (clinic != closed and is_near(region, at, clinic))
  }
}

proof fn same_sites(region: Region, closed: Int, trimmed: Region, offer: Offer, earlier: [Choice]) {
  require is_trimmed(region, closed, trimmed), every made in earlier { made.clinic != closed }

  spec opened = clinics_of(earlier)
  claim every site in offer.sites {
    people_brought(trimmed, opened, site.clinic)
      == if site.clinic == closed { 0 } else { people_brought(region, opened, site.clinic) }
  } by {
    same_brought(region, closed, trimmed, opened, site.clinic)
  }
}

proof fn same_dependents(region: Region, closed: Int, trimmed: Region, clinic: Int) {
  require is_trimmed(region, closed, trimmed)
  claim people_depending(trimmed, clinic) == people_depending(region, clinic)

  prove every at in settlements(region) {
    depends_on(trimmed, at, clinic) == depends_on(region, at, clinic)
  }
}

proof fn same_openings(
  region: Region,
  closed: Int,
  trimmed: Region,
  offer: Offer,
  openings: [Opening],
  trimmed_openings: [Opening],
) {
  require is_trimmed(region, closed, trimmed), every made in openings { made.clinic != closed }
  require are_openings_for(openings, region, offer),
    are_openings_for(trimmed_openings, trimmed, offer)
  claim trimmed_openings == openings

  choices = choices_of(openings)
  same_sites(region, closed, trimmed, offer, choices)
  prove every at, made in choices { is_best_opening(trimmed, offer, choices[..at], made) } by {
    same_sites(region, closed, trimmed, offer, choices[..at])
  }

  after = with_openings(region, offer, choices)
  trimmed_after = with_openings(trimmed, offer, choices)
  prove is_trimmed(after, closed, trimmed_after)
  prove every made in openings {
    people_depending(trimmed_after, made.clinic) == people_depending(after, made.clinic)
  } by {
    same_dependents(after, closed, trimmed_after, made.clinic)
  }

  siting.openings_are_unique(trimmed, offer, openings, trimmed_openings)
}

pub proof fn same_opening_plan(
  region: Region,
  closed: Int,
  trimmed: Region,
  offer: Offer,
  plan: OpeningPlan,
  trimmed_plan: OpeningPlan,
) {
  require is_trimmed(region, closed, trimmed), every made in plan.openings { made.clinic != closed }
  require is_opening_plan_for(plan, region, offer),
    is_opening_plan_for(trimmed_plan, trimmed, offer)

  spec after = opened_by(plan, region, offer)
  spec trimmed_after = opened_by(plan, trimmed, offer)
  claim is_trimmed(after, closed, trimmed_after)
  claim identical(trimmed_plan, plan)

  same_openings(region, closed, trimmed, offer, plan.openings, trimmed_plan.openings)
  prove is_trimmed(after, closed, trimmed_after)
  left = offer.posts - plan.team_posts
  same_plan(after, closed, trimmed_after, left, offer.least_gain, plan.rest, trimmed_plan.rest)

  // The same settlements are worse off, since the scores are the same both before and after.
  same_access(region, closed, trimmed, [])
  same_access(after, closed, trimmed_after, plan.rest.posts)
  filter_same(
    settlements(region),
    at => score(trimmed_after, plan.rest.posts, at) < score(trimmed, [], at),
    at => score(after, plan.rest.posts, at) < score(region, [], at),
  )
}

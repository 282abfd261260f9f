// Each district's own figures.

import /district { District, DistrictProblem }
import /offer { Offer, SiteProblem }
import /opening { Opening }
import /reach
import /region { Problem, Region }
import ./model
import ./outcomes { Outcome }
import ./samples {
  Sample, apart, clinic, is_close, random_codes, random_proposal, random_sample, site, trip,
}

fn district(code: u32, population: Int, mean_score: F64?, unreached: Int = 0) -> District {
  District { code, population, mean_score, unreached_population: unreached }
}

fn assessed(sample: Sample, codes: [u32]) -> List<District> {
  var scores = sample.blank_scores()
  reach.assess_by_district(sample.region(), codes, edit scores).1
}

// True if the districts are the same, apart from rounding in their means.
fn agree(found: [District], expected: [District]) -> Bool {
  found.size == expected.size
    and List
      .filled_by(found.size, at => {
        found[at].code == expected[at].code
          and found[at].population == expected[at].population
          and found[at].unreached_population == expected[at].unreached_population
          and (found[at].mean_score is none) == (expected[at].mean_score is none)
          and is_close(found[at].mean_score else 0.0, expected[at].mean_score else 0.0)
      })
      .all(it => it)
}

const only_posts = Offer { sites: [], budget: 0, posts: 10 }

fn three_towns() -> Sample {
  Sample {
    populations: [1000, 3000, 3000],
    clinics: [clinic(8, 0), clinic(3, 6)],
    trips: [trip(0, 0, 10), trip(1, 0, 45), trip(2, 1, 20)],
  }
}

test "a district's mean counts each of its settlements by its people" {
  sample = three_towns()
  var scores = sample.blank_scores()
  (_, districts) = reach.assess_by_district(sample.region(), [12, 7, 12], edit scores)
  expect is_close(scores[0], 200.0) and is_close(scores[1], 200.0) and is_close(scores[2], 100.0)
  expect agree(districts, [district(7, 3000, 200.0), district(12, 4000, 125.0)])

  // The third score is rounded up to 100.000000002, and the mean is of that.
  expect districts[1].mean_score == 500_000_000_006_000.0 / 1e9 / 4000.0
}

test "a plan's districts are as they would be with its posts filled" {
  sample = three_towns()
  var scores = sample.blank_scores()
  (plan, districts) = reach.place_posts_by_district(sample.region(), [12, 7, 12], 10, edit scores)
  expect plan.added == [0, 6] and plan.unplaced == 4
  expect agree(districts, [district(7, 3000, 200.0), district(12, 4000, 275.0)])

  (cut, cut_districts) =
    reach.place_posts_by_district(sample.region(), [12, 7, 12], 10, edit scores, 1200)
  expect cut.added == [0, 2]
  expect agree(cut_districts, [district(7, 3000, 200.0), district(12, 4000, 175.0)])
}

test "the people that an opening brings are in their district's mean" {
  sample = Sample {
    populations: [1000, 1000, 2000],
    clinics: [clinic(6, 0), clinic(0, 0)],
    trips: [trip(0, 0, 10), trip(1, 0, 30), trip(1, 1, 30), trip(2, 1, 10)],
  }

  offer = Offer { sites: [site(1, 2, 5, 1)], budget: 1, posts: 4 }
  var scores = sample.blank_scores()
  (plan, districts) = reach.open_clinics_by_district(sample.region(), [1, 2, 2], offer, edit scores)
  expect plan.openings.map(made => made.clinic) == [1] and plan.rest.added == [0, 2]
  expect is_close(scores[0], 400.0) and is_close(scores[1], 280.0) and is_close(scores[2], 160.0)
  expect agree(districts, [district(1, 1000, 400.0), district(2, 3000, 200.0)])

  // Until then, the second district's mean is of just its first settlement.
  expect agree(assessed(sample, [1, 2, 2]), [
    district(1, 1000, 300.0),
    district(2, 3000, 300.0, 2000),
  ])
}

test "one call opens a site, places posts, and reports on the clinics and the districts" {
  sample = Sample {
    populations: [1000, 1000, 2000, 500, 0],
    clinics: [clinic(6, 0), clinic(0, 0), clinic(9, 0), clinic(0, 0)],
    trips: [
      trip(0, 0, 10),
      trip(1, 0, 30),
      trip(1, 1, 30),
      trip(2, 1, 10),
      trip(3, 3, 10),
      trip(4, 2, 10),
    ],
  }

  sites = [site(1, 2, 5, 70), site(3, 1, 0, 1)]
  offer = Offer { sites, budget: 100, posts: 10, least_reach: 501, least_gain: 1200 }
  var scores = sample.blank_scores()
  (plan, districts) =
    reach.open_clinics_by_district(sample.region(), [1, 2, 2, 2, 3], offer, edit scores)

  expect plan.openings == [Opening { clinic: 1, brought: 2000, dependents: 2000 }]
  expect plan.budget_left == 30
  expect plan.team_posts == 2 and plan.rest.posts == [1] and plan.rest.unplaced == 7
  expect Outcome { plan, scores }.has_scores([400.0, 260.0, 120.0, 0.0, 0.0])
  expect plan.worse_off == [1] and plan.worse_off_population == 1000

  after = plan.rest.after
  expect after.unreached == [3] and after.unreached_clinics == [2] and after.unreached_staff == 9
  expect agree(districts, [
    district(1, 1000, 400.0, 0),
    district(2, 3500, 500.0 / 3.0, 500),
    district(3, 0, none, 0),
  ])
}

test "districts are listed once each, lowest code first" {
  expect agree(assessed(three_towns(), [4_294_967_295, 0, 5]), [
    district(0, 3000, 200.0),
    district(5, 3000, 100.0),
    district(4_294_967_295, 1000, 200.0),
  ])
  expect agree(assessed(three_towns(), [0, 0, 0]), [district(0, 7000, 157.0 + 1.0 / 7.0)])
}

test "a settlement with no people gets its district listed, and changes no mean" {
  var sample = three_towns()
  sample.populations.push(0)
  sample.trips.push(trip(3, 0, 5))

  before = assessed(three_towns(), [12, 7, 12])
  expect assessed(sample, [12, 7, 12, 9]) == [before[0], district(9, 0, none), before[1]]
  expect assessed(sample, [12, 7, 12, 12]) == before
}

test "people out of reach are in their district's population, and not in its mean" {
  var sample = three_towns()
  sample.populations.extend([500, 70])
  sample.trips.push(trip(3, 0, 61))

  expect agree(assessed(sample, [12, 7, 12, 7, 9]), [
    district(7, 3500, 200.0, 500),
    district(9, 70, none, 70),
    district(12, 4000, 125.0),
  ])
}

test "a district with the best mean shows that most of its people are out of reach" {
  sample = Sample {
    populations: [1000, 99_000, 100_000],
    clinics: [clinic(5, 0), clinic(300, 0), clinic(0, 0)],
    trips: [trip(0, 0, 10), trip(2, 1, 10), trip(1, 2, 10)],
  }

  codes: List<u32> = [1, 1, 2]
  as_given = [district(1, 100_000, 500.0, 99_000), district(2, 100_000, 300.0, 0)]
  var scores = sample.blank_scores()
  (_, assessed_districts) = reach.assess_by_district(sample.region(), codes, edit scores)
  expect agree(assessed_districts, as_given)
  (_, planned_districts) = reach.place_posts_by_district(sample.region(), codes, 50, edit scores)
  expect agree(planned_districts, as_given)

  offer = Offer { sites: [site(2, 50, 0, 1)], budget: 1, posts: 50 }
  (plan, districts) = reach.open_clinics_by_district(sample.region(), codes, offer, edit scores)
  expect plan.openings.map(made => made.dependents) == [99_000]
  expect agree(districts, [district(1, 100_000, 55.0, 0), district(2, 100_000, 300.0, 0)])
}

test "a district with no mean may have billions out of reach, or nobody" {
  sample = Sample {
    populations: [4_294_967_295, 4_294_967_295, 0, 1000],
    clinics: [clinic(4, 0)],
    trips: [trip(0, 0, 61), trip(3, 0, 60)],
  }

  expect assessed(sample, [3, 3, 9, 5]) == [
    district(3, 8_589_934_590, none, 8_589_934_590),
    district(5, 1000, 400.0, 0),
    district(9, 0, none, 0),
  ]
}

test "a district may have more people than fit in 32 bits" {
  sample = Sample {
    populations: [4_294_967_295, 4_294_967_295],
    clinics: [clinic(0, 1)],
    trips: [trip(0, 0, 0), trip(1, 0, 60)],
  }

  expect assessed(sample, [3, 3]) == [district(3, 8_589_934_590, 0.0)]
}

test "a district's scores may add up to more than fits in 64 bits" {
  sample = Sample {
    populations: [1, 1],
    clinics: [clinic(4_294_967_295, 0), clinic(4_294_967_295, 0)],
    trips: [trip(0, 0, 0), trip(1, 1, 0)],
  }

  expect agree(assessed(sample, [3, 3]), [district(3, 2, 429_496_729_500_000.0)])
}

test "a list of districts that's too short or too long is refused" {
  sample = three_towns()
  codes: List<u32> = if each(true, false) { [12, 7] } else { [12, 7, 12, 7] }
  var scores = sample.blank_scores()
  expect reach.assess_by_district(
    sample.region(),
    codes,
    edit scores,
  ) fails DistrictProblem.wrong_number_of_codes
  expect reach.place_posts_by_district(
    sample.region(),
    codes,
    10,
    edit scores,
  ) fails DistrictProblem.wrong_number_of_codes
  expect reach.open_clinics_by_district(
    sample.region(),
    codes,
    only_posts,
    edit scores,
  ) fails DistrictProblem.wrong_number_of_codes
  expect scores == sample.blank_scores()
}

test "a faulty site is still refused, once the districts are right" {
  sample = three_towns()
  offer = Offer { ..only_posts, sites: [site(0, 1, 0, 1)] }
  var scores = sample.blank_scores()
  expect reach.open_clinics_by_district(
    sample.region(),
    [1],
    offer,
    edit scores,
  ) fails DistrictProblem.wrong_number_of_codes
  expect reach.open_clinics_by_district(
    sample.region(),
    [1, 1, 1],
    offer,
    edit scores,
  ) fails SiteProblem.already_open(0)
  expect scores == sample.blank_scores()
}

test "the scores' length is checked before the districts', and the region after" {
  sample = Sample { ..three_towns(), target: 0 }
  var scores = sample.blank_scores(), too_few = [0.0]
  expect reach.assess_by_district(
    sample.region(),
    [1],
    edit too_few,
  ) fails Problem.wrong_number_of_scores
  expect reach.assess_by_district(
    sample.region(),
    [1],
    edit scores,
  ) fails DistrictProblem.wrong_number_of_codes
  expect reach.assess_by_district(sample.region(), [1, 1, 1], edit scores) fails Problem.no_target
  expect scores == sample.blank_scores()
}

test "a plan is refused for its scores, then its codes, then its target, and then its sites" {
  sample = apart([1000], [clinic(4, 0)])
  valid = sample.region()
  aimless = Region { ..valid, target: 0 }
  offer = Offer { ..only_posts, sites: [site(0, 0, 0, 0)] }
  var two = [-1.0, -1.0], one = [-1.0]

  expect reach.open_clinics_by_district(
    aimless,
    [1, 1],
    offer,
    edit two,
  ) fails Problem.wrong_number_of_scores
  expect reach.open_clinics_by_district(
    aimless,
    [1, 1],
    offer,
    edit one,
  ) fails DistrictProblem.wrong_number_of_codes
  expect reach.open_clinics_by_district(aimless, [1], offer, edit one) fails Problem.no_target
  expect reach.open_clinics_by_district(valid, [1], offer, edit one) fails SiteProblem.already_open(
    0
  )

  expect reach.place_posts_by_district(
    aimless,
    [1, 1],
    10,
    edit two,
  ) fails Problem.wrong_number_of_scores
  expect reach.place_posts_by_district(
    aimless,
    [1, 1],
    10,
    edit one,
  ) fails DistrictProblem.wrong_number_of_codes
  expect reach.place_posts_by_district(aimless, [1], 10, edit one) fails Problem.no_target
  expect reach.place_posts_by_district(valid, [1], 10, edit one).1 == [district(1, 1000, 400.0)]
}

test "with an empty list, a call answers as it does without districts" {
  sample = three_towns()
  var scores = sample.blank_scores(), scores_without = sample.blank_scores()
  summary = reach.assess(sample.region(), edit scores_without)
  expect reach.assess_by_district(sample.region(), [], edit scores) == (summary, [])
  expect scores == scores_without

  plan = reach.place_posts(sample.region(), 10, edit scores_without)
  expect reach.place_posts_by_district(sample.region(), [], 10, edit scores) == (plan, [])
  expect scores == scores_without

  scores = sample.blank_scores()
  opened = reach.open_clinics(sample.region(), only_posts, edit scores_without)
  expect reach.open_clinics_by_district(sample.region(), [], only_posts, edit scores)
    == (opened, [])
  expect scores == scores_without
}

test "assessing by district agrees with the model, and changes nothing else" {
  seed = u64(each(0..300))
  sample = random_sample(seed)
  codes = random_codes(sample, seed)
  var scores = sample.blank_scores(), scores_without = sample.blank_scores()
  (summary, districts) = reach.assess_by_district(sample.region(), codes, edit scores)

  expect agree(districts, model.districts(sample, codes))
  expect districts.sum(it => it.population) == sample.populations.sum(people => Int(people))
  expect districts.sum(it => it.unreached_population) == summary.unreached_population
  expect summary == reach.assess(sample.region(), edit scores_without) and scores == scores_without
}

test "placing posts by district agrees with the model, and changes nothing else" {
  seed = u64(each(0..200))
  least_gain = u32(each(0, 900))
  var sample = random_sample(seed)
  codes = random_codes(sample, seed)
  var scores = sample.blank_scores(), scores_without = sample.blank_scores()
  (plan, districts) =
    reach.place_posts_by_district(sample.region(), codes, 12, edit scores, least_gain)
  expect plan == reach.place_posts(sample.region(), 12, edit scores_without, least_gain)
  expect scores == scores_without

  for post in plan.posts { sample = model.with_post(sample, post) }
  expect agree(districts, model.districts(sample, codes))
}

test "opening clinics by district agrees with the model, and changes nothing else" {
  seed = u64(each(0..200))
  proposal = random_proposal(seed)
  var sample = proposal.sample
  codes = random_codes(sample, seed)
  var scores = sample.blank_scores(), scores_without = sample.blank_scores()
  (plan, districts) =
    reach.open_clinics_by_district(sample.region(), codes, proposal.offer(), edit scores)
  expect plan == reach.open_clinics(sample.region(), proposal.offer(), edit scores_without)
  expect scores == scores_without

  (_, left) = model.open_sites(proposal)
  sample = left.sample
  for post in plan.rest.posts { sample = model.with_post(sample, post) }
  expect agree(districts, model.districts(sample, codes))
}

test "a region that's all one district has that district's mean" {
  sample = random_sample(u64(each(0..100)))
  var scores = sample.blank_scores()
  codes = List.filled(scores.size, u32(5))
  (summary, districts) = reach.assess_by_district(sample.region(), codes, edit scores)
  expect districts.size == min(1, codes.size)
  expect districts.all(it => it.mean_score == summary.mean_score)
}

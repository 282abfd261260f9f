// The whole answer of `open_clinics`: its openings, its other posts, who is worse off, and its
// refusals. The rules for which site comes next are in choosing_sites.tests.

import /offer { SiteProblem }
import /reach { OpeningPlan }
import /region { Problem }
import ./model
import ./outcomes { Outcome, after_opening }
import ./samples {
  Proposal, Sample, apart, clinic, is_close, random_proposal, scores_of, site, trip,
}

// Returns the clinic of each opening, and the people that it brought.
fn brought_by(found: Outcome<OpeningPlan>) -> List<(Int, Int)> {
  found.plan.openings.map(made => (made.clinic, made.brought))
}

fn dependents_of(found: Outcome<OpeningPlan>) -> List<Int> {
  found.plan.openings.map(made => made.dependents)
}

// Clinic 1 reaches all that clinic 2 does, and one settlement more.
fn overlapping_sites() -> Proposal {
  sample = Sample {
    populations: [1000, 2000, 1000, 500],
    clinics: [clinic(4, 0), clinic(0, 0), clinic(0, 0), clinic(0, 0)],
    trips: [
      trip(0, 0, 10),
      trip(1, 1, 20),
      trip(2, 1, 60),
      trip(1, 2, 20),
      trip(2, 2, 61),
      trip(3, 3, 5),
    ],
  }

  sites = [site(3, 2, 4, 10), site(2, 2, 4, 10), site(1, 2, 4, 10)]
  Proposal { sample, sites, budget: 30, posts: 10 }
}

test "a site stays closed once others reach all of its people" {
  found = after_opening(overlapping_sites())
  expect brought_by(found) == [(1, 3000), (3, 500)] and found.plan.budget_left == 10

  rest = found.plan.rest
  expect found.plan.team_posts == 4 and rest.added == [0, 4, 0, 0] and rest.unplaced == 2
  expect found.has_scores([400.0, 200.0, 200.0, 400.0]) and is_close(rest.after.shortfall, 3.0)
  expect rest.after.unreached == [] and found.plan.worse_off == []
}

test "a dearer site comes later, and wins a tie if its clinic is earlier" {
  var proposal = Proposal { ..overlapping_sites(), posts: 4 }
  proposal.sites[2].cost = 20
  found = after_opening(proposal)
  expect brought_by(found) == [(2, 2000), (1, 1000)] and found.plan.budget_left == 0
  expect found.plan.team_posts == 4
    and found.plan.rest.posts == []
    and found.plan.rest.unplaced == 0
  expect found.has_scores([400.0, 150.0, 100.0, 0.0]) and found.plan.rest.after.unreached == [3]

  poorer = after_opening(Proposal { ..proposal, budget: 29 })
  expect brought_by(poorer) == [(2, 2000), (3, 500)] and poorer.plan.budget_left == 9
  expect poorer.has_scores([400.0, 100.0, 0.0, 400.0])
}

test "a site opens if it brings the least reach or more" {
  expect after_opening(Proposal { ..overlapping_sites(), least_reach: 500 })
    == after_opening(overlapping_sites())

  found = after_opening(Proposal { ..overlapping_sites(), least_reach: 501 })
  expect brought_by(found) == [(1, 3000)] and found.plan.budget_left == 20
  expect found.plan.rest.unplaced == 4 and found.plan.rest.after.unreached == [3]
}

test "the least gain doesn't apply to teams" {
  found = after_opening(Proposal { ..overlapping_sites(), least_gain: 1400 })
  expect brought_by(found) == [(1, 3000), (3, 500)]
  expect found.plan.rest.added == [0, 2, 0, 0] and found.plan.rest.unplaced == 4

  strict = after_opening(Proposal { ..overlapping_sites(), least_gain: 4_294_967_295 })
  expect brought_by(strict) == brought_by(found) and strict.plan.rest.unplaced == 6
}

test "posts that are too few for a team are placed" {
  var proposal = Proposal { ..overlapping_sites(), posts: 3 }
  proposal.sites[2].team = 4
  found = after_opening(proposal)
  expect brought_by(found) == [(2, 2000)] and found.plan.budget_left == 20
  expect found.plan.rest.posts == [2] and found.has_scores([400.0, 150.0, 0.0, 0.0])

  after = found.plan.rest.after
  expect after.unreached == [2, 3] and after.unreached_population == 1500
}

test "a hamlet's team can take every post from a town with nobody, unless there's a least reach" {
  sample = apart([5, 50_000], [clinic(0, 0), clinic(0, 100)])
  proposal = Proposal { sample, sites: [site(0, 10, 0, 1)], budget: 1, posts: 10, least_gain: 1000 }
  found = after_opening(proposal)
  expect brought_by(found) == [(0, 5)] and found.scores == [200_000.0, 0.0]
  expect found.plan.worse_off == []

  passed_over = after_opening(Proposal { ..proposal, least_reach: 6 })
  expect brought_by(passed_over) == [] and passed_over.plan.rest.added == [0, 10]
  expect passed_over.scores == [0.0, 20.0] and passed_over.plan.rest.after.unreached == [0]
}

test "an opening brings an empty settlement within reach too, if the posts cover its team" {
  sample = Sample {
    populations: [1000, 0],
    clinics: [clinic(0, 0)],
    trips: [trip(0, 0, 10), trip(1, 0, 10)],
  }

  proposal = Proposal { sample, sites: [site(0, 4, 0, 1)], budget: 1, posts: 4 }
  found = after_opening(proposal)
  expect brought_by(found) == [(0, 1000)] and found.scores == [400.0, 0.0]
  expect found.plan.rest.after.unreached == []

  short = after_opening(Proposal { ..proposal, posts: 3 })
  expect brought_by(short) == [] and short.plan.rest.unplaced == 3
  expect short.plan.rest.after.unreached == [0, 1] and short.plan.rest.after.mean_score is none
}

// Settlement 1 is halfway between a good clinic and the site.
fn valley(people: u32, posts: u32) -> Proposal {
  sample = Sample {
    populations: [people, people, 2 * people],
    clinics: [clinic(6, 0), clinic(0, 0)],
    trips: [trip(0, 0, 10), trip(1, 0, 30), trip(1, 1, 30), trip(2, 1, 10)],
  }

  Proposal { sample, sites: [site(1, 2, 5, 1)], budget: 1, posts }
}

test "a village that trades some of a good clinic for a thin one is listed as worse off" {
  expect scores_of(valley(1000, 4).sample) == [300.0, 300.0, 0.0]

  found = after_opening(valley(1000, 4))
  expect brought_by(found) == [(1, 2000)] and found.plan.rest.added == [0, 2]
  expect found.has_scores([400.0, 280.0, 160.0])
  expect found.plan.worse_off == [1] and found.plan.worse_off_population == 1000

  even = after_opening(valley(1000, 5))
  expect even.has_scores([400.0, 300.0, 200.0])
  expect even.plan.worse_off == [] and even.plan.worse_off_population == 0
}

test "rounding alone can make a settlement worse off, by a hair" {
  // Unrounded, settlement 1 would score just the same.
  proposal = valley(1017, 5)
  found = after_opening(proposal)
  expect scores_of(proposal.sample)[1] == 294.985250742 and found.scores[1] == 294.985250741
  expect found.plan.worse_off == [1]
}

test "a fall that's too small for the floats to show is listed" {
  sample = Sample {
    populations: [1, 4_000_000_000, 4_000_000_000],
    clinics: [clinic(4_000_000_000, 0), clinic(10, 0), clinic(0, 0)],
    trips: [trip(0, 0, 0), trip(0, 1, 0), trip(0, 2, 0), trip(1, 1, 0), trip(2, 2, 0)],
  }

  found = after_opening(Proposal { sample, sites: [site(2, 1, 0, 1)], budget: 1, posts: 1 })
  expect found.scores[0] == scores_of(sample)[0] and found.plan.worse_off == [0]
}

test "those who are listed as worse off are just those whose scores fall" {
  proposal = random_proposal(u64(each(0..300)))
  found = after_opening(proposal)
  before = scores_of(proposal.sample)

  // These scores are small enough for floats to keep every billionth.
  fallen = List.filled_by(before.size, at => at).filter(at => found.scores[at] < before[at])
  expect found.plan.worse_off == fallen
  expect found.plan.worse_off_population == fallen.sum(at => Int(proposal.sample.populations[at]))
}

test "nobody depends on a clinic that a later opening makes needless" {
  sample = Sample {
    populations: [1000, 4000],
    clinics: [clinic(0, 0), clinic(0, 0)],
    trips: [trip(0, 0, 10), trip(0, 1, 10), trip(1, 1, 10)],
  }

  sites = [site(0, 5, 0, 10), site(1, 20, 0, 60)]
  var proposal = Proposal { sample, sites, budget: 70, posts: 25 }
  expect brought_by(after_opening(proposal)) == [(0, 1000), (1, 4000)]
  expect dependents_of(after_opening(proposal)) == [0, 4000]

  // Dropping it puts nobody out of reach, but does lower the scores.
  expect after_opening(proposal).has_scores([6500.0 / 9.0, 4000.0 / 9.0])
  expect after_opening(Proposal { ..proposal, sites: [sites[1]] }).has_scores([400.0, 400.0])

  proposal.sample.trips[1].minutes = 61
  expect dependents_of(after_opening(proposal)) == [1000, 4000]
}

test "nobody may depend on either of two openings, though their people need one of them" {
  sample = Sample {
    populations: [1000, 2000, 3000, 500],
    clinics: [clinic(0, 0), clinic(0, 0), clinic(0, 0), clinic(0, 1)],
    trips: [
      trip(0, 0, 10),
      trip(0, 1, 10),
      trip(1, 1, 10),
      trip(1, 2, 10),
      trip(2, 2, 10),
      trip(3, 0, 10),
      trip(3, 3, 10),
    ],
  }

  sites = [site(0, 1, 0, 1), site(1, 1, 0, 10), site(2, 1, 0, 100)]
  proposal = Proposal { sample, sites, budget: 111, posts: 3 }
  found = after_opening(proposal)
  expect brought_by(found) == [(0, 1000), (1, 2000), (2, 3000)]
  expect dependents_of(found) == [0, 0, 3000]

  poorer = after_opening(Proposal { ..proposal, budget: 110 })
  expect brought_by(poorer) == [(0, 1000), (1, 2000)] and dependents_of(poorer) == [0, 2000]

  without_both = after_opening(Proposal { ..proposal, sites: [sites[2]] })
  expect without_both.plan.rest.after.unreached == [0]
}

test "a hair more for each unit of cost is enough" {
  sample = Sample {
    populations: [4_294_967_295, 4_294_967_294],
    clinics: [clinic(0, 0), clinic(0, 0)],
    trips: [trip(0, 0, 0), trip(1, 1, 0)],
  }

  sites = [site(0, 1, 0, 4_294_967_294), site(1, 1, 0, 4_294_967_293)]
  found = after_opening(Proposal { sample, sites, budget: 4_294_967_295, posts: 2 })
  expect brought_by(found) == [(1, 4_294_967_294)]
  expect found.plan.budget_left == 2 and found.plan.rest.unplaced == 1
}

test "with no budget or no sites, it's a plan of posts alone" {
  proposal = each(
    Proposal { ..overlapping_sites(), budget: 0 },
    Proposal { ..overlapping_sites(), sites: [] },
  )
  found = after_opening(proposal)
  expect brought_by(found) == [] and found.plan.team_posts == 0
  expect found.plan.budget_left == proposal.budget

  var scores = proposal.sample.blank_scores()
  expect found.plan.rest == reach.place_posts(proposal.sample.region(), 10, edit scores)
  expect found.scores == scores
  expect found.plan.rest.unplaced == 10 and found.plan.rest.after.unreached == [1, 2, 3]
}

// Returns why the sites were refused, and checks that the scores were left alone.
fn refusal_of(proposal: Proposal) -> SiteProblem? {
  var scores = proposal.sample.blank_scores()
  _ = reach.open_clinics(
    proposal.sample.region(),
    proposal.offer(),
    edit scores,
  ) catch SiteProblem(problem) {
    expect scores == proposal.sample.blank_scores()
    return problem
  }

  none
}

test "a faulty site is refused, even if it would never open" {
  valid = Proposal { ..overlapping_sites(), budget: each(30, 0) }
  expect refusal_of(Proposal { ..valid, sites: valid.sites + [site(4, 1, 0, 1)] })
    == :unknown_clinic(3)
  expect refusal_of(Proposal { ..valid, sites: valid.sites + [site(0, 1, 0, 1)] })
    == :already_open(3)
  expect refusal_of(Proposal { ..valid, sites: valid.sites + [site(2, 1, 0, 1)] })
    == :repeated_site(3)

  var spoiled = copy valid
  spoiled.sites[1] = site(2, 0, 4, 10)
  expect refusal_of(spoiled) == :no_team(1)
  spoiled.sites[1] = site(2, 2, 4, 0)
  expect refusal_of(spoiled) == :no_cost(1)
}

test "a site's clinic is checked before its team, and its team before its cost" {
  sample = apart([1000], [clinic(0, 0)])
  proposal = Proposal { sample, sites: [site(0, 0, 0, 0)], budget: 1, posts: 1 }
  expect refusal_of(proposal) == :no_team(0)
  expect refusal_of(Proposal { ..proposal, sites: [site(0, 1, 0, 1), site(0, 0, 0, 0)] })
    == :repeated_site(1)
}

test "a fault in the region or the scores is refused first" {
  var proposal = overlapping_sites()
  proposal.sites[0].cost = 0
  proposal.sample.trips.push(trip(3, 4, 5))

  var scores = proposal.sample.blank_scores()
  (given, offer) = (proposal.sample.region(), proposal.offer())
  expect reach.open_clinics(given, offer, edit scores[..3]) fails Problem.wrong_number_of_scores
  expect reach.open_clinics(given, offer, edit scores) fails Problem.unknown_clinic(6)
  expect scores == proposal.sample.blank_scores()
}

test "the rest is the plan for what the model's openings leave" {
  given = random_proposal(u64(each(0..300)))
  found = after_opening(given)

  (_, left) = model.open_sites(given)
  var scores = left.sample.blank_scores()
  rest = reach.place_posts(left.sample.region(), left.posts, edit scores, left.least_gain)
  expect found.plan.rest == rest and found.scores == scores
  expect found.plan.budget_left == left.budget
  expect found.plan.team_posts + rest.posts.size + rest.unplaced == given.posts
  expect found.plan.openings.sum(made => made.brought)
    == rest.after.reached_population - model.reached_population(given.sample)
}

test "closing one opening again puts just those who depend on it out of reach" {
  proposal = random_proposal(u64(each(0..300)))
  found = after_opening(proposal)
  (_, left) = model.open_sites(proposal)

  for made in found.plan.openings {
    var without = copy left.sample
    without.clinics[made.clinic] = clinic(0, 0)
    var scores = without.blank_scores()
    expect reach.assess(without.region(), edit scores).unreached_population
      == found.plan.rest.after.unreached_population + made.dependents
  }
}

test "the order of the sites and the trips makes no difference" (seed: u64) {
  proposal = random_proposal(seed)
  var turned = copy proposal
  turned.sites.reverse()
  turned.sample.trips.reverse()
  expect after_opening(turned) == after_opening(proposal)
}

test "deleting the trips of the clinics that stay closed changes no answer" (seed: u64) {
  proposal = random_proposal(seed)
  found = after_opening(proposal)

  var trimmed = copy proposal
  trimmed.sample.trips.retain(row => {
    proposal.sample.clinics[row.clinic] != clinic(0, 0)
      or found.plan.openings.any(made => made.clinic == row.clinic)
  })

  expect after_opening(trimmed) == found
}

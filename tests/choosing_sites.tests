// Which sites `opening.choose` opens, and in what order. The whole call is in opening_plans.tests.

import /offer { Site }
import /opening { Opening, Selection }
import /region { Region }
import ./model
import ./samples { Proposal, apart, clinic, random_proposal, site }

fn selection_of(proposal: Proposal) -> Selection {
  opening.choose(proposal.sample.region(), proposal.offer())
}

fn opened(proposal: Proposal) -> List<Int> {
  selection_of(proposal).choices.map(made => made.clinic)
}

fn openings_for(proposal: Proposal) -> List<Opening> {
  chosen = selection_of(proposal)
  opening.openings_of(chosen.choices, Region {
    ..proposal.sample.region(),
    clinics: chosen.clinics,
  })
}

// Each settlement has a closed clinic to itself, and the budget and the posts are all there can be.
fn unserved(populations: [u32], sites: [Site]) -> Proposal {
  sample = apart(populations, List.filled(populations.size, clinic(0, 0)))
  Proposal { sample, sites, budget: u32.max_value(), posts: u32.max_value() }
}

test "the most people for each unit of cost come first, and a tie goes to the earlier clinic" {
  sites = [site(3, 1, 0, 1), site(2, 1, 0, 3), site(1, 1, 0, 6), site(0, 1, 0, 100)]
  expect opened(unserved([900, 200, 100, 34], sites)) == [3, 1, 2, 0]
}

test "a site that the budget or the posts don't cover is passed over" {
  proposal = unserved([900, 500, 10], [site(0, 4, 0, 5), site(1, 3, 0, 6), site(2, 2, 0, 4)])
  expect opened(Proposal { ..proposal, budget: 9 }) == [0, 2]
  expect opened(Proposal { ..proposal, posts: 6 }) == [0, 2]
  expect opened(Proposal { ..proposal, budget: 11, posts: 7 }) == [0, 1]
}

test "a cheap site can leave too little for one that would bring far more" {
  proposal = unserved([200, 10_000], [site(0, 1, 0, 1), site(1, 1, 0, 100)])
  expect opened(Proposal { ..proposal, budget: 100 }) == [0]
  expect opened(Proposal { ..proposal, budget: 100, least_reach: 201 }) == [1]
}

test "a site that's near only an empty settlement stays closed" {
  expect opened(unserved([0], [site(0, 1, 0, 1)])) == []
}

test "the closest ratios of the largest costs are told apart" {
  most = u32.max_value()
  sites = [site(0, 1, 0, most), site(1, 1, 0, most - 1)]
  expect opened(unserved([1, 1], sites)) == [1]
  expect opened(unserved([most - 1, most - 2], sites)) == [0]
  expect opened(unserved([most, most - 1], sites)) == [0]
  expect opened(unserved([most - 1, most - 1], sites)) == [1]
}

test "one site may bring 30 billion people" {
  var proposal = unserved(List.filled(10, u32(3_000_000_000)), [site(0, 1, 0, 1)])
  for edit row in proposal.sample.trips { row.clinic = 0 }
  expect openings_for(proposal)
    == [Opening { clinic: 0, brought: 30_000_000_000, dependents: 30_000_000_000 }]
}

test "the openings are those of the model" {
  proposal = random_proposal(u64(each(0..500)))
  (openings, left) = model.open_sites(proposal)
  expect openings_for(proposal) == openings

  chosen = selection_of(proposal)
  expect chosen.clinics == left.sample.clinics
  expect chosen.budget_left == left.budget and chosen.posts_left == left.posts
}

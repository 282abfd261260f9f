// Opens sites one at a time, each the one that brings the most people within reach for its cost.

part proofs/opening

import ./dependence { dependents_by_clinic }
import ./offer { Offer, Site, are_valid_sites }
import ./region { Clinic, Region, is_valid }
import ./siting {
  can_open, choices_of, clinic_after, clinics_of, each_opening_is_best, gives_dependents,
  is_best_opening, is_preferred, no_site_can_open, site_at, total_cost, total_teams,
}
import ./tally { Tally }

// A site that was chosen to open. `brought` is how many people could reach its clinic then, and no
// other that was open.
pub data Choice { clinic: Int, brought: Int }

// A choice as a finished plan gives it. Who depends on it isn't known until the last is made.
pub data Opening {
  clinic: Int,
  // How many people could reach this clinic, and no other that was open, when it opened.
  brought: Int,
  // How many can reach it, and no other that's open, once all of the plan's openings are made.
  dependents: Int,
}

// The choices that have been made, in order, and what they leave.
pub data Selection {
  choices: List<Choice>,
  // The region's clinics, where each that opened has its team and room.
  clinics: List<Clinic>,
  budget_left: u32,
  posts_left: u32,
}

// A site that may open. `worth` is what it had when that was last worked out.
type Candidate { worth: i128, site: Site }

fn comes_first(a: Candidate, b: Candidate) -> Bool {
  a.worth > b.worth or (a.worth == b.worth and a.site.clinic < b.site.clinic)
}

// Returns the people that a site brings for each 2^64 units of cost. Two ratios that differ do so
// by at least 1 over the product of their costs, so rounding these down never makes them equal.
fn worth_of(people: Int, cost: u32) -> i128 {
  proved require 0 <= people <= 30_000_000_000 and cost > 0
  claim result == exact_worth(people, cost)

  i128(people) * (1 << 64) / cost
}

pub fn choose(region: Region, offer: Offer) -> Selection {
  proved require is_valid(region) and are_valid_sites(region, offer.sites)
  claim terminates
  claim never panics
  claim each_opening_is_best(region, offer, result.choices)
  claim no_site_can_open(region, offer, result.choices)
  claim total_cost(offer, result.choices) + result.budget_left == offer.budget
  claim total_teams(offer, result.choices) + result.posts_left == offer.posts
  claim result.posts_left <= offer.posts
  claim result.clinics.size == region.clinics.size and every at, clinic in result.clinics {
    clinic == clinic_after(region, offer, result.choices, at)
  }

  var counts = Tally(region)
  var queue = Heap<Candidate>()
  for at, site in offer.sites {
    invariant is_heap(queue.items(), comes_first)
    invariant every done in offer.sites[..at] { is_queued(queue.items(), done) }
    invariant every candidate in queue.items() { is_upper_bound(offer, counts.brings, candidate) }

    proof siting.brought_fit(region, [], site.clinic)
    worth = worth_of(counts.brings[site.clinic], site.cost)
    queue.push(Candidate { worth, site }, comes_first)
  }

  var choices = List<Choice>(), clinics = copy region.clinics
  var budget_left = offer.budget, posts_left = offer.posts

  // An opening can only lower what the others bring. So the worths in the queue are upper bounds,
  // and if the first is still right, no other site needs to be looked at.
  loop {
    // Each pass opens a site, drops one, or lowers the worth that's queued for one.
    decreases queued_worths(queue.items())

    invariant identical(counts.region, region) and counts.opened == clinics_of(choices)
    invariant total_cost(offer, choices) + budget_left == offer.budget
    invariant total_teams(offer, choices) + posts_left == offer.posts and posts_left <= offer.posts
    invariant clinics.size == region.clinics.size
      and every at, clinic in clinics { clinic == clinic_after(region, offer, choices, at) }

    // The openings so far follow the rules, and the queue overlooks no site that could be next.
    invariant each_opening_is_best(region, offer, choices)
    invariant is_heap(queue.items(), comes_first)
    invariant every candidate in queue.items() { is_upper_bound(offer, counts.brings, candidate) }
    invariant every site in offer.sites {
      if can_open(region, offer, choices, site) { is_queued(queue.items(), site) }
    }

    spec queued = queue.items()
    first = queue.pop(comes_first) else break
    prove 0 <= queued_worths(queue.items())
      and queued_worths(queue.items()) == queued_worths(queued) - first.worth - 1
    site = first.site
    people = counts.brings[site.clinic]

    // Nor does the budget or the offer grow, so a site that can't open now never will.
    if people == 0 or people < offer.least_reach { continue }
    if site.cost > budget_left or site.team > posts_left { continue }

    proof siting.brought_fit(region, counts.opened, site.clinic)
    worth = worth_of(people, site.cost)
    if worth < first.worth {
      queue.push(Candidate { worth, site }, comes_first)
      continue
    }

    made = Choice { clinic: site.clinic, brought: people }
    prove site_at(offer, site.clinic) == site
    prove every rival in offer.sites {
      if can_open(region, offer, choices, rival) { is_preferred(region, choices, site, rival) }
    } by {
      prove exact_worth(counts.brings[rival.clinic], rival.cost) < worth
        or (exact_worth(counts.brings[rival.clinic], rival.cost) == worth
          and site.clinic <= rival.clinic)
      worths_are_exact(people, site.cost, counts.brings[rival.clinic], rival.cost)
      worths_are_exact(counts.brings[rival.clinic], rival.cost, people, site.cost)
    }

    prove is_best_opening(region, offer, choices, made)

    spec brought = counts.brings
    spec earlier = choices
    counts.open(site.clinic)
    prove every at, now in counts.brings {
      0 <= now <= brought[at] and (at != site.clinic or now == 0)
    } by {
      siting.opening_lowers_the_rest(region, clinics_of(choices), site.clinic, at)
    }

    prove every candidate in queue.items() { is_upper_bound(offer, counts.brings, candidate) } by {
      fewer_are_worth_less(
        counts.brings[candidate.site.clinic],
        brought[candidate.site.clinic],
        candidate.site.cost,
      )
    }

    choices.push(made)
    clinics[site.clinic] = Clinic { staff: site.team, room: site.room }
    budget_left -= site.cost
    posts_left -= site.team

    prove clinics_of(choices) == clinics_of(earlier) + [site.clinic]
    prove every other in offer.sites {
      if can_open(region, offer, choices, other) {
        can_open(region, offer, earlier, other) and other != site
      }
    }
  }

  Selection { choices, clinics, budget_left, posts_left }
}

// Returns each choice with the people who depend on it in `after`, where they're all open.
pub fn openings_of(choices: [Choice], after: Region) -> List<Opening> {
  proved require is_valid(after)
  proved require every made in choices { 0 <= made.clinic < after.clinics.size }
  claim never panics
  claim choices_of(result) == choices and gives_dependents(after, result)

  dependents = dependents_by_clinic(after)
  choices.map(made => Opening {
    clinic: made.clinic,
    brought: made.brought,
    dependents: dependents[made.clinic],
  })
}

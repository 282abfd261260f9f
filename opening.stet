// Opens sites one at a time, each the one that brings the most people within reach for its cost.

part proofs/opening

import ./dependence { dependents_by_clinic }
import ./offer { Offer, Site, are_valid_sites }
import ./region { Clinic, Region, is_valid, max_population }
import ./siting {
  are_best_choices, can_open, choices_of, clinic_after, clinics_of, each_opening_is_best,
  gives_dependents, is_best_site, is_preferred, no_site_can_open, people_brought, total_cost,
  total_teams,
}
import ./tally { Tally }

// A site that was chosen to open. `brought` is how many people could reach its clinic then, and no
// other that was open.
pub data Choice { clinic: Int, brought: Int }

// A choice as a finished plan gives it. Who depends on it isn't known until the last is made.
pub data Opening {
  clinic: Int,
  // How many people could reach this clinic, and no other that was open, when it opened.
  brought: Int,
  // How many can reach it, and no other that's open, once all of the plan's openings are made.
  dependents: Int,
}

// The choices that have been made, in order, and what they leave.
pub data Selection {
  choices: List<Choice>,
  // The region's clinics, where each that opened has its team and room.
  clinics: List<Clinic>,
  budget_left: u32,
  posts_left: u32,
}

// True if these are the clinics, the budget and the posts that the choices leave.
pub spec fn Selection.is_left_of(self, region: Region, offer: Offer) -> Bool {
  total_cost(offer, @choices) + @budget_left == offer.budget
    and total_teams(offer, @choices) + @posts_left == offer.posts
    and @posts_left <= offer.posts
    and @clinics.size == region.clinics.size
    and every at, clinic in @clinics { clinic == clinic_after(region, offer, @choices, at) }
}

// A site that may open. `worth` is what it had when that was last worked out.
type Candidate { worth: i128, site: Site }

fn comes_first(a: Candidate, b: Candidate) -> Bool {
  a.worth > b.worth or (a.worth == b.worth and a.site.clinic < b.site.clinic)
}

// Returns the people that a site brings for each 2^64 units of cost. Two ratios that differ do so
// by at least 1 over the product of their costs, so rounding these down never makes them equal.
fn worth_of(people: Int, cost: u32) -> i128 {
  proved require 0 <= people <= max_population and cost > 0
  claim result == exact_worth(people, cost)

  i128(people) * (1 << 64) / cost
}

pub fn choose(region: Region, offer: Offer) -> Selection {
  proved require is_valid(region) and are_valid_sites(region, offer.sites)
  claim terminates
  claim never panics
  claim are_best_choices(region, offer, result.choices)
  claim result.is_left_of(region, offer)

  var counts = Tally(region)
  var queue = queue_of(offer, counts)
  var chosen = Selection {
    choices: [],
    clinics: region.clinics,
    budget_left: offer.budget,
    posts_left: offer.posts,
  }

  loop {
    decreases queue.items().size

    invariant identical(counts.region, region) and counts.opened == clinics_of(chosen.choices)
    invariant each_opening_is_best(region, offer, chosen.choices)
    invariant chosen.is_left_of(region, offer)
    invariant is_queue_for(queue.items(), region, offer, chosen.choices)
    invariant overlooks_no_site(queue.items(), region, offer, chosen.choices)

    site = pop_best(edit queue, offer, counts, chosen) else break
    made = Choice { clinic: site.clinic, brought: counts.brings[site.clinic] }
    proof queue_stays_right(queue.items(), region, offer, chosen.choices, made)
    chosen.add(made, site)
    counts.open(site.clinic)
  }

  chosen
}

fn Selection.add(edit self, made: Choice, site: Site) {
  @choices.push(made)
  @clinics[site.clinic] = Clinic { staff: site.team, room: site.room }
  @budget_left -= site.cost
  @posts_left -= site.team
}

// Returns every site, with what it's worth before any has opened.
fn queue_of(offer: Offer, counts: Tally) -> Heap<Candidate> {
  proved require are_valid_sites(counts.region, offer.sites) and counts.opened == []
  claim never panics
  claim is_queue_for(result.items(), counts.region, offer, [])
  claim every site in offer.sites { is_queued(result.items(), site) }

  var queue = Heap<Candidate>()
  for site in offer.sites {
    proof siting.brought_fit(counts.region, [], site.clinic)
    worth = worth_of(counts.brings[site.clinic], site.cost)
    queue.push(Candidate { worth, site }, comes_first)
  }

  queue
}

// Takes the best site that can open off the queue, or returns none if no site can.
//
// An opening can only lower what the others bring. So the worths in the queue are upper bounds, and
// if the first is still right, no other site needs to be looked at.
fn pop_best(edit queue: Heap<Candidate>, offer: Offer, counts: Tally, chosen: Selection) -> Site? {
  spec region = counts.region
  spec earlier = chosen.choices

  proved require are_valid_sites(region, offer.sites) and counts.opened == clinics_of(earlier)
  proved require chosen.is_left_of(region, offer)
  proved require is_queue_for(queue.items(), region, offer, earlier)
  proved require overlooks_no_site(queue.items(), region, offer, earlier)
  claim terminates
  claim never panics
  claim is_queue_for(queue.items(), region, offer, earlier)
  claim if result is some(site) {
    offer.sites.has(site)
      and is_best_site(region, offer, earlier, site)
      and queue.items().size < (old queue).items().size
      and every other in offer.sites {
        if can_open(region, offer, earlier, other) {
          other == site or is_queued(queue.items(), other)
        }
      }
  } else {
    no_site_can_open(region, offer, earlier)
  }

  loop {
    // Each pass drops a site, or lowers the worth that's queued for one.
    decreases queued_worths(queue.items())

    invariant queue.items().size <= (old queue).items().size
    invariant is_queue_for(queue.items(), region, offer, earlier)
    invariant overlooks_no_site(queue.items(), region, offer, earlier)

    spec queued = queue.items()
    first = try queue.pop(comes_first)
    prove 0 <= queued_worths(queue.items())
      and queued_worths(queue.items()) == queued_worths(queued) - first.worth - 1
    site = first.site
    people = counts.brings[site.clinic]

    // The budget and the posts never grow either, so a site that can't open now never will.
    if people == 0 or people < offer.least_reach { continue }
    if site.cost > chosen.budget_left or site.team > chosen.posts_left { continue }

    proof siting.brought_fit(region, counts.opened, site.clinic)
    worth = worth_of(people, site.cost)
    if worth >= first.worth {
      proof first_is_best(queued, region, offer, earlier, first)
      return site
    }

    queue.push(Candidate { worth, site }, comes_first)
  }
}

// Returns each choice with the people who depend on it in `after`, where they're all open.
pub fn openings_of(choices: [Choice], after: Region) -> List<Opening> {
  proved require is_valid(after)
  proved require every made in choices { 0 <= made.clinic < after.clinics.size }
  claim never panics
  claim choices_of(result) == choices and gives_dependents(after, result)

  dependents = dependents_by_clinic(after)
  choices.map(made => Opening {
    clinic: made.clinic,
    brought: made.brought,
    dependents: dependents[made.clinic],
  })
}

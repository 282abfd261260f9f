// Opens sites one at a time, each the one that brings the most people within reach for its cost.

import ./offer { Offer, Site, are_valid_sites }
import ./region { Clinic, Region, is_valid }
import ./tally { Tally }

// `brought` is how many people could reach this clinic, and no other, when it opened.
pub data Opening { clinic: Int, brought: Int }

pub data Choice {
  openings: List<Opening>,
  // The region's clinics, where each that opened has its team and room.
  clinics: List<Clinic>,
  budget_left: u32,
  posts_left: u32,
}

// A site that may open. `worth` is what it had when that was last worked out.
type Candidate { worth: i128, site: Site }

fn comes_first(a: Candidate, b: Candidate) -> Bool {
  a.worth > b.worth or (a.worth == b.worth and a.site.clinic < b.site.clinic)
}

// Returns the people that a site brings for each 2^64 units of cost. Two ratios that differ do so
// by at least 1 over the product of their costs, so rounding these down never makes them equal.
fn worth_of(people: Int, cost: u32) -> i128 { i128(people) * (1 << 64) / cost }

pub fn choose(region: Region, offer: Offer) -> Choice {
  proved require is_valid(region) and are_valid_sites(region, offer.sites)

  var counts = Tally(region)
  var queue = Heap<Candidate>()
  for site in offer.sites {
    worth = worth_of(counts.brings[site.clinic], site.cost)
    queue.push(Candidate { worth, site }, comes_first)
  }

  var openings = List<Opening>(), clinics = copy region.clinics
  var budget_left = offer.budget, posts_left = offer.posts

  // An opening can only lower what the others bring. So the worths in the queue are upper bounds,
  // and if the first is still right, no other site needs to be looked at.
  while queue.pop(comes_first) is some(first) {
    site = first.site
    people = counts.brings[site.clinic]

    // Nor does the budget or the offer grow, so a site that can't open now never will.
    if people == 0 or people < offer.least_reach { continue }
    if site.cost > budget_left or site.team > posts_left { continue }

    worth = worth_of(people, site.cost)
    if worth < first.worth {
      queue.push(Candidate { worth, site }, comes_first)
      continue
    }

    counts.open(site.clinic)
    openings.push(Opening { clinic: site.clinic, brought: people })
    clinics[site.clinic] = Clinic { staff: site.team, room: site.room }
    budget_left -= site.cost
    posts_left -= site.team
  }

  Choice { openings, clinics, budget_left, posts_left }
}

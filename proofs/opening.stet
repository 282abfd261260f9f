part of opening

spec fn exact_worth(people: Int, cost: Int) -> Int { people * (1 << 64) / max(1, cost) }

spec fn is_queued(queue: [Candidate], site: Site) -> Bool {
  any candidate in queue { candidate.site == site }
}

spec fn worth_after(region: Region, earlier: [Choice], site: Site) -> Int {
  exact_worth(people_brought(region, clinics_of(earlier), site.clinic), site.cost)
}

// True if the queue is a heap of the sites, and none is worth more now than when it was queued.
spec fn is_queue_for(queue: [Candidate], region: Region, offer: Offer, earlier: [Choice]) -> Bool {
  is_heap(queue, comes_first) and every candidate in queue {
    offer.sites.has(candidate.site)
      and candidate.worth >= 0
      and candidate.worth >= worth_after(region, earlier, candidate.site)
  }
}

spec fn overlooks_no_site(
  queue: [Candidate],
  region: Region,
  offer: Offer,
  earlier: [Choice],
) -> Bool {
  every site in offer.sites {
    if can_open(region, offer, earlier, site) { is_queued(queue, site) }
  }
}

spec fn queued_worths(queue: [Candidate]) -> Int { queue.sum(candidate => candidate.worth + 1) }

// Worths compare just as the ratios do.
proof fn worths_are_exact(people: Int, cost: u32, rival_people: Int, rival_cost: u32) {
  require people >= 0, rival_people >= 0, cost > 0, rival_cost > 0
  claim (exact_worth(people, cost) > exact_worth(rival_people, rival_cost))
    == (people * rival_cost > rival_people * cost)

  ours = exact_worth(people, cost)
  theirs = exact_worth(rival_people, rival_cost)
  both = Int(cost) * rival_cost
  prove ours * both <= people * rival_cost * (1 << 64) < (ours + 1) * both
  prove theirs * both <= rival_people * cost * (1 << 64) < (theirs + 1) * both
}

// If the first in the queue can open, and its worth is still right, no rival's can be higher.
proof fn first_is_best(
  queue: [Candidate],
  region: Region,
  offer: Offer,
  earlier: [Choice],
  first: Candidate,
) {
  require is_valid(region), are_valid_sites(region, offer.sites), offer.sites.has(first.site)
  require is_queue_for(queue, region, offer, earlier),
    overlooks_no_site(queue, region, offer, earlier)
  require every other in queue { not comes_first(other, first) }
  require can_open(region, offer, earlier, first.site),
    first.worth == worth_after(region, earlier, first.site)
  claim is_best_site(region, offer, earlier, first.site)

  site = first.site
  people = people_brought(region, clinics_of(earlier), site.clinic)
  prove every rival in offer.sites {
    if can_open(region, offer, earlier, rival) { is_preferred(region, earlier, site, rival) }
  } by {
    theirs = people_brought(region, clinics_of(earlier), rival.clinic)
    worths_are_exact(people, site.cost, theirs, rival.cost)
    worths_are_exact(theirs, rival.cost, people, site.cost)
  }
}

// An opening raises no worth, and lets no site open that couldn't before.
proof fn queue_stays_right(
  queue: [Candidate],
  region: Region,
  offer: Offer,
  earlier: [Choice],
  made: Choice,
) {
  require is_queue_for(queue, region, offer, earlier)
  require every site in offer.sites {
    if can_open(region, offer, earlier, site) {
      site.clinic == made.clinic or is_queued(queue, site)
    }
  }

  spec later = earlier + [made]
  claim clinics_of(later) == clinics_of(earlier) + [made.clinic]
  claim is_queue_for(queue, region, offer, later)
  claim overlooks_no_site(queue, region, offer, later)

  prove every site in offer.sites {
    worth_after(region, later, site) <= worth_after(region, earlier, site)
      and if can_open(region, offer, later, site) {
        can_open(region, offer, earlier, site) and site.clinic != made.clinic
      }
  } by {
    siting.opening_lowers_the_rest(region, clinics_of(earlier), made.clinic, site.clinic)
  }
}

part of opening

spec fn exact_worth(people: Int, cost: Int) -> Int { people * (1 << 64) / max(1, cost) }

spec fn is_queued(queue: [Candidate], site: Site) -> Bool {
  any candidate in queue { candidate.site == site }
}

// True if a candidate is one of the sites, and is worth no more now than when it was queued.
spec fn is_upper_bound(offer: Offer, brings: [Int], candidate: Candidate) -> Bool {
  offer.sites.has(candidate.site)
    and candidate.site.clinic < brings.size
    and candidate.worth >= 0
    and candidate.worth >= exact_worth(brings[candidate.site.clinic], candidate.site.cost)
}

spec fn queued_worths(queue: [Candidate]) -> Int { queue.sum(candidate => candidate.worth + 1) }

// Worths compare just as the ratios do.
proof fn worths_are_exact(people: Int, cost: u32, rival_people: Int, rival_cost: u32) {
  require people >= 0, rival_people >= 0, cost > 0, rival_cost > 0
  claim (exact_worth(people, cost) > exact_worth(rival_people, rival_cost))
    == (people * rival_cost > rival_people * cost)

  ours = exact_worth(people, cost)
  theirs = exact_worth(rival_people, rival_cost)
  both = Int(cost) * rival_cost
  product_grows(cost, rival_cost, (1 << 32) - 1, (1 << 32) - 1)
  prove ours * both <= people * rival_cost * (1 << 64) < (ours + 1) * both
  prove theirs * both <= rival_people * cost * (1 << 64) < (theirs + 1) * both
  if ours > theirs {
    mul_monotonic(theirs + 1, ours, both)
  } else {
    mul_monotonic(ours, theirs, both)
  }
}

proof fn fewer_are_worth_less(fewer: Int, people: Int, cost: Int) {
  require 0 <= fewer <= people
  claim exact_worth(fewer, cost) <= exact_worth(people, cost)
}

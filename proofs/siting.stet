part of siting

pub proof fn brought_fit(region: Region, opened: [Int], clinic: Int) {
  require is_valid(region)
  claim 0 <= people_brought(region, opened, clinic) <= max_population

  bounds.people_fit(region)
}

// No clinic brings more people once another has opened, and that one brings nobody.
pub proof fn opening_lowers_the_rest(region: Region, opened: [Int], next: Int, clinic: Int) {
  claim 0
    <= people_brought(region, opened + [next], clinic)
    <= people_brought(region, opened, clinic)
  claim people_brought(region, opened + [next], next) == 0
}

spec fn all_waiting(region: Region, opened: [Int]) -> Int {
  settlements(region).sum(at => people_waiting(region, opened, at))
}

// Each opening takes just the people that it brought off those who are waiting.
proof fn waiting_fall(region: Region, offer: Offer, choices: [Choice], count: Int) {
  require each_opening_is_best(region, offer, choices), 0 <= count <= choices.size
  claim choices[..count].sum(made => made.brought)
    == people_out_of_reach(region) - all_waiting(region, clinics_of(choices[..count]))

  if count > 0 {
    last = count - 1
    waiting_fall(region, offer, choices, last)
    prove is_best_opening(region, offer, choices[..last], choices[last])
    prove clinics_of(choices[..count]) == clinics_of(choices[..last]) + [choices[last].clinic]
  }
}

proof fn reach_after(region: Region, offer: Offer, choices: [Choice], settlement: Int) {
  require are_valid_sites(region, offer.sites), each_opening_is_best(region, offer, choices)
  claim can_reach_a_clinic(with_openings(region, offer, choices), settlement)
    == (can_reach_a_clinic(region, settlement)
      or any clinic in clinics_of(choices) { is_near(region, settlement, clinic) })

  prove every trip in region.trips {
    is_open(with_openings(region, offer, choices), trip.clinic)
      == (is_open(region, trip.clinic) or clinics_of(choices).has(trip.clinic))
  }
}

pub proof fn brought_add_up(region: Region, offer: Offer, choices: [Choice]) {
  require are_valid_sites(region, offer.sites), each_opening_is_best(region, offer, choices)

  spec after = with_openings(region, offer, choices)
  claim choices.sum(made => made.brought)
    == people_out_of_reach(region) - people_out_of_reach(after)
  claim every at in settlements(region) {
    can_reach_a_clinic(after, at) or not can_reach_a_clinic(region, at)
  } by {
    reach_after(region, offer, choices, at)
  }

  waiting_fall(region, offer, choices, choices.size)
}

// Closing a clinic puts just the people who depend on it out of reach.
proof fn closing_strands_dependents(region: Region, closed: Int) {
  claim people_out_of_reach(with_closed(region, closed))
    == people_out_of_reach(region) + people_depending(region, closed)

  without = with_closed(region, closed)
  prove every at in settlements(region) {
    can_reach_a_clinic(without, at)
      == (can_reach_a_clinic(region, at) and not depends_on(region, at, closed))
  } by {
    if region.trips.first_where(trip => trip.settlement == at and is_usable(without, trip))
        is some(trip) {
      prove is_within_reach(region, at, trip.clinic) and trip.clinic != closed
    }
  }
}

pub proof fn dependents_are_the_harm(after: Region, openings: [Opening]) {
  require gives_dependents(after, openings)
  claim gives_harm_of_closing(after, openings)

  prove every made in openings {
    people_out_of_reach(with_closed(after, made.clinic))
      == people_out_of_reach(after) + made.dependents
  } by {
    closing_strands_dependents(after, made.clinic)
  }
}

pub proof fn choices_are_in_region(region: Region, offer: Offer, choices: [Choice]) {
  require are_valid_sites(region, offer.sites), each_opening_is_best(region, offer, choices)
  claim every at, made in choices { 0 <= made.clinic < region.clinics.size } by {
    prove is_best_opening(region, offer, choices[..at], made)
  }
}

// Only one site can be the best, so two lists of best choices agree as far as both go.
proof fn best_choices_agree(region: Region, offer: Offer, a: [Choice], b: [Choice], count: Int) {
  require each_opening_is_best(region, offer, a), each_opening_is_best(region, offer, b)
  require 0 <= count <= min(a.size, b.size)
  claim a[..count] == b[..count]

  if count > 0 {
    last = count - 1
    best_choices_agree(region, offer, a, b, last)
  }
}

proof fn choices_are_unique(region: Region, offer: Offer, a: [Choice], b: [Choice]) {
  require are_best_choices(region, offer, a), are_best_choices(region, offer, b)
  claim a == b

  count = min(a.size, b.size)
  best_choices_agree(region, offer, a, b, count)

  // Neither can stop first, since the other's next site could have opened for it too.
  if a.size < b.size { prove is_best_opening(region, offer, b[..count], b[count]) }
  if b.size < a.size { prove is_best_opening(region, offer, a[..count], a[count]) }
}

pub proof fn openings_are_unique(region: Region, offer: Offer, a: [Opening], b: [Opening]) {
  require are_openings_for(a, region, offer), are_openings_for(b, region, offer)
  claim a == b

  choices_are_unique(region, offer, choices_of(a), choices_of(b))
}

part of siting

pub proof fn brought_fit(region: Region, opened: [Int], clinic: Int) {
  require is_valid(region)
  claim 0 <= people_brought(region, opened, clinic) <= 30_000_000_000

  bounds.people_fit(region)
}

// No clinic brings more people once another has opened, and that one brings nobody.
pub proof fn opening_lowers_the_rest(region: Region, opened: [Int], next: Int, clinic: Int) {
  claim 0
    <= people_brought(region, opened + [next], clinic)
    <= people_brought(region, opened, clinic)
  claim people_brought(region, opened + [next], next) == 0
}

spec fn all_waiting(region: Region, opened: [Int]) -> Int {
  settlements(region).sum(at => people_waiting(region, opened, at))
}

// Each opening takes just the people that it brought off those who are waiting.
proof fn waiting_fall(region: Region, offer: Offer, openings: [Opening], count: Int) {
  require each_opening_is_best(region, offer, openings), 0 <= count <= openings.size
  claim openings[..count].sum(made => made.brought)
    == people_out_of_reach(region) - all_waiting(region, clinics_of(openings[..count]))

  if count > 0 {
    last = count - 1
    waiting_fall(region, offer, openings, last)
    prove is_best_opening(region, offer, openings[..last], openings[last])
    prove clinics_of(openings[..count]) == clinics_of(openings[..last]) + [openings[last].clinic]
    one_more_opening(region, clinics_of(openings[..last]), openings[last].clinic)
  }
}

proof fn one_more_opening(region: Region, opened: [Int], next: Int) {
  claim all_waiting(region, opened + [next])
    == all_waiting(region, opened) - people_brought(region, opened, next)
}

// A clinic ends open if it was, or if it's one of the openings.
proof fn open_after(region: Region, offer: Offer, openings: [Opening], clinic: Int) {
  require are_valid_sites(region, offer.sites), each_opening_is_best(region, offer, openings)
  claim is_open(with_openings(region, offer, openings), clinic)
    == (is_open(region, clinic) or clinics_of(openings).has(clinic))

  prove every at, made in openings { site_at(offer, made.clinic) is not none } by {
    prove is_best_opening(region, offer, openings[..at], made)
  }
}

proof fn reach_after(region: Region, offer: Offer, openings: [Opening], settlement: Int) {
  require are_valid_sites(region, offer.sites), each_opening_is_best(region, offer, openings)
  claim can_reach_a_clinic(with_openings(region, offer, openings), settlement)
    == (can_reach_a_clinic(region, settlement)
      or any clinic in clinics_of(openings) { is_near(region, settlement, clinic) })

  prove every trip in region.trips {
    is_open(with_openings(region, offer, openings), trip.clinic)
      == (is_open(region, trip.clinic) or clinics_of(openings).has(trip.clinic))
  } by {
    open_after(region, offer, openings, trip.clinic)
  }
}

pub proof fn brought_add_up(region: Region, offer: Offer, openings: [Opening]) {
  require are_valid_sites(region, offer.sites), each_opening_is_best(region, offer, openings)

  spec after = with_openings(region, offer, openings)
  claim openings.sum(made => made.brought)
    == people_out_of_reach(region) - people_out_of_reach(after)
  claim every at in settlements(region) {
    can_reach_a_clinic(after, at) or not can_reach_a_clinic(region, at)
  } by {
    reach_after(region, offer, openings, at)
  }

  waiting_fall(region, offer, openings, openings.size)
}

// Closing a clinic puts just the people who depend on it out of reach.
proof fn closing_strands_dependents(region: Region, closed: Int) {
  claim people_out_of_reach(with_closed(region, closed))
    == people_out_of_reach(region) + people_depending(region, closed)

  without = with_closed(region, closed)
  prove every at in settlements(region) {
    can_reach_a_clinic(without, at)
      == (can_reach_a_clinic(region, at) and not depends_on(region, at, closed))
  } by {
    if region.trips.first_where(trip => trip.settlement == at and is_usable(without, trip))
        is some(trip) {
      prove is_within_reach(region, at, trip.clinic) and trip.clinic != closed
    }
  }
}

pub proof fn dependents_are_the_harm(after: Region, openings: [Opening]) {
  require gives_dependents(after, openings)
  claim gives_harm_of_closing(after, openings)

  prove every made in openings {
    people_out_of_reach(with_closed(after, made.clinic))
      == people_out_of_reach(after) + made.dependents
  } by {
    closing_strands_dependents(after, made.clinic)
  }
}

pub proof fn openings_are_in_region(region: Region, offer: Offer, openings: [Opening]) {
  require are_valid_sites(region, offer.sites), each_opening_is_best(region, offer, openings)
  claim every at, made in openings { 0 <= made.clinic < region.clinics.size } by {
    prove is_best_opening(region, offer, openings[..at], made)
  }
}

// True if two lists of openings differ only in their dependents.
pub spec fn are_same_choices(a: [Opening], b: [Opening]) -> Bool {
  a.size == b.size and every at, made in a {
    b[at].clinic == made.clinic and b[at].brought == made.brought
  }
}

// The same choices leave the same to choose from.
proof fn same_choices_leave_the_same(offer: Offer, a: [Opening], b: [Opening]) {
  require are_same_choices(a, b)
  claim clinics_of(a) == clinics_of(b)
  claim total_cost(offer, a) == total_cost(offer, b)
  claim total_teams(offer, a) == total_teams(offer, b)
}

pub proof fn dependents_change_no_choice(region: Region, offer: Offer, a: [Opening], b: [Opening]) {
  require are_same_choices(a, b)
  require each_opening_is_best(region, offer, a), no_site_can_open(region, offer, a)
  claim each_opening_is_best(region, offer, b) and no_site_can_open(region, offer, b)
  claim clinics_of(a) == clinics_of(b)
  claim total_cost(offer, a) == total_cost(offer, b)
  claim total_teams(offer, a) == total_teams(offer, b)

  same_choices_leave_the_same(offer, a, b)
  prove every at, made in b { is_best_opening(region, offer, b[..at], made) } by {
    same_choices_leave_the_same(offer, a[..at], b[..at])
  }
}

// Only one site can be the best, so two lists of best openings agree as far as both go.
proof fn best_openings_agree(region: Region, offer: Offer, a: [Opening], b: [Opening], count: Int) {
  require each_opening_is_best(region, offer, a), each_opening_is_best(region, offer, b)
  require 0 <= count <= min(a.size, b.size)
  claim are_same_choices(a[..count], b[..count])

  if count > 0 {
    last = count - 1
    best_openings_agree(region, offer, a, b, last)
    same_choices_leave_the_same(offer, a[..last], b[..last])
    prove is_best_opening(region, offer, a[..last], a[last])
    prove is_best_opening(region, offer, b[..last], b[last])
  }
}

proof fn choices_are_unique(region: Region, offer: Offer, a: [Opening], b: [Opening]) {
  require each_opening_is_best(region, offer, a), no_site_can_open(region, offer, a)
  require each_opening_is_best(region, offer, b), no_site_can_open(region, offer, b)
  claim are_same_choices(a, b) and clinics_of(a) == clinics_of(b)

  count = min(a.size, b.size)
  best_openings_agree(region, offer, a, b, count)
  same_choices_leave_the_same(offer, a[..count], b[..count])

  // Neither can stop first, since the other's next site could have opened for it too.
  if a.size < b.size { prove is_best_opening(region, offer, b[..count], b[count]) }
  if b.size < a.size { prove is_best_opening(region, offer, a[..count], a[count]) }
}

pub proof fn openings_are_unique(region: Region, offer: Offer, a: [Opening], b: [Opening]) {
  require each_opening_is_best(region, offer, a), no_site_can_open(region, offer, a)
  require each_opening_is_best(region, offer, b), no_site_can_open(region, offer, b)
  require gives_dependents(with_openings(region, offer, a), a)
  require gives_dependents(with_openings(region, offer, b), b)
  claim a == b

  choices_are_unique(region, offer, a, b)
  prove identical(with_openings(region, offer, a), with_openings(region, offer, b))
}

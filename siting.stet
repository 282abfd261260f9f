// Says what it means for each opening to be the best that could be made. Only claims use this. It
// counts people afresh from the region, and calls none of the code that chooses sites.

part proofs/siting

import ./offer { Offer, Site, are_valid_sites }
import ./opening { Choice, Opening }
import ./proofs/bounds
import ./region { Clinic, Region, can_reach_a_clinic, is_valid, max_population }
import ./sharing { is_open, is_usable, is_within_reach, people_in, settlements }

// True if a settlement can get to a clinic within the time limit, whether or not that's open.
pub spec fn is_near(region: Region, settlement: Int, clinic: Int) -> Bool {
  any trip in region.trips {
    trip.settlement == settlement and trip.clinic == clinic and trip.minutes <= region.max_minutes
  }
}

pub spec fn people_out_of_reach(region: Region) -> Int {
  settlements(region)
    .sum(at => if can_reach_a_clinic(region, at) { 0 } else { people_in(region, at) })
}

// Returns a settlement's people if they're still out of reach once these clinics open, or else 0.
pub spec fn people_waiting(region: Region, opened: [Int], settlement: Int) -> Int {
  is_reached = can_reach_a_clinic(region, settlement)
    or any clinic in opened { is_near(region, settlement, clinic) }
  if is_reached { 0 } else { people_in(region, settlement) }
}

// Returns how many people a clinic would bring within reach once these clinics open.
pub spec fn people_brought(region: Region, opened: [Int], clinic: Int) -> Int {
  settlements(region)
    .sum(at => if is_near(region, at, clinic) { people_waiting(region, opened, at) } else { 0 })
}

// Returns the choices that a plan's openings came from. The rules for choosing are about those.
pub spec fn choices_of(openings: [Opening]) -> [Choice] {
  openings.map(made => Choice { clinic: made.clinic, brought: made.brought })
}

pub spec fn clinics_of(choices: [Choice]) -> [Int] { choices.map(made => made.clinic) }

pub spec fn site_at(offer: Offer, clinic: Int) -> Site? {
  offer.sites.first_where(site => site.clinic == clinic)
}

pub spec fn total_cost(offer: Offer, choices: [Choice]) -> Int {
  choices.sum(made => site_at(offer, made.clinic)?.cost else 0)
}

pub spec fn total_teams(offer: Offer, choices: [Choice]) -> Int {
  choices.sum(made => site_at(offer, made.clinic)?.team else 0)
}

// True if a site brings enough people, and what the earlier openings left covers its cost and its
// team.
pub spec fn can_open(region: Region, offer: Offer, earlier: [Choice], site: Site) -> Bool {
  people = people_brought(region, clinics_of(earlier), site.clinic)
  people > 0
    and people >= offer.least_reach
    and total_cost(offer, earlier) + site.cost <= offer.budget
    and total_teams(offer, earlier) + site.team <= offer.posts
}

// True if `site` brings more people for each unit of cost than `rival`, or just as many and isn't
// later in the region.
pub spec fn is_preferred(region: Region, earlier: [Choice], site: Site, rival: Site) -> Bool {
  ours = people_brought(region, clinics_of(earlier), site.clinic) * rival.cost
  theirs = people_brought(region, clinics_of(earlier), rival.clinic) * site.cost
  ours > theirs or (ours == theirs and site.clinic <= rival.clinic)
}

// True if a site can open, and is preferred to every other that can.
pub spec fn is_best_site(region: Region, offer: Offer, earlier: [Choice], site: Site) -> Bool {
  can_open(region, offer, earlier, site) and every rival in offer.sites {
    if can_open(region, offer, earlier, rival) { is_preferred(region, earlier, site, rival) }
  }
}

// True if a choice is of the best site, and says how many people that brought.
pub spec fn is_best_opening(region: Region, offer: Offer, earlier: [Choice], made: Choice) -> Bool {
  site = site_at(offer, made.clinic) else return false
  made.brought == people_brought(region, clinics_of(earlier), made.clinic)
    and is_best_site(region, offer, earlier, site)
}

pub spec fn each_opening_is_best(region: Region, offer: Offer, choices: [Choice]) -> Bool {
  every at, made in choices { is_best_opening(region, offer, choices[..at], made) }
}

pub spec fn no_site_can_open(region: Region, offer: Offer, choices: [Choice]) -> Bool {
  every site in offer.sites { not can_open(region, offer, choices, site) }
}

// True if each choice is the best that could be made then, and none is held back.
pub spec fn are_best_choices(region: Region, offer: Offer, choices: [Choice]) -> Bool {
  each_opening_is_best(region, offer, choices) and no_site_can_open(region, offer, choices)
}

// Returns a clinic with its site's team and room if it has opened, and otherwise as it was given.
pub spec fn clinic_after(region: Region, offer: Offer, choices: [Choice], at: Int) -> Clinic {
  if clinics_of(choices).has(at) and site_at(offer, at) is some(site) {
    Clinic { staff: site.team, room: site.room }
  } else {
    region.clinics.get(at) else Clinic { staff: 0, room: 0 }
  }
}

pub spec fn with_openings(region: Region, offer: Offer, choices: [Choice]) -> Region {
  clinics = range_list(0, region.clinics.size).map(at => clinic_after(region, offer, choices, at))
  Region { ..region, clinics }
}

// True if a settlement can reach this clinic, and no other that's open.
pub spec fn depends_on(region: Region, settlement: Int, clinic: Int) -> Bool {
  is_within_reach(region, settlement, clinic) and every other in 0..region.clinics.size {
    other == clinic or not is_within_reach(region, settlement, other)
  }
}

pub spec fn people_depending(region: Region, clinic: Int) -> Int {
  settlements(region)
    .sum(at => if depends_on(region, at, clinic) { people_in(region, at) } else { 0 })
}

// True if each opening gives the people who depend on it in `after`, where they're all open.
pub spec fn gives_dependents(after: Region, openings: [Opening]) -> Bool {
  every made in openings { made.dependents == people_depending(after, made.clinic) }
}

// True if these are the best choices, each with its dependents. Only one list of openings can be.
pub spec fn are_openings_for(openings: [Opening], region: Region, offer: Offer) -> Bool {
  choices = choices_of(openings)
  are_best_choices(region, offer, choices)
    and gives_dependents(with_openings(region, offer, choices), openings)
}

pub spec fn with_closed(region: Region, closed: Int) -> Region {
  clinics = range_list(0, region.clinics.size)
    .map(at => if at == closed { Clinic { staff: 0, room: 0 } } else { region.clinics[at] })
  Region { ..region, clinics }
}

// True if closing any one opening again would put just as many out of reach as it says depend on
// it.
pub spec fn gives_harm_of_closing(after: Region, openings: [Opening]) -> Bool {
  every made in openings {
    people_out_of_reach(with_closed(after, made.clinic))
      == people_out_of_reach(after) + made.dependents
  }
}

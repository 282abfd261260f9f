part of tally

spec fn are_waiting(region: Region, opened: [Int], waiting: [u32]) -> Bool {
  waiting.size == region.populations.size
    and every at, people in waiting { people == people_waiting(region, opened, at) }
}

// True if `near` has each clinic that's near a settlement, just once.
spec fn lists_clinics_near(region: Region, settlement: Int, near: [u32]) -> Bool {
  near.all_distinct(clinic => clinic)
    and every clinic in near {
      clinic < region.clinics.size and is_near(region, settlement, clinic)
    }
    and every at in 0..region.clinics.size {
      if is_near(region, settlement, at) { near.any(clinic => clinic == at) }
    }
}

spec fn are_clinics_near(region: Region, waiting: [u32], lists: [List<u32>]) -> Bool {
  lists.size == waiting.size and every at, near in lists {
    if waiting[at] > 0 { lists_clinics_near(region, at, near) }
  }
}

// True if `near` has only settlements that are near a clinic, and all of those that are waiting.
spec fn lists_settlements_near(region: Region, waiting: [u32], clinic: Int, near: [u32]) -> Bool {
  every settlement in near {
    settlement < waiting.size and is_near(region, settlement, clinic)
  }
    and every at, people in waiting {
      if people > 0 and is_near(region, at, clinic) { near.any(settlement => settlement == at) }
    }
}

spec fn are_settlements_near(region: Region, waiting: [u32], lists: [List<u32>]) -> Bool {
  lists.size == region.clinics.size
    and every at, near in lists { lists_settlements_near(region, waiting, at, near) }
}

spec fn is_listed(region: Region, waiting: [u32], trip: Trip) -> Bool {
  trip.minutes <= region.max_minutes and (waiting.get(trip.settlement) else 0) > 0
}

// Returns how many people in the first `count` settlements are waiting, and are near a clinic.
spec fn waiting_near(region: Region, waiting: [u32], clinic: Int, count: Int) -> Int {
  range_list(0, count).sum(at => own_waiting(region, waiting, clinic, at))
}

spec fn own_waiting(region: Region, waiting: [u32], clinic: Int, settlement: Int) -> Int {
  if is_near(region, settlement, clinic) { waiting.get(settlement) else 0 } else { 0 }
}

proof fn clinics_of_trips(region: Region, waiting: [u32], settlement: Int, near: [u32]) {
  require is_valid(region), 0 <= settlement < waiting.size, waiting[settlement] > 0
  require near
    == region.trips
      .filter(done => is_listed(region, waiting, done) and done.settlement == settlement)
      .map(done => done.clinic)
  claim lists_clinics_near(region, settlement, near)
}

proof fn settlements_of_trips(region: Region, waiting: [u32], clinic: Int, near: [u32]) {
  require near
    == region.trips
      .filter(done => is_listed(region, waiting, done) and done.clinic == clinic)
      .map(done => done.settlement)
  claim lists_settlements_near(region, waiting, clinic, near)
}

proof fn waiting_fit(region: Region, waiting: [u32], clinic: Int, count: Int) {
  require is_valid(region), 0 <= count <= waiting.size, waiting.size == region.populations.size
  require every at, people in waiting { people <= people_in(region, at) }
  claim 0 <= waiting_near(region, waiting, clinic, count) <= max_population

  bounds.people_fit(region)
  sum_le(
    range_list(0, count),
    at => own_waiting(region, waiting, clinic, at),
    at => people_in(region, at),
  )
  prove range_list(count, waiting.size).sum(at => people_in(region, at)) >= 0
}

proof fn waiting_are_brought(region: Region, opened: [Int], waiting: [u32], clinic: Int) {
  require are_waiting(region, opened, waiting)
  claim waiting_near(region, waiting, clinic, waiting.size)
    == people_brought(region, opened, clinic)
}

proof fn one_is_reached(region: Region, before: [u32], settlement: Int, after: [u32], clinic: Int) {
  require 0 <= settlement < before.size, after == before.with_item_at(settlement, 0)
  claim waiting_near(region, after, clinic, after.size)
    == waiting_near(region, before, clinic, before.size)
      - own_waiting(region, before, clinic, settlement)

  sum_differs_at(
    range_list(0, before.size),
    settlement,
    at => own_waiting(region, after, clinic, at),
    at => own_waiting(region, before, clinic, at),
  )
}

part of region

proof fn neighbors_are_repeats(region: Region, clinic: Int, trips: [Trip], at: Int) {
  require are_trips_to(region, clinic, trips)
  require 1 <= at < trips.size, trips[at - 1].settlement == trips[at].settlement
  claim region.trips.has(trips[at]) and times_listed(region.trips, trips[at]) > 1
}

proof fn listed_once(region: Region, trips: [Trip], trip: Trip) {
  require are_trips_to(region, trip.clinic, trips), is_in_settlement_order(trips)
  require region.trips.has(trip)
  claim times_listed(region.trips, trip) == 1
}

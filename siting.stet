// Says what it means for each opening to be the best that could be made. Only claims use this. It
// counts people afresh from the region, and calls none of the code that chooses sites.

import ./region { Region, can_reach_a_clinic }
import ./sharing { people_in, settlements }

// True if a settlement can get to a clinic within the time limit, whether or not that's open.
pub spec fn is_near(region: Region, settlement: Int, clinic: Int) -> Bool {
  any trip in region.trips {
    trip.settlement == settlement and trip.clinic == clinic and trip.minutes <= region.max_minutes
  }
}

// Returns a settlement's people if they're still out of reach once these clinics open, or else 0.
pub spec fn people_waiting(region: Region, opened: [Int], settlement: Int) -> Int {
  is_reached = can_reach_a_clinic(region, settlement)
    or any clinic in opened { is_near(region, settlement, clinic) }
  if is_reached { 0 } else { people_in(region, settlement) }
}

// Returns how many people a clinic would bring within reach once these clinics open.
pub spec fn people_brought(region: Region, opened: [Int], clinic: Int) -> Int {
  settlements(region)
    .sum(at => if is_near(region, at, clinic) { people_waiting(region, opened, at) } else { 0 })
}

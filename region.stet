// What the planning tool knows about a region, and the checks that it has to pass.

part proofs/region

import ./proofs/bounds
import ./sharing { is_usable, total_pull, trip_pull }

// `room` is how many more posts the clinic can take, on top of its `staff`.
pub data Clinic { staff: u32, room: u32 }

// A register may still list a clinic that has shut, and can never serve anyone.
pub fn Clinic.is_closed(self) -> Bool { @staff == 0 and @room == 0 }

// One row of the travel-time table. `settlement` and `clinic` are positions in the region's lists.
pub data Trip { settlement: u32, clinic: u32, minutes: u32 }

pub data Region {
  // How many people live in each settlement.
  populations: [u32],
  clinics: [Clinic],
  // These may be in any order. A settlement can't reach a clinic that it has no trip to.
  trips: [Trip],
  // The longest trip that's still within reach.
  max_minutes: u16,
  // How many workers there should be for each 100,000 people.
  target: u16,
}

// A shortfall is added up exactly, in 128 bits, which have room for this many people.
export const max_population = 30_000_000_000

// Why a call was refused. The number in a case is a position in the region's trips.
pub type Problem =
  | no_target
  | too_many_people
  | unknown_settlement(Int)
  | unknown_clinic(Int)
  | repeated_trip(Int)
  | wrong_number_of_scores

// Returns how many trips join the same two places as this one.
pub spec fn times_listed(trips: [Trip], trip: Trip) -> Int {
  trips.count(other => other.settlement == trip.settlement and other.clinic == trip.clinic)
}

// True if the library has to accept this region. README.md's limit on people is written out here,
// so that a slip in `max_population` would fail a proof.
pub spec fn is_valid(region: Region) -> Bool {
  region.target > 0 and region.populations.sum() <= 30_000_000_000 and every trip in region.trips {
    trip.settlement < region.populations.size
      and trip.clinic < region.clinics.size
      and times_listed(region.trips, trip) == 1
  }
}

// True if the region has the fault that this problem names.
pub spec fn has_problem(region: Region, problem: Problem) -> Bool {
  trips = region.trips
  match problem {
    :no_target => region.target == 0
    :too_many_people => region.populations.sum() > max_population
    :unknown_settlement(at) =>
      trips.get(at) is some(trip) and trip.settlement >= region.populations.size
    :unknown_clinic(at) => trips.get(at) is some(trip) and trip.clinic >= region.clinics.size
    :repeated_trip(at) => trips.get(at) is some(trip) and times_listed(trips, trip) > 1
    :wrong_number_of_scores => false
  }
}

pub spec fn is_in_settlement_order(trips: [Trip]) -> Bool {
  every later in 0..trips.size, at in 0..later { trips[at].settlement < trips[later].settlement }
}

// True if `trips` are all of the region's trips to a clinic, in any order.
pub spec fn are_trips_to(region: Region, clinic: Int, trips: [Trip]) -> Bool {
  is_permutation(trips, region.trips.filter(trip => trip.clinic == clinic))
}

// Returns each clinic's trips, in order of settlement, or fails if the region can't be used.
pub fn Region.checked_trips_by_clinic(self) -> List<List<Trip>> fails Problem {
  claim never panics
  claim succeeds == is_valid(self)
  claim if fails problem { has_problem(self, problem) }
  claim if succeeds { result.size == @clinics.size }
  claim if succeeds {
    every clinic, trips in result {
      are_trips_to(self, clinic, trips) and is_in_settlement_order(trips)
    }
  }

  // A target that was left out would report that nobody is short of anything.
  if @target == 0 { fail :no_target }
  if @populations.sum(people => i128(people)) > max_population { fail :too_many_people }

  var by_clinic = List.filled(@clinics.size, List<Trip>())
  for at, trip in @trips {
    invariant every clinic, trips in by_clinic {
      trips == @trips[..at].filter(done => done.clinic == clinic)
    }

    if trip.settlement >= @populations.size { fail :unknown_settlement(at) }
    if trip.clinic >= @clinics.size { fail :unknown_clinic(at) }
    by_clinic[trip.clinic].push(trip)
  }

  for clinic, edit trips in by_clinic {
    invariant every other, own in by_clinic { are_trips_to(self, other, own) }

    trips.sort_by_int(trip => trip.settlement)

    // A second trip would double the clinic's pull, and we can't tell which time is right.
    for at in 1..trips.size {
      if trips[at - 1].settlement == trips[at].settlement {
        proof neighbors_are_repeats(self, clinic, trips, at)
        fail :repeated_trip(@last_position_of(trips[at]))
      }
    }
  }

  prove every trip in @trips { times_listed(@trips, trip) == 1 } by {
    listed_once(self, by_clinic[trip.clinic], trip)
  }

  by_clinic
}

fn Region.last_position_of(self, trip: Trip) -> Int {
  @trips.find_last_where(other => other == trip) else panic("the trip came from this region")
}

// Returns how strongly a trip's clinic draws its settlement. That falls in a straight line with the
// time, and is 0 for a clinic that's too far away or closed.
pub fn Region.weight(self, trip: Trip) -> Int {
  if trip.minutes > @max_minutes or @clinics[trip.clinic].is_closed() { return 0 }
  Int(@max_minutes) + 1 - trip.minutes
}

pub spec fn can_reach_a_clinic(region: Region, settlement: Int) -> Bool {
  any trip in region.trips { trip.settlement == settlement and is_usable(region, trip) }
}

// Returns the sum of each settlement's weights, which is 0 if it can't reach a clinic.
pub fn Region.total_weights(self) -> List<Size> {
  proved require is_valid(self)
  claim never panics
  claim result.size == @populations.size
  claim every settlement, total in result { total == total_pull(self, settlement) }
  claim every settlement, total in result { (total != 0) == can_reach_a_clinic(self, settlement) }

  var totals = List.filled(@populations.size, Size(0))
  for at, trip in @trips {
    invariant every settlement, total in totals {
      total == @trips[..at].sum(done => if done.settlement == settlement {
        trip_pull(self, done)
      } else {
        0
      })
    }

    proof bounds.total_pull_fits(self, trip.settlement)
    totals[trip.settlement] += @weight(trip)
  }

  totals
}

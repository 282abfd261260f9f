// Divides each settlement's demand among its clinics, and shares their staff back in proportion.
//
// Scores are whole numbers of very small parts, and not floats, so that they add up exactly, and
// the order of the trips can't change an answer.

import ./region { Region, Trip, is_in_settlement_order }
import ./rounding { Demand }

// A score of one worker for each 100,000 people is this many parts.
pub const parts_per_point = 1_000_000_000

// The score of someone who has a worker all to themselves.
pub const whole_worker = 100_000 * parts_per_point

pub type Score = i128 where it >= 0
pub type Lift = Int where it >= 0

// Each worker at a clinic adds `lift` to the score of this settlement.
pub data Share { settlement: u32, lift: Lift }

// The settlements that share a clinic's staff.
pub type Catchment { pub readonly shares: List<Share> }
  claim has_no_repeats(@shares)

pub spec fn has_no_repeats(shares: [Share]) -> Bool {
  every later in 0..shares.size, at in 0..later {
    shares[at].settlement != shares[later].settlement
  }
}

// Returns what one worker adds to a settlement's score, which is 0 if it has no share.
pub spec fn lift_for(shares: [Share], settlement: Int) -> Int {
  claim result >= 0

  shares.sum(share => if share.settlement == settlement { share.lift } else { 0 })
}

spec fn people_in(region: Region, settlement: Int) -> Int {
  region.populations.get(settlement) else 0
}

// True if these shares of a worker add up to one worker, and less than one part more for each
// person.
spec fn counts_a_worker_once(region: Region, shares: [Share]) -> Bool {
  credited = shares.sum(share => share.lift * people_in(region, share.settlement))
  people = shares.sum(share => people_in(region, share.settlement))
  shares.size == 0 or 100_000_000_000_000 <= credited < 100_000_000_000_000 + people
}

// Returns each clinic's catchment, or fails if the region can't be used.
pub fn catchments_of(region: Region) -> List<Catchment> {
  claim if succeeds {
    every catchment in result { counts_a_worker_once(region, catchment.shares) }
  }

  trips_by_clinic = region.checked_trips_by_clinic()
  total_weights = region.total_weights()

  var catchments = List<Catchment>()
  for trips in take trips_by_clinic { catchments.push(catchment_of(region, trips, total_weights)) }
  catchments
}

// `trips` are those to one clinic.
fn catchment_of(region: Region, trips: [Trip], total_weights: [Size]) -> Catchment {
  proved require is_in_settlement_order(trips)
  claim counts_a_worker_once(region, result.shares)

  used = trips.filter(trip => region.weight(trip) > 0 and region.populations[trip.settlement] > 0)
  demands = used.map(trip => Demand {
    settlement: trip.settlement,
    people: region.populations[trip.settlement],
    weight: region.weight(trip),
    total: total_weights[trip.settlement],
  })

  lifts = rounding.lifts_of(demands)
  shares =
    List.filled_by(used.size, at => Share { settlement: used[at].settlement, lift: lifts[at] })
  proof rounding.lifts_add_up(demands, lifts)
  Catchment { shares }
}

// Raises the scores by what some more workers at this catchment's clinic would add.
pub fn Catchment.add_workers(self, workers: u32, edit scores: [Score]) {
  claim every at, score in scores { score == (old scores)[at] + workers * lift_for(@shares, at) }

  for share in @shares { scores[share.settlement] += i128(share.lift) * workers }
}

// Returns each settlement's score with the staff that the clinics have now.
pub fn current_scores(region: Region, catchments: [Catchment]) -> List<Score> {
  var scores = List.filled(region.populations.size, Score(0))
  for clinic, catchment in catchments {
    catchment.add_workers(region.clinics[clinic].staff, edit scores)
  }

  scores
}

// Converts a score to workers for each 100,000 people.
pub fn points(score: i128) -> F64 { F64(score) / F64(parts_per_point) }

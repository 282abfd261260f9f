// Divides each settlement's demand among its clinics, and shares their staff back in proportion.
//
// Scores are whole numbers of very small parts, and not floats, so that they add up exactly, and
// the order of the trips can't change an answer.

part proofs/access

import ./proofs/bounds { most_credit }
import ./proofs/sums { sum_of_listed }
import ./region { Region, Trip, are_trips_to, has_problem, is_in_settlement_order, is_valid }
import ./rounding { Demand }
import ./sharing {
  are_scores, common_denominator, demand_on, lift, people_in, pull, sent, total_pull, trip_pull,
}

// A score of one worker for each 100,000 people is this many parts.
pub const parts_per_point = 1_000_000_000

// The score of someone who has a worker all to themselves.
pub const whole_worker = 100_000 * parts_per_point

pub type Score = i128 where it >= 0
pub type Lift = Int where it >= 0

// Each worker at a clinic adds `lift` to the score of this settlement.
pub data Share { settlement: u32, lift: Lift }

// The settlements that share a clinic's staff.
pub type Catchment { pub readonly shares: List<Share> }
  claim has_no_repeats(@shares)

pub spec fn has_no_repeats(shares: [Share]) -> Bool {
  every later in 0..shares.size, at in 0..later {
    shares[at].settlement != shares[later].settlement
  }
}

// Returns what one worker adds to a settlement's score, which is 0 if it has no share.
pub spec fn lift_for(shares: [Share], settlement: Int) -> Int {
  claim result >= 0

  shares.sum(share => if share.settlement == settlement { share.lift } else { 0 })
}

// True if these shares give each settlement just what it's due from a worker at this clinic.
pub spec fn are_shares_of(region: Region, clinic: Int, shares: [Share]) -> Bool {
  shares.all(
    share => share.settlement < region.populations.size
      and share.lift == lift(region, share.settlement, clinic)
  ) and every at in 0..region.populations.size { lift_for(shares, at) == lift(region, at, clinic) }
}

pub spec fn are_catchments_of(region: Region, catchments: [Catchment]) -> Bool {
  catchments.size == region.clinics.size
    and every clinic, catchment in catchments { are_shares_of(region, clinic, catchment.shares) }
}

// Returns each clinic's catchment, or fails if the region can't be used.
pub fn catchments_of(region: Region) -> List<Catchment> {
  claim never panics
  claim succeeds == is_valid(region)
  claim if fails problem { has_problem(region, problem) }
  claim if succeeds { are_catchments_of(region, result) }

  trips_by_clinic = region.checked_trips_by_clinic()
  total_weights = region.total_weights()

  var catchments = List<Catchment>()
  for clinic, trips in take trips_by_clinic {
    invariant catchments.size == clinic
      and every done, catchment in catchments { are_shares_of(region, done, catchment.shares) }

    catchments.push(catchment_of(region, proof_only(clinic), trips, total_weights))
  }

  catchments
}

fn catchment_of(
  region: Region,
  clinic: ProofOnly<Int>,
  trips: [Trip],
  total_weights: [Size],
) -> Catchment {
  proved require is_valid(region) and total_weights.size == region.populations.size
  proved require are_trips_to(region, clinic, trips) and is_in_settlement_order(trips)
  proved require every at, total in total_weights { total == total_pull(region, at) }
  claim never panics
  claim are_shares_of(region, clinic, result.shares)

  prove every trip in trips {
    region.trips.has(trip)
      and trip.settlement < region.populations.size
      and trip.clinic < region.clinics.size
  }

  // A clinic's settlements may be anywhere in the lists, and loading them is most of the work.
  for trip in trips {
    region.populations.prefetch(trip.settlement)
    total_weights.prefetch(trip.settlement)
  }

  used = trips.filter(trip => region.weight(trip) > 0 and region.populations[trip.settlement] > 0)
  prove every trip in used { region.weight(trip) <= total_weights[trip.settlement] } by {
    pulls_of_trips(region, clinic, trips)
    sharing.pull_needs_a_trip(region, trip.settlement, clinic)
  }

  demands = used.map(trip => Demand {
    settlement: trip.settlement,
    people: region.populations[trip.settlement],
    weight: u32(region.weight(trip)),
    total: total_weights[trip.settlement],
  })

  prove are_demands_on(region, clinic, demands) by { pulls_of_trips(region, clinic, trips) }
  proof bounds.listed_people_fit(region, demands, demand => Int(demand.settlement))
  lifts = rounding.lifts_of(demands)
  shares =
    List.filled_by(used.size, at => Share { settlement: used[at].settlement, lift: lifts[at] })
  proof lifts_match(region, clinic, demands, lifts)
  proof shares_match(region, clinic, demands, shares)
  Catchment { shares }
}

// Raises the scores by what some more workers at this catchment's clinic would add.
pub fn Catchment.add_workers(self, workers: u32, edit scores: [Score]) {
  proved require every share in @shares {
    share.settlement < scores.size
      and scores[share.settlement] + share.lift * workers <= most_credit
  }

  claim never panics
  claim every at, score in scores { score == (old scores)[at] + workers * lift_for(@shares, at) }

  for share in @shares { scores[share.settlement] += i128(share.lift) * workers }
}

// Returns each settlement's score with the staff that the clinics have now.
pub fn current_scores(region: Region, catchments: [Catchment]) -> List<Score> {
  proved require is_valid(region) and are_catchments_of(region, catchments)
  claim never panics
  claim are_scores(region, [], result)

  var scores = List.filled(region.populations.size, Score(0))
  for clinic, catchment in catchments {
    invariant every at, score in scores {
      score == range_list(0, clinic)
        .sum(done => sharing.workers_at(region, [], done) * lift(region, at, done))
    }

    prove every share in catchment.shares {
      scores[share.settlement] + share.lift * region.clinics[clinic].staff <= most_credit
    } by {
      partial_score_fits(region, share.settlement, clinic + 1)
    }

    catchment.add_workers(region.clinics[clinic].staff, edit scores)
  }

  scores
}

// Converts a score to workers for each 100,000 people.
pub fn points(score: i128) -> F64 { F64(score) / F64(parts_per_point) }

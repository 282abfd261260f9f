// Regions for the tests to share.

import random
import /offer { Offer, Site }
import /reach
import /region { Clinic, Region, Trip }

// A region that owns its lists.
pub data Sample {
  populations: List<u32>,
  clinics: List<Clinic>,
  trips: List<Trip>,
  max_minutes: u16 = 60,
  target: u16 = 400,
}

pub fn Sample.region(self) -> Region {
  Region {
    populations: @populations,
    clinics: @clinics,
    trips: @trips,
    max_minutes: @max_minutes,
    target: @target,
  }
}

pub fn Sample.blank_scores(self) -> List<F64> { List.filled(@populations.size, -1.0) }

pub fn scores_of(sample: Sample) -> List<F64> {
  var scores = sample.blank_scores()
  _ = reach.assess(sample.region(), edit scores)
  scores
}

pub fn trip(settlement: u32, clinic: u32, minutes: u32) -> Trip {
  Trip { settlement, clinic, minutes }
}

pub fn clinic(staff: u32, room: u32) -> Clinic { Clinic { staff, room } }

pub fn site(clinic: u32, team: u32, room: u32, cost: u32) -> Site {
  Site { clinic, team, room, cost }
}

// Returns a region where each settlement has a clinic to itself. At the usual target, it needs 4
// workers for each 1,000 people.
pub fn apart(populations: [u32], clinics: [Clinic]) -> Sample {
  trips = List.filled_by(populations.size, at => trip(u32(at), u32(at), 10))
  Sample { populations, clinics, trips }
}

// A region and an offer, which owns its sites.
pub data Proposal {
  sample: Sample,
  sites: List<Site>,
  budget: u32,
  posts: u32,
  least_reach: u32 = 0,
  least_gain: u32 = 0,
}

pub fn Proposal.offer(self) -> Offer {
  Offer {
    sites: @sites,
    budget: @budget,
    posts: @posts,
    least_reach: @least_reach,
    least_gain: @least_gain,
  }
}

// Returns a small region with ties, empty places, closed clinics and trips at the edge of reach.
pub fn random_sample(seed: u64) -> Sample {
  var rng = random.new(seed)
  sizes: List<u32> = [0, 1, 250, 1000, 1000, 3000, 7919, 50_000]
  limits: List<u16> = [0, 1, 25, 60, 60, 90, 1440, 65_535]
  max_minutes = limits[rng.below(limits.size)]
  edge = u32(max_minutes)
  times: List<u32> = [0, edge / 6, edge / 6, edge * 37 / 60, edge, edge + 1]

  target = u16(1 + rng.below(900))
  var sample = Sample { populations: [], clinics: [], trips: [], max_minutes, target }
  for _ in 0..rng.below(9) { sample.populations.push(sizes[rng.below(sizes.size)]) }
  for _ in 0..rng.below(7) {
    if rng.below(4) == 0 { sample.clinics.push(clinic(0, 0)) }
    sample.clinics.push(clinic(u32(rng.below(6)), u32(rng.below(8))))
  }

  for from in 0..sample.populations.size {
    for to in 0..sample.clinics.size {
      if rng.below(2) == 0 {
        sample.trips.push(trip(u32(from), u32(to), times[rng.below(times.size)]))
      }
    }
  }

  rng.shuffle(edit sample.trips)
  sample
}

// Returns a thinly served region, with sites that overlap, often tie, and can't all be afforded.
pub fn random_proposal(seed: u64) -> Proposal {
  var rng = random.new(seed)
  sizes: List<u32> = [0, 1, 250, 1000, 1000, 1000, 3000, 7919]
  times: List<u32> = [0, 10, 37, 60, 61]
  leasts: List<u32> = [0, 0, 0, 250, 1000, 1001]

  var sample = Sample { populations: [], clinics: [], trips: [] }, sites = List<Site>()
  for _ in 0..6 + rng.below(12) { sample.populations.push(sizes[rng.below(sizes.size)]) }
  for to in 0..4 + rng.below(8) {
    listed = if rng.below(5) == 0 {
      clinic(u32(rng.below(30)), u32(rng.below(3)))
    } else {
      clinic(0, 0)
    }

    sample.clinics.push(listed)
    if listed == clinic(0, 0) and rng.below(6) > 0 {
      sites.push(site(u32(to), u32(1 + rng.below(4)), u32(rng.below(5)), u32(1 + rng.below(6))))
    }

    for from in 0..sample.populations.size {
      if rng.below(4) == 0 {
        sample.trips.push(trip(u32(from), u32(to), times[rng.below(times.size)]))
      }
    }
  }

  rng.shuffle(edit sample.trips)
  rng.shuffle(edit sites)
  Proposal {
    sample,
    sites,
    budget: u32(rng.below(25)),
    posts: u32(rng.below(25)),
    least_reach: leasts[rng.below(leasts.size)],
    least_gain: leasts[rng.below(leasts.size)],
  }
}

// Returns a district for each settlement. The codes have gaps, repeat, and are in no order.
pub fn random_codes(sample: Sample, seed: u64) -> List<u32> {
  var rng = random.new(~seed)
  codes: List<u32> = [12, 4_294_967_295, 0, 7, 2_147_483_648, 8]
  count = 1 + rng.below(codes.size)
  List.filled_by(sample.populations.size, _ => codes[rng.below(count)])
}

// Scores are rounded up by a billionth for each worker, so this is far more than they can be off
// by.
pub fn is_close(a: F64, b: F64) -> Bool { (a - b).abs() <= 1e-6 * max(1.0, b.abs() / 1000.0) }

// Says what each settlement's score is, from the region alone and in exact arithmetic. Only claims
// use this, and it calls none of the code that works scores out.

part proofs/sharing

import ./region { Region, Trip }

// One worker for one person, in billionths of a worker for each 100,000 people.
pub const one_worker = 100_000 * 1_000_000_000

pub spec fn settlements(region: Region) -> [Int] { range_list(0, region.populations.size) }
pub spec fn clinics(region: Region) -> [Int] { range_list(0, region.clinics.size) }

pub spec fn people_in(region: Region, settlement: Int) -> Int {
  region.populations.get(settlement) else 0
}

pub spec fn is_open(region: Region, clinic: Int) -> Bool {
  region.clinics.get(clinic) is some(listed) and (listed.staff > 0 or listed.room > 0)
}

pub spec fn trip_pull(region: Region, trip: Trip) -> Int {
  if is_open(region, trip.clinic) { max(0, region.max_minutes + 1 - trip.minutes) } else { 0 }
}

// Returns how strongly a clinic draws a settlement, which is 0 if it's too far away or closed.
pub spec fn pull(region: Region, settlement: Int, clinic: Int) -> Int {
  claim result >= 0

  region.trips.sum(trip => {
    if trip.settlement == settlement and trip.clinic == clinic {
      trip_pull(region, trip)
    } else {
      0
    }
  })
}

pub spec fn total_pull(region: Region, settlement: Int) -> Int {
  claim result >= 0

  region.trips.sum(trip => if trip.settlement == settlement { trip_pull(region, trip) } else { 0 })
}

// Returns a number that the first `count` settlements' total pulls all divide. A person's demand is
// cut into that many pieces, so that it's divided among clinics with no rounding.
pub spec fn common_denominator(region: Region, count: Int) -> Int {
  claim result > 0

  if count <= 0 { return 1 }
  common_denominator(region, count - 1) * max(1, total_pull(region, count - 1))
}

// Returns the pieces of each person's demand that a settlement sends to a clinic.
pub spec fn sent(region: Region, settlement: Int, clinic: Int) -> Int {
  claim result >= 0

  pieces = common_denominator(region, region.populations.size)
  pieces * pull(region, settlement, clinic) / max(1, total_pull(region, settlement))
}

pub spec fn demand_on(region: Region, clinic: Int) -> Int {
  claim result >= 0

  settlements(region).sum(at => people_in(region, at) * sent(region, at, clinic))
}

// Returns what one worker at a clinic adds to a settlement's score. Each person gets the fraction
// of the worker that they make up of the clinic's demand, rounded up.
pub spec fn lift(region: Region, settlement: Int, clinic: Int) -> Int {
  opaque

  claim result >= 0

  if people_in(region, settlement) == 0 { return 0 }
  demand = max(1, demand_on(region, clinic))
  (one_worker * sent(region, settlement, clinic) + demand - 1) / demand
}

// Returns a clinic's staff once these posts are filled. Each post is the position of its clinic.
pub spec fn workers_at(region: Region, posts: [Int], clinic: Int) -> Int {
  (region.clinics.get(clinic)?.staff else 0) + posts.count_of(clinic)
}

// Returns a settlement's score once these posts are filled, in billionths.
pub spec fn score(region: Region, posts: [Int], settlement: Int) -> Int {
  opaque

  claim result >= 0

  clinics(region).sum(at => workers_at(region, posts, at) * lift(region, settlement, at))
}

pub spec fn are_scores(region: Region, posts: [Int], scores: [Int]) -> Bool {
  scores.size == region.populations.size
    and every at, found in scores { found == score(region, posts, at) }
}

// Only a number that fits in 128 bits can be converted, so any other becomes infinity.
pub spec fn as_float(count: Int) -> F64 {
  if 0 <= count < 1 << 127 { F64(count) } else { F64.infinity() }
}

pub spec fn from_billionths(count: Int) -> F64 { as_float(count) / 1e9 }

// True if these floats are the scores, in workers for each 100,000 people.
pub spec fn are_given_scores(region: Region, posts: [Int], scores: [F64]) -> Bool {
  scores.size == region.populations.size
    and every at, given in scores { identical(given, from_billionths(score(region, posts, at))) }
}

// What follows holds whatever the pulls are, and is worded without them.

// True if a trip puts its clinic within its settlement's reach.
pub spec fn is_usable(region: Region, trip: Trip) -> Bool {
  trip.minutes <= region.max_minutes and is_open(region, trip.clinic)
}

pub spec fn is_within_reach(region: Region, settlement: Int, clinic: Int) -> Bool {
  any trip in region.trips {
    trip.settlement == settlement and trip.clinic == clinic and is_usable(region, trip)
  }
}

pub spec fn people_within_reach(region: Region, settlement: Int, clinic: Int) -> Int {
  if is_within_reach(region, settlement, clinic) { people_in(region, settlement) } else { 0 }
}

// Returns how many people can reach a clinic.
pub spec fn people_near(region: Region, clinic: Int) -> Int {
  settlements(region).sum(at => people_within_reach(region, at, clinic))
}

// Everyone who can reach a clinic has a share of its workers, and nobody else has.
pub proof fn shares_need_reach(region: Region, settlement: Int, clinic: Int) {
  require 0 <= settlement < region.populations.size
  claim (lift(region, settlement, clinic) > 0)
    == (people_within_reach(region, settlement, clinic) > 0)

  sent_needs_reach(region, settlement, clinic)
}

// Returns the shares that people get of one worker at a clinic, added up.
pub spec fn credit_for(region: Region, clinic: Int) -> Int {
  settlements(region).sum(at => people_in(region, at) * lift(region, at, clinic))
}

// If anyone can reach a worker, the shares add up to one worker, and less than one part more for
// each of those people. Otherwise the worker counts for nobody.
pub proof fn worker_is_counted_once(region: Region, clinic: Int) {
  spec people = people_near(region, clinic)
  claim if people == 0 {
    credit_for(region, clinic) == 0
  } else {
    one_worker <= credit_for(region, clinic) < one_worker + people
  }

  prove every at in settlements(region) {
    is_near = people_within_reach(region, at, clinic) > 0
    (people_in(region, at) * lift(region, at, clinic) > 0) == is_near
      and (people_in(region, at) * sent(region, at, clinic) > 0) == is_near
  } by {
    shares_need_reach(region, at, clinic)
    sent_needs_reach(region, at, clinic)
  }

  if people > 0 {
    rounding_adds_little(region, clinic, region.populations.size)
  }
}

// Returns the workers that all the region's people are credited with, in parts.
pub spec fn total_credit(region: Region, posts: [Int]) -> Int {
  settlements(region).sum(at => people_in(region, at) * score(region, posts, at))
}

// True if that's the staff of the clinics that somebody can reach, apart from rounding.
pub spec fn counts_each_worker_once(region: Region, posts: [Int]) -> Bool {
  staff = clinics(region)
    .sum(at => if people_near(region, at) > 0 { workers_at(region, posts, at) } else { 0 })
  rounding = clinics(region).sum(at => workers_at(region, posts, at) * people_near(region, at))
  0 <= total_credit(region, posts) - staff * one_worker <= rounding
}

pub proof fn no_worker_is_counted_twice(region: Region, posts: [Int]) {
  claim counts_each_worker_once(region, posts)

  credit_by_clinic(region, posts)
  prove every at in clinics(region) {
    workers = workers_at(region, posts, at)
    staff = if people_near(region, at) > 0 { workers } else { 0 }
    0 <= workers * credit_for(region, at) - staff * one_worker <= workers * people_near(region, at)
  } by {
    worker_is_counted_once(region, at)
  }
}

// Filling more posts, at any clinics, leaves each score at least as high.
pub proof fn posts_lower_no_score(region: Region, posts: [Int], more: [Int], settlement: Int) {
  claim score(region, posts + more, settlement) >= score(region, posts, settlement)
}

// The model: a slow, simple version of the library, in floats. It's written from SPEC.md, README.md
// and NOTES.md, and calls none of the library's code.

import /district { District }
import /offer { Site }
import /opening { Opening }
import /region { Clinic }
import ./samples { Proposal, Sample }

fn is_closed(sample: Sample, clinic: Int) -> Bool {
  sample.clinics[clinic].staff == 0 and sample.clinics[clinic].room == 0
}

fn weight(sample: Sample, settlement: Int, clinic: Int) -> F64 {
  if is_closed(sample, clinic) { return 0.0 }

  for trip in sample.trips {
    if trip.settlement == settlement and trip.clinic == clinic {
      return max(0.0, F64(sample.max_minutes) + 1.0 - F64(trip.minutes))
    }
  }

  0.0
}

// How many of a settlement's people go to a clinic.
fn demand(sample: Sample, settlement: Int, clinic: Int) -> F64 {
  own = weight(sample, settlement, clinic)
  if own == 0.0 { return 0.0 }

  var total = 0.0
  for other in 0..sample.clinics.size { total += weight(sample, settlement, other) }
  F64(sample.populations[settlement]) * own / total
}

// How many workers each settlement gets back.
pub fn workers(sample: Sample) -> List<F64> {
  var shared_back = List.filled(sample.populations.size, 0.0)
  for at, clinic in sample.clinics {
    demands = List.filled_by(sample.populations.size, settlement => demand(sample, settlement, at))
    var total = 0.0
    for people in demands { total += people }
    for settlement, people in demands {
      if people > 0.0 {
        shared_back[settlement] += F64(clinic.staff) * people / total
      }
    }
  }

  shared_back
}

pub fn scores(sample: Sample) -> List<F64> {
  shared_back = workers(sample)
  List.filled_by(shared_back.size, settlement => {
    people = sample.populations[settlement]
    if people == 0 { 0.0 } else { 100_000.0 * shared_back[settlement] / F64(people) }
  })
}

pub fn unreached(sample: Sample) -> List<Int> {
  var found = List<Int>()
  for settlement in 0..sample.populations.size {
    is_reached = sample.trips.any(trip => {
      trip.settlement == settlement
        and trip.minutes <= sample.max_minutes
        and not is_closed(sample, trip.clinic)
    })

    if not is_reached { found.push(settlement) }
  }

  found
}

pub fn unreached_clinics(sample: Sample) -> List<Int> {
  var found = List<Int>()
  for clinic in 0..sample.clinics.size {
    is_reached = sample.trips.any(trip => {
      trip.clinic == clinic
        and trip.minutes <= sample.max_minutes
        and sample.populations[trip.settlement] > 0
    })

    if not is_closed(sample, clinic) and not is_reached { found.push(clinic) }
  }

  found
}

pub fn reached_population(sample: Sample) -> Int {
  var people = sample.populations.sum(count => Int(count))
  for settlement in unreached(sample) { people -= sample.populations[settlement] }
  people
}

pub fn mean_score(sample: Sample) -> F64? {
  if reached_population(sample) == 0 { return none }

  var total = 0.0
  for count in workers(sample) { total += count }
  100_000.0 * total / F64(reached_population(sample))
}

pub fn districts(sample: Sample, codes: [u32]) -> List<District> {
  shared_back = workers(sample)
  left_out = unreached(sample)
  Set.of(codes).keys().sorted().map(code => {
    var population = 0, unreached_population = 0, reached = 0, total = 0.0
    for settlement, people in sample.populations {
      if codes[settlement] != code { continue }

      population += people
      if left_out.has(settlement) {
        unreached_population += people
      } else {
        reached += people
        total += shared_back[settlement]
      }
    }

    mean: F64? = if reached == 0 { none } else { 100_000.0 * total / F64(reached) }
    District { code, population, mean_score: mean, unreached_population }
  })
}

pub data Totals { missing_workers: F64 = 0.0, shortfall: F64 = 0.0 }

pub fn totals(sample: Sample) -> Totals {
  var sums = Totals {}
  left_out = unreached(sample)
  for settlement, has in workers(sample) {
    need = F64(sample.populations[settlement]) * F64(sample.target) / 100_000.0
    if has < need and not left_out.has(settlement) {
      sums.missing_workers += need - has
      sums.shortfall += (need - has) * (need - has) / need
    }
  }

  sums
}

// Returns the region with one more worker at a clinic, who takes up one of its places.
pub fn with_post(sample: Sample, clinic: Int) -> Sample {
  var next = copy sample
  next.clinics[clinic].staff += 1
  next.clinics[clinic].room -= 1
  next
}

// Returns the least shortfall that's possible with at most one more post, by trying every clinic.
pub fn best_shortfall(sample: Sample) -> F64 {
  var best = totals(sample).shortfall
  for at, clinic in sample.clinics {
    if clinic.room > 0 { best = min(best, totals(with_post(sample, at)).shortfall) }
  }

  best
}

// Returns how many people can reach a clinic in time, and can't reach an open one.
pub fn brings(sample: Sample, clinic: Int) -> Int {
  unreached(sample).sum(settlement => {
    is_near = sample.trips.any(trip => {
      trip.settlement == settlement and trip.clinic == clinic and trip.minutes <= sample.max_minutes
    })

    if is_near { Int(sample.populations[settlement]) } else { 0 }
  })
}

// Returns how many people can reach a clinic in time, and no other that's open.
fn dependents(sample: Sample, clinic: Int) -> Int {
  var total = 0
  for settlement, people in sample.populations {
    usable = sample.trips.filter(trip => {
      trip.settlement == settlement
        and trip.minutes <= sample.max_minutes
        and not is_closed(sample, trip.clinic)
    })

    if usable.size == 1 and usable[0].clinic == clinic { total += people }
  }

  total
}

// Returns the site that opens next, by counting afresh what each one brings.
fn next_site(proposal: Proposal) -> Site? {
  var best: Site? = none
  for site in proposal.sites.sorted_by(site => site.clinic) {
    people = brings(proposal.sample, site.clinic)
    if people == 0 or people < proposal.least_reach { continue }
    if site.cost > proposal.budget or site.team > proposal.posts { continue }

    if best is some(rival)
        and i128(people) * rival.cost <= i128(brings(proposal.sample, rival.clinic)) * site.cost {
      continue
    }

    best = site
  }

  best
}

// Returns what's left to decide once a site has opened.
fn with_opening(proposal: Proposal, site: Site) -> Proposal {
  var next = copy proposal
  next.sample.clinics[site.clinic] = Clinic { staff: site.team, room: site.room }
  next.sites.retain(other => other != site)
  next.budget -= site.cost
  next.posts -= site.team
  next
}

// Opens sites until none can. Returns the openings, and the region, budget and posts that they
// leave.
pub fn open_sites(proposal: Proposal) -> (List<Opening>, Proposal) {
  var left = copy proposal, chosen = List<(Int, Int)>()
  while next_site(left) is some(site) {
    chosen.push((site.clinic, brings(left.sample, site.clinic)))
    left = with_opening(left, site)
  }

  openings = chosen.map(((clinic, brought)) => {
    Opening { clinic, brought, dependents: dependents(left.sample, clinic) }
  })

  (openings, left)
}

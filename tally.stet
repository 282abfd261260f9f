// Keeps count of the people that each clinic would bring within reach, as others open.
//
// A settlement is taken off the counts once, when it comes within reach. So all the openings
// together visit each trip at most twice, however much their clinics overlap.

part proofs/tally

import ./proofs/bounds
import ./region { Region, Trip, is_valid, max_population }
import ./sharing { people_in }
import ./siting { is_near, people_brought, people_waiting }

pub type Tally {
  // Each settlement's people if they're still out of reach, and otherwise 0.
  waiting: List<u32>,
  // The trips within the time limit of those who were waiting at the start, from both ends.
  clinics_near: List<List<u32>>,
  settlements_near: List<List<u32>>,
  // How many waiting people are near each clinic.
  pub readonly brings: List<Int>,
  pub readonly region: ProofOnly<Region>,
  // The clinics that have opened since the start.
  pub readonly opened: ProofOnly<List<Int>>,
}
  claim is_valid(@region) and @brings.size == @region.clinics.size
  claim every clinic, people in @brings { people == people_brought(@region, @opened, clinic) }
  claim are_waiting(@region, @opened, @waiting)
  claim are_clinics_near(@region, @waiting, @clinics_near)
  claim are_settlements_near(@region, @waiting, @settlements_near)

pub fn Tally.new(region: Region) -> Tally {
  proved require is_valid(region)
  claim never panics
  claim identical(result.region, region) and result.opened == []

  total_weights = region.total_weights()
  waiting = List.filled_by(region.populations.size, at => {
    if total_weights[at] == 0 { region.populations[at] } else { 0 }
  })

  prove are_waiting(region, [], waiting)

  var clinics_near = List.filled(region.populations.size, List<u32>())
  var settlements_near = List.filled(region.clinics.size, List<u32>())
  for at, trip in region.trips {
    invariant every settlement, near in clinics_near {
      near
        == region.trips[..at]
          .filter(done => is_listed(region, waiting, done) and done.settlement == settlement)
          .map(done => done.clinic)
    }

    invariant every clinic, near in settlements_near {
      near
        == region.trips[..at]
          .filter(done => is_listed(region, waiting, done) and done.clinic == clinic)
          .map(done => done.settlement)
    }

    if trip.minutes <= region.max_minutes and waiting[trip.settlement] > 0 {
      clinics_near[trip.settlement].push(trip.clinic)
      settlements_near[trip.clinic].push(trip.settlement)
    }
  }

  prove every settlement, near in clinics_near {
    if waiting[settlement] > 0 { lists_clinics_near(region, settlement, near) }
  } by {
    clinics_of_trips(region, waiting, settlement, near)
  }

  prove every clinic, near in settlements_near {
    lists_settlements_near(region, waiting, clinic, near)
  } by {
    settlements_of_trips(region, waiting, clinic, near)
  }

  var brings = List.filled(region.clinics.size, 0)
  for settlement, people in waiting {
    invariant every clinic, count in brings {
      count == waiting_near(region, waiting, clinic, settlement)
    }

    if people == 0 { continue }

    prove every clinic, count in brings { 0 <= count <= max_population } by {
      waiting_fit(region, waiting, clinic, settlement)
    }

    add_to_each(clinics_near[settlement], people, edit brings)
  }

  prove every clinic, count in brings { count == people_brought(region, [], clinic) } by {
    waiting_are_brought(region, [], waiting, clinic)
  }

  Tally {
    waiting,
    clinics_near,
    settlements_near,
    brings,
    region: proof_only(region),
    opened: proof_only([]),
  }
}

// Takes the people who can reach a clinic off every count.
pub fn Tally.open(edit self, clinic: u32) {
  proved require clinic < @brings.size
  claim never panics
  claim identical(@region, old @region) and @opened == old @opened + [clinic]

  spec count = @waiting.size
  prove every other, people in @brings {
    people == waiting_near(@region, @waiting, other, count)
  } by {
    waiting_are_brought(@region, @opened, @waiting, other)
  }

  near = @settlements_near[clinic]
  for at, settlement in near {
    invariant every other, people in @waiting {
      people == if near[..at].any(done => done == other) { 0 } else { (old @waiting)[other] }
    }

    invariant every other, people in @brings {
      people == waiting_near(@region, @waiting, other, count)
    }

    people = @waiting[settlement]
    if people == 0 { continue }

    prove every other, total in @brings { 0 <= total <= max_population } by {
      waiting_fit(@region, @waiting, other, count)
    }

    spec before = @waiting
    @waiting[settlement] = 0
    add_to_each(@clinics_near[settlement], -Int(people), edit @brings)
    prove every other, total in @brings {
      total == waiting_near(@region, @waiting, other, count)
    } by {
      one_is_reached(@region, before, settlement, @waiting, other)
    }
  }

  @opened = proof_only(@opened + [clinic])
  prove are_waiting(@region, @opened, @waiting)
}

fn add_to_each(clinics: [u32], people: Int, edit brings: [Int]) {
  proved require clinics.all_distinct(clinic => clinic) and people.abs() < 1 << 32
  proved require every clinic in clinics {
    clinic < brings.size and 0 <= brings[clinic] <= max_population
  }

  claim never panics
  claim every at, count in brings {
    count == (old brings)[at] + if clinics.any(clinic => clinic == at) { people } else { 0 }
  }

  for clinic in clinics { brings[clinic] += people }
}

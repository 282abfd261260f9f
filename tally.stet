// Keeps count of the people that each clinic would bring within reach, as others open.
//
// A settlement is taken off the counts once, when it comes within reach. So all the openings
// together visit each trip at most twice, however much their clinics overlap.

import ./region { Region }

pub type Tally {
  // Each settlement's people if they're still out of reach, and otherwise 0.
  waiting: List<u32>,
  // The trips within the time limit of those who were waiting at the start, from both ends.
  clinics_near: List<List<u32>>,
  settlements_near: List<List<u32>>,
  // How many waiting people are near each clinic.
  pub readonly brings: List<Int>,
}

pub fn Tally.new(region: Region) -> Tally {
  total_weights = region.total_weights()
  waiting = List.filled_by(region.populations.size, at => {
    if total_weights[at] == 0 { region.populations[at] } else { 0 }
  })

  var clinics_near = List.filled(region.populations.size, List<u32>())
  var settlements_near = List.filled(region.clinics.size, List<u32>())
  for trip in region.trips {
    if trip.minutes <= region.max_minutes and waiting[trip.settlement] > 0 {
      clinics_near[trip.settlement].push(trip.clinic)
      settlements_near[trip.clinic].push(trip.settlement)
    }
  }

  var brings = List.filled(region.clinics.size, 0)
  for settlement, people in waiting {
    for clinic in clinics_near[settlement] { brings[clinic] += people }
  }

  Tally { waiting, clinics_near, settlements_near, brings }
}

// Takes the people who can reach a clinic off every count.
pub fn Tally.open(edit self, clinic: u32) {
  for settlement in @settlements_near[clinic] {
    people = @waiting[settlement]
    if people == 0 { continue }

    @waiting[settlement] = 0
    for other in @clinics_near[settlement] { @brings[other] -= people }
  }
}

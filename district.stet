// Sums up a region's scores for each of the ministry's districts.

import ./access { Score }
import ./region { Region }
import ./report { Report, mean_score }

pub data District {
  code: u32,
  // All of its people, whether or not they can reach a clinic.
  population: Int,
  // The mean score of its people who can reach a clinic, or none if nobody can.
  mean_score: F64?,
}

// Why a call's districts were refused.
pub type DistrictProblem = wrong_number_of_codes

// Fails unless there's a code for each settlement, or none at all.
pub fn check_codes(region: Region, codes: [u32]) fails DistrictProblem {
  if not codes.is_empty() and codes.size != region.populations.size { fail :wrong_number_of_codes }
}

type Totals { population: Int = 0, reached_population: Int = 0, score_sum: i128 = 0 }

// Returns each district that has a settlement, lowest code first. `report` is on these `scores`.
pub fn districts_of(
  region: Region,
  codes: [u32],
  scores: [Score],
  report: Report,
) -> List<District> {
  var listed = codes.sorted()
  listed.dedup()

  var is_reached = List.filled(region.populations.size, true)
  for settlement in report.unreached { is_reached[settlement] = false }

  var totals = List.filled(listed.size, Totals {})
  for settlement, code in codes {
    people = region.populations[settlement]
    edit own = totals[listed.partition_point(other => other < code)]
    own.population += people
    if is_reached[settlement] {
      own.reached_population += people
      own.score_sum += scores[settlement] * people
    }
  }

  List.filled_by(listed.size, at => District {
    code: listed[at],
    population: totals[at].population,
    mean_score: mean_score(totals[at].score_sum, totals[at].reached_population),
  })
}

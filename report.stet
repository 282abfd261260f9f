// Sums up a region's scores, and keeps apart the settlements that can't reach a clinic.

import ./access { Score }
import ./region { Region, can_reach_a_clinic }
import ./shortage

pub data Report {
  // The settlements that can't reach a clinic, in order. No post can help them, and they're left
  // out of the mean, the missing workers and the shortfall.
  unreached: List<Int>,
  unreached_population: Int,
  reached_population: Int,
  // The mean score of the people who can reach a clinic, or none if nobody can.
  mean_score: F64?,
  // How many workers those people lack. One settlement's surplus doesn't make up for another's
  // lack.
  missing_workers: F64,
  // The same, with each worker counted by the fraction of their settlement's need that's unmet.
  shortfall: F64,
}

// True if the report lists just the settlements that are out of reach, and counts their people
// apart.
pub spec fn sets_unreached_apart(report: Report, region: Region) -> Bool {
  all = range_list(0, region.populations.size)
  report.unreached == all.filter(at => not can_reach_a_clinic(region, at))
    and report.unreached_population
      == all.sum(at => if can_reach_a_clinic(region, at) { 0 } else { region.populations[at] })
    and report.reached_population + report.unreached_population == region.populations.sum()
}

pub fn report_on(region: Region, scores: [Score]) -> Report {
  claim sets_unreached_apart(result, region)

  var unreached = List<Int>(), unreached_population = 0, reached_population = 0
  var score_sum: i128 = 0, gap_sum: i128 = 0, shortfall: i128 = 0
  total_weights = region.total_weights()

  for settlement, people in region.populations {
    if total_weights[settlement] == 0 {
      unreached.push(settlement)
      unreached_population += people
      continue
    }

    score = scores[settlement]
    reached_population += people
    score_sum += score * people
    gap_sum += i128(shortage.gap(score, region.target)) * people
    shortfall += shortage.shortfall(people, score, region.target)
  }

  Report {
    unreached,
    unreached_population,
    reached_population,
    mean_score: mean_score(score_sum, reached_population),
    missing_workers: shortage.gaps_in_workers(gap_sum),
    shortfall: shortage.shortfall_in_workers(shortfall, region.target),
  }
}

fn mean_score(score_sum: i128, people: Int) -> F64? {
  if people == 0 { none } else { access.points(score_sum) / F64(people) }
}

// Sums up a region's scores, and keeps apart the settlements that can't reach a clinic, and the
// clinics that nobody can reach.

part proofs/report

import ./access { Catchment, Score, Share, are_catchments_of, are_shares_of }
import ./greedy { each_is_best, own_gap, own_shortfall, reached_people, total_shortfall }
import ./proofs/bounds { most_credit, most_posts }
import ./region { Region, can_reach_a_clinic, is_valid, max_population }
import ./sharing {
  are_scores, as_float, clinics, from_billionths, is_open, one_worker, people_near, score,
  settlements, total_credit, workers_at,
}
import ./shortage

pub data Report {
  // The settlements that can't reach an open clinic, in order. No post can help them, and they're
  // left out of the mean, the missing workers and the shortfall.
  unreached: List<Int>,
  unreached_population: Int,
  reached_population: Int,
  // The mean score of the people who can reach a clinic, or none if nobody can.
  mean_score: F64?,
  // How many workers those people lack. One settlement's surplus doesn't make up for another's
  // lack.
  missing_workers: F64,
  // The same, with each worker counted by the fraction of their settlement's need that's unmet.
  shortfall: F64,
  // The open clinics that nobody can reach, in order. Their staff count for nobody.
  unreached_clinics: List<Int>,
  // Nothing limits the number of clinics, so their staff may not fit in an Int.
  unreached_staff: i128,
}

// True if the report lists just the settlements that are out of reach, and counts their people
// apart.
pub spec fn sets_unreached_apart(report: Report, region: Region) -> Bool {
  all = range_list(0, region.populations.size)
  report.unreached == all.filter(at => not can_reach_a_clinic(region, at))
    and report.unreached_population
      == all.sum(at => if can_reach_a_clinic(region, at) { 0 } else { region.populations[at] })
    and report.reached_population + report.unreached_population == region.populations.sum()
}

// True if the mean is over just the people who can reach a clinic, and is missing only if none can.
spec fn has_reached_mean(report: Report, region: Region, posts: [Int]) -> Bool {
  people = settlements(region).sum(at => reached_people(region, at))
  total = settlements(region).sum(at => reached_people(region, at) * score(region, posts, at))
  if report.mean_score is some(mean) {
    people > 0 and identical(mean, from_billionths(total) / as_float(people))
  } else {
    people == 0
  }
}

// True if the missing workers and the shortfall are those of just the same people.
spec fn has_reached_shortage(report: Report, region: Region, posts: [Int]) -> Bool {
  gaps = settlements(region)
    .sum(at => reached_people(region, at) * own_gap(score(region, posts, at), region.target))
  region.target > 0
    and identical(report.missing_workers, as_float(gaps) / 1e14)
    and identical(
      report.shortfall,
      as_float(total_shortfall(region, posts) / (region.target * 1_000_000_000)) / 1e14,
    )
}

spec fn is_unreached_clinic(region: Region, clinic: Int) -> Bool {
  is_open(region, clinic) and people_near(region, clinic) == 0
}

// True if the report lists just the open clinics that nobody can reach, and gives their staff.
pub spec fn lists_unreached_clinics(report: Report, region: Region) -> Bool {
  report.unreached_clinics == clinics(region).filter(at => is_unreached_clinic(region, at))
    and report.unreached_staff == report.unreached_clinics.sum(at => workers_at(region, [], at))
}

// True if each worker, old or new, is either credited to settlements or in the report's unreached
// staff, apart from rounding.
spec fn accounts_for_every_worker(report: Report, region: Region, posts: [Int]) -> Bool {
  workers = clinics(region).sum(at => workers_at(region, posts, at))
  rounding = clinics(region).sum(at => workers_at(region, posts, at) * people_near(region, at))
  0 <= total_credit(region, posts) + (report.unreached_staff - workers) * one_worker <= rounding
}

// True if this is the region's report once the posts are filled. Every call claims this of its own.
pub spec fn is_report_on(report: Report, region: Region, posts: [Int]) -> Bool {
  // Settlements that can't reach a clinic are listed, and are in no average or total.
  sets_unreached_apart(report, region)
    and has_reached_mean(report, region, posts)
    and has_reached_shortage(report, region, posts)
    // Clinics that nobody can reach are listed, so no worker vanishes.
    and lists_unreached_clinics(report, region)
    and accounts_for_every_worker(report, region, posts)
}

// `scores` are those that `posts` give.
pub fn report_on(
  region: Region,
  catchments: [Catchment],
  scores: [Score],
  posts: ProofOnly<List<Int>>,
) -> Report {
  proved require is_valid(region) and are_scores(region, posts, scores)
  proved require region.target > 0 and posts.size <= most_posts
  proved require are_catchments_of(region, catchments) and each_is_best(region, posts)
  claim never panics
  claim is_report_on(result, region, posts)

  var unreached = List<Int>(), unreached_population = 0, reached_population = 0
  var score_sum: i128 = 0, gap_sum: i128 = 0, shortfall: i128 = 0
  total_weights = region.total_weights()

  for settlement, people in region.populations {
    spec done = range_list(0, settlement)

    // Left to find these two by itself, the prover takes far longer.
    invariant unreached == done.filter(at => not can_reach_a_clinic(region, at))
    invariant unreached_population
      == done.sum(at => if can_reach_a_clinic(region, at) { 0 } else { region.populations[at] })

    invariant reached_population == done.sum(at => reached_people(region, at))
    invariant score_sum == done.sum(at => reached_people(region, at) * score(region, posts, at))
    invariant gap_sum == done.sum(
      at => reached_people(region, at) * own_gap(score(region, posts, at), region.target)
    )
    invariant shortfall == done.sum(
      at => own_shortfall(reached_people(region, at), score(region, posts, at), region.target)
    )
    invariant reached_population + unreached_population == region.populations[..settlement].sum()
    invariant 0 <= gap_sum <= shortage.most_gap * reached_population
    invariant 0 <= shortfall <= shortage.most_shortfall * reached_population

    prove region.populations[..settlement].sum() + people <= max_population
    if total_weights[settlement] == 0 {
      unreached.push(settlement)
      unreached_population += people
      continue
    }

    proof bounds.partial_credit_fits(region, posts, settlement + 1)
    own = scores[settlement]
    prove score_sum >= 0 and score_sum + own * people <= most_credit
    reached_population += people
    score_sum += own * people
    gap_sum += i128(shortage.gap(own, region.target)) * people
    shortfall += shortage.shortfall(people, own, region.target)
  }

  (unreached_clinics, unreached_staff) = unreached_clinics_and_staff(region, catchments)
  proof workers_add_up(region, posts)

  Report {
    unreached,
    unreached_population,
    reached_population,
    mean_score: mean_score(score_sum, reached_population),
    missing_workers: shortage.gaps_in_workers(gap_sum),
    shortfall: shortage.shortfall_in_workers(shortfall, region.target),
    unreached_clinics,
    unreached_staff,
  }
}

fn unreached_clinics_and_staff(region: Region, catchments: [Catchment]) -> (List<Int>, i128) {
  proved require are_catchments_of(region, catchments)
  claim never panics
  claim result.0 == clinics(region).filter(at => is_unreached_clinic(region, at))
  claim result.1 == result.0.sum(at => workers_at(region, [], at))

  var listed = List<Int>(), staff: i128 = 0
  for at, clinic in region.clinics {
    // This is why the total fits.
    invariant 0 <= staff <= at * (1 << 32)

    proof shares_show_reach(region, at, catchments[at].shares)
    if not clinic.is_closed() and catchments[at].shares.all(share => share.lift == 0) {
      listed.push(at)
      staff += clinic.staff
    }
  }

  (listed, staff)
}

pub fn mean_score(score_sum: i128, people: Int) -> F64? {
  if people == 0 { none } else { access.points(score_sum) / F64(people) }
}

// Sums up a region's scores for each of the ministry's districts.

part proofs/district

import ./access { Score }
import ./greedy { reached_people }
import ./proofs/bounds { most_credit, most_posts }
import ./region { Region, can_reach_a_clinic, is_valid, max_population }
import ./report { Report, mean_score, sets_unreached_apart }
import ./sharing { are_scores, as_float, from_billionths, people_in, score }
import ./siting { people_out_of_reach }

pub data District {
  code: u32,
  // All of its people, whether or not they can reach a clinic.
  population: Int,
  // The mean score of its people who can reach a clinic, or none if nobody can.
  mean_score: F64?,
  // Its people who can't reach an open clinic. They're in the population, and not in the mean.
  unreached_population: Int,
}

// Why a call's districts were refused.
pub type DistrictProblem = wrong_number_of_codes

pub spec fn are_valid_codes(region: Region, codes: [u32]) -> Bool {
  codes.size == 0 or codes.size == region.populations.size
}

// Fails unless there's a code for each settlement, or none at all.
pub fn check_codes(region: Region, codes: [u32]) fails DistrictProblem {
  claim never panics
  claim succeeds == are_valid_codes(region, codes)

  if not codes.is_empty() and codes.size != region.populations.size { fail :wrong_number_of_codes }
}

// Returns those of the first `count` settlements that have this code.
pub spec fn members(codes: [u32], code: u32, count: Int) -> [Int] {
  range_list(0, count).filter(at => codes.get(at) == code)
}

// True if the districts are just those that have a settlement, once each and lowest code first.
pub spec fn lists_each_code(districts: [District], codes: [u32]) -> Bool {
  codes.all(code => districts.any(district => district.code == code))
    and districts.all(district => codes.has(district.code))
    and every later in 0..districts.size, at in 0..later {
      districts[at].code < districts[later].code
    }
}

// True if the population is all of the district's people, the mean is over just those who can reach
// a clinic, and everyone that the mean leaves out is counted as out of reach.
pub spec fn has_own_figures(
  district: District,
  region: Region,
  posts: [Int],
  codes: [u32],
) -> Bool {
  own = members(codes, district.code, codes.size)
  people = own.sum(at => reached_people(region, at))
  total = own.sum(at => reached_people(region, at) * score(region, posts, at))
  district.population == own.sum(at => people_in(region, at))
    and district.unreached_population == district.population - people
    and if district.mean_score is some(mean) {
      people > 0 and identical(mean, from_billionths(total) / as_float(people))
    } else {
      people == 0
    }
}

// True if these are the region's districts once the posts are filled, and leave nobody out.
pub spec fn are_districts_of(
  districts: [District],
  region: Region,
  posts: [Int],
  codes: [u32],
) -> Bool {
  lists_each_code(districts, codes)
    and districts.all(district => has_own_figures(district, region, posts, codes))
    and (codes.size == 0
      or districts.sum(district => district.population) == region.populations.sum())
    and (codes.size == 0
      or districts.sum(district => district.unreached_population) == people_out_of_reach(region))
}

type Totals { population: Int = 0, reached_population: Int = 0, score_sum: i128 = 0 }

fn Totals.district(self, code: u32) -> District {
  District {
    code,
    population: @population,
    mean_score: mean_score(@score_sum, @reached_population),
    unreached_population: @population - @reached_population,
  }
}

// Returns each district that has a settlement, lowest code first. `scores` and `report` are those
// that `posts` give in `region`.
pub fn districts_of(
  region: Region,
  codes: [u32],
  scores: [Score],
  report: Report,
  posts: ProofOnly<List<Int>>,
) -> List<District> {
  proved require is_valid(region) and posts.size <= most_posts
  proved require are_valid_codes(region, codes)
  proved require are_scores(region, posts, scores) and sets_unreached_apart(report, region)
  claim never panics
  claim are_districts_of(result, region, posts, codes)

  if codes.is_empty() { return [] }

  var listed = codes.sorted()
  listed.dedup()
  prove is_rising(listed)
  prove every code in codes { listed.has(code) }
  prove every code in listed { codes.has(code) }

  var is_reached = List.filled(region.populations.size, true)
  for settlement in report.unreached { is_reached[settlement] = false }
  prove every at, reached in is_reached { reached == can_reach_a_clinic(region, at) }

  var totals = List.filled(listed.size, Totals {})
  for settlement, code in codes {
    invariant totals.size == listed.size and every place, own in totals {
      are_totals_of(own, region, posts, members(codes, listed[place], settlement))
    }

    invariant totals.sum(own => own.population) == region.populations[..settlement].sum()
    invariant totals.sum(own => own.population - own.reached_population)
      == range_list(0, settlement).sum(at => people_in(region, at) - reached_people(region, at))

    people = region.populations[settlement]
    place = place_of(code, listed)
    proof one_more_member(region, posts, codes, settlement)
    proof totals_fit(region, posts, codes, code, settlement + 1)
    edit own = totals[place]
    prove 0 <= own.reached_population <= own.population
      and own.population + people <= max_population
    own.population += people
    if is_reached[settlement] {
      prove own.score_sum >= 0 and own.score_sum + scores[settlement] * people <= most_credit
      own.reached_population += people
      own.score_sum += scores[settlement] * people
    }
  }

  prove every at, own in totals { 0 <= own.reached_population <= own.population } by {
    totals_fit(region, posts, codes, listed[at], codes.size)
  }

  var districts = List<District>()
  for place, code in listed { districts.push(totals[place].district(code)) }

  prove every code in codes { districts.any(district => district.code == code) } by {
    prove districts[place_of(code, listed)].code == code
  }

  prove lists_each_code(districts, codes)
  prove every at, district in districts { has_own_figures(district, region, posts, codes) } by {
    totals_fit(region, posts, codes, listed[at], codes.size)
  }

  prove districts.sum(district => district.population) == totals.sum(own => own.population)
  prove districts.sum(district => district.unreached_population)
    == totals.sum(own => own.population - own.reached_population)
  districts
}

fn place_of(code: u32, listed: [u32]) -> Int {
  proved require is_rising(listed) and listed.has(code)
  claim never panics
  claim 0 <= result < listed.size
  claim every at, other in listed { (other == code) == (at == result) }

  listed.partition_point(other => other < code)
}

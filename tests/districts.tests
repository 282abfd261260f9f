// Each district's own figures.

import /district { District, DistrictProblem }
import /reach
import /region { Problem }
import ./model
import ./samples { Sample, clinic, is_close, random_codes, random_sample, scores_of, trip }

fn district(code: u32, population: Int, mean_score: F64?) -> District {
  District { code, population, mean_score }
}

fn assessed(sample: Sample, codes: [u32]) -> List<District> {
  var scores = sample.blank_scores()
  reach.assess_by_district(sample.region(), codes, edit scores).1
}

// True if the districts are the same, apart from rounding in their means.
fn agree(found: [District], expected: [District]) -> Bool {
  found.size == expected.size
    and List
      .filled_by(found.size, at => {
        found[at].code == expected[at].code
          and found[at].population == expected[at].population
          and (found[at].mean_score is none) == (expected[at].mean_score is none)
          and is_close(found[at].mean_score else 0.0, expected[at].mean_score else 0.0)
      })
      .all(it => it)
}

fn province() -> Sample {
  Sample {
    populations: [1000, 3000, 3000],
    clinics: [clinic(8, 0), clinic(3, 6)],
    trips: [trip(0, 0, 10), trip(1, 0, 45), trip(2, 1, 20)],
  }
}

test "a district's mean counts each of its settlements by its people" {
  sample = province()
  var scores = sample.blank_scores()
  (_, districts) = reach.assess_by_district(sample.region(), [12, 7, 12], edit scores)
  expect is_close(scores[0], 200.0) and is_close(scores[1], 200.0) and is_close(scores[2], 100.0)
  expect agree(districts, [district(7, 3000, 200.0), district(12, 4000, 125.0)])

  // The third score is rounded up to 100.000000002, and the mean is of that.
  expect districts[1].mean_score == 500_000_000_006_000.0 / 1e9 / 4000.0
}

test "districts are listed once each, lowest code first" {
  expect agree(assessed(province(), [4_294_967_295, 0, 5]), [
    district(0, 3000, 200.0),
    district(5, 3000, 100.0),
    district(4_294_967_295, 1000, 200.0),
  ])
  expect agree(assessed(province(), [0, 0, 0]), [district(0, 7000, 157.0 + 1.0 / 7.0)])
}

test "a settlement with no people gets its district listed, and changes no mean" {
  var sample = province()
  sample.populations.push(0)
  sample.trips.push(trip(3, 0, 5))

  before = assessed(province(), [12, 7, 12])
  expect assessed(sample, [12, 7, 12, 9]) == [before[0], district(9, 0, none), before[1]]
  expect assessed(sample, [12, 7, 12, 12]) == before
}

test "people out of reach are in their district's population, and not in its mean" {
  var sample = province()
  sample.populations.extend([500, 70])
  sample.trips.push(trip(3, 0, 61))

  expect agree(assessed(sample, [12, 7, 12, 7, 9]), [
    district(7, 3500, 200.0),
    district(9, 70, none),
    district(12, 4000, 125.0),
  ])
}

test "a district may have more people than fit in 32 bits" {
  sample = Sample {
    populations: [4_294_967_295, 4_294_967_295],
    clinics: [clinic(0, 1)],
    trips: [trip(0, 0, 0), trip(1, 0, 60)],
  }

  expect assessed(sample, [3, 3]) == [district(3, 8_589_934_590, 0.0)]
}

test "a district's scores may add up to more than fits in 64 bits" {
  sample = Sample {
    populations: [1, 1],
    clinics: [clinic(4_294_967_295, 0), clinic(4_294_967_295, 0)],
    trips: [trip(0, 0, 0), trip(1, 1, 0)],
  }

  expect agree(assessed(sample, [3, 3]), [district(3, 2, 429_496_729_500_000.0)])
}

test "a list of districts that's too short or too long is refused" {
  sample = province()
  codes: List<u32> = if each(true, false) { [12, 7] } else { [12, 7, 12, 7] }
  var scores = sample.blank_scores()
  expect reach.assess_by_district(
    sample.region(),
    codes,
    edit scores,
  ) fails DistrictProblem.wrong_number_of_codes
  expect scores == sample.blank_scores()
}

test "the scores' length is checked before the districts', and the region after" {
  sample = Sample { ..province(), target: 0 }
  var scores = sample.blank_scores(), too_few = [0.0]
  expect reach.assess_by_district(
    sample.region(),
    [1],
    edit too_few,
  ) fails Problem.wrong_number_of_scores
  expect reach.assess_by_district(
    sample.region(),
    [1],
    edit scores,
  ) fails DistrictProblem.wrong_number_of_codes
  expect reach.assess_by_district(sample.region(), [1, 1, 1], edit scores) fails Problem.no_target
  expect scores == sample.blank_scores()
}

test "with an empty list, a call answers as it does without districts" {
  sample = province()
  var scores = sample.blank_scores(), plain_scores = sample.blank_scores()
  summary = reach.assess(sample.region(), edit plain_scores)
  expect reach.assess_by_district(sample.region(), [], edit scores) == (summary, [])
  expect scores == plain_scores
}

test "assessing by district agrees with the plain version, and changes nothing else" {
  seed = u64(each(0..300))
  sample = random_sample(seed)
  codes = random_codes(sample, seed)
  var scores = sample.blank_scores(), plain_scores = sample.blank_scores()
  (summary, districts) = reach.assess_by_district(sample.region(), codes, edit scores)

  expect agree(districts, model.districts(sample, codes))
  expect districts.sum(it => it.population) == sample.populations.sum(people => Int(people))
  expect summary == reach.assess(sample.region(), edit plain_scores) and scores == plain_scores
}

test "a region that's all one district has that district's mean" {
  sample = random_sample(u64(each(0..100)))
  var scores = sample.blank_scores()
  codes = List.filled(scores.size, u32(5))
  (summary, districts) = reach.assess_by_district(sample.region(), codes, edit scores)
  expect districts.size == min(1, codes.size)
  expect districts.all(it => it.mean_score == summary.mean_score)
}

// A clinic with no staff and no room counts for nothing.

import /reach
import /region { Clinic }
import /report { Report }
import ./samples { Sample, clinic, is_close, random_codes, random_sample, scores_of, trip }

// The village has no clinic but the second one.
fn town_and_village(second: Clinic) -> Sample {
  Sample {
    populations: [2000, 1000],
    clinics: [clinic(9, 0), second],
    trips: [trip(0, 0, 40), trip(1, 1, 10)],
    target: 445,
  }
}

test "a closed clinic takes no demand, and so draws no posts to its neighbor" {
  sample = Sample {
    populations: [2000, 10_000],
    clinics: [clinic(54, 20), clinic(0, 0)],
    trips: [trip(0, 0, 40), trip(1, 0, 0), trip(0, 1, 10)],
    target: 445,
  }

  var scores = sample.blank_scores()
  plan = reach.place_posts(sample.region(), 20, edit scores)
  expect plan.added == [0, 0] and plan.unplaced == 20
  expect scores == scores_of(sample) and scores.all(score => is_close(score, 450.0))
}

test "a settlement that reaches only a closed clinic is listed, and isn't in the mean" {
  sample = town_and_village(clinic(0, 0))
  expected = Report {
    unreached: [1],
    unreached_population: 1000,
    reached_population: 2000,
    mean_score: 450.0,
    missing_workers: 0.0,
    shortfall: 0.0,
    unreached_clinics: [],
    unreached_staff: 0,
  }

  var scores = sample.blank_scores()
  expect reach.assess(sample.region(), edit scores) == expected and scores == [450.0, 0.0]
  expect reach.place_posts(sample.region(), 3, edit scores).after == expected
}

test "a clinic with room and no staff is open, and stays open once it's full" {
  sample = town_and_village(clinic(0, 1))
  var scores = sample.blank_scores()
  before = reach.assess(sample.region(), edit scores)
  expect before.unreached == [] and before.mean_score == 300.0 and before.missing_workers == 4.45

  plan = reach.place_posts(sample.region(), 3, edit scores)
  expect plan.posts == [1] and plan.unplaced == 2 and plan.after.unreached == []
  expect scores == [450.0, 100.0] and scores == scores_of(town_and_village(clinic(1, 0)))
}

test "a closed clinic's trips are still checked" {
  var sample = town_and_village(clinic(0, 0))
  var scores = sample.blank_scores()
  sample.trips.push(trip(1, 1, 25))
  expect reach.assess(sample.region(), edit scores) fails :repeated_trip(2)
  expect reach.place_posts(sample.region(), 3, edit scores) fails :repeated_trip(2)

  sample.trips[2] = trip(2, 1, 25)
  expect reach.assess(sample.region(), edit scores) fails :unknown_settlement(2)
  expect reach.place_posts(sample.region(), 3, edit scores) fails :unknown_settlement(2)
}

test "deleting a closed clinic's trips changes no answer" {
  seed = u64(each(0..300))
  sample = random_sample(seed)
  codes = random_codes(sample, seed)
  for at, listed in sample.clinics {
    if listed != clinic(0, 0) { continue }

    trimmed = Sample { ..sample, trips: sample.trips.filter(row => row.clinic != at) }
    var scores = sample.blank_scores(), trimmed_scores = sample.blank_scores()
    expect reach.assess(sample.region(), edit scores)
      == reach.assess(trimmed.region(), edit trimmed_scores)
    expect scores == trimmed_scores
    expect reach.place_posts(sample.region(), 20, edit scores)
      == reach.place_posts(trimmed.region(), 20, edit trimmed_scores)
    expect scores == trimmed_scores
    expect reach.place_posts_by_district(sample.region(), codes, 20, edit scores)
      == reach.place_posts_by_district(trimmed.region(), codes, 20, edit trimmed_scores)
  }
}

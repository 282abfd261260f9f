import /reach
import ./model
import ./samples { Sample, clinic, is_close, random_sample, scores_of, trip }

test "settlements that share a clinic compete for its staff" {
  sample = Sample { populations: [1000, 3000], clinics: [clinic(4, 0)], trips: [trip(0, 0, 10)] }
  expect scores_of(sample) == [400.0, 0.0]
  expect scores_of(Sample { ..sample, trips: [trip(0, 0, 10), trip(1, 0, 50)] }) == [100.0, 100.0]
}

test "a settlement sends more of its demand to the nearer clinic" {
  // The weights are 60 and 20, so 3,000 people go to the first clinic, and 1,000 join the 1,000 at
  // the second. The first settlement gets 6 + 5 workers, and the other gets 5.
  sample = Sample {
    populations: [4000, 1000],
    clinics: [clinic(6, 0), clinic(10, 0)],
    trips: [trip(0, 0, 1), trip(0, 1, 41), trip(1, 1, 20)],
  }

  expect scores_of(sample) == [275.0, 500.0]
}

test "the time limit sets how much more a nearer clinic draws" {
  sample = Sample {
    populations: [4000, 1000],
    clinics: [clinic(6, 0), clinic(9, 0)],
    trips: [trip(0, 0, 1), trip(0, 1, 41), trip(1, 1, 20)],
  }

  // The weights are 50 and 10, so 667 people join the 1,000 at the second clinic.
  expect scores_of(Sample { ..sample, max_minutes: 50 }) == [240.0, 540.0]

  // The weights are 180 and 140, so 1,750 do.
  wide = scores_of(Sample { ..sample, max_minutes: 180 })
  expect is_close(wide[0], 150.0 + 225.0 * 7.0 / 11.0) and is_close(wide[1], 900.0 * 4.0 / 11.0)

  // The second clinic is out of the first settlement's reach.
  expect scores_of(Sample { ..sample, max_minutes: 40 }) == [150.0, 900.0]
}

test "a settlement with no people scores 0, and takes nothing from the others" {
  sample = Sample {
    populations: [0, 1000],
    clinics: [clinic(2, 0), clinic(9, 0)],
    trips: [trip(0, 0, 1), trip(0, 1, 1), trip(1, 0, 60)],
  }

  expect scores_of(sample) == [0.0, 200.0]
}

test "the most staff that a clinic can have may all serve one person" {
  sample = Sample {
    populations: [1],
    clinics: [clinic(u32.max_value(), 0)],
    trips: [trip(0, 0, 0)],
  }

  expect is_close(scores_of(sample)[0], 429_496_729_500_000.0)
}

test "a refused call leaves the scores as they were" {
  sample = Sample { populations: [1, 1], clinics: [clinic(1, 0)], trips: [trip(0, 1, 0)] }
  var scores = [7.0, 7.0, 7.0]
  expect reach.assess(sample.region(), edit scores[..each(1, 3)]) fails :wrong_number_of_scores
  expect reach.assess(sample.region(), edit scores[..2]) fails :unknown_clinic(0)
  expect scores == [7.0, 7.0, 7.0]
}

test "a region is refused for its target, then an unknown place, and then a repeated trip" {
  var sample = Sample {
    populations: [1000],
    clinics: [clinic(4, 0)],
    trips: [trip(0, 0, 10), trip(0, 0, 20), trip(1, 1, 10)],
  }

  expect scores_of(Sample { ..sample, target: 0 }) fails :no_target
  expect scores_of(sample) fails :unknown_settlement(2)
  sample.trips[2] = trip(0, 1, 10)
  expect scores_of(sample) fails :unknown_clinic(2)
  sample.trips.truncate(2)
  expect scores_of(sample) fails :repeated_trip(1)
}

test "scores agree with the model" {
  sample = random_sample(u64(each(0..500)))
  expected = model.scores(sample)
  for settlement, score in scores_of(sample) { expect is_close(score, expected[settlement]) }
}

test "no worker is counted twice, or lost" (seed: u64) {
  sample = random_sample(seed)
  var credited = 0.0, in_reach = 0
  for at, score in scores_of(sample) { credited += score * F64(sample.populations[at]) / 100_000.0 }

  for at, each_clinic in sample.clinics {
    is_used = sample.trips.any(row => {
      row.clinic == at
        and row.minutes <= sample.max_minutes
        and sample.populations[row.settlement] > 0
    })

    if is_used { in_reach += each_clinic.staff }
  }

  expect is_close(credited, F64(in_reach))
}

test "the order of the trips makes no difference" (seed: u64) {
  sample = random_sample(seed)
  expect scores_of(Sample { ..sample, trips: sample.trips.reversed() }) == scores_of(sample)
}

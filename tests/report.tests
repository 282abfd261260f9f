import /reach
import /report { Report }
import ./model
import ./samples { Sample, clinic, is_close, random_sample, trip }

fn report_of(sample: Sample) -> Report {
  var scores = sample.blank_scores()
  reach.assess(sample.region(), edit scores)
}

test "settlements that are out of reach are listed, and those with an empty clinic are averaged" {
  // They need 4, 2, 12 and 0.28 workers.
  sample = Sample {
    populations: [1000, 500, 3000, 70, 0],
    clinics: [clinic(2, 0), clinic(0, 1)],
    trips: [trip(0, 0, 60), trip(1, 0, 61), trip(2, 1, 5)],
  }

  expect report_of(sample) == Report {
    unreached: [1, 3, 4],
    unreached_population: 570,
    reached_population: 4000,
    mean_score: 50.0,
    missing_workers: 14.0,
    shortfall: 13.0,
    unreached_clinics: [],
    unreached_staff: 0,
  }
}

test "a surplus in one place doesn't hide a shortage in another" {
  sample = Sample {
    populations: [1000, 1000],
    clinics: [clinic(100, 0), clinic(3, 0)],
    trips: [trip(0, 0, 5), trip(1, 1, 5)],
  }

  expect report_of(sample).missing_workers == 1.0 and report_of(sample).shortfall == 0.25
}

test "there's no mean if nobody can reach a clinic" {
  expect report_of(Sample { populations: [], clinics: [], trips: [] }).mean_score is none

  sample = Sample { populations: [9, 0], clinics: [clinic(1, 0)], trips: [trip(1, 0, 5)] }
  expect report_of(sample).mean_score is none and report_of(sample).unreached == [0]
}

test "the largest shortfall fits" {
  sample = Sample {
    populations: List.filled(10, u32(3_000_000_000)),
    clinics: [clinic(0, 1)],
    trips: List.filled_by(10, at => trip(u32(at), 0, 0)),
    max_minutes: 65_535,
    target: 65_535,
  }

  expect is_close(report_of(sample).shortfall, 19_660_500_000.0)
}

test "a report agrees with the model" {
  sample = random_sample(u64(each(0..500)))
  found = report_of(sample)
  expected = model.totals(sample)
  expect found.unreached == model.unreached(sample)
  expect is_close(found.missing_workers, expected.missing_workers)
  expect is_close(found.shortfall, expected.shortfall)

  expect found.reached_population == model.reached_population(sample)
  expect (found.mean_score is none) == (model.mean_score(sample) is none)
  expect is_close(found.mean_score else 0.0, model.mean_score(sample) else 0.0)
}

test "one more settlement that's out of reach changes only the list and its population" (
  seed: u64,
) {
  var sample = random_sample(seed)
  before = report_of(sample)
  sample.populations.push(1_000_000)

  expect report_of(sample) == Report {
    ..before,
    unreached: before.unreached + [sample.populations.size - 1],
    unreached_population: before.unreached_population + 1_000_000,
  }
}

// A plan may ask that each post gain at least so many thousandths of a worker.

import /reach { Plan }
import ./model
import ./samples { Sample, clinic, is_close, random_sample, trip }

data Outcome { plan: Plan, scores: List<F64> }

fn outcome_of(sample: Sample, offered: u32, least_gain: u32) -> Outcome {
  var scores = sample.blank_scores()
  plan = reach.place_posts(sample.region(), offered, edit scores, least_gain)
  Outcome { plan, scores }
}

// One settlement, which needs 4 workers for each 1,000 people, has a clinic to itself.
fn alone(people: u32, staff: u32) -> Sample {
  Sample { populations: [people], clinics: [clinic(staff, 10)], trips: [trip(0, 0, 5)] }
}

test "a post is placed if it gains the least gain or more" {
  // The first four posts would gain 1.75, 1.25, 0.75 and 0.25.
  cases: List<(u32, Int, F64, F64)> = [
    (0, 4, 400.0, 0.0),
    (750, 3, 300.0, 0.25),
    (751, 2, 200.0, 1.0),
    (1750, 1, 100.0, 2.25),
    (1751, 0, 0.0, 4.0),
    (4_294_967_295, 0, 0.0, 4.0),
  ]

  (least_gain, placed, score, shortfall) = cases[each(0..cases.size)]
  found = outcome_of(alone(1000, 0), 10, least_gain)
  expect found.plan.added == [placed] and found.plan.unplaced == 10 - placed
  expect found.scores == [score] and found.plan.after.shortfall == shortfall
}

test "a least gain keeps posts from a well-staffed town that would pass on only a sliver" {
  sample = Sample {
    populations: [1000, 200_000],
    clinics: [clinic(1, 2), clinic(1000, 200)],
    trips: [trip(0, 0, 0), trip(0, 1, 60), trip(1, 1, 0)],
    target: 445,
  }

  expect outcome_of(sample, 200, 0).plan.posts == List.filled(2, 0) + List.filled(198, 1)
  plan = outcome_of(sample, 200, 10).plan
  expect plan.posts == [0, 0] and plan.unplaced == 198
}

test "the comparison is exact, on the rounded scores" {
  // Unrounded, these posts would gain just 1.75 and 0.75. A worker adds a third of 100 to the
  // score, and rounding that up makes the first gain a hair more, and the second a hair less.
  expect outcome_of(alone(3000, 1), 1, 1750).plan.posts == [0]
  expect outcome_of(alone(3000, 7), 1, 750).plan.posts == []
  expect outcome_of(alone(3000, 7), 1, 749).plan.posts == [0]
}

test "the last posts of a large city gain little too" {
  // It needs 4,450 workers. A post gains 45 / 4,450 when it lacks 23, and 43 / 4,450 after that.
  city = Sample { ..alone(1_000_000, 0), clinics: [clinic(3000, 2000)], target: 445 }
  expect outcome_of(city, 2000, 0).plan.after.missing_workers == 0.0
  expect outcome_of(city, 2000, 10).plan.after.missing_workers == 22.0
  expect outcome_of(city, 2000, 100).plan.after.missing_workers == 222.0
  expect outcome_of(city, 2000, 500).plan.after.missing_workers == 1112.0
}

test "a village that needs less than a worker can gain no more than it needs" {
  village = Sample { ..alone(60, 0), target: 445 }
  expect outcome_of(village, 1, 267).plan.posts == [0]
  expect outcome_of(village, 1, 268).plan.posts == []
}

test "the largest least gain fits, at the largest target" {
  sample = Sample { ..alone(u32.max_value(), 0), target: 65_535 }
  expect outcome_of(sample, 3, 1999).plan.unplaced == 0
  expect outcome_of(sample, 3, u32.max_value()).plan.unplaced == 3
}

test "a least gain cuts the plan just before the first post that gains less in the model" {
  sample = random_sample(u64(each(0..150)))
  least_gain: u32 = each(1, 10, 250, 1000)
  found = outcome_of(sample, 30, least_gain)
  placed = found.plan.posts.size

  uncut = outcome_of(sample, u32(placed), 0)
  expect found == Outcome { ..uncut, plan: Plan { ..uncut.plan, unplaced: 30 - placed } }

  // Floats can't judge a gain that's just the least, so the tests above do that.
  least = F64(least_gain) / 1000.0
  var hired = copy sample
  for at, chosen in outcome_of(sample, 30, 0).plan.posts.first_items(placed + 1) {
    next = model.with_post(hired, chosen)
    gain = model.totals(hired).shortfall - model.totals(next).shortfall
    expect (gain > least) == (at < placed) or is_close(gain, least)
    hired = next
  }
}

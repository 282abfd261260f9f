// A plan may ask that each post gain at least so many thousandths of a worker.

import /reach { Plan }
import ./model
import ./outcomes { Outcome, after_placing }
import ./samples { Sample, apart, clinic, is_close, random_sample, trip }

test "a post is placed if it gains the least gain or more" {
  // The first four posts would gain 1.75, 1.25, 0.75 and 0.25.
  cases: List<(u32, Int, F64, F64)> = [
    (0, 4, 400.0, 0.0),
    (750, 3, 300.0, 0.25),
    (751, 2, 200.0, 1.0),
    (1750, 1, 100.0, 2.25),
    (1751, 0, 0.0, 4.0),
    (4_294_967_295, 0, 0.0, 4.0),
  ]

  (least_gain, placed, score, shortfall) = cases[each(0..cases.size)]
  found = after_placing(apart([1000], [clinic(0, 10)]), 10, least_gain)
  expect found.plan.added == [placed] and found.plan.unplaced == 10 - placed
  expect found.scores == [score] and found.plan.after.shortfall == shortfall
}

test "a least gain keeps posts from a well-staffed town that would pass on only a sliver" {
  sample = Sample {
    populations: [1000, 200_000],
    clinics: [clinic(1, 2), clinic(1000, 200)],
    trips: [trip(0, 0, 0), trip(0, 1, 60), trip(1, 1, 0)],
    target: 445,
  }

  expect after_placing(sample, 200, 0).plan.posts == List.filled(2, 0) + List.filled(198, 1)
  plan = after_placing(sample, 200, 10).plan
  expect plan.posts == [0, 0] and plan.unplaced == 198
}

test "the comparison is exact, on the rounded scores" {
  // Unrounded, these posts would gain just 1.75 and 0.75. A worker adds a third of 100 to the
  // score, and rounding that up makes the first gain a hair more, and the second a hair less.
  expect after_placing(apart([3000], [clinic(1, 10)]), 1, 1750).plan.posts == [0]
  expect after_placing(apart([3000], [clinic(7, 10)]), 1, 750).plan.posts == []
  expect after_placing(apart([3000], [clinic(7, 10)]), 1, 749).plan.posts == [0]
}

test "the last posts of a large city gain little too" {
  // It needs 4,450 workers. A post gains 45 / 4,450 when it lacks 23, and 43 / 4,450 after that.
  city = Sample { ..apart([1_000_000], [clinic(3000, 2000)]), target: 445 }
  expect after_placing(city, 2000, 0).plan.after.missing_workers == 0.0
  expect after_placing(city, 2000, 10).plan.after.missing_workers == 22.0
  expect after_placing(city, 2000, 100).plan.after.missing_workers == 222.0
  expect after_placing(city, 2000, 500).plan.after.missing_workers == 1112.0
}

test "a village that needs less than a worker can gain no more than it needs" {
  village = Sample { ..apart([60], [clinic(0, 10)]), target: 445 }
  expect after_placing(village, 1, 267).plan.posts == [0]
  expect after_placing(village, 1, 268).plan.posts == []
}

test "the largest least gain fits, at the largest target" {
  sample = Sample { ..apart([u32.max_value()], [clinic(0, 10)]), target: 65_535 }
  expect after_placing(sample, 3, 1999).plan.unplaced == 0
  expect after_placing(sample, 3, u32.max_value()).plan.unplaced == 3
}

test "a least gain cuts the plan just before the first post that gains less in the model" {
  sample = random_sample(u64(each(0..150)))
  least_gain: u32 = each(1, 10, 250, 1000)
  found = after_placing(sample, 30, least_gain)
  placed = found.plan.posts.size

  uncut = after_placing(sample, u32(placed), 0)
  expect found == Outcome { ..uncut, plan: Plan { ..uncut.plan, unplaced: 30 - placed } }

  // Floats can't judge a gain that's just the least, so the tests above do that.
  least = F64(least_gain) / 1000.0
  var hired = copy sample
  for at, chosen in after_placing(sample, 30, 0).plan.posts.first_items(placed + 1) {
    next = model.with_post(hired, chosen)
    gain = model.totals(hired).shortfall - model.totals(next).shortfall
    expect (gain > least) == (at < placed) or is_close(gain, least)
    hired = next
  }
}

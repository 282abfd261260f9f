import /reach
import ./model
import ./outcomes { after_placing }
import ./samples { Sample, apart, clinic, is_close, random_sample, trip }

test "posts go to the deepest shortage, and not to the largest" {
  // The city lacks 40 of its 400 workers, and the village lacks 3 of its 4.
  sample = apart([100_000, 1000], [clinic(360, 99), clinic(1, 99)])
  expect after_placing(sample, 5).plan.posts == [1, 1, 1, 0, 0]
}

test "a tie goes to the earlier clinic, and each post counts those before it" {
  sample = apart([1000, 1000, 1000], List.filled(3, clinic(1, 9)))
  expect after_placing(sample, 5).plan.posts == [0, 1, 2, 0, 1]
}

test "a post at one clinic lowers the need for one at its neighbor" {
  sample = Sample {
    populations: [500, 1000],
    clinics: [clinic(0, 1), clinic(0, 1), clinic(1, 1)],
    trips: [trip(0, 0, 10), trip(0, 1, 10), trip(1, 2, 10)],
  }

  expect after_placing(sample, 3).plan.posts == [0, 2, 1]
}

test "posts are left over when the clinics are full" {
  plan = after_placing(apart([9000, 1000], [clinic(0, 2), clinic(0, 2)]), 7).plan
  expect plan.added == [2, 2] and plan.unplaced == 3 and plan.after.missing_workers > 0.0
}

test "posts are left over when the target is met, even if the shares don't divide evenly" {
  most = u32.max_value()
  plan = after_placing(apart([3000, 7000], [clinic(12, most), clinic(27, most)]), most).plan
  expect plan.posts == [1] and plan.unplaced == 4_294_967_294 and plan.after.shortfall == 0.0
}

test "a clinic that nobody can reach gets no posts" {
  plan = after_placing(Sample { ..apart([1000], [clinic(0, 9)]), max_minutes: 9 }, 3).plan
  expect plan.added == [0] and plan.unplaced == 3 and plan.after.unreached == [0]
}

test "a refused plan leaves the scores as they were" {
  sample = Sample { ..apart([1000], [clinic(0, 9)]), target: 0 }
  var scores = [7.0, 7.0]
  expect reach.place_posts(sample.region(), 1, edit scores) fails :wrong_number_of_scores
  expect reach.place_posts(sample.region(), 1, edit scores[..1]) fails :no_target
  expect scores == [7.0, 7.0]
}

test "the largest gain fits" {
  sample = Sample {
    populations: List.filled(10, u32(3_000_000_000)),
    clinics: [clinic(0, 2)],
    trips: List.filled_by(10, at => trip(u32(at), 0, 0)),
    target: 65_535,
  }

  expect after_placing(sample, 3).plan.posts == [0, 0]
}

test "each post is the best that the model can find, and none is held back" {
  seed = each(0..300)
  var sample = random_sample(u64(seed))
  offered = u32(seed % 25)
  plan = after_placing(sample, offered).plan
  expect plan.posts.size + plan.unplaced == offered and plan.unplaced >= 0

  for chosen in plan.posts {
    expect sample.clinics[chosen].room > 0
    next = model.with_post(sample, chosen)
    expect model.totals(next).shortfall < model.totals(sample).shortfall
    expect is_close(model.totals(next).shortfall, model.best_shortfall(sample))
    sample = next
  }

  expect plan.unplaced == 0
    or is_close(model.totals(sample).shortfall, model.best_shortfall(sample))
}

test "a plan gives the scores that hiring would, and nobody's are lower" (seed: u64, offered: u8) {
  var sample = random_sample(seed)
  var before = sample.blank_scores(), planned = sample.blank_scores(), hired = sample.blank_scores()
  _ = reach.assess(sample.region(), edit before)
  plan = reach.place_posts(sample.region(), offered, edit planned)

  for at, count in plan.added { sample.clinics[at].staff += u32(count) }
  expect reach.assess(sample.region(), edit hired) == plan.after
  expect planned == hired
  for settlement, score in planned { expect score >= before[settlement] }
}

test "a smaller offer gets the first posts of a larger one" (seed: u64, offered: u8) {
  sample = random_sample(seed)
  expect after_placing(sample, offered).plan.posts
    == after_placing(sample, 255).plan.posts.first_items(offered)
}

test "a target that's just met through several clinics draws no posts" {
  // The first settlement sends a third of its demand to each clinic, and each has 1,000 people.
  sample = Sample {
    populations: [900, 700, 700, 700],
    clinics: List.filled(3, clinic(4, 9)),
    trips: [0, 1, 2].flat_map(at => [trip(0, u32(at), 7), trip(u32(at + 1), u32(at), 33)]),
  }

  expect after_placing(sample, 5).plan.unplaced == 5
  expect after_placing(Sample { ..sample, target: 401 }, 5).plan.posts == [0, 1, 2]
}

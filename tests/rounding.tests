// Compares scores with exact fractions, to the last billionth.

import big { Integer }
import random
import /reach
import ./samples { Sample, clinic, random_sample, scores_of, trip }

data Fraction { top: Integer, bottom: Integer }

fn fraction(top: Int, bottom: Int) -> Fraction {
  Fraction { top: Integer.from_int(top), bottom: Integer.from_int(bottom) }
}

fn Fraction.plus(self, other: Fraction) -> Fraction {
  Fraction {
    top: @top.mul(other.bottom).add(other.top.mul(@bottom)),
    bottom: @bottom.mul(other.bottom),
  }
}

// Returns how many of a settlement's people go to each clinic.
fn demands(sample: Sample, settlement: Int) -> List<Fraction> {
  var weights = List.filled(sample.clinics.size, 0)
  for row in sample.trips.filter(row => row.settlement == settlement) {
    if sample.clinics[row.clinic] == clinic(0, 0) { continue }
    weights[row.clinic] = max(0, Int(sample.max_minutes) + 1 - row.minutes)
  }

  weights.map(weight => fraction(weight * sample.populations[settlement], max(1, weights.sum())))
}

// Returns the scores, with each worker's share rounded up to a billionth.
fn exact_scores(sample: Sample) -> List<F64> {
  sent = List.filled_by(sample.populations.size, settlement => demands(sample, settlement))
  var billionths = List.filled(sent.size, 0)
  for at, each_clinic in sample.clinics {
    var total = fraction(0, 1)
    for row in sent { total = total.plus(row[at]) }

    for settlement, row in sent {
      if row[at].top.is_zero() { continue }
      top = row[at].top.mul(total.bottom).mul_int(100_000 * 1_000_000_000)
      bottom = row[at].bottom.mul(total.top).mul_int(sample.populations[settlement])
      share = top.div_rounded(bottom, :ceiling)?.to_int() else panic("a share is at most a worker")
      billionths[settlement] += share * each_clinic.staff
    }
  }

  billionths.map(count => F64(count) / 1e9)
}

// Returns a region where a few people send a sliver of their demand to a distant clinic, which is
// where rounding matters most.
fn remote_sample(seed: u64) -> Sample {
  var rng = random.new(seed)
  sizes: List<u32> = [1, 1, 1, 2, 3, u32.max_value()]
  var sample = Sample { populations: [], clinics: [], trips: [], max_minutes: 65_535 }
  for _ in 0..=rng.below(3) { sample.populations.push(sizes[rng.below(sizes.size)]) }
  for to in 0..=rng.below(12) {
    sample.clinics.push(clinic(u32(rng.below(2)), 1))
    nearest = if rng.below(3) == 0 { 65_533 } else { 0 }
    for from in 0..sample.populations.size {
      sample.trips.push(trip(u32(from), u32(to), u32(min(65_535, nearest + rng.below(99)))))
    }
  }

  sample
}

test "each worker's share is the exact fraction, rounded up to a billionth" {
  seed = u64(each(0..300))
  expect scores_of(random_sample(seed)) == exact_scores(random_sample(seed))
  expect scores_of(remote_sample(seed)) == exact_scores(remote_sample(seed))
}

test "a sliver of demand for a distant clinic isn't rounded down" {
  sample = Sample {
    populations: [1, 1],
    clinics: [clinic(1, 0), clinic(0, 1), clinic(0, 1), clinic(0, 1)],
    trips: [
      trip(0, 0, 65_535),
      trip(0, 1, 62),
      trip(0, 2, 29),
      trip(0, 3, 58),
      trip(1, 0, 65_535),
      trip(1, 1, 74),
      trip(1, 2, 78),
      trip(1, 3, 34),
    ],
    max_minutes: 65_535,
  }

  // Their weights add up to 196,460 and 196,423, so the first gets 196,423 / 392,883 of the worker.
  expect scores_of(sample) == [49995.291219015, 50004.708780986]
}

test "a share that's a whole number of billionths isn't rounded at all" {
  // The settlement sends a half, a third and a sixth of its demand, and has each clinic to itself.
  sample = Sample {
    populations: [1000],
    clinics: List.filled(3, clinic(1, 1)),
    trips: [trip(0, 0, 31), trip(0, 1, 41), trip(0, 2, 51)],
  }

  var scores = sample.blank_scores()
  expect scores_of(sample) == [300.0]
  expect reach.place_posts(sample.region(), 3, edit scores).posts == [0] and scores == [400.0]
}

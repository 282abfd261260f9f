// Measures how far settlements fall below the target.

import ./access { Lift, Score, parts_per_point, whole_worker }
import ./greedy { own_shortfall }

// No score is further below its target than this, which is the largest target in parts.
pub const most_gap = 65_535 * parts_per_point

// No one person's shortfall is more than this.
pub const most_shortfall: i128 = i128(most_gap) * most_gap

// Returns how far a score is below the target, which is in workers for each 100,000 people.
pub fn gap(score: Score, target: u16) -> Int {
  wanted = Int(target) * parts_per_point
  if score < wanted { wanted - Int(score) } else { 0 }
}

// Returns one settlement's shortfall. The gap is squared so that a deep shortage counts for more
// than a shallow one that's spread over more people.
pub fn shortfall(people: u32, score: Score, target: u16) -> i128 {
  claim 0 <= result <= most_shortfall * people
  claim result == own_shortfall(people, score, target)

  below = gap(score, target)
  i128(below) * below * people
}

// Returns by how much one settlement's shortfall drops if its score rises by `lift`.
pub fn relief(people: u32, score: Score, lift: Lift, target: u16) -> i128 {
  claim 0 <= result <= most_shortfall * people
  claim result == own_shortfall(people, score, target) - own_shortfall(people, score + lift, target)

  before = gap(score, target)
  after = max(0, before - lift)
  i128(before - after) * (before + after) * people
}

// Converts thousandths of a worker to the units that `shortfall` and `relief` use, with no
// rounding.
pub fn shortfall_from_thousandths(thousandths: u32, target: u16) -> i128 {
  i128(thousandths) * (whole_worker / 1000) * target * parts_per_point
}

// Converts a sum of people's gaps to the number of workers that would close them.
pub fn gaps_in_workers(total: i128) -> F64 { F64(total) / F64(whole_worker) }

// Converts a shortfall to missing workers, each counted by the fraction of the need that's unmet.
pub fn shortfall_in_workers(total: i128, target: u16) -> F64 {
  gaps_in_workers(total / (i128(target) * parts_per_point))
}

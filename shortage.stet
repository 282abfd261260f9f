// Measures how far settlements fall below the target.

import ./access { parts_per_point, whole_worker }

// Returns how far a score is below the target, which is in workers for each 100,000 people.
pub fn gap(score: i128, target: u16) -> i128 { max(0, i128(target) * parts_per_point - score) }

// Returns one settlement's shortfall. The gap is squared so that a deep shortage counts for more
// than a shallow one that's spread over more people.
pub fn shortfall(people: u32, score: i128, target: u16) -> i128 {
  below = gap(score, target)
  below * below * people
}

// Converts a sum of people's gaps to the number of workers that would close them.
pub fn gaps_in_workers(total: i128) -> F64 { F64(total) / F64(whole_worker) }

// Converts a shortfall to missing workers, each counted by the fraction of the need that's unmet.
pub fn shortfall_in_workers(total: i128, target: u16) -> F64 {
  gaps_in_workers(total / (i128(target) * parts_per_point))
}

// Scores each settlement's access to health workers, and places new posts where shortages are
// deepest.

import ./access
import ./region { Problem, Region }
import ./report { Report, report_on }

// Fills `scores` with each settlement's access, in workers for each 100,000 people. A call that
// fails leaves them as they were.
export fn assess(region: Region, edit scores: [F64]) -> Report fails Problem {
  if scores.size != region.populations.size { fail :wrong_number_of_scores }

  exact_scores = access.current_scores(region, access.catchments_of(region))
  for settlement, score in exact_scores { scores[settlement] = access.points(score) }
  report_on(region, exact_scores)
}

// Makes the library's calls on a sample, and keeps each plan with the scores that it gave.

import /reach { OpeningPlan, Plan }
import ./samples { Proposal, Sample, is_close }

pub data Outcome<AnyPlan> { plan: AnyPlan, scores: List<F64> }

pub fn after_placing(sample: Sample, offered: u32, least_gain: u32 = 0) -> Outcome<Plan> {
  var scores = sample.blank_scores()
  plan = reach.place_posts(sample.region(), offered, edit scores, least_gain)
  Outcome { plan, scores }
}

pub fn after_opening(proposal: Proposal) -> Outcome<OpeningPlan> {
  var scores = proposal.sample.blank_scores()
  plan = reach.open_clinics(proposal.sample.region(), proposal.offer(), edit scores)
  Outcome { plan, scores }
}

// True if the scores are these, apart from rounding.
pub fn Outcome.has_scores(self, expected: [F64]) -> Bool {
  @scores.size == expected.size
    and List.filled_by(expected.size, at => is_close(@scores[at], expected[at])).all(it => it)
}

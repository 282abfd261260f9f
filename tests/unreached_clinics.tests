// The open clinics that nobody can reach.

import /offer { Offer }
import /reach
import /report { Report }
import ./model
import ./samples { Sample, clinic, is_close, random_proposal, random_sample, site, trip }

// Returns the report of each of the six calls, with 50 posts and no sites.
fn reports_on(sample: Sample) -> List<Report> {
  (given, offer) = (sample.region(), Offer { sites: [], budget: 0, posts: 50 })
  codes = List.filled(sample.populations.size, u32(1))
  var scores = sample.blank_scores(), reports = List<Report>()
  reports.push(reach.assess(given, edit scores))
  reports.push(reach.place_posts(given, 50, edit scores).after)
  reports.push(reach.open_clinics(given, offer, edit scores).rest.after)
  reports.push(reach.assess_by_district(given, codes, edit scores).0)
  reports.push(reach.place_posts_by_district(given, codes, 50, edit scores).0.after)
  reports.push(reach.open_clinics_by_district(given, codes, offer, edit scores).0.rest.after)
  reports
}

fn listed_in(summary: Report) -> (List<Int>, i128) {
  (summary.unreached_clinics, summary.unreached_staff)
}

test "a hospital whose trips were left out is listed, with its staff" {
  var sample = Sample {
    populations: [10_000],
    clinics: [clinic(4, 50), clinic(500, 0)],
    trips: [trip(0, 0, 10)],
  }

  var scores = sample.blank_scores()
  _ = reach.assess(sample.region(), edit scores)
  expect scores == [40.0] and reach.place_posts(sample.region(), 50, edit scores).added == [36, 0]
  for summary in reports_on(sample) { expect listed_in(summary) == ([1], 500) }

  sample.trips.push(trip(0, 1, 60))
  expect reach.place_posts(sample.region(), 50, edit scores).posts == []
  for summary in reports_on(sample) { expect listed_in(summary) == ([], 0) }
}

test "a clinic is listed if it's too far, is near no people or has only room, but not if closed" {
  most = u32.max_value()
  sample = Sample {
    populations: [1000, 0],
    clinics: [clinic(4, 0), clinic(most, 0), clinic(0, 0), clinic(most, 2), clinic(0, 3)],
    trips: [trip(0, 0, 60), trip(0, 1, 61), trip(1, 3, 5)],
  }

  for summary in reports_on(sample) { expect listed_in(summary) == ([1, 3, 4], 8_589_934_590) }
}

test "a region with no settlements lists each open clinic" {
  sample = Sample { populations: [], clinics: [clinic(0, 0), clinic(7, 0)], trips: [] }
  for summary in reports_on(sample) { expect listed_in(summary) == ([1], 7) }
}

test "no site is listed, whether it opens or stays closed" {
  sample = Sample {
    populations: [1000, 99_000, 100_000],
    clinics: [clinic(5, 0), clinic(300, 0), clinic(0, 0)],
    trips: [trip(0, 0, 10), trip(2, 1, 10), trip(1, 2, 10)],
  }

  offer = Offer { sites: [site(2, 50, 0, 1)], budget: each(0, 1), posts: 50 }
  var scores = sample.blank_scores()
  plan = reach.open_clinics(sample.region(), offer, edit scores)
  expect plan.openings.size == offer.budget and listed_in(plan.rest.after) == ([], 0)
  for summary in reports_on(sample) { expect listed_in(summary) == ([], 0) }
}

test "every call lists the clinics that the model does" {
  sample = random_sample(u64(each(0..300)))
  expected = model.unreached_clinics(sample)
  staff = expected.sum(at => i128(sample.clinics[at].staff))
  for summary in reports_on(sample) { expect listed_in(summary) == (expected, staff) }
}

test "each old worker, team and post is either credited to a settlement or at a listed clinic" {
  proposal = random_proposal(u64(each(0..300)))
  sample = proposal.sample
  var scores = sample.blank_scores(), credited = 0.0
  plan = reach.open_clinics(sample.region(), proposal.offer(), edit scores)
  for at, score in scores { credited += score * F64(sample.populations[at]) / 100_000.0 }

  workers = sample.clinics.sum(it => Int(it.staff)) + plan.team_posts + plan.rest.posts.size
  expect is_close(credited + F64(plan.rest.after.unreached_staff), F64(workers))
}

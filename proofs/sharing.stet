part of sharing

proof fn denominator_is_common(region: Region, count: Int, settlement: Int) {
  require 0 <= settlement < count
  claim common_denominator(region, count) % max(1, total_pull(region, settlement)) == 0

  if settlement < count - 1 { denominator_is_common(region, count - 1, settlement) }
}

pub proof fn sent_is_exact(region: Region, settlement: Int, clinic: Int) {
  require 0 <= settlement < region.populations.size

  spec pieces = common_denominator(region, region.populations.size)
  spec total = max(1, total_pull(region, settlement))
  claim sent(region, settlement, clinic) * total == pieces * pull(region, settlement, clinic)

  denominator_is_common(region, region.populations.size, settlement)
  own = pull(region, settlement, clinic)
  division_is_unique(pieces * own, total, pieces / total * own, 0)
}

pub proof fn pull_needs_a_trip(region: Region, settlement: Int, clinic: Int) {
  claim (pull(region, settlement, clinic) > 0) == is_within_reach(region, settlement, clinic)
  claim pull(region, settlement, clinic) <= total_pull(region, settlement)
}

// Each lift is rounded up by less than one part, so their sum is too, for each person.
proof fn rounding_adds_little(region: Region, clinic: Int, count: Int) {
  require 0 <= count <= region.populations.size, demand_on(region, clinic) > 0

  spec demand = demand_on(region, clinic)
  spec excess = demand * range_list(0, count)
      .sum(at => people_in(region, at) * lift(region, at, clinic))
    - one_worker * range_list(0, count).sum(at => people_in(region, at) * sent(region, at, clinic))
  claim 0
    <= excess
    <= (demand - 1) * range_list(0, count).sum(at => people_within_reach(region, at, clinic))

  if count > 0 {
    last = count - 1
    rounding_adds_little(region, clinic, last)
    shares_need_reach(region, last, clinic)
    sent_needs_reach(region, last, clinic)
    own = lift(region, last, clinic) * demand - sent(region, last, clinic) * one_worker
    if people_within_reach(region, last, clinic) > 0 {
      prove 0 <= own < demand
      product_grows(own, people_in(region, last), demand - 1, people_in(region, last))
    }
  }
}

proof fn sent_needs_reach(region: Region, settlement: Int, clinic: Int) {
  require 0 <= settlement < region.populations.size
  claim (sent(region, settlement, clinic) > 0) == is_within_reach(region, settlement, clinic)

  sent_is_exact(region, settlement, clinic)
}

pub proof fn one_more_post(region: Region, posts: [Int], clinic: Int, settlement: Int) {
  require 0 <= clinic < region.clinics.size
  claim score(region, posts + [clinic], settlement)
    == score(region, posts, settlement) + lift(region, settlement, clinic)

  sum_differs_at(
    clinics(region),
    clinic,
    at => workers_at(region, posts + [clinic], at) * lift(region, settlement, at),
    at => workers_at(region, posts, at) * lift(region, settlement, at),
  )
}

pub proof fn credit_by_clinic(region: Region, posts: [Int]) {
  claim total_credit(region, posts)
    == clinics(region).sum(at => workers_at(region, posts, at) * credit_for(region, at))

  prove every settlement in settlements(region) {
    people_in(region, settlement) * score(region, posts, settlement)
      == clinics(region).sum(at => own_credit(region, posts, settlement, at))
  } by {
    sum_scaled(
      clinics(region),
      people_in(region, settlement),
      at => workers_at(region, posts, at) * lift(region, settlement, at),
      at => own_credit(region, posts, settlement, at),
    )
  }

  prove every clinic in clinics(region) {
    workers_at(region, posts, clinic) * credit_for(region, clinic)
      == settlements(region).sum(at => own_credit(region, posts, at, clinic))
  } by {
    sum_scaled(
      settlements(region),
      workers_at(region, posts, clinic),
      at => people_in(region, at) * lift(region, at, clinic),
      at => own_credit(region, posts, at, clinic),
    )
  }

  sum_by_rows_or_columns(
    settlements(region),
    clinics(region),
    (settlement, clinic) => own_credit(region, posts, settlement, clinic),
    settlement => people_in(region, settlement) * score(region, posts, settlement),
    clinic => workers_at(region, posts, clinic) * credit_for(region, clinic),
  )
}

spec fn own_credit(region: Region, posts: [Int], settlement: Int, clinic: Int) -> Int {
  people_in(region, settlement) * workers_at(region, posts, clinic)
    * lift(region, settlement, clinic)
}

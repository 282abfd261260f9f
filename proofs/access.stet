part of access

// True if these are the demands of all the people who can reach a clinic.
spec fn are_demands_on(region: Region, clinic: Int, demands: [Demand]) -> Bool {
  demands.all_distinct(demand => Int(demand.settlement))
    and every demand in demands {
      demand.settlement < region.populations.size
        and demand.people == people_in(region, demand.settlement)
        and demand.weight == pull(region, demand.settlement, clinic)
        and demand.total == total_pull(region, demand.settlement)
    }
    and every at in 0..region.populations.size {
      if people_in(region, at) > 0 and pull(region, at, clinic) > 0 {
        demands.any(demand => demand.settlement == at)
      }
    }
}

// A settlement's pull comes from its one trip to the clinic, if it has one.
proof fn pulls_of_trips(region: Region, clinic: Int, trips: [Trip]) {
  require are_trips_to(region, clinic, trips), is_in_settlement_order(trips)
  claim every trip in trips {
    pull(region, trip.settlement, clinic) == trip_pull(region, trip)
  }

  claim every at in 0..region.populations.size {
    pull(region, at, clinic) == 0 or trips.any(trip => trip.settlement == at)
  }

  prove every trip in trips {
    pull(region, trip.settlement, clinic) == trip_pull(region, trip)
  } by {
    pull_at_its_clinic(region, clinic, trips, trip.settlement)
  }
}

proof fn pull_at_its_clinic(region: Region, clinic: Int, trips: [Trip], settlement: Int) {
  require are_trips_to(region, clinic, trips)
  claim pull(region, settlement, clinic)
    == trips.sum(trip => if trip.settlement == settlement { trip_pull(region, trip) } else { 0 })
}

// The lifts that a clinic's demands give are those that the whole region does.
proof fn lifts_match(region: Region, clinic: Int, demands: [Demand], lifts: [Int]) {
  require are_demands_on(region, clinic, demands), rounding.are_exact(demands, lifts)
  claim every at, found in lifts { found == lift(region, demands[at].settlement, clinic) }
  claim every at in 0..region.populations.size {
    lift(region, at, clinic) == 0 or demands.any(demand => demand.settlement == at)
  }

  pieces = common_denominator(region, region.populations.size)
  prove every demand in demands {
    rounding.portion(pieces, demand) == sent(region, demand.settlement, clinic)
  }

  prove every demand in demands {
    rounding.portion(pieces, demand) * demand.total == pieces * demand.weight
  } by {
    sharing.sent_is_exact(region, demand.settlement, clinic)
  }

  rounding.product_divides_evenly(demands)
  rounding.any_even_division_will_do(rounding.product_of_totals(demands), pieces, demands, lifts)
  sum_of_listed(
    demands,
    demand => Int(demand.settlement),
    region.populations.size,
    at => people_in(region, at) * sent(region, at, clinic),
  )
  prove every at in 0..region.populations.size {
    people_in(region, at) * sent(region, at, clinic) == 0
      or demands.any(demand => demand.settlement == at)
  }

  sum_same(
    demands,
    demand => rounding.portion(pieces, demand) * demand.people,
    demand => people_in(region, demand.settlement) * sent(region, demand.settlement, clinic),
  )
  prove rounding.sum_of_portions(pieces, demands) == demand_on(region, clinic)
  prove every at, found in lifts { found == lift(region, demands[at].settlement, clinic) } by {
    lift_is_rounded_up(region, demands[at].settlement, clinic, found)
  }
}

// A settlement has one share if it has a demand, and is due nothing if it hasn't.
proof fn shares_match(region: Region, clinic: Int, demands: [Demand], shares: [Share]) {
  require has_no_repeats(shares), shares.size == demands.size
  require every at, share in shares {
    share.settlement == demands[at].settlement
      and share.lift == lift(region, share.settlement, clinic)
  }

  require every at in 0..region.populations.size {
    lift(region, at, clinic) == 0 or demands.any(demand => demand.settlement == at)
  }

  claim every at in 0..region.populations.size { lift_for(shares, at) == lift(region, at, clinic) }
}

proof fn lift_is_rounded_up(region: Region, settlement: Int, clinic: Int, found: Int) {
  require people_in(region, settlement) > 0
  require rounding.is_rounded_up(found, sent(region, settlement, clinic), demand_on(region, clinic))
  claim found == lift(region, settlement, clinic)
}

proof fn partial_score_fits(region: Region, settlement: Int, count: Int) {
  require is_valid(region),
    0 <= settlement < region.populations.size,
    0 <= count <= region.clinics.size
  claim range_list(0, count)
      .sum(at => sharing.workers_at(region, [], at) * lift(region, settlement, at))
    <= most_credit

  bounds.score_fits(region, [], settlement)

  prove range_list(count, region.clinics.size)
      .sum(at => sharing.workers_at(region, [], at) * lift(region, settlement, at))
    >= 0
}

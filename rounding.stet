// Works out what one worker at a clinic adds to the score of each settlement that uses it. That's a
// fraction, and the answer is always that exact fraction, rounded up to a whole part. Any lower,
// and a settlement that just meets its target could seem short, and draw a post.

part proofs/rounding

import big { Integer, NatDivision }
import ./access { Lift, whole_worker }
import ./region { max_population }

// Each of a settlement's people sends `weight / total` of their demand to the clinic.
pub data Demand { settlement: u32, people: u32, weight: u32, total: Size }
  where people > 0 and 0 < weight <= total

// An estimate cuts one person's demand into this many pieces, which is about the most that fit. The
// more there are, the less often it's in doubt.
const estimate_pieces: i128 = 1_000_000_000_000_000_000_000_000

// True if `pieces` can be divided among each of these settlements' clinics with nothing left over.
pub spec fn divides_evenly(pieces: Int, demands: [Demand]) -> Bool {
  pieces > 0 and every demand in demands {
    portion(pieces, demand) * demand.total == pieces * demand.weight
  }
}

pub spec fn portion(pieces: Int, demand: Demand) -> Int { pieces * demand.weight / demand.total }

pub spec fn sum_of_portions(pieces: Int, demands: [Demand]) -> Int {
  demands.sum(demand => portion(pieces, demand) * demand.people)
}

// True if `lift` is `whole_worker * own / sum`, rounded up.
pub spec fn is_rounded_up(lift: Int, own: Int, sum: Int) -> Bool {
  (lift - 1) * sum < own * whole_worker <= lift * sum
}

pub spec fn are_lifts_at(pieces: Int, demands: [Demand], lifts: [Int]) -> Bool {
  lifts.size == demands.size and every at, lift in lifts {
    is_rounded_up(lift, portion(pieces, demands[at]), sum_of_portions(pieces, demands))
  }
}

pub spec fn product_of_totals(demands: [Demand]) -> Int {
  claim result > 0

  last = demands.last() else return 1
  product_of_totals(demands[..demands.size - 1]) * last.total
}

pub spec fn are_exact(demands: [Demand], lifts: [Int]) -> Bool {
  are_lifts_at(product_of_totals(demands), demands, lifts)
}

pub fn lifts_of(demands: [Demand]) -> List<Lift> {
  proved require demands.sum(demand => demand.people) <= max_population
  claim never panics
  claim are_exact(demands, result)

  estimated_lifts(demands) else exact_lifts(demands)
}

// Returns the lifts, or none if 128 bits aren't enough to be sure of them. That happens when one is
// a whole number of parts, or very nearly.
fn estimated_lifts(demands: [Demand]) -> List<Lift>? {
  proved require demands.sum(demand => demand.people) <= max_population
  claim never panics
  claim if result is some(lifts) { are_exact(demands, lifts) }

  portions = demands.map(demand => estimate_pieces * demand.weight / demand.total)

  // Each portion has lost less than one piece, so the true sum is between these.
  prove every own in portions { 0 < own <= estimate_pieces }
  var least: i128 = 0, most: i128 = 0
  for at, demand in demands {
    // `least` has the portions as they were rounded down, and `most` one more piece for each
    // person.
    invariant least == sum_of_portions(estimate_pieces, demands[..at])
    invariant most == least + demands[..at].sum(done => done.people)
    invariant 0 <= least <= estimate_pieces * demands[..at].sum(done => done.people)
    invariant every done in 0..at { portions[done] <= least }

    proof product_grows(portions[at], demand.people, estimate_pieces, demand.people)
    least += portions[at] * demand.people
    most += (portions[at] + 1) * demand.people
  }

  var lifts = List<Lift>()
  lifts.reserve(portions.size)
  spec fine = product_of_totals(demands)
  for at, own in portions {
    invariant lifts.size == at and every done, lift in lifts {
      is_rounded_up(lift, portion(fine, demands[done]), sum_of_portions(fine, demands))
    }

    lift = (own * whole_worker + least - 1) / least
    prove 0 < lift <= whole_worker and (lift - 1) * least < own * whole_worker
    prove (lift - 1) * (most - least) <= whole_worker * max_population
    is_enough = lift * least >= (own + 1) * whole_worker
    is_needed = (lift - 1) * most < own * whole_worker
    if not (is_enough and is_needed) { return none }

    proof sure_estimate_is_exact(demands, demands[at], lift, least, most)
    lifts.push(Int(lift))
  }

  lifts
}

// Returns the lifts by cutting a person's demand into so many pieces that every portion is whole.
fn exact_lifts(demands: [Demand]) -> List<Lift> {
  claim never panics
  claim are_exact(demands, result)

  var pieces = Integer.from_int(1)
  for at, demand in demands {
    // More pieces never spoil a division that was even.
    invariant divides_evenly(pieces.value(), demands[..at])

    if not portion_of(pieces, demand).remainder.is_zero() {
      proof one_more_divides(pieces.value(), demands[..at], demand)
      pieces = pieces.mul_int(demand.total)
    }
  }

  var sum = Integer.from_int(0)
  for at, demand in demands {
    invariant sum.value() == sum_of_portions(pieces.value(), demands[..at])

    own = portion_of(pieces, demand).quotient.to_integer()
    sum = sum.add(own.mul_int(demand.people))
  }

  var lifts = List<Lift>()
  for at, demand in demands {
    invariant lifts.size == at and every done, lift in lifts {
      is_rounded_up(lift, portion(pieces.value(), demands[done]), sum.value())
    }

    proof portion_is_part_of_sum(pieces.value(), demands, at)
    own = portion_of(pieces, demand).quotient.to_integer()
    lift = divide(own.mul_int(whole_worker).add(sum).add_int(-1), sum).quotient.to_integer()
    proof rounded_quotient(own.value(), sum.value())
    lifts.push(lift.to_int() else panic("nobody gets more than the whole worker"))
  }

  proof product_divides_evenly(demands)
  proof any_even_division_will_do(pieces.value(), product_of_totals(demands), demands, lifts)
  lifts
}

fn portion_of(pieces: Integer, demand: Demand) -> NatDivision {
  proved require pieces.value() > 0
  claim result.quotient.value() == portion(pieces.value(), demand)
  claim result.remainder.value() == pieces.value() * demand.weight % demand.total

  divide(pieces.mul_int(demand.weight), Integer.from_int(demand.total))
}

// The package's other divisions are recursive, and would need a megabyte of the host's stack.
fn divide(dividend: Integer, divisor: Integer) -> NatDivision {
  proved require dividend.value() >= 0 and divisor.value() > 0
  claim result.quotient.value() == dividend.value() / divisor.value()
  claim result.remainder.value() == dividend.value() % divisor.value()

  dividend.magnitude.long_div_rem(divisor.magnitude) else panic("the divisor is positive")
}

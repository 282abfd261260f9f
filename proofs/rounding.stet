part of rounding

proof fn one_more_divides(pieces: Int, demands: [Demand], next: Demand) {
  require divides_evenly(pieces, demands)
  claim divides_evenly(pieces * next.total, demands + [next])

  prove every demand in demands {
    portion(pieces * next.total, demand) == portion(pieces, demand) * next.total
  }
}

pub proof fn product_divides_evenly(demands: [Demand]) {
  claim divides_evenly(product_of_totals(demands), demands)

  if demands.last() is some(last) {
    rest = demands[..demands.size - 1]
    product_divides_evenly(rest)
    one_more_divides(product_of_totals(rest), rest, last)
  }
}

proof fn portion_is_part_of_sum(pieces: Int, demands: [Demand], at: Int) {
  require divides_evenly(pieces, demands), 0 <= at < demands.size
  claim 0 < portion(pieces, demands[at]) <= sum_of_portions(pieces, demands)
}

proof fn rounded_quotient(own: Int, sum: Int) {
  require 0 < own <= sum

  spec lift = (own * whole_worker + sum - 1) / sum
  claim 0 < lift <= whole_worker and is_rounded_up(lift, own, sum)
}

// A lift is a ratio of portions, so it doesn't depend on the size of the pieces.
pub proof fn any_even_division_will_do(a: Int, b: Int, demands: [Demand], lifts: [Int]) {
  require divides_evenly(a, demands), divides_evenly(b, demands), are_lifts_at(a, demands, lifts)
  claim are_lifts_at(b, demands, lifts)

  sums_compare(a, b, demands)
  prove every at, lift in lifts {
    is_rounded_up(lift, portion(b, demands[at]), sum_of_portions(b, demands))
  } by {
    ratio_is_kept(
      a,
      b,
      lift,
      portion(a, demands[at]),
      sum_of_portions(a, demands),
      portion(b, demands[at]),
      sum_of_portions(b, demands),
    )
  }
}

proof fn ratio_is_kept(a: Int, b: Int, lift: Int, own_a: Int, sum_a: Int, own_b: Int, sum_b: Int) {
  require a > 0,
    b > 0,
    own_a * b == own_b * a,
    sum_a * b == sum_b * a,
    is_rounded_up(lift, own_a, sum_a)
  claim is_rounded_up(lift, own_b, sum_b)
}

// Where `fine` pieces divide evenly, they show that `rough` ones lose less than one piece, and
// nothing if they divide evenly too.
proof fn portions_compare(rough: Int, fine: Int, demand: Demand) {
  require rough > 0, fine > 0, portion(fine, demand) * demand.total == fine * demand.weight
  claim portion(rough, demand) * fine
    <= portion(fine, demand) * rough
    <= (portion(rough, demand) + 1) * fine
  claim if portion(rough, demand) * demand.total == rough * demand.weight {
    portion(rough, demand) * fine == portion(fine, demand) * rough
  }
}

proof fn sums_compare(rough: Int, fine: Int, demands: [Demand]) {
  require rough > 0, divides_evenly(fine, demands)

  spec lost = sum_of_portions(fine, demands) * rough - sum_of_portions(rough, demands) * fine
  claim 0 <= lost <= demands.sum(demand => demand.people) * fine
  claim if divides_evenly(rough, demands) { lost == 0 }

  if demands.last() is some(last) {
    sums_compare(rough, fine, demands[..demands.size - 1])
    portions_compare(rough, fine, last)
  }
}

proof fn sure_estimate_is_exact(
  demands: [Demand],
  demand: Demand,
  lift: Int,
  least: Int,
  most: Int,
) {
  require demands.has(demand), least == sum_of_portions(estimate_pieces, demands)
  require most == least + demands.sum(other => other.people)
  require lift * least >= (portion(estimate_pieces, demand) + 1) * whole_worker
  require (lift - 1) * most < portion(estimate_pieces, demand) * whole_worker

  spec fine = product_of_totals(demands)
  claim is_rounded_up(lift, portion(fine, demand), sum_of_portions(fine, demands))

  product_divides_evenly(demands)
  portions_compare(estimate_pieces, fine, demand)
  sums_compare(estimate_pieces, fine, demands)
  prove least >= 0 and lift >= 1

  sum = sum_of_portions(fine, demands)

  // The exact sum lies between the estimates, so a lift that suits both of those suits it too.
  prove least * fine <= sum * estimate_pieces <= most * fine
  mul_monotonic(least * fine, sum * estimate_pieces, lift)
  mul_monotonic(sum * estimate_pieces, most * fine, lift - 1)
}

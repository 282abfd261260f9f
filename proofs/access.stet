part of access

// Returns the sum of the first `count` products of two lists' items.
spec fn dot(a: [Int], b: [Int], count: Int) -> Int {
  if count <= 0 { return 0 }
  dot(a, b, count - 1) + (a.get(count - 1) else 0) * (b.get(count - 1) else 0)
}

// Each lift is rounded up by less than one part, so their sum is too, for each person.
proof fn rounding_adds_little(
  region: Region,
  shares: [Share],
  portions: [Int],
  people: [Int],
  demand: Int,
  count: Int,
) {
  require 0 <= count <= shares.size, portions.size == shares.size, people.size == shares.size
  require every at, share in shares {
    people[at] == people_in(region, share.settlement)
      and 0 <= share.lift * demand - portions[at] * whole_worker < demand
  }

  spec excess = demand * shares[..count].sum(
    share => share.lift * people_in(region, share.settlement)
  ) - whole_worker * dot(portions, people, count)
  claim 0
    <= excess
    <= (demand - 1) * shares[..count].sum(share => people_in(region, share.settlement))

  if count > 0 {
    last = count - 1
    rounding_adds_little(region, shares, portions, people, demand, last)
    prove shares[..count].sum(share => share.lift * people_in(region, share.settlement))
      == shares[..last].sum(share => share.lift * people_in(region, share.settlement))
        + shares[last].lift * people[last]
  }
}

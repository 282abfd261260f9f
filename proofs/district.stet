part of district

spec fn is_rising(codes: [u32]) -> Bool {
  every later in 0..codes.size, at in 0..later { codes[at] < codes[later] }
}

spec fn are_totals_of(totals: Totals, region: Region, posts: [Int], own: [Int]) -> Bool {
  totals.population == own.sum(at => people_in(region, at))
    and totals.reached_population == own.sum(at => reached_people(region, at))
    and totals.score_sum == own.sum(at => reached_people(region, at) * score(region, posts, at))
}

proof fn one_more_member(region: Region, posts: [Int], codes: [u32], settlement: Int) {
  require 0 <= settlement < codes.size
  claim every code: u32 {
    members(codes, code, settlement + 1)
      == if codes[settlement] == code {
        members(codes, code, settlement) + [settlement]
      } else {
        members(codes, code, settlement)
      }
  }
}

// A district's totals are no more than the region's.
proof fn totals_fit(region: Region, posts: [Int], codes: [u32], code: u32, count: Int) {
  require is_valid(region), posts.size <= most_posts, 0 <= count <= region.populations.size

  spec own = members(codes, code, count)
  claim 0
    <= own.sum(at => reached_people(region, at))
    <= own.sum(at => people_in(region, at))
    <= max_population
  claim 0 <= own.sum(at => reached_people(region, at) * score(region, posts, at)) <= most_credit

  members_sum_less(codes, code, count, at => people_in(region, at))
  members_sum_less(codes, code, count, at => reached_people(region, at) * score(region, posts, at))
  prove range_list(0, count).sum(at => people_in(region, at)) == region.populations[..count].sum()
  bounds.partial_credit_fits(region, posts, count)
}

proof fn members_sum_less(codes: [u32], code: u32, count: Int, f: fn(Int) -> Int) {
  require every at in 0..count { f(at) >= 0 }
  claim 0 <= members(codes, code, count).sum(f) <= range_list(0, count).sum(f)

  if count > 0 { members_sum_less(codes, code, count - 1, f) }
}

// Two lists of the same settlements' districts have the same code at each place.
pub proof fn codes_are_unique(a: [District], b: [District], codes: [u32], count: Int) {
  require lists_each_code(a, codes), lists_each_code(b, codes), 0 <= count <= min(a.size, b.size)
  claim every at in 0..count { a[at].code == b[at].code }

  if count > 0 {
    last = count - 1
    codes_are_unique(a, b, codes, last)
  }
}

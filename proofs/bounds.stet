// Shows why the sums over a valid region fit their types.

import /greedy { reached_people }
import /region { Region, is_valid, max_population, times_listed }
import /sharing {
  credit_for, people_in, people_near, score, settlements, total_credit, total_pull, trip_pull,
  workers_at,
}
import ./sums { sum_of_listed }

// A trip names its clinic in 32 bits, so no more than this many can be reached.
const most_clinics = 1 << 32

// Posts are offered in 32 bits too.
pub const most_posts = 1 << 32

// The most that people's scores can add up to, in parts, and so the most that any one score can be.
// Each of 2^32 clinics has at most 2^33 workers, counting its staff and the posts, and each worker
// is credited with under 2^47 parts. That leaves room to spare in an i128.
pub const most_credit: i128 = 1 << (32 + 33 + 47)

// A settlement has at most one trip to each clinic.
pub proof fn total_pull_fits(region: Region, settlement: Int) {
  require is_valid(region)
  claim total_pull(region, settlement) <= 1 << 48

  own = region.trips.filter(trip => trip.settlement == settlement)
  prove every later in 0..own.size, at in 0..later { own[at].clinic != own[later].clinic } by {
    prove times_listed(region.trips, own[at]) == 1
  }

  pigeonhole_in_range(own, trip => Int(trip.clinic), 0, most_clinics)
  sum_bounds(own, trip => trip_pull(region, trip), 0, 1 << 16)
}

pub proof fn people_fit(region: Region) {
  require is_valid(region)
  claim settlements(region).sum(at => people_in(region, at)) <= max_population
}

// The same is true of some of the settlements, if none is repeated.
pub proof fn listed_people_fit<T: Exact>(region: Region, items: [T], key: fn(T) -> Int) {
  require is_valid(region), items.all_distinct(key)
  require every item in items { 0 <= key(item) < region.populations.size }
  claim items.sum(item => people_in(region, key(item))) <= max_population

  people_fit(region)
  sum_of_listed(items, key, region.populations.size, at => people_in(region, at))
}

pub proof fn credit_fits(region: Region, posts: [Int]) {
  require is_valid(region), posts.size <= most_posts
  claim total_credit(region, posts) <= most_credit

  sharing.credit_by_clinic(region, posts)
  clinics_credit_fits(region, posts, region.clinics.size)
}

// Each clinic adds at most 2^33 workers of 2^47 parts.
proof fn clinics_credit_fits(region: Region, posts: [Int], count: Int) {
  require is_valid(region), posts.size <= most_posts, count >= 0
  claim range_list(0, count).sum(at => workers_at(region, posts, at) * credit_for(region, at))
    <= min(count, most_clinics) * (1 << (33 + 47))

  if count > 0 {
    last = count - 1
    clinics_credit_fits(region, posts, last)
    people_fit(region)
    sharing.worker_is_counted_once(region, last)
    prove people_near(region, last) <= if last < most_clinics { max_population } else { 0 }
    product_grows(workers_at(region, posts, last), credit_for(region, last), 1 << 33, 1 << 47)
  }
}

pub proof fn score_fits(region: Region, posts: [Int], settlement: Int) {
  require is_valid(region), posts.size <= most_posts, 0 <= settlement < region.populations.size
  claim score(region, posts, settlement) <= most_credit

  credit_fits(region, posts)
}

pub proof fn partial_credit_fits(region: Region, posts: [Int], count: Int) {
  require is_valid(region), posts.size <= most_posts, 0 <= count <= region.populations.size
  claim 0
    <= range_list(0, count).sum(at => reached_people(region, at) * score(region, posts, at))
    <= most_credit

  credit_fits(region, posts)

  // Left to find this by itself, the prover sometimes misses it.
  prove range_list(0, count).sum(at => people_in(region, at) * score(region, posts, at))
      <= total_credit(region, posts) by {
    prove range_list(count, region.populations.size)
        .sum(at => people_in(region, at) * score(region, posts, at))
      >= 0
  }

  sum_le(
    range_list(0, count),
    at => reached_people(region, at) * score(region, posts, at),
    at => people_in(region, at) * score(region, posts, at),
  )
}

part of report

// Nobody can reach a clinic just when a worker there would raise no score.
proof fn shares_show_reach(region: Region, clinic: Int, shares: [Share]) {
  require are_shares_of(region, clinic, shares)
  claim shares.all(share => share.lift == 0) == (people_near(region, clinic) == 0)

  prove every at in settlements(region) {
    (sharing.lift(region, at, clinic) > 0) == (sharing.people_within_reach(region, at, clinic) > 0)
  } by {
    sharing.shares_need_reach(region, at, clinic)
  }

  if shares.first_where(share => share.lift > 0) is some(share) {
    prove settlements(region)[share.settlement] == share.settlement
    prove sharing.people_within_reach(region, share.settlement, clinic) > 0
  }
}

// A clinic that nobody can reach gets no post, and one that's closed has no staff.
proof fn workers_add_up(region: Region, posts: [Int]) {
  require each_is_best(region, posts)

  spec listed = clinics(region).filter(at => is_unreached_clinic(region, at))
  claim sharing.counts_each_worker_once(region, posts)
  claim clinics(region).sum(at => workers_at(region, posts, at))
    == listed.sum(at => workers_at(region, [], at))
      + clinics(region)
        .sum(at => if people_near(region, at) > 0 { workers_at(region, posts, at) } else { 0 })

  sharing.no_worker_is_counted_twice(region, posts)
  prove every at, chosen in posts { people_near(region, chosen) > 0 } by {
    greedy.best_is_within_reach(region, posts[..at], chosen)
  }
}

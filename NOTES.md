# Notes

## Rules that must always hold
README.md explains the terms. A site's team comes out of the posts offered, but isn't a post in rules 2
to 5. Where a plan opens clinics, rules 2 to 8 are about the region with those open.

1. No post is lost or made up: teams, placed posts and unplaced posts add up exactly to the number
   offered.
2. No clinic gets more posts than it has room for.
3. Each post goes where it most reduces the shortfall that the earlier posts left.
4. Posts are placed for just as long as one would reduce the shortfall, and by at least the least gain.
   So a plan with a least gain is the plan without one, cut just before its first post that gains less.
5. A new post never lowers anyone's score.
6. Nobody is hidden. Every settlement that can't reach an open clinic is listed, and is in no average.
   The districts' populations add up exactly to the region's, and so do their people out of reach.
7. Every worker is accounted for, once: the staff that settlements are credited with, and the staff of
   the listed clinics, add up to all the region's staff, apart from rounding. A clinic is listed exactly
   when it's open, and no settlement that has people has a trip to it within the time limit.
8. A share is only ever rounded up, so a settlement that meets its target never seems short.
9. A valid call always gets an answer, and a call that's refused changes nothing.
10. Deleting a closed clinic's trips from a valid region changes no answer, unless the plan opens it.
11. Openings never cost more than the budget. Each is the site that brings the most people for each unit
    of cost, of those that can open then, and they open until none can.
12. The people that the openings bring add up exactly to the fall in the people out of reach. Those who
    depend on one are exactly those who would be put out of reach if it alone were closed again.
13. No settlement ends worse off than in the region as given without being listed.
14. Scores, posts, openings and the region's own figures never depend on the district codes.

## Other rules
- Demand is divided among the open clinics by travel time alone. A clinic's weight is
  `max_minutes + 1 - minutes`, and past `max_minutes` it's out of reach. All of a settlement's demand is
  divided, so one with a single clinic scores the same however near that is.
- A village of 60 with nobody lacks only a quarter of a worker, so it may come after a town at 85%.
- A settlement whose clinics have room but no staff scores 0, and is part of the average.
- A settlement with no people takes no share and scores 0. It's still listed if it's out of reach.
- Every trip is checked, even if it's too long to count or its clinic is closed. Two trips between the
  same settlement and clinic are a repeat, whatever their times.
- A call with several faults is refused for the first of these: the length of the scores, the length of
  the codes, the target, too many people, a trip's unknown settlement or clinic, a repeated trip, and a
  site. Of the faulty sites, the first in the list is named, and its clinic is checked before its team
  and cost. Of two sites that name one clinic, it's the second that's at fault.
- The total staff of the clinics that nobody can reach is exact in the library. Go gives it as an int64,
  so one that's larger, which takes over two billion clinics, comes back as `math.MaxInt64`.

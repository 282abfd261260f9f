# Notes

## Open questions
None.

## Rules that must always hold
A **team** is the staff that a site opens with. It comes out of the posts offered, but isn't a post in
rules 2 to 4, 7 and 11. Where a plan opens clinics, rules 2 to 8 are about the region with those open.

1. No post is lost or made up: teams, placed posts and unplaced posts add up exactly to the number
   offered.
2. No clinic gets more posts than it has room for.
3. Each post goes where it most reduces the shortfall that the earlier posts left.
4. A post is placed only if it reduces the shortfall, and by at least the plan's least gain. None is
   held back while a clinic with room could use it to do that.
5. Every settlement that can't reach an open clinic is listed, and none is part of an average. A clinic
   is closed if it has no staff and no room, and is open otherwise.
6. Every worker is accounted for, once: the staff that settlements are credited with, and the staff of
   the listed clinics, add up to all the region's staff, apart from rounding. A clinic is listed exactly
   when it's open, and no settlement that has people has a trip to it within the time limit.
7. A new post never lowers anyone's score.
8. A share is only ever rounded up, so a settlement that meets its target never seems short.
9. A valid region always gets an answer, and a call that's refused changes nothing.
10. Deleting a closed clinic's trips from a valid region changes no answer, unless the plan opens it.
11. A plan with a least gain is the plan without one, cut just before its first post that gains less.
12. Openings never cost more than the budget.
13. Each opening is the best that could be made then: of the sites that can open, it brings the most
    people for each unit of cost. Sites open until none can.
14. The people that the openings bring add up exactly to the fall in the people out of reach.
15. No settlement ends worse off than in the region as given without being listed.
16. The districts' populations add up exactly to the region's, counting the people out of reach.
17. Giving districts changes no score, post or opening, and none of the region's own figures.
18. The districts' people out of reach add up exactly to the region's. They're in no district's mean.
19. The people who depend on an opening are exactly those who would be put out of reach if it alone were
    closed again.

## Other rules
- Demand is divided among the open clinics by travel time alone. A clinic's weight is
  `max_minutes + 1 - minutes`, and past `max_minutes` it's out of reach. All of a settlement's demand is
  divided, so one with a single clinic scores the same however near that is.
- A village of 60 with nobody lacks only a quarter of a worker, so it may come after a town at 85%.
- A least gain is a whole number of thousandths of a worker, from 0 to 4,294,967,295. It's compared
  exactly with the gain on rounded scores, and a gain that equals it is enough.
- Of two clinics where a post would do the same good, the one that's earlier in the list gets it.
  That's judged on rounded scores, so rounding may settle a tie between clinics with different demand.
- The order of the trips makes no difference to an answer.
- A settlement and a clinic may have only one trip between them, even if it's too long to count.
- A closed clinic keeps its number, and its trips are checked like any others.
- A settlement whose clinics have room but no staff is within reach. It scores 0, and is part of the
  average.
- A settlement with no people takes no share and scores 0. It's still listed if it's out of reach.
- The total staff of the clinics that nobody can reach is exact in the library. Go gives it as an int64,
  so one that's larger, which takes over two billion clinics, comes back as `math.MaxInt64`.
- A site that the remaining budget or posts don't cover is passed over, and a worse one may still open.
- Of two sites that bring just as many people for each unit of cost, the one whose clinic is earlier in
  the region opens first. The order of the sites makes no difference to a plan.
- A fault in the region or the scores is reported before one in the sites. Of the faulty sites, the
  first in the list is named, and of two that name one clinic, it's the second that's at fault.
- A list of districts of the wrong length is reported after scores of the wrong length, and before any
  fault in the region or the sites.

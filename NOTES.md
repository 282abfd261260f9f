# Notes

## Open questions
SPEC.md is a brief, so these were decided here. The first four can change who gets a post.

1. **What is "the shortfall"?** The caller gives a target, in workers per 100,000 people. Each worker
   that a settlement lacks counts by the fraction of its need that's unmet, so one who's missing from
   a place with nobody counts ten times as much as one from a place at 90%. A plain count of missing
   workers would rate those two alike, and so wouldn't send posts "where shortages are deepest".
   But a village of 60 with nobody lacks only a quarter of a worker, so it comes after a town at 85%.
2. **Is a clinic's room its total size, or its free places?** Its free places: how many more posts it
   can take, on top of its staff.
3. **How is demand divided?** By travel time alone. A clinic's weight is `max_minutes + 1 - minutes`,
   and past `max_minutes` it's out of reach. Staffing doesn't draw people, so a new post never lowers
   anyone's score, but a clinic with no staff still takes its part of the demand. All of a
   settlement's demand is divided, so one with a single clinic scores the same however near that is.
   Listing an empty clinic beside a village can take its score from 450 to 132, and if that's its only
   clinic, it's in the mean and isn't listed as out of reach. The alternative is to ignore a clinic
   that has neither staff nor room.
4. **How much must a post help to be placed?** Any amount. One that helps nobody is returned as
   unplaced, even if there's room. So if a village's own clinic is full, 200 posts can go to a town
   that's already over its target, an hour away, to bring the village a sixtieth of a worker. With no
   limit on the offer or the room, such a plan can fill memory. The alternative is a least gain, below
   which a post is unplaced.
5. **What does a settlement that's out of reach score?** 0. The report leaves it out of the mean, but
   a caller who averages the scores would take it in. The alternative is NaN.

## Rules that must always hold
1. No post is lost or made up: placed and unplaced posts add up exactly to the number offered.
2. No clinic gets more posts than it has room for.
3. Each post goes where it most reduces the shortfall that the earlier posts left.
4. No post is held back while a clinic with room could use it to reduce the shortfall.
5. Every settlement that can't reach a clinic is listed, and none is part of an average.
6. No worker is counted twice: the staff that settlements are credited with add up to the staff of
   the clinics that somebody can reach, apart from rounding.
7. A new post never lowers anyone's score.
8. A share is only ever rounded up, so a settlement that meets its target never seems short.
9. A valid region always gets an answer, and a call that's refused changes nothing.

## Other rules
- Of two clinics where a post would do the same good, the one that's earlier in the list gets it.
  That's judged on rounded scores, so rounding may settle a tie between clinics with different demand.
- The order of the trips makes no difference to an answer.
- A settlement and a clinic may have only one trip between them, even if it's too long to count.
- A settlement whose clinics have no staff is within reach. It scores 0, and is part of the average.
- A settlement with no people takes no share and scores 0. It's still listed if it's out of reach.
- The staff of a clinic that nobody can reach count for nobody, and it gets no posts.

# Reviews

## 2027-01-09, at 5d64d70
**No bug found.** These were tried from Go, against a release build:

- 100,000 small regions against a new model in exact fractions, with ties, shuffled trips and sites,
  empty settlements and each figure at its limits. Every score, post, opening, report and district
  agreed, and so did the six kinds of call with each other.
- Each fault in each kind of call, alone and with a second. The right error and index came back, and
  the scores were left alone. README.md's examples print what they say.
- Slices of structs, globals and mapped memory, codes that share the populations' slice, and a million
  calls from 16 goroutines, also under the race detector. Nothing panicked or leaked.
- A million tied clinics, a million tied sites, heavily overlapping sites, and a million codes in
  seven patterns. Each call took under two seconds.

### For the owner to decide
README.md or NOTES.md already names each of these gaps, but each could hurt a planner. The time limit is
60 minutes and the target is 400, unless they're given. A clinic is (staff, room), a trip is
(settlement, clinic, minutes), and a site is (clinic, team, room, cost).

1. **The worst-served district can look the best.** People 1,000, 99,000 and 100,000, in districts 1, 1
   and 2. Clinics (5, 0) and (300, 0). Trips (0, 0, 10) and (2, 1, 10). District 1 is listed with
   100,000 people and a mean of 500, against district 2's 300, though 99% of it has no clinic. Nothing in
   its row says so, and opening a clinic of 50 for those people takes its mean *down* to 55. This is
   NOTES.md's open question. Should a district also give its people out of reach?
2. **A plan for a dense city takes minutes.** 10,000 settlements of about 1,000 people, and 400 clinics
   with up to 99 staff and room for 200, scattered over a square that's 90 minutes wide. At a limit of 90
   minutes and a target of 445, that's 3.9 million trips. Assessing took 0.4 s, 1,000 posts took 7 s, and
   10,000 took 176 s, with no way to cancel the call. README.md's two cases of "5 to 10 ms" a post took
   14 and 25 ms here, though its large country took the 8 s that it says. Is that still fast enough?
3. **A clinic with room and no staff keeps a site from opening.** 50,000 people. Clinics (0, 1) and
   (0, 0). Trips (0, 0, 60) and (0, 1, 0). The site is (1, 10, 200, 1), the budget is 100, and 200 posts
   are offered. The town counts as within reach, so nothing opens. It ends with a score of 2, while 199
   posts and the whole budget are left. Should a plan be able to open a site for such a town?
4. **Rounding alone can list a settlement as worse off.** People 2,000, 1,000 and 2,000. Clinics (3, 0)
   and (0, 0). Trips (0, 0, 10), (1, 0, 30), (1, 1, 30) and (2, 1, 10). The site is (1, 2, 0, 1), the
   budget is 1, and 2 posts are offered. Settlement 1 scores 100 on paper both before and after, but its
   1,000 people are listed, since it goes from 100.000000002 to 100.
5. **An opening can do far more harm than good.** People 1,000, 20,000 and 50. Clinics (84, 0) and
   (0, 0). Trips (0, 0, 10), (1, 0, 55), (1, 1, 5) and (2, 1, 10). The site is (1, 1, 0, 1), the budget is
   1, and 1 post is offered. It opens to bring 50 people, and takes 20,000 from a score of 400 to 282.
   They're listed as worse off, as the ticket asked.
6. **A cheap site can crowd out a far better one.** As README.md warns, a budget of 100 brought 200
   people and left 99 unspent, where it could have brought 10,000.
7. **An unlimited offer and room can place millions of posts.** Limit 480. People 1,000 and 10,000,000.
   Clinics (0, 1) and (50,000, 4,294,967,295). Trips (0, 0, 0), (0, 1, 480) and (1, 1, 0). Of
   4,294,967,295 posts offered with no least gain, 14 million went to the city for the village's sake,
   and took 230 MB.

Rounding also hid a shortage of a whole worker, but only where over 150 million people shared a clinic.

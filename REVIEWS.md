# Reviews

## 2027-01-09, at 5d64d70
**No bug found.** These were tried from Go, against a release build:

- 100,000 small regions against a new model in exact fractions, with ties, shuffled trips and sites,
  empty settlements and each figure at its limits. Every score, post, opening, report and district
  agreed, and so did the six kinds of call with each other.
- Each fault in each kind of call, alone and with a second. The right error and index came back, and
  the scores were left alone. README.md's examples print what they say.
- Slices of structs, globals and mapped memory, codes that share the populations' slice, and a million
  calls from 16 goroutines, also under the race detector. Nothing panicked or leaked.
- A million tied clinics, a million tied sites, heavily overlapping sites, and a million codes in
  seven patterns. Each call took under two seconds.

### For the owner to decide
README.md or NOTES.md already names each of these gaps, but each could hurt a planner. The time limit is
60 minutes and the target is 400, unless they're given. A clinic is (staff, room), a trip is
(settlement, clinic, minutes), and a site is (clinic, team, room, cost).

1. **The worst-served district can look the best.** People 1,000, 99,000 and 100,000, in districts 1, 1
   and 2. Clinics (5, 0) and (300, 0). Trips (0, 0, 10) and (2, 1, 10). District 1 is listed with
   100,000 people and a mean of 500, against district 2's 300, though 99% of it has no clinic. Nothing in
   its row says so, and opening a clinic of 50 for those people takes its mean *down* to 55. This is
   NOTES.md's open question. Should a district also give its people out of reach?
2. **A plan for a dense city takes minutes.** 10,000 settlements of about 1,000 people, and 400 clinics
   with up to 99 staff and room for 200, scattered over a square that's 90 minutes wide. At a limit of 90
   minutes and a target of 445, that's 3.9 million trips. Assessing took 0.4 s, 1,000 posts took 7 s, and
   10,000 took 176 s, with no way to cancel the call. README.md's two cases of "5 to 10 ms" a post took
   14 and 25 ms here, though its large country took the 8 s that it says. Is that still fast enough?
3. **A clinic with room and no staff keeps a site from opening.** 50,000 people. Clinics (0, 1) and
   (0, 0). Trips (0, 0, 60) and (0, 1, 0). The site is (1, 10, 200, 1), the budget is 100, and 200 posts
   are offered. The town counts as within reach, so nothing opens. It ends with a score of 2, while 199
   posts and the whole budget are left. Should a plan be able to open a site for such a town?
4. **Rounding alone can list a settlement as worse off.** People 2,000, 1,000 and 2,000. Clinics (3, 0)
   and (0, 0). Trips (0, 0, 10), (1, 0, 30), (1, 1, 30) and (2, 1, 10). The site is (1, 2, 0, 1), the
   budget is 1, and 2 posts are offered. Settlement 1 scores 100 on paper both before and after, but its
   1,000 people are listed, since it goes from 100.000000002 to 100.
5. **An opening can do far more harm than good.** People 1,000, 20,000 and 50. Clinics (84, 0) and
   (0, 0). Trips (0, 0, 10), (1, 0, 55), (1, 1, 5) and (2, 1, 10). The site is (1, 1, 0, 1), the budget is
   1, and 1 post is offered. It opens to bring 50 people, and takes 20,000 from a score of 400 to 282.
   They're listed as worse off, as the ticket asked.
6. **A cheap site can crowd out a far better one.** As README.md warns, a budget of 100 brought 200
   people and left 99 unspent, where it could have brought 10,000.
7. **An unlimited offer and room can place millions of posts.** Limit 480. People 1,000 and 10,000,000.
   Clinics (0, 1) and (50,000, 4,294,967,295). Trips (0, 0, 0), (0, 1, 480) and (1, 1, 0). Of
   4,294,967,295 posts offered with no least gain, 14 million went to the city for the village's sake,
   and took 230 MB.

Rounding also hid a shortage of a whole worker, but only where over 150 million people shared a clinic.

## 2027-01-09, at 0032e47
**No bug found.** This review looked where the one above didn't, again from Go against a release build:

- **One call after another,** on 2,000 provinces of 1,000 settlements. Hiring a plan and assessing gave
  the plan's own scores, report and districts. Planning again with what was left did nothing, and placing
  posts in two rounds matched one. Splitting every settlement in two, or listing a second province with
  no room beside the first, changed no score or post.
- **The big-integer arithmetic,** on 3,000 regions of up to 800 settlements that were built to need it,
  with limits up to 65,535 minutes and up to four billion staff. Every score matched exact fractions.
- **Running out of memory,** by failing each of the library's allocations in turn in three plans, and by
  capping the process. Each gave `ErrStopped`, and the next call was right. The three plans leaked nothing.
- **Other hosts:** static, position-independent, stripped, unoptimized and address-sanitized builds, Go's
  strict pointer checks, and 3,000 goroutines under the profiler while the collector ran.
- **Large inputs:** three million trips to one clinic in five orders and with masses of repeats, uniform
  grids, a hospital that a whole country reaches, and a country where every clinic is a site. README.md's
  country gives the same answers as before districts were added, at the same speed within noise.

### For the owner to decide
These follow the rules as they're written, and add to the seven above, with the same notation.

8. **A plan can pay for a clinic that a later opening makes needless.** People 1,000 and 4,000. Two
   closed clinics. Trips (0, 0, 10), (0, 1, 10) and (1, 1, 10). Sites (0, 5, 0, 10) and (1, 20, 0, 60),
   a budget of 70, and 25 posts. Both open, and clinic 0 is said to bring 1,000 people. But clinic 1 alone
   reaches everyone and meets the target, which would save 10 of the budget and 5 posts. In the generated
   provinces, 462 of 2,000 plans had an opening that could be dropped with nobody put out of reach.
   Should a plan point those out?
9. **A hamlet's team can take every post from a town that has nobody.** People 5 and 50,000. Clinics
   (0, 0) and (0, 100). Trips (0, 0, 10) and (1, 1, 10). The site is (0, 10, 0, 1), the budget is 1, and
   10 posts are offered with a least gain of 1,000. All ten go to the 5 people, who score 200,000. The
   town stays at 0, and isn't listed as worse off, since it started there. Only a least reach stops this.
   Should README.md advise setting one?
10. **A clinic whose trips were left out vanishes without a word.** 10,000 people. Clinics (4, 50) and
    (500, 0), and only the trip (0, 0, 10). The town scores 40 and draws 36 of 50 posts, and nothing in
    the answer says that 500 of the 504 staff counted for nobody. NOTES.md gives the rule, but a gap in
    the routing would look just like a shortage. Should a report list the clinics that nobody reaches?

Three smaller things:
- Few trips can be slow too. A city listed as one settlement of 20 million, with 3,000 clinics of
  (10, 100), took 7 s for 50,000 posts, which is as long as README.md's whole country takes for 500,000.
- The Go package doesn't build in a folder such as `reach (1)`, where Go says "malformed #cgo argument".
  Spaces and accents are fine.
- Placing posts one at a time lost little. In 20,000 regions of three clinics, a plan always gained over
  95% of what the best set would.

## What the owner decided
- **Gaps 1, 8 and 10 are closed.** A district gives its people out of reach, an opening gives the people
  who depend on it, and a report lists the open clinics that nobody can reach.
- **Gap 3's rule stays.** README.md gives the limit, and shows how to try such a site.
- **The Go package builds in `reach (1)`.** Vendoring from a path with a space takes a link, as README.md shows.
- **The other gaps are accepted limits,** and change no rule.

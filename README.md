# Nurses Within Reach
This library is for programmers who build a health ministry's planning tools in Go. It shows which
settlements are short of health workers, and where new posts would help most. Staff counts by district
can't show that, because people cross borders to reach a clinic.

You give it each settlement's population, each clinic's staff and room for more, and the travel times
between them. It gives each settlement a **score**, which is the workers that it gets for each 100,000
people, and places new posts where scores are furthest below your target. It can also choose clinics to
open, and report by district. Road routing and hiring stay with your tool.

## Score a region and place posts
The library is written in Stet, so you need Stet, Go 1.22 or later, and a C compiler for cgo. Build it
in this project's folder, and try the demo, which places 8 posts in a made-up valley:

    stet release reach.stet --lib c -o hosts/go/lib
    cd hosts/go
    go run ./demo 8

To call it yourself, make a folder beside this project's. If the project is in `../reach`, run this there:

    go mod init planner
    go mod edit -require reach@v0.0.0 -replace "reach=../reach/hosts/go"

Save this program as main.go, and run it with `go run .`. The comments on the lines that print show
what they print.

```go
package main

import (
	"fmt"
	"log"

	"reach"
)

func main() {
	region := reach.Region{
		Populations: []uint32{1000, 3000, 70},
		Clinics:     []reach.Clinic{{Staff: 4, Room: 5}}, // Room is for posts on top of Staff.
		Trips: []reach.Trip{
			{Settlement: 0, Clinic: 0, Minutes: 10},
			{Settlement: 1, Clinic: 0, Minutes: 45},
		},
		MaxMinutes: 60,  // A longer trip is out of reach.
		Target:     445, // This is in workers for each 100,000 people.
	}
	scores := make([]float64, len(region.Populations))

	report, err := reach.Assess(region, scores)
	if err != nil {
		log.Fatal(err)
	}
	fmt.Println(scores, report.Unreached) // [100 100 0] [2]

	plan, err := reach.PlacePosts(region, 8, scores)
	if err != nil {
		log.Fatal(err)
	}
	fmt.Println(scores, plan.Added, plan.Unplaced) // [225 225 0] [5] 3
}
```

The first two settlements share 4 workers among 4,000 people, so both score 100. Settlement 2 has no trip
to a clinic, so it's listed as out of reach. The clinic has room for 5 of the 8 posts, which raise both
scores to 225, and the other 3 are left unplaced. hosts/go/reach.go describes every call and field.

## What's proved
Stet's compiler proves these rules for every input to the six exported functions in reach.stet. It judges
their answers by exact definitions in sharing.stet, greedy.stet and siting.stet, which call none of the
code that they judge. The later sections explain the terms, and the last says where the proofs stop.

- **Scores follow the method.** Each is what steps 1 and 2 of "How it works" give, with what one worker
  adds rounded up to a billionth. A plan's scores are those that filling its posts would give.
- **No post is lost, and no clinic is overfilled.** Placed and unplaced posts add up exactly to the number
  offered, and no clinic gets more than it has room for.
- **Each post goes where it helps most.** That's the clinic with room where it most reduces the shortfall
  that the earlier posts left, and a tie goes to the earlier clinic. A post is placed only if it reduces
  the shortfall, and by at least the least gain. It's left unplaced only if no clinic with room could do
  so. A least gain only cuts a plan short, just before its first post that gains less.
- **No post lowers anyone's score.** Opening a clinic can lower one.
- **Nobody is hidden in an average.** A settlement is listed exactly when it has no trip to an open clinic
  within the time limit. Its people are counted apart, and left out of the mean, the missing workers and
  the shortfall. The region has a mean unless nobody can reach a clinic.
- **Every worker is accounted for, once.** Everyone who can reach an open clinic has a share of its
  workers, and nobody else has. A clinic is listed, in order, exactly when it's open and no settlement
  with people can reach it, and `UnreachedStaff` is those clinics' staff. Apart from rounding, that and
  all the shares add up to the region's staff, with any new posts.
- **A closed clinic counts for nothing.** Deleting its trips from a valid region changes no score, report,
  plan or district's figures, unless the plan opens it.
- **A call is refused just when it has a fault.** The error names a fault that's really there, and
  `scores` is left alone. Every call ends, and none overflows, indexes out of range or divides by zero.

If a plan opens clinics, the rules on scores, posts and the report hold with those clinics open, and for
the posts that their teams leave. These are proved of openings and districts:

- **Openings stay within the offer.** Their costs and the budget that's left add up exactly to the budget.
  Teams, placed posts and unplaced posts add up exactly to the number offered.
- **Each opening is the best that could be made then,** by steps 1 to 3 of "Open clinics". When the
  openings end, no other site can open, and the rest of the plan is just what placing posts would give.
- **Each opening's people are counted rightly.** Those that the openings bring add up exactly to the fall
  in the people out of reach, and no settlement that was within reach ends out of it. Closing any one
  opening again would put just its dependents out of reach.
- **Everyone who ends worse off is listed.** A settlement is listed, in order, exactly when its score ends
  lower than in the region as given, and the count of their people is right.
- **The districts add up to the region.** Just those with a settlement are listed, once each and lowest
  code first. A district's mean counts only its people who can reach an open clinic, and is missing only
  if none can. The others are its people out of reach. Those add up exactly to the region's, and so do
  the populations. The rest of the answer is just that of the same call without districts.

## What's only tested
- The Go package, which passes your tables to the library and copies its answers back, is only tested.
  That includes calls from several goroutines, a vendored copy, folders with odd names, and countries of
  a million settlements.
- Tests show that the definitions are the method that's described here. They compare answers with examples
  that were worked by hand, with a slow model in floats, and with exact fractions to the last billionth,
  on generated regions with time limits from 0 to 65,535 minutes.
- Tests show that the order of the trips or the sites makes no difference, and that a smaller offer gets
  the first posts of a larger one, where no clinic opens. They also check which fault is named when a call
  has several.
- Tests run this page's Go examples as they're written, and check its figures for a least gain, for
  openings and for districts. The times were measured by hand.

`stet prove --thorough` checks the proofs, and `stet test --thorough --scripts` runs all the tests.

## How it works
1. Each settlement's people are divided among the clinics within reach, with more going to nearer ones.
2. Each clinic's staff are shared back in proportion to that demand, which gives the scores.
3. The **shortfall** is the workers that settlements lack against the target, each counted by the
   fraction of their settlement's need that's unmet. New posts go one at a time to the clinic with
   room where they reduce it most. That's the best next post each time, and not always the best set.

A clinic with no staff and no room is **closed**. It takes no demand, and puts nobody within reach.
Settlements that can't reach an open clinic score 0, and are in neither the mean nor the shortfall.
NOTES.md has the finer rules.

**Check `UnreachedClinics` before you trust a shortage.** Every report lists there each open clinic that
no settlement with people has a trip to within the time limit, even if it has only room. `UnreachedStaff`
is their total staff. They count for nobody and get no posts, so a gap in the routing looks just like a
shortage: a town of 10,000 with a clinic of 4 scores 40 if the trip to its hospital of 500 was left out.
The call isn't refused. A clinic that has lost only some of its trips isn't listed.

The Go examples below aren't whole programs. To run one, paste it at the end of the first program's `main`.
None of them needs another.

## Set a least gain
Once the clinics in need are full, `PlacePosts` sends the remaining posts wherever they help at all,
even to a well-staffed town for the sake of a sliver. To have those back, give a **least gain**, in
thousandths of a worker, from 0 to 4,294,967,295. A post is then placed only if it reduces the shortfall
by that much or more. With 0, any help is enough. This asks for 1.2 workers:

```go
plan, err = reach.PlacePostsWithLeastGain(region, 8, 1200, scores)
fmt.Println(scores, plan.Added, plan.Unplaced, err) // [175 175 0] [3] 5 <nil>
```

A post gains about twice the unmet fraction of the need of those it serves: nearly 2,000 in a town with
nobody, 1,000 in one at half its target, and 100 at 95%. Any part of it that serves people who are over
their target gains nothing. Start with 10, and compare `plan.Unplaced` and `plan.After.MissingWorkers`
with those of a plan that has none.

| Least gain | A large place stops getting posts at | So at a target of 445, a city of a million still lacks |
|-:|-:|-:|
| 10 | 99.5% of its target | 22 workers |
| 100 | 95% | 222 |
| 500 | 75% | 1,112 |

- **The last posts of a large city gain little too.** A least gain can't tell them from slivers, so it
  leaves the city short, as the table shows.
- **So does a post for a tiny village,** which can't gain more than the village needs. At a target of
  445, a clinic that serves only 60 people gets no post if the least gain is over 267, even if it has
  no staff.

## Open clinics
No post helps those who can't reach a clinic. `OpenClinics` first opens **sites** for them, and then
places the remaining posts. A site names a closed clinic, so list an unbuilt one in the region as
closed, with its trips. It has a **team** that it opens with, room for posts on top of that, and a cost.

1. A site **brings** the people who can reach it within the time limit, and can't yet reach an open
   clinic, counting those that the plan has opened.
2. It can open if it brings somebody, and at least the offer's **least reach**, and if the remaining
   budget covers its cost and the remaining posts cover its team. The least gain doesn't apply to teams.
3. Of the sites that can open, the next is the one that brings the most people for each unit of cost.
   The comparison is exact, and a tie goes to the earlier clinic. They open until none can.
4. `Rest` and the scores are what `PlacePostsWithLeastGain` gives for the remaining posts, in the region
   where each opened clinic has its team and room. So teams aren't in `Rest.Posts` or `Rest.Added`.

```go
region = reach.Region{
	Populations: []uint32{1000, 1000, 2000},
	Clinics:     []reach.Clinic{{Staff: 6}, {}}, // The second isn't built yet.
	Trips: []reach.Trip{
		{Settlement: 0, Clinic: 0, Minutes: 10},
		{Settlement: 1, Clinic: 0, Minutes: 30},
		{Settlement: 1, Clinic: 1, Minutes: 30},
		{Settlement: 2, Clinic: 1, Minutes: 10},
	},
	MaxMinutes: 60,
	Target:     400,
}
offer := reach.Offer{
	Sites:  []reach.Site{{Clinic: 1, Team: 2, Room: 5, Cost: 70}},
	Budget: 100,
	Posts:  4, // LeastReach and LeastGain are 0 unless they're set.
}
scores = make([]float64, len(region.Populations))

opened, err := reach.OpenClinics(region, offer, scores)
if err != nil {
	log.Fatal(err)
}
fmt.Println(opened.Openings, opened.BudgetLeft)                        // [{1 2000 2000}] 30
fmt.Println(opened.TeamPosts, opened.Rest.Added, opened.Rest.Unplaced) // 2 [0 2] 0
fmt.Println(opened.WorseOff, opened.WorseOffPopulation)                // [1] 1000
```

- **Set a least reach, or a hamlet's team can take every post from a town that has nobody.** Say that 10
  posts are offered, and a site with a team of 10 would bring 5 people. It opens, whatever the least gain,
  and they score 200,000. A town of 50,000 whose clinic has room but no staff stays at 0, and isn't listed
  as worse off, since it started there. With a least reach of 6, the town gets all 10 posts.
- **The best next opening isn't always part of the best set.** With a budget of 100, a site that costs 1
  and brings 200 people opens first, and leaves too little for one that costs 100 and brings 10,000. A
  least reach of 201 would pass over it.
- **An opening can leave a settlement worse off.** A new clinic draws demand, so in the example,
  settlement 1 trades some of a good clinic for a thin one. That doesn't stop the opening, however many
  people it harms, but `WorseOff` lists each settlement whose score ends lower than in the region as given.
- **The mean can fall and the shortfall rise as people come within reach.** Those who were out of reach
  were in neither figure, and now their need is counted. So read both beside the people out of reach:

| The example | Scores | People out of reach | Mean | Shortfall |
|-|-|-:|-:|-:|
| As given | 300, 300, 0 | 2,000 | 300 | 0.5 |
| With the plan | 400, 280, 160 | 0 | 250 | 3.24 |

### Who depends on an opening
A later opening can reach the people that an earlier one brought, and the plan still pays for both. So
each opening gives its `Clinic`, the people that it `Brought` when it opened, and its **`Dependents`**:
the people who can reach it, and no other open clinic, once all of the plan's openings are made. With 0,
it alone could be dropped with nobody put out of reach.

Say that a cheap site brings a village of 1,000. A dearer one then brings a town of 4,000, and the
village can reach that too. The first has 0 dependents, and the second has 4,000.

- **Dropping two such openings may put people out of reach.** Those who can reach just those two depend
  on neither. So take one site out of the offer at a time, and plan again. Other sites may then open, so
  compare the people out of reach too.
- **Dropping one may lower scores.** Its team and room go with it, and its demand moves to other clinics.
  With teams of 5 and 20 and no room, the village falls from 722 to 400, and the town from 444 to 400.

### Sites never open to add room
**A site opens only for people who are out of reach.** Anyone who can reach an open clinic is within
reach, even if it's at the edge of the time limit, has no staff and has room for only one. So a town can
be left with almost nobody, while the whole budget and most of the posts are unspent.

The sign is unplaced posts beside low scores. To try such a site, list it as open with its team and room,
take the team out of the posts, and compare the two plans:

```go
region = reach.Region{
	Populations: []uint32{50_000},
	Clinics:     []reach.Clinic{{Room: 1}, {}}, // The second is the town's own site.
	Trips: []reach.Trip{
		{Settlement: 0, Clinic: 0, Minutes: 60},
		{Settlement: 0, Clinic: 1, Minutes: 0},
	},
	MaxMinutes: 60,
	Target:     400,
}
site := reach.Site{Clinic: 1, Team: 10, Room: 200, Cost: 1}
ample := reach.Offer{Sites: []reach.Site{site}, Budget: 100, Posts: 200}
scores = make([]float64, len(region.Populations))

stuck, err := reach.OpenClinics(region, ample, scores)
fmt.Println(stuck.Openings, stuck.BudgetLeft, stuck.Rest.Unplaced, scores, err) // [] 100 199 [2] <nil>

region.Clinics[site.Clinic] = reach.Clinic{Staff: site.Team, Room: site.Room}
plan, err = reach.PlacePosts(region, ample.Posts-site.Team, scores)
fmt.Println(plan.Added, plan.Unplaced, scores, err) // [1 189] 0 [400] <nil>
```

If other sites may open too, call `OpenClinics` again instead. Take this site out of the offer, since an
open one is refused, and take its cost off the budget and its team off the posts.

## Report by district
Give each settlement's **district**, as the ministry's own code from 0 to 4,294,967,295. The answer then
also lists each district, with its population, its people out of reach and its mean score, which counts
each settlement by its people. Codes may have gaps, and a district's settlements needn't be together.
With nil or an empty list, no district is listed.

```go
region = reach.Region{
	Populations: []uint32{1000, 3000, 3000, 500, 70}, // The last two have no trips.
	Clinics:     []reach.Clinic{{Staff: 8}, {Staff: 3, Room: 6}},
	Trips: []reach.Trip{
		{Settlement: 0, Clinic: 0, Minutes: 10},
		{Settlement: 1, Clinic: 0, Minutes: 45},
		{Settlement: 2, Clinic: 1, Minutes: 20},
	},
	MaxMinutes: 60,
	Target:     400,
}
codes := []uint32{12, 7, 12, 7, 9}
scores = make([]float64, len(region.Populations))

report, districts, err := reach.AssessByDistrict(region, codes, scores)
if err != nil {
	log.Fatal(err)
}
fmt.Printf("%.0f %v\n", scores, report.Unreached) // [200 200 100 0 0] [3 4]
for _, district := range districts {
	fmt.Printf("%d: %d people, %d out of reach, mean %.0f\n",
		district.Code, district.Population, district.UnreachedPopulation, district.MeanScore)
}
// 7: 3500 people, 500 out of reach, mean 200
// 9: 70 people, 70 out of reach, mean NaN
// 12: 4000 people, 0 out of reach, mean 125

plan, districts, err = reach.PlacePostsByDistrict(region, codes, 10, 0, scores) // The 0 is the least gain.
fmt.Printf("%v %.0f\n", plan.Added, districts[2].MeanScore)                     // [0 6] 275
```

`OpenClinicsByDistrict(region, codes, offer, scores)` does the same for `OpenClinics`. A plan's districts
are as they would be with its clinics open and its posts filled. People still cross borders to reach a
clinic, so a clinic has no district.

**Always read a district's mean beside its `UnreachedPopulation`.** People out of reach are in its
population, and not in its mean, so district 7's mean of 200 says nothing of its 500 who have no clinic.
The worst-served district can have the best mean, and opening a clinic there can lower it. A district
where nobody can reach a clinic, or with no people, has no mean, which is NaN in Go.

## Errors
A call is refused for these faults, and hosts/go/errors.go has the error for each:

- `scores` doesn't have one item for each settlement, or the codes don't and aren't empty.
- The target is 0, or there are over 30 billion people.
- A trip is repeated or names an unknown place. A `TripError` says which trip, and why.
- A site names an unknown clinic, an open one or the same one as another site, or its team or cost is 0.
  A `SiteError` says which site, and why.

Two things are checked at run time, and give `ErrStopped`. One is that `scores` doesn't overlap the region,
the sites or the codes. The other is that the library gets the memory that it asks for, and if it doesn't,
`scores` might have changed. Running out can also end the whole program, if it happens while Go copies
the answer, or if the system kills it.

## Speed and memory
A country of a million settlements, 40,000 clinics and nine million trips is assessed in about a second,
and 500,000 posts are placed in about eight. Opening 2,000 of 10,000 sites adds about two seconds, and
districts add under half a second, even if each settlement has its own. With the Go caller's own tables,
that peaks at 450 to 650 MB. Some regions take far longer, and a call can't be canceled.

- **Posts are slow where many trips meet.** A dense city of 10,000 settlements, 400 clinics and 3.9 million
  trips takes about three minutes for 10,000 posts. A post takes 11 to 25 ms if 2,000 settlements all
  reach 1,000 clinics, or if a million reach one. Adding a capital where 2,000 settlements all reach 500
  clinics takes the country's plan to half a minute.
- **One settlement with thousands of clinics is slow too.** A city that's listed as one settlement, with
  3,000 clinics, takes 7 seconds for 50,000 posts.
- **Round numbers can slow scoring.** If a share is a whole number of billionths, its clinic is worked
  out in big integers. If every clinic is, two million trips take about a second. A table that was built
  to be slow, with a time limit of 65,535 minutes, took 100 seconds.
- **A plan takes 16 to 24 bytes for each post that it places,** so don't leave both the offer and a
  clinic's room unlimited.

## Folder names and vendoring
The project's folder may have another name, such as `reach (1)`, so long as its path has no `"` or `\`,
which Go can't handle. Go also can't use a vendored copy if the path after `reach=` has a space, and says
"inconsistent vendoring". Then give it a link that has none:

    ln -s "../reach (1)/hosts/go" reach
    go mod edit -require reach@v0.0.0 -replace reach=./reach
    go mod vendor

## Rounding, and where the proofs stop
What one worker adds to a score is the exact fraction, rounded up to a billionth. So a score is never too
low, and is too high by less than a billionth for each worker within reach.

- Posts, sums, the report, districts' means and who is worse off are judged exactly, on those rounded
  scores. So rounding can settle a tie or a near one, or list a settlement as worse off by a hair. A gain
  that's just the least gain on paper may fall a hair short.
- Rounding can also hide a small shortage, which then draws no post. At a target of 445, that's under a
  twentieth of a worker where 30 million people share their clinics, but can be a whole one from about
  150 million.
- The library counts in whole numbers, and turns them into float64s, which keep about 16 digits, only for
  the answer. It's proved that each float comes from the right whole number, but not how little that last
  step rounds it. So sums of the floats may be a hair out.
- That last step is proved not to make a score seem to fall, for scores below 9 billion, which is 90,000
  workers for each person.
- The proofs assume that memory doesn't run out, and that Stet's `std` and `big` keep their own claims.
  They say nothing about speed.

# Nurses Within Reach
A library for Go, written in Stet, that scores each settlement's access to health workers, opens
clinics for those who are out of reach, and places new posts where shortages are deepest. Road routing
and hiring stay with the caller.

1. Each settlement's people are divided among the clinics within reach, with more going to nearer ones.
2. Each clinic's staff are shared back in proportion to that demand. A settlement's **score** is what
   it gets, in workers per 100,000 people.
3. The **shortfall** is the workers that settlements lack against a target, each counted by the
   fraction of their settlement's need that's unmet. New posts go one at a time to the clinic with
   room where they reduce it most. That's the best next post each time, and not always the best set.

A clinic with no staff and no room is **closed**. It takes no demand, and puts nobody within reach.
Settlements that can't reach an open clinic are listed apart, with their population. They score 0, and
are in neither the mean nor the shortfall. Open clinics that nobody can reach are listed too, with their
total staff. NOTES.md has the finer rules.

## Try it
You need Stet, Go 1.22 or later, and a C compiler for cgo.

    stet release reach.stet --lib c -o hosts/go/lib
    cd hosts/go
    go run ./demo 8     # places 8 posts in a made-up valley
    go test ./...

## Call it
In your own module, with this project in ../reach, run
`go mod edit -require reach@v0.0.0 -replace "reach=../reach/hosts/go"`.

The folder may have another name, such as `reach (1)`, so long as its path has no `"` or `\`, which Go
can't handle. Go also can't use a vendored copy if the path after `reach=` has a space, and says
"inconsistent vendoring". Then give it a link that has none:

    ln -s "../reach (1)/hosts/go" reach
    go mod edit -require reach@v0.0.0 -replace reach=./reach
    go mod vendor

Here's a first program:

```go
package main

import (
	"fmt"
	"log"

	"reach"
)

func main() {
	region := reach.Region{
		Populations: []uint32{1000, 3000, 70},
		Clinics:     []reach.Clinic{{Staff: 4, Room: 5}}, // Room is for posts on top of Staff.
		Trips: []reach.Trip{
			{Settlement: 0, Clinic: 0, Minutes: 10},
			{Settlement: 1, Clinic: 0, Minutes: 45},
		},
		MaxMinutes: 60,
		Target:     445, // Workers per 100,000 people.
	}
	scores := make([]float64, len(region.Populations))

	report, err := reach.Assess(region, scores)
	if err != nil {
		log.Fatal(err)
	}
	fmt.Println(scores, report.Unreached) // [100 100 0] [2]

	plan, err := reach.PlacePosts(region, 8, scores)
	if err != nil {
		log.Fatal(err)
	}
	fmt.Println(scores, plan.Added, plan.Unplaced) // [225 225 0] [5] 3
}
```

hosts/go/reach.go describes each field. A call is refused if the target is 0, a trip is repeated or
names an unknown place, `scores` has the wrong length, or there are over 30 billion people.

**Check `UnreachedClinics` before you trust a shortage.** Every report lists there, in order, each open
clinic that no settlement with people has a trip to within the time limit, even if it has only room.
`UnreachedStaff` is their total staff. They count for nobody and get no posts, so a gap in the routing
looks just like a shortage: a town of 10,000 with a clinic of 4 scores 40 if the trip to its hospital of
500 was left out. The call isn't refused. A clinic that has lost only some of its trips isn't listed.

What one worker adds to a score is the exact fraction, rounded up to a billionth. So a score is never
too low, and is too high by less than a billionth for each worker within reach. It's then converted to
a float64, which keeps about 16 digits.

A country of a million settlements, 40,000 clinics and nine million trips is assessed in about a
second, and 500,000 posts are placed in about eight. With the Go caller's own tables, that peaks at
450 to 650 MB. Two things are slower:

- **A post where many trips meet.** It takes 5 to 10 ms if 2,000 settlements all reach 1,000 clinics,
  or if a million reach one. Adding a capital where 2,000 settlements all reach 500 clinics takes
  that country's plan to half a minute.
- **A share that's a whole number of billionths,** as round numbers can make it. Its clinic is worked
  out in big integers. If every clinic is, two million trips take about a second. A table that was
  built to be slow, with a time limit of 65,535 minutes, took 100 seconds.

## Set a least gain
Once the clinics in need are full, `PlacePosts` sends the remaining posts wherever they help at all,
even to a well-staffed town for the sake of a sliver. To have those back, give a **least gain**, in
thousandths of a worker. A post is then placed only if it reduces the shortfall by that much or more.
In the program above:

```go
plan, err = reach.PlacePostsWithLeastGain(region, 8, 1200, scores) // 1.2 workers
fmt.Println(scores, plan.Added, plan.Unplaced)                     // [175 175 0] [3] 5
```

That's the same plan, cut just before its first post that gains less. With 0, any help is enough.

A post gains about twice the unmet fraction of the need of those it serves: nearly 2,000 in a town with
nobody, 1,000 in one at half its target, and 100 at 95%. Any part of it that serves people who are over
their target gains nothing. Start with 10, and compare `plan.Unplaced` and `plan.After.MissingWorkers`
with those of a plan that has none.

| Least gain | A large place stops getting posts at | So at a target of 445, a city of a million still lacks |
|-:|-:|-:|
| 10 | 99.5% of its target | 22 workers |
| 100 | 95% | 222 |
| 500 | 75% | 1,112 |

- **The last posts of a large city gain little too.** A least gain can't tell them from slivers, so it
  leaves the city short, as the table shows.
- **So does a post for a tiny village,** which can't gain more than the village needs. At a target of
  445, a clinic that serves only 60 people gets no post if the least gain is over 267, even if it has
  no staff.
- The comparison is exact, on the rounded scores. So a gain that's just the least on paper may fall a
  hair short.

## Open clinics
No post helps those who can't reach a clinic. `OpenClinics` first opens **sites** for them, and then
places the remaining posts. A site names a closed clinic, so list an unbuilt one in the region as
closed, with its trips. It has a **team** that it opens with, room for posts on top of that, and a cost.

```go
region = reach.Region{
	Populations: []uint32{1000, 1000, 2000},
	Clinics:     []reach.Clinic{{Staff: 6}, {}}, // The second isn't built yet.
	Trips: []reach.Trip{
		{Settlement: 0, Clinic: 0, Minutes: 10},
		{Settlement: 1, Clinic: 0, Minutes: 30},
		{Settlement: 1, Clinic: 1, Minutes: 30},
		{Settlement: 2, Clinic: 1, Minutes: 10},
	},
	MaxMinutes: 60,
	Target:     400,
}
offer := reach.Offer{
	Sites:  []reach.Site{{Clinic: 1, Team: 2, Room: 5, Cost: 70}},
	Budget: 100,
	Posts:  4, // LeastReach and LeastGain are 0 unless they're set.
}

opened, err := reach.OpenClinics(region, offer, scores)
if err != nil {
	log.Fatal(err)
}
fmt.Println(opened.Openings, opened.BudgetLeft)                        // [{1 2000 2000}] 30
fmt.Println(opened.TeamPosts, opened.Rest.Added, opened.Rest.Unplaced) // 2 [0 2] 0
fmt.Println(opened.WorseOff, opened.WorseOffPopulation)                // [1] 1000
```

1. A site **brings** the people who can reach it within the time limit, and can't yet reach an open
   clinic, counting those that the plan has opened.
2. It can open if it brings somebody, and at least the offer's **least reach**, and if the remaining
   budget covers its cost and the remaining posts cover its team. The least gain doesn't apply to teams.
3. Of the sites that can open, the next is the one that brings the most people for each unit of cost.
   The comparison is exact, and a tie goes to the earlier clinic. They open until none can.
4. `Rest` and the scores are what `PlacePostsWithLeastGain` gives for the remaining posts, in the region
   where each opened clinic has its team and room. So teams aren't in `Rest.Posts` or `Rest.Added`.

Besides the faults above, a call is refused if a site names an unknown clinic, an open one or the same
one as another site, or if its team or cost is 0. A `SiteError` says which site, and why.

**The mean can fall and the shortfall rise as people come within reach.** Those who were out of reach
were in neither figure, and now their need is counted. So read both beside the people out of reach. In
the example:

| | Scores | People out of reach | Mean | Shortfall |
|-|-|-:|-:|-:|
| As given | 300, 300, 0 | 2,000 | 300 | 0.5 |
| With the plan | 400, 280, 160 | 0 | 250 | 3.24 |

- **An opening can leave a settlement worse off.** A new clinic draws demand, so settlement 1 trades
  some of a good clinic for a thin one. That doesn't stop the opening, but `WorseOff` lists each
  settlement whose score ends lower than in the region as given. The comparison is exact, on the rounded
  scores, so one whose score is unchanged on paper may be listed for a hair.
- **That's the best next opening each time, and not always the best set.** With a budget of 100, a site
  that costs 1 and brings 200 people opens first, and leaves too little for one that costs 100 and
  brings 10,000. A least reach of 201 would pass over it.

In the country of nine million trips, opening 2,000 of 10,000 sites adds about two seconds to a plan.

### Who depends on an opening
A later opening can reach the people that an earlier one brought, and the plan still pays for both. So
each opening gives its `Clinic`, the people that it `Brought` when it opened, and its **`Dependents`**:
the people who can reach it, and no other open clinic, once all of the plan's openings are made. With 0,
it alone could be dropped with nobody put out of reach.

Say that a cheap site brings a village of 1,000. A dearer one then brings a town of 4,000, and the
village can reach that too. The first has 0 dependents, and the second has 4,000.

- **Dropping two such openings may put people out of reach.** Those who can reach just those two depend
  on neither. So take one site out of the offer at a time, and plan again. Other sites may then open, so
  compare the people out of reach too.
- **Dropping one may lower scores.** Its team and room go with it, and its demand moves to other clinics.
  With teams of 5 and 20 and no room, the village falls from 722 to 400, and the town from 444 to 400.

### Sites never open to add room
**A site opens only for people who are out of reach.** Anyone who can reach an open clinic is within
reach, even if it's at the edge of the time limit, has no staff and has room for only one. So a town can
be left with almost nobody, while the whole budget and most of the posts are unspent:

```go
region = reach.Region{
	Populations: []uint32{50_000},
	Clinics:     []reach.Clinic{{Room: 1}, {}}, // The second is the town's own site.
	Trips: []reach.Trip{
		{Settlement: 0, Clinic: 0, Minutes: 60},
		{Settlement: 0, Clinic: 1, Minutes: 0},
	},
	MaxMinutes: 60,
	Target:     400,
}
site := reach.Site{Clinic: 1, Team: 10, Room: 200, Cost: 1}
offer = reach.Offer{Sites: []reach.Site{site}, Budget: 100, Posts: 200}
scores = make([]float64, len(region.Populations))

opened, err = reach.OpenClinics(region, offer, scores)
fmt.Println(opened.Openings, opened.BudgetLeft, opened.Rest.Unplaced, scores) // [] 100 199 [2]
```

The sign is unplaced posts beside low scores. To try such a site, list it as open with its team and room,
take the team out of the posts, and compare the two plans:

```go
region.Clinics[site.Clinic] = reach.Clinic{Staff: site.Team, Room: site.Room}
plan, err = reach.PlacePosts(region, offer.Posts-site.Team, scores)
fmt.Println(plan.Added, plan.Unplaced, scores) // [1 189] 0 [400]
```

If other sites may open too, call `OpenClinics` again instead. Take this site out of the offer, since an
open one is refused, and take its cost off the budget and its team off the posts.

## Report by district
Give each settlement's **district**, as the ministry's own code from 0 to 4,294,967,295. The answer then
also lists each district that has a settlement, once, lowest code first, with its population, its people
out of reach and its mean score. Codes may have gaps, and a district's settlements needn't be together.

```go
region = reach.Region{
	Populations: []uint32{1000, 3000, 3000, 500, 70}, // The last two have no trips.
	Clinics:     []reach.Clinic{{Staff: 8}, {Staff: 3, Room: 6}},
	Trips: []reach.Trip{
		{Settlement: 0, Clinic: 0, Minutes: 10},
		{Settlement: 1, Clinic: 0, Minutes: 45},
		{Settlement: 2, Clinic: 1, Minutes: 20},
	},
	MaxMinutes: 60,
	Target:     400,
}
codes := []uint32{12, 7, 12, 7, 9}
scores = make([]float64, len(region.Populations))

report, districts, err := reach.AssessByDistrict(region, codes, scores)
if err != nil {
	log.Fatal(err)
}
fmt.Printf("%.0f %v\n", scores, report.Unreached) // [200 200 100 0 0] [3 4]
for _, district := range districts {
	fmt.Printf("%d: %d people, %d out of reach, mean %.0f\n",
		district.Code, district.Population, district.UnreachedPopulation, district.MeanScore)
}
// 7: 3500 people, 500 out of reach, mean 200
// 9: 70 people, 70 out of reach, mean NaN
// 12: 4000 people, 0 out of reach, mean 125

plan, districts, err = reach.PlacePostsByDistrict(region, codes, 10, 0, scores) // No least gain.
fmt.Printf("%v %.0f\n", plan.Added, districts[2].MeanScore)                     // [0 6] 275
```

`OpenClinicsByDistrict(region, codes, offer, scores)` does the same for `OpenClinics`. A plan's districts
are as they would be with its clinics open and its posts filled. People still cross borders to reach a
clinic, so a clinic has no district, and districts change nothing else in an answer.

- The mean counts each settlement by its people, and is worked out from the rounded scores.
- **People out of reach are in a district's population, and not in its mean,** just as they aren't in the
  region's. District 7's mean of 200 says nothing of its 500 who have no clinic. So the worst-served
  district can have the best mean, and opening a clinic there can lower it. Always read a mean beside the
  district's `UnreachedPopulation`.
- A district where nobody can reach a clinic, or with no people, has no mean, which is NaN in Go.
- With nil or an empty list, no district is listed. Any other list has to have one code for each
  settlement, or the call is refused with `ErrCodesLength`.

For a million settlements, districts add under half a second, even if each has its own.

## What's proved
These hold for every input to the six exported functions in reach.stet. The Go package, which passes
your tables to them and copies their answers back, is only tested.

Answers are judged against exact definitions of a score, the shortfall and the people that a site
brings. Those are in sharing.stet, greedy.stet and siting.stet, and call none of the code that they
judge. If a plan opens clinics, the rules on scores, posts and the report apply with those clinics open,
and to the posts that their teams leave.

- **Refusals.** A call is refused if its region, sites, codes or `scores` have one of the faults above,
  and never otherwise. The error names a fault that's really there, and `scores` is left alone.
- **No crashes.** Every call ends, and none overflows, indexes out of range or divides by zero.
- **Scores.** Each score is what steps 1 and 2 at the top give, with what one worker adds rounded up to a
  billionth. A plan's scores are those that filling its posts would give.
- **Closed clinics.** Deleting a closed clinic's trips from a valid region changes no score, report,
  plan or district's figures, unless the plan opens that clinic.
- **Every worker is accounted for, once.** Everyone who can reach an open clinic has a share of its
  workers, and nobody else has. Apart from rounding, all their shares and `UnreachedStaff` add up to all
  the region's staff, with any new posts.
- **Clinics that nobody can reach.** A clinic is listed exactly when it's open, and no settlement with
  people has a trip to it within the time limit. The list is in order, and its total of staff is right.
- **Posts.** Placed and unplaced posts add up exactly to the number offered, and no clinic gets more
  than it has room for.
- **Where they go.** Each post goes to the clinic with room where it most reduces the shortfall that
  the earlier posts left, and a tie goes to the earlier clinic. A post is placed only if it reduces the
  shortfall, and by at least the least gain. It's left unplaced only if no clinic with room could do so.
- **A least gain only cuts a plan short.** Its posts are those of the plan without one, up to the first
  that gains less.
- **No post lowers anyone's score.** After a plan of posts, each score is at least what assessing the
  region gives. Opening a clinic can lower one.
- **Settlements out of reach.** A settlement is listed exactly when it has no trip to an open clinic
  within the time limit. Its people are counted apart, and left out of the mean, the missing workers and
  the shortfall. The region has a mean unless nobody can reach a clinic.
- **Budget and teams.** The openings' costs and the budget that's left add up exactly to the budget, so
  they never cost more. Teams, placed posts and unplaced posts add up exactly to the number offered.
- **Which sites open.** Each opening is the best that could be made then, by steps 1 to 3 of "Open
  clinics", and its count of the people brought is right. When the openings end, no other site can open.
- **Nobody is brought twice.** The people that the openings bring add up exactly to the fall in the
  people out of reach, and no settlement that was within reach ends out of it.
- **Who depends on an opening.** Its dependents are just the people who can reach it and no other open
  clinic, once all the openings are made. Closing it alone would put exactly that many out of reach.
- **The rest is a plan of posts.** `Rest` and the scores are just what placing the remaining posts
  gives, with each opened clinic at its team and room, and every other as it was.
- **Worse off.** A settlement is listed exactly when its score ends lower than in the region as given.
  The list is in order, and its count of people is right.
- **Districts.** If codes are given, just the districts with a settlement are listed, once each and
  lowest code first. A district's population counts all its people, and the populations add up exactly to
  the region's. Its mean counts only those who can reach an open clinic, and it has no mean only if
  nobody can. All the others are its people out of reach, and those add up exactly to the region's.
- **Districts change nothing else.** The scores, the report, the posts and the openings are just those
  of the same call without districts.

### Where the proofs stop
- Posts, sums, the report, districts' means and who is worse off are judged on the rounded scores. So
  rounding can settle a tie or a near one, or list a settlement as worse off by a hair. It can also hide
  a small shortage, which then draws no post. At a target of 445, that's under a twentieth of a worker
  where 30 million people share their clinics, but can be a whole one from about 150 million.
- The library counts in whole numbers, and turns them into floats only for the answer. It's proved that
  each float comes from the right whole number, but not how little that last step rounds it. So sums of
  the floats may be a hair out.
- That last step is proved not to make a score seem to fall, for scores below 9 billion, which is 90,000
  workers for each person.
- The proofs assume that memory doesn't run out, and that Stet's `std` and `big` keep their own claims.
  They say nothing about speed.

## What's only tested
- That the definitions are the method that's described here. Answers are compared with examples that
  were worked by hand, with a plain version in floats, and with exact fractions to the last billionth,
  on generated regions with time limits from 0 to 65,535 minutes.
- That the order of the trips or the sites makes no difference, and that a smaller offer gets the first
  posts of a larger one, where no clinic opens.
- Which fault is named, when a call has several.
- The figures above for choosing a least gain, for opening clinics and for districts.
- The Go package, including calls from several goroutines, a vendored copy, folders with odd names, and the
  countries of nine million and two million trips above, one with a million districts. The times were
  measured by hand.

## What's checked at run time
A call whose `scores` overlap its region, sites or codes returns `ErrStopped`. So does one where the
library is refused memory, and then `scores` might have changed. Running out can also end the whole
program, if it happens while Go copies the answer, or if the system kills it. A plan takes 16 to 24
bytes for each post that it places, so don't leave both the offer and a clinic's room unlimited.

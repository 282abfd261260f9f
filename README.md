# Nurses Within Reach
A library for Go, written in Stet, that scores each settlement's access to health workers and places
new posts where shortages are deepest. Road routing and hiring stay with the caller.

1. Each settlement's people are divided among the clinics within reach, with more going to nearer ones.
2. Each clinic's staff are shared back in proportion to that demand. A settlement's **score** is what
   it gets, in workers per 100,000 people.
3. The **shortfall** is the workers that settlements lack against a target, each counted by the
   fraction of their settlement's need that's unmet. New posts go one at a time to the clinic with
   room where they reduce it most. That's the best next post each time, and not always the best set.

Settlements that can't reach any clinic are listed apart, with their population. They score 0, and
are in neither the mean nor the shortfall. NOTES.md has the choices behind this method.

## Try it
You need Stet, Go 1.22 or later, and a C compiler for cgo.

    stet release reach.stet --lib c -o hosts/go/lib
    cd hosts/go
    go run ./demo 8     # places 8 posts in a made-up valley
    go test ./...

## Call it
In your own module, with this project in ../reach, run
`go mod edit -require reach@v0.0.0 -replace reach=../reach/hosts/go`.

```go
package main

import (
	"fmt"
	"log"

	"reach"
)

func main() {
	region := reach.Region{
		Populations: []uint32{1000, 3000, 70},
		Clinics:     []reach.Clinic{{Staff: 4, Room: 5}}, // Room is for posts on top of Staff.
		Trips: []reach.Trip{
			{Settlement: 0, Clinic: 0, Minutes: 10},
			{Settlement: 1, Clinic: 0, Minutes: 45},
		},
		MaxMinutes: 60,
		Target:     445, // Workers per 100,000 people.
	}
	scores := make([]float64, len(region.Populations))

	report, err := reach.Assess(region, scores)
	if err != nil {
		log.Fatal(err)
	}
	fmt.Println(scores, report.Unreached) // [100 100 0] [2]

	plan, err := reach.PlacePosts(region, 8, scores)
	if err != nil {
		log.Fatal(err)
	}
	fmt.Println(scores, plan.Added, plan.Unplaced) // [225 225 0] [5] 3
}
```

hosts/go/reach.go describes each field. A call is refused if the target is 0, a trip is repeated or
names an unknown place, `scores` has the wrong length, or there are over 30 billion people. Scores are
rounded up, by at most about a billionth for each worker within reach.

A country of a million settlements, 40,000 clinics and nine million trips is assessed in about a
second, and 500,000 posts are placed in about eight, in under 500 MB. Placing is slower in a dense
table, where each post affects every clinic: about 10 ms a post if 2,000 settlements all reach 1,000
clinics. A plan lists every post, so its size grows with them.

## What's proved
For every call that returns an answer:
- Placed and unplaced posts add up exactly to the number offered.
- No clinic gets more posts than it has room for.
- Each post goes to the clinic with room where it most reduces the shortfall that the earlier posts
  left, and a tie goes to the earlier clinic. A post is placed only if it reduces the shortfall, and
  is left unplaced only if no clinic with room could. No post lowers anyone's score.
- The settlements that are listed as unreached are exactly those with no trip within the time limit,
  and their people are counted apart from the reached population.
- If a clinic's workers are shared out at all, each one's shares add up to one worker, apart from the
  rounding above.

The proofs are about the rounded whole numbers that scores are kept in. Those about where posts go
take the shares and the starting scores as given.

## What's only tested
- Who gets which share, the starting scores and the floats that Go receives, and the report's mean,
  missing workers and shortfall. They're compared with a slow, plain version on generated regions.
- That unreached settlements don't affect the mean, and that the scores and report of a plan are what
  hiring its posts would give.
- Which inputs are refused, and that a refusal leaves the scores alone.
- The Go package, including calls from several goroutines, and the large country above.

Overflow and indexes are checked as the library runs. If such a check failed, the call would return
`ErrStopped`, and `scores` might be partly filled.

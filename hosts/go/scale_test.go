package reach

import (
	"math"
	"math/rand"
	"slices"
	"testing"
	"time"
)

// country has a million settlements around a grid of 40,000 clinics. All but one in a thousand have
// trips to the nine nearest, and the trips are in no order.
func country() Region {
	const settlements, side = 1_000_000, 200
	rng := rand.New(rand.NewSource(1))
	region := Region{MaxMinutes: 90, Target: 445}

	for range side * side {
		region.Clinics = append(region.Clinics, Clinic{Staff: uint32(rng.Intn(150)), Room: uint32(rng.Intn(100))})
	}
	for settlement := range uint32(settlements) {
		region.Populations = append(region.Populations, uint32(20+rng.Intn(2800)))
		if settlement%1000 == 0 {
			continue
		}

		x, y := 1+rng.Float64()*(side-2), 1+rng.Float64()*(side-2)
		for near := range 9 {
			column, row := int(x)+near%3-1, int(y)+near/3-1
			minutes := 45 * math.Hypot(float64(column)+0.5-x, float64(row)+0.5-y)
			region.Trips = append(region.Trips, Trip{settlement, uint32(row*side + column), uint32(minutes)})
		}
	}

	rng.Shuffle(len(region.Trips), func(i, j int) { region.Trips[i], region.Trips[j] = region.Trips[j], region.Trips[i] })
	return region
}

func TestALargeCountry(t *testing.T) {
	const offered = 500_000
	region := country()
	scores := make([]float64, len(region.Populations))

	start := time.Now()
	before, err := Assess(region, scores)
	if err != nil {
		t.Fatal(err)
	}
	t.Logf("assessed %d trips in %v", len(region.Trips), time.Since(start))

	start = time.Now()
	plan, err := PlacePosts(region, offered, scores)
	if err != nil {
		t.Fatal(err)
	}
	t.Logf("placed %d posts in %v", len(plan.Posts), time.Since(start))

	if len(plan.Posts) != offered || plan.Unplaced != 0 || len(plan.After.Unreached) != 1000 {
		t.Errorf("%d placed, %d unplaced, %d unreached", len(plan.Posts), plan.Unplaced, len(plan.After.Unreached))
	}
	if plan.After.Shortfall >= before.Shortfall {
		t.Errorf("the shortfall went from %v to %v", before.Shortfall, plan.After.Shortfall)
	}

	staff, credited := 0.0, 0.0
	for i, clinic := range region.Clinics {
		staff += float64(clinic.Staff) + float64(plan.Added[i])
		if plan.Added[i] > int(clinic.Room) {
			t.Fatalf("clinic %d got %d posts, with room for %d", i, plan.Added[i], clinic.Room)
		}
	}
	for i, people := range region.Populations {
		credited += scores[i] * float64(people) / 100_000
	}

	// Rounding up adds at most 1e-14 of a worker for each person and each worker that they can reach,
	// and nobody here can reach 2,500.
	excess := credited - staff
	if excess < 0 || excess > 1e-14*2500*float64(before.ReachedPopulation) {
		t.Errorf("%v workers were credited, and there are %v", credited, staff)
	}

	start = time.Now()
	cut, err := PlacePostsWithLeastGain(region, offered, 1000, scores)
	if err != nil {
		t.Fatal(err)
	}
	placed := len(cut.Posts)
	t.Logf("placed %d posts that each gain a worker in %v", placed, time.Since(start))

	if placed == 0 || placed >= offered || !slices.Equal(cut.Posts, plan.Posts[:placed]) {
		t.Errorf("the %d posts that each gain a worker aren't a first part of the plan", placed)
	}
	if gained := before.Shortfall - cut.After.Shortfall; gained < float64(placed) {
		t.Errorf("%d posts gained only %v workers", placed, gained)
	}
}

// Settlements come in pairs with their times swapped, so a clinic draws just 1,000 people from each
// pair. A district's first pair is halfway between its two clinics, and their shares are whole
// numbers of billionths, so every clinic needs the library's slow, exact arithmetic.
func TestALargeCountryOfRoundNumbers(t *testing.T) {
	const settlements, perDistrict = 1_000_000, 500
	rng := rand.New(rand.NewSource(1))
	region := Region{MaxMinutes: 90, Target: 445}

	for range 2 * settlements / perDistrict {
		region.Clinics = append(region.Clinics, Clinic{Staff: 750})
	}
	for first := uint32(0); first < settlements; first += 2 {
		clinic := first / perDistrict * 2
		a, b := uint32(rng.Intn(91)), uint32(rng.Intn(91))
		if first%perDistrict == 0 {
			b = a
		}
		region.Populations = append(region.Populations, 1000, 1000)
		region.Trips = append(region.Trips,
			Trip{first, clinic, a}, Trip{first, clinic + 1, b},
			Trip{first + 1, clinic, b}, Trip{first + 1, clinic + 1, a})
	}

	scores := make([]float64, settlements)
	start := time.Now()
	if _, err := Assess(region, scores); err != nil {
		t.Fatal(err)
	}
	t.Logf("assessed %d trips in %v", len(region.Trips), time.Since(start))

	// A score is 300, or a billionth more for each of 750 workers if the two shares aren't whole.
	for i, score := range scores {
		if score != 300 && (score != 300.00000075 || i%perDistrict < 2) {
			t.Fatalf("settlement %d scores %v", i, score)
		}
	}
}

// A quarter of the country has no open clinic, and each of its 10,000 closed ones is a site.
func TestOpeningClinicsInALargeCountry(t *testing.T) {
	const side, team, openings = 200, 40, 2000
	region, rng := country(), rand.New(rand.NewSource(2))
	offer := Offer{Budget: 1_000_000, Posts: team * openings}
	for clinic := range uint32(side * side) {
		if clinic/side < side/2 && clinic%side < side/2 {
			region.Clinics[clinic] = Clinic{}
			offer.Sites = append(offer.Sites, Site{clinic, team, 100, uint32(100 + rng.Intn(400))})
		}
	}

	scoresBefore, scores := make([]float64, len(region.Populations)), make([]float64, len(region.Populations))
	before, err := Assess(region, scoresBefore)
	if err != nil {
		t.Fatal(err)
	}

	start := time.Now()
	plan, err := OpenClinics(region, offer, scores)
	if err != nil {
		t.Fatal(err)
	}
	t.Logf("opened %d of %d sites in %v", len(plan.Openings), len(offer.Sites), time.Since(start))

	if len(plan.Openings) != openings || plan.TeamPosts != team*openings {
		t.Fatalf("%d opened, with %d posts", len(plan.Openings), plan.TeamPosts)
	}

	var spent, brought int64
	last, lastCost := plan.Openings[0], int64(1)
	for _, opening := range plan.Openings {
		cost := int64(offer.Sites[opening.Clinic/side*(side/2)+opening.Clinic%side].Cost)
		if opening.Brought*lastCost > last.Brought*cost {
			t.Fatalf("%+v is better for its cost than %+v, which opened before it", opening, last)
		}
		last, lastCost = opening, cost
		spent, brought = spent+cost, brought+opening.Brought
		region.Clinics[opening.Clinic] = Clinic{Staff: team, Room: 100}
	}
	if fall := before.UnreachedPopulation - plan.Rest.After.UnreachedPopulation; brought != fall {
		t.Errorf("the openings brought %d people, and %d fewer are out of reach", brought, fall)
	}
	if spent+plan.BudgetLeft != int64(offer.Budget) || plan.BudgetLeft < 0 {
		t.Errorf("the openings cost %d, and %d is left", spent, plan.BudgetLeft)
	}

	var fallen []int
	for i, score := range scores {
		if score < scoresBefore[i] {
			fallen = append(fallen, i)
		}
	}
	if len(fallen) == 0 || !slices.Equal(plan.WorseOff, fallen) {
		t.Errorf("%d settlements are listed as worse off, and %d are", len(plan.WorseOff), len(fallen))
	}

	hired := make([]float64, len(region.Populations))
	if _, err := Assess(region, hired); err != nil || !slices.Equal(scores, hired) {
		t.Errorf("the scores aren't those of the region with its clinics open: %v", err)
	}

	options, dependents := make([][]uint32, len(region.Populations)), make([]int64, len(region.Clinics))
	for _, trip := range region.Trips {
		if trip.Minutes <= uint32(region.MaxMinutes) && region.Clinics[trip.Clinic] != (Clinic{}) {
			options[trip.Settlement] = append(options[trip.Settlement], trip.Clinic)
		}
	}
	for i, clinics := range options {
		if len(clinics) == 1 {
			dependents[clinics[0]] += int64(region.Populations[i])
		}
	}
	for _, opening := range plan.Openings {
		if opening.Dependents != dependents[opening.Clinic] {
			t.Fatalf("got %+v, and %d depend on it", opening, dependents[opening.Clinic])
		}
	}
}

// Multiplying by an odd number gives each settlement a code of its own, in no order.
func TestAMillionDistricts(t *testing.T) {
	region := country()
	codes, settlementOf := make([]uint32, len(region.Populations)), map[uint32]int{}
	for i := range codes {
		codes[i] = uint32(i) * 2_654_435_761
		settlementOf[codes[i]] = i
	}

	scores := make([]float64, len(region.Populations))
	start := time.Now()
	report, districts, err := AssessByDistrict(region, codes, scores)
	if err != nil || len(districts) != len(codes) {
		t.Fatalf("got %d districts, %v", len(districts), err)
	}
	t.Logf("assessed %d districts in %v", len(districts), time.Since(start))

	for at, district := range districts {
		i, isGiven := settlementOf[district.Code]
		if !isGiven || at > 0 && district.Code <= districts[at-1].Code {
			t.Fatalf("district %d is out of place", district.Code)
		}

		_, isUnreached := slices.BinarySearch(report.Unreached, i)
		if district.Population != int64(region.Populations[i]) || math.IsNaN(district.MeanScore) != isUnreached ||
			math.Abs(district.MeanScore-scores[i]) > 1e-14*scores[i] {
			t.Fatalf("got %+v for %d people who score %v", district, region.Populations[i], scores[i])
		}
	}
}

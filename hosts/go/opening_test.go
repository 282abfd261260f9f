package reach

import (
	"errors"
	"fmt"
	"math"
	"reflect"
	"slices"
	"testing"
	"unsafe"
)

// Clinic 1 reaches all that clinic 2 does, and one settlement more.
func overlappingSites() (Region, Offer) {
	region := Region{
		Populations: []uint32{1000, 2000, 1000, 500},
		Clinics:     []Clinic{{Staff: 4}, {}, {}, {}},
		Trips:       []Trip{{0, 0, 10}, {1, 1, 20}, {2, 1, 60}, {1, 2, 20}, {2, 2, 61}, {3, 3, 5}},
		MaxMinutes:  60,
		Target:      400,
	}
	return region, Offer{Sites: []Site{{3, 2, 4, 10}, {2, 2, 4, 10}, {1, 2, 4, 10}}, Budget: 30, Posts: 10}
}

// The mean falls and the shortfall rises as people come within reach, as in README.md's table.
func ExampleOpenClinics() {
	region := Region{
		Populations: []uint32{1000, 1000, 2000},
		Clinics:     []Clinic{{Staff: 6}, {}},
		Trips:       []Trip{{0, 0, 10}, {1, 0, 30}, {1, 1, 30}, {2, 1, 10}},
		MaxMinutes:  60,
		Target:      400,
	}
	scores := make([]float64, len(region.Populations))
	before, _ := Assess(region, scores)
	fmt.Printf("%.0f %.0f %.2f\n", scores, before.MeanScore, before.Shortfall)

	offer := Offer{Sites: []Site{{Clinic: 1, Team: 2, Room: 5, Cost: 70}}, Budget: 100, Posts: 4}
	plan, err := OpenClinics(region, offer, scores)
	fmt.Println(plan.Openings, plan.BudgetLeft, err)
	fmt.Println(plan.TeamPosts, plan.Rest.Added, plan.Rest.Unplaced)
	fmt.Println(plan.WorseOff, plan.WorseOffPopulation)
	fmt.Printf("%.0f %.0f %.2f\n", scores, plan.Rest.After.MeanScore, plan.Rest.After.Shortfall)
	// Output:
	// [300 300 0] 300 0.50
	// [{1 2000 2000}] 30 <nil>
	// 2 [0 2] 0
	// [1] 1000
	// [400 280 160] 250 3.24
}

// No site opens to add room, so this lists one as open and compares the plans.
func ExampleOpenClinics_tryingASiteForItsRoom() {
	region := Region{
		Populations: []uint32{50_000},
		Clinics:     []Clinic{{Room: 1}, {}},
		Trips:       []Trip{{0, 0, 60}, {0, 1, 0}},
		MaxMinutes:  60,
		Target:      400,
	}
	site := Site{Clinic: 1, Team: 10, Room: 200, Cost: 1}
	offer := Offer{Sites: []Site{site}, Budget: 100, Posts: 200}
	scores := make([]float64, len(region.Populations))

	opened, err := OpenClinics(region, offer, scores)
	fmt.Println(opened.Openings, opened.BudgetLeft, opened.Rest.Unplaced, scores, err)

	region.Clinics[site.Clinic] = Clinic{Staff: site.Team, Room: site.Room}
	plan, err := PlacePosts(region, offer.Posts-site.Team, scores)
	fmt.Println(plan.Added, plan.Unplaced, scores, err)
	// Output:
	// [] 100 199 [2] <nil>
	// [1 189] 0 [400] <nil>
}

func TestNobodyDependsOnANeedlessOpening(t *testing.T) {
	region := Region{
		Populations: []uint32{1000, 4000},
		Clinics:     []Clinic{{}, {}},
		Trips:       []Trip{{0, 0, 10}, {0, 1, 10}, {1, 1, 10}},
		MaxMinutes:  60,
		Target:      400,
	}
	offer := Offer{Sites: []Site{{0, 5, 0, 10}, {1, 20, 0, 60}}, Budget: 70, Posts: 25}
	plan, err := OpenClinics(region, offer, make([]float64, 2))
	want := []Opening{{Clinic: 0, Brought: 1000, Dependents: 0}, {Clinic: 1, Brought: 4000, Dependents: 4000}}
	if err != nil || !slices.Equal(plan.Openings, want) {
		t.Fatalf("got %+v, %v", plan, err)
	}
}

func TestOpenClinicsWithALeastReachAndGain(t *testing.T) {
	region, offer := overlappingSites()
	offer.LeastReach, offer.LeastGain = 501, 1400
	plan, err := OpenClinics(region, offer, make([]float64, 4))
	if err != nil || !slices.Equal(plan.Openings, []Opening{{1, 3000, 3000}}) || plan.BudgetLeft != 20 ||
		!slices.Equal(plan.Rest.Posts, []int{1, 1}) || plan.Rest.Unplaced != 6 {
		t.Fatalf("got %+v, %v", plan, err)
	}
}

func TestOpenClinicsWithTheLargestFigures(t *testing.T) {
	const most = math.MaxUint32
	region := Region{
		Populations: []uint32{most, most},
		Clinics:     []Clinic{{}},
		Trips:       []Trip{{0, 0, 0}, {1, 0, 0}},
		Target:      400,
	}
	offer := Offer{Sites: []Site{{0, most, most, most}}, Budget: most, Posts: most, LeastReach: most, LeastGain: most}
	plan, err := OpenClinics(region, offer, make([]float64, 2))
	if err != nil || !slices.Equal(plan.Openings, []Opening{{0, 2 * most, 2 * most}}) || plan.BudgetLeft != 0 || plan.TeamPosts != most {
		t.Fatalf("got %+v, %v", plan, err)
	}
}

func TestEmptyRegionOpensNothing(t *testing.T) {
	plan, err := OpenClinics(Region{Target: 400}, Offer{Budget: 5, Posts: 3}, nil)
	if err != nil || len(plan.Openings) != 0 || plan.BudgetLeft != 5 || plan.Rest.Unplaced != 3 {
		t.Fatalf("got %+v, %v", plan, err)
	}
}

func TestSiteRefusals(t *testing.T) {
	for _, c := range []struct {
		site    Site
		want    error
		message string
	}{
		{Site{4, 1, 0, 1}, ErrUnknownClinic, "reach: site 2: its clinic isn't in the region"},
		{Site{0, 1, 0, 1}, ErrAlreadyOpen, "reach: site 2: its clinic is already open"},
		{Site{3, 1, 0, 1}, ErrRepeatedSite, "reach: site 2: another site names the same clinic"},
		{Site{1, 0, 1, 1}, ErrNoTeam, "reach: site 2: its team must be at least 1"},
		{Site{1, 1, 1, 0}, ErrNoCost, "reach: site 2: its cost must be at least 1"},
	} {
		region, offer := overlappingSites()
		offer.Sites[2] = c.site
		scores := []float64{-1, -1, -1, -1}

		_, err := OpenClinics(region, offer, scores)
		var refused *SiteError
		if !errors.As(err, &refused) || refused.Index != 2 || !errors.Is(err, c.want) || err.Error() != c.message {
			t.Errorf("got %v, want %s", err, c.message)
		}
		if _, _, same := OpenClinicsByDistrict(region, []uint32{1, 1, 2, 2}, offer, scores); !reflect.DeepEqual(same, err) {
			t.Errorf("got %v by district, want %s", same, c.message)
		}
		if !slices.Equal(scores, []float64{-1, -1, -1, -1}) {
			t.Errorf("%v changed the scores", c.want)
		}
	}
}

func TestScoresMayNotOverlapTheSites(t *testing.T) {
	region, offer := overlappingSites()
	scores := unsafe.Slice((*float64)(unsafe.Pointer(&offer.Sites[0])), 4)
	if _, err := OpenClinics(region, offer, scores); !errors.Is(err, ErrStopped) {
		t.Errorf("got %v", err)
	}
}

package reach

import (
	"errors"
	"fmt"
	"math"
	"reflect"
	"slices"
	"testing"
	"unsafe"
)

func threeTowns() Region {
	return Region{
		Populations: []uint32{1000, 3000, 3000},
		Clinics:     []Clinic{{Staff: 8}, {Staff: 3, Room: 6}},
		Trips:       []Trip{{0, 0, 10}, {1, 0, 45}, {2, 1, 20}},
		MaxMinutes:  60,
		Target:      400,
	}
}

// errorsByDistrict makes each call that takes districts, and returns its error by its name.
func errorsByDistrict(region Region, codes []uint32, scores []float64) map[string]error {
	errs := map[string]error{}
	_, _, errs["AssessByDistrict"] = AssessByDistrict(region, codes, scores)
	_, _, errs["PlacePostsByDistrict"] = PlacePostsByDistrict(region, codes, 1, 0, scores)
	_, _, errs["OpenClinicsByDistrict"] = OpenClinicsByDistrict(region, codes, Offer{Posts: 1}, scores)
	return errs
}

func ExampleAssessByDistrict() {
	region := threeTowns()
	region.Populations = append(region.Populations, 500, 70)
	codes := []uint32{12, 7, 12, 7, 9}
	scores := make([]float64, len(region.Populations))

	report, districts, err := AssessByDistrict(region, codes, scores)
	fmt.Printf("%.0f %v %v\n", scores, report.Unreached, err)
	for _, district := range districts {
		fmt.Printf("%d: %d people, %d out of reach, mean %.0f\n",
			district.Code, district.Population, district.UnreachedPopulation, district.MeanScore)
	}

	plan, districts, err := PlacePostsByDistrict(region, codes, 10, 0, scores)
	fmt.Printf("%v %.0f %v\n", plan.Added, districts[2].MeanScore, err)
	// Output:
	// [200 200 100 0 0] [3 4] <nil>
	// 7: 3500 people, 500 out of reach, mean 200
	// 9: 70 people, 70 out of reach, mean NaN
	// 12: 4000 people, 0 out of reach, mean 125
	// [0 6] 275 <nil>
}

func ExamplePlacePostsByDistrict() {
	plan, districts, err := PlacePostsByDistrict(threeTowns(), []uint32{12, 7, 12}, 10, 1200, make([]float64, 3))
	fmt.Printf("%v %.0f %.0f %v\n", plan.Added, districts[0].MeanScore, districts[1].MeanScore, err)
	// Output: [0 2] 200 175 <nil>
}

func ExampleOpenClinicsByDistrict() {
	region := Region{
		Populations: []uint32{1000, 1000, 2000},
		Clinics:     []Clinic{{Staff: 6}, {}},
		Trips:       []Trip{{0, 0, 10}, {1, 0, 30}, {1, 1, 30}, {2, 1, 10}},
		MaxMinutes:  60,
		Target:      400,
	}
	offer := Offer{Sites: []Site{{Clinic: 1, Team: 2, Room: 5, Cost: 1}}, Budget: 1, Posts: 4}
	scores := make([]float64, len(region.Populations))

	plan, districts, err := OpenClinicsByDistrict(region, []uint32{1, 2, 2}, offer, scores)
	fmt.Printf("%v %v %.0f %v\n", plan.Openings, plan.Rest.Added, scores, err)
	for _, district := range districts {
		fmt.Printf("%d: %d people, mean %.0f\n", district.Code, district.Population, district.MeanScore)
	}
	// Output:
	// [{1 2000 2000}] [0 2] [400 280 160] <nil>
	// 1: 1000 people, mean 400
	// 2: 3000 people, mean 200
}

func ExampleOpenClinicsByDistrict_everyFeature() {
	region := Region{
		Populations: []uint32{1000, 1000, 2000, 500, 0},
		Clinics:     []Clinic{{Staff: 6}, {}, {Staff: 9}, {}},
		Trips:       []Trip{{0, 0, 10}, {1, 0, 30}, {1, 1, 30}, {2, 1, 10}, {3, 3, 10}, {4, 2, 10}},
		MaxMinutes:  60,
		Target:      400,
	}
	offer := Offer{Sites: []Site{{1, 2, 5, 70}, {3, 1, 0, 1}}, Budget: 100, Posts: 10, LeastReach: 501, LeastGain: 1200}
	scores := make([]float64, 5)
	plan, districts, err := OpenClinicsByDistrict(region, []uint32{1, 2, 2, 2, 3}, offer, scores)

	after := plan.Rest.After
	fmt.Println("openings", plan.Openings, "budget left", plan.BudgetLeft, err)
	fmt.Println("teams", plan.TeamPosts, "posts", plan.Rest.Posts, "unplaced", plan.Rest.Unplaced)
	fmt.Printf("scores %.2f worse off %v %d\n", scores, plan.WorseOff, plan.WorseOffPopulation)
	fmt.Println("out of reach", after.Unreached, "clinics", after.UnreachedClinics, after.UnreachedStaff)
	for _, district := range districts {
		fmt.Printf("%d: %d people, %d out of reach, mean %.2f\n",
			district.Code, district.Population, district.UnreachedPopulation, district.MeanScore)
	}
	// Output:
	// openings [{1 2000 2000}] budget left 30 <nil>
	// teams 2 posts [1] unplaced 7
	// scores [400.00 260.00 120.00 0.00 0.00] worse off [1] 1000
	// out of reach [3] clinics [2] 9
	// 1: 1000 people, 0 out of reach, mean 400.00
	// 2: 3500 people, 500 out of reach, mean 166.67
	// 3: 0 people, 0 out of reach, mean NaN
}

func TestADistrictWithTheLargestFigures(t *testing.T) {
	const most = math.MaxUint32
	region := Region{
		Populations: []uint32{most, most, 1},
		Clinics:     []Clinic{{Room: 1}},
		Trips:       []Trip{{0, 0, 0}, {1, 0, 60}, {2, 0, 0}},
		MaxMinutes:  60,
		Target:      400,
	}
	_, districts, err := AssessByDistrict(region, []uint32{most, most, 0}, make([]float64, 3))
	if err != nil || !slices.Equal(districts, []District{{0, 1, 0, 0}, {most, 2 * most, 0, 0}}) {
		t.Fatalf("got %+v, %v", districts, err)
	}

	region.Trips = region.Trips[2:]
	_, districts, err = AssessByDistrict(region, []uint32{0, 0, 0}, make([]float64, 3))
	if err != nil || !slices.Equal(districts, []District{{0, 2*most + 1, 0, 2 * most}}) {
		t.Fatalf("got %+v, %v", districts, err)
	}
}

func TestDistrictsChangeNothingElse(t *testing.T) {
	region, offer := overlappingSites()
	for _, c := range []struct {
		codes  []uint32
		listed int
	}{{nil, 0}, {[]uint32{}, 0}, {[]uint32{8, 3, 3, 8}, 2}} {
		scores, plainScores := make([]float64, 4), make([]float64, 4)
		check := func(got, want any, districts []District, err error) {
			t.Helper()
			if err != nil || !reflect.DeepEqual(got, want) || !slices.Equal(scores, plainScores) || len(districts) != c.listed {
				t.Errorf("%v gave %+v, %v, %v, %v, want %+v, %v", c.codes, got, scores, districts, err, want, plainScores)
			}
		}

		plainReport, _ := Assess(region, plainScores)
		report, districts, err := AssessByDistrict(region, c.codes, scores)
		check(report, plainReport, districts, err)

		plainOpened, _ := OpenClinics(region, offer, plainScores)
		opened, districts, err := OpenClinicsByDistrict(region, c.codes, offer, scores)
		check(opened, plainOpened, districts, err)

		plainPlan, _ := PlacePosts(sample(), 5, plainScores)
		plan, districts, err := PlacePostsByDistrict(sample(), c.codes, 5, 0, scores)
		check(plan, plainPlan, districts, err)
	}
}

func TestTooFewOrTooManyCodesAreRefused(t *testing.T) {
	const message = "reach: district codes must have one item for each settlement, or none"
	for _, codes := range [][]uint32{{12, 7}, {12, 7, 12, 7}} {
		scores := []float64{-1, -1, -1}
		for name, err := range errorsByDistrict(threeTowns(), codes, scores) {
			if !errors.Is(err, ErrCodesLength) || err.Error() != message {
				t.Errorf("%s gave %v for %v", name, err, codes)
			}
		}
		if !slices.Equal(scores, []float64{-1, -1, -1}) {
			t.Errorf("%v changed the scores", codes)
		}
	}
}

func TestScoresMayNotOverlapTheCodes(t *testing.T) {
	scores := make([]float64, 3)
	codes := unsafe.Slice((*uint32)(unsafe.Pointer(&scores[0])), 3)
	for name, err := range errorsByDistrict(threeTowns(), codes, scores) {
		if !errors.Is(err, ErrStopped) {
			t.Errorf("%s gave %v", name, err)
		}
	}
}

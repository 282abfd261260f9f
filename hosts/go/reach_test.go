package reach

import (
	"errors"
	"math"
	"reflect"
	"slices"
	"testing"
	"unsafe"
)

// The settlements need 4, 2, 12 and 0.28 workers. The second is too far away, and the last has no trips.
func sample() Region {
	return Region{
		Populations: []uint32{1000, 500, 3000, 70},
		Clinics:     []Clinic{{Staff: 2, Room: 5}, {Staff: 0, Room: 8}},
		Trips:       []Trip{{0, 0, 60}, {1, 0, 61}, {2, 1, 5}},
		MaxMinutes:  60,
		Target:      400,
	}
}

func TestAssess(t *testing.T) {
	scores := []float64{-1, -1, -1, -1}
	report, err := Assess(sample(), scores)
	want := Report{
		Unreached: []int{1, 3}, UnreachedPopulation: 570, ReachedPopulation: 4000,
		MeanScore: 50, MissingWorkers: 14, Shortfall: 13, UnreachedClinics: []int{},
	}
	if err != nil || !reflect.DeepEqual(report, want) || !slices.Equal(scores, []float64{200, 0, 0, 0}) {
		t.Fatalf("got %+v, %v, %v", report, scores, err)
	}
}

func TestPlacePosts(t *testing.T) {
	region, scores := sample(), make([]float64, 4)
	region.Populations[2] = 4000
	plan, err := PlacePosts(region, 12, scores)
	want := Plan{
		Posts: []int{1, 1, 1, 1, 1, 1, 1, 1, 0, 0}, Added: []int{2, 8}, Unplaced: 2,
		After: Report{
			Unreached: []int{1, 3}, UnreachedPopulation: 570, ReachedPopulation: 5000,
			MeanScore: 240, MissingWorkers: 8, Shortfall: 4, UnreachedClinics: []int{},
		},
	}
	if err != nil || !reflect.DeepEqual(plan, want) || !slices.Equal(scores, []float64{400, 0, 200, 0}) {
		t.Fatalf("got %+v, %v, %v", plan, scores, err)
	}
}

// The first four posts would gain 1.75, 1.25, 0.75 and 0.25.
func TestPlacePostsWithLeastGain(t *testing.T) {
	region := Region{
		Populations: []uint32{1000},
		Clinics:     []Clinic{{Room: 10}},
		Trips:       []Trip{{0, 0, 5}},
		MaxMinutes:  60,
		Target:      400,
	}
	for _, c := range []struct {
		leastGain        uint32
		placed           int
		score, shortfall float64
	}{
		{0, 4, 400, 0},
		{750, 3, 300, 0.25},
		{751, 2, 200, 1},
		{1751, 0, 0, 4},
		{math.MaxUint32, 0, 0, 4},
	} {
		scores := []float64{-1}
		plan, err := PlacePostsWithLeastGain(region, 10, c.leastGain, scores)
		if err != nil || len(plan.Posts) != c.placed || plan.Unplaced != 10-c.placed ||
			scores[0] != c.score || plan.After.Shortfall != c.shortfall {
			t.Errorf("a least gain of %d gave %+v, %v, %v", c.leastGain, plan, scores, err)
		}
	}
}

// The post gains a ten-thousandth of a worker, which is less than any least gain but 0.
func TestPlacePostsTakesAnyHelp(t *testing.T) {
	region := Region{
		Populations: []uint32{2_500_000},
		Clinics:     []Clinic{{Staff: 9999, Room: 5}},
		Trips:       []Trip{{0, 0, 0}},
		Target:      400,
	}
	if plan, err := PlacePosts(region, 5, make([]float64, 1)); err != nil || plan.Unplaced != 4 {
		t.Fatalf("got %+v, %v", plan, err)
	}
}

func TestAClosedClinicPutsNobodyWithinReach(t *testing.T) {
	region, scores := sample(), make([]float64, 4)
	region.Clinics[1] = Clinic{}
	report, err := Assess(region, scores)
	want := Report{
		Unreached: []int{1, 2, 3}, UnreachedPopulation: 3570, ReachedPopulation: 1000,
		MeanScore: 200, MissingWorkers: 2, Shortfall: 1, UnreachedClinics: []int{},
	}
	if err != nil || !reflect.DeepEqual(report, want) || !slices.Equal(scores, []float64{200, 0, 0, 0}) {
		t.Fatalf("got %+v, %v, %v", report, scores, err)
	}
}

func TestClinicsThatNobodyCanReachAreListed(t *testing.T) {
	const most = math.MaxUint32
	region := Region{
		Populations: []uint32{1000, 0},
		Clinics:     []Clinic{{4, 0}, {most, 0}, {0, 0}, {most, 2}, {0, 3}},
		Trips:       []Trip{{0, 0, 60}, {0, 1, 61}, {1, 3, 5}},
		MaxMinutes:  60,
		Target:      400,
	}
	report, err := Assess(region, make([]float64, 2))
	if err != nil || !slices.Equal(report.UnreachedClinics, []int{1, 3, 4}) || report.UnreachedStaff != 2*most {
		t.Fatalf("got %+v, %v", report, err)
	}
}

func TestATotalNeverWraps(t *testing.T) {
	const most = math.MaxInt64
	got := []int64{goTotal(0, most-1), goTotal(0, most), goTotal(0, most+1), goTotal(1, 0)}
	if !slices.Equal(got, []int64{most - 1, most, most, most}) {
		t.Errorf("got %v", got)
	}
}

// Each settlement sends about a 196,000th of its demand to the only clinic with staff.
func TestScoresAreExactAtTheLongestLimit(t *testing.T) {
	region := Region{
		Populations: []uint32{1, 1},
		Clinics:     []Clinic{{Staff: 1}, {Room: 1}, {Room: 1}, {Room: 1}},
		Trips: []Trip{
			{0, 0, 65535}, {0, 1, 62}, {0, 2, 29}, {0, 3, 58},
			{1, 0, 65535}, {1, 1, 74}, {1, 2, 78}, {1, 3, 34},
		},
		MaxMinutes: 65535,
		Target:     65535,
	}
	scores := make([]float64, 2)
	report, err := Assess(region, scores)
	if err != nil || !slices.Equal(scores, []float64{49995.291219015, 50004.708780986}) {
		t.Fatalf("got %v, %v", scores, err)
	}
	if math.Abs(report.MissingWorkers-0.3107) > 1e-13 {
		t.Errorf("%v workers are missing", report.MissingWorkers)
	}
}

func TestEmptyRegionHasNoMean(t *testing.T) {
	report, err := Assess(Region{Target: 400}, nil)
	if err != nil || !math.IsNaN(report.MeanScore) || len(report.Unreached) != 0 {
		t.Fatalf("got %+v, %v", report, err)
	}
}

func TestEmptyRegionPlacesNothing(t *testing.T) {
	plan, err := PlacePosts(Region{Target: 400}, 3, nil)
	if err != nil || len(plan.Posts) != 0 || plan.Unplaced != 3 {
		t.Fatalf("got %+v, %v", plan, err)
	}
}

func TestRefusals(t *testing.T) {
	withTrip := func(trip Trip) func(*Region) {
		return func(r *Region) { r.Trips = append(r.Trips, trip) }
	}
	crowd := func(r *Region) {
		for range 7 {
			r.Populations = append(r.Populations, math.MaxUint32)
		}
	}

	for _, c := range []struct {
		spoil   func(*Region)
		scores  int
		want    error
		message string
	}{
		{func(r *Region) { r.Target = 0 }, 4, ErrNoTarget, "reach: the target must be at least 1"},
		{func(*Region) {}, 3, ErrScoresLength, "reach: scores must have one item for each settlement"},
		{crowd, 11, ErrTooManyPeople, "reach: there are more than 30000000000 people"},
		{withTrip(Trip{4, 0, 1}), 4, ErrUnknownSettlement, "reach: trip 3: its settlement isn't in the region"},
		{withTrip(Trip{0, 2, 1}), 4, ErrUnknownClinic, "reach: trip 3: its clinic isn't in the region"},
		{withTrip(Trip{0, 0, 1}), 4, ErrRepeatedTrip, "reach: trip 3: another trip joins the same settlement and clinic"},
	} {
		region, scores := sample(), make([]float64, c.scores)
		c.spoil(&region)
		scores[0] = -1

		if _, err := Assess(region, scores); !errors.Is(err, c.want) || err.Error() != c.message {
			t.Errorf("Assess gave %v, want %s", err, c.message)
		}
		if _, err := PlacePosts(region, 1, scores); !errors.Is(err, c.want) || err.Error() != c.message {
			t.Errorf("PlacePosts gave %v, want %s", err, c.message)
		}
		if _, err := OpenClinics(region, Offer{Posts: 1}, scores); !errors.Is(err, c.want) || err.Error() != c.message {
			t.Errorf("OpenClinics gave %v, want %s", err, c.message)
		}
		for name, err := range errorsByDistrict(region, make([]uint32, len(region.Populations)), scores) {
			if !errors.Is(err, c.want) || err.Error() != c.message {
				t.Errorf("%s gave %v, want %s", name, err, c.message)
			}
		}
		if scores[0] != -1 {
			t.Errorf("%v changed the scores", c.want)
		}
	}
}

// The library stops a call whose scores overlap its region.
func TestAStoppedCallIsAnError(t *testing.T) {
	region, scores := sample(), make([]float64, 4)
	region.Populations = unsafe.Slice((*uint32)(unsafe.Pointer(&scores[0])), 4)
	if _, err := Assess(region, scores); !errors.Is(err, ErrStopped) {
		t.Errorf("Assess gave %v", err)
	}
	if _, err := PlacePosts(region, 1, scores); !errors.Is(err, ErrStopped) {
		t.Errorf("PlacePosts gave %v", err)
	}
	if _, err := Assess(sample(), scores); err != nil {
		t.Errorf("the next call gave %v", err)
	}
}
